// Runs each of the package's calls on a large square, as another program would.
import latin
import random

const order = 500

fn check(holds: Bool, what: Str) {
  if not holds { panic("expected {what}") }
}

fn is_latin(rows: [List<Int>]) -> Bool {
  numbers = List.filled_by(order, i => i)
  rows.size == order
    and rows.all(row => row.sorted() == numbers)
    and numbers.all(column => rows.map(row => row[column]).sorted() == numbers)
}

fn main() {
  var rng = random.new(1)
  numbers = List.filled_by(order, i => i)
  drawn = latin.draw(numbers, edit rng).square
  check(is_latin(drawn.rows()), "a drawn square to be Latin")

  // The count's standard deviation is about order / 2.
  typical = order * (order - 1) / 4
  check((drawn.count_2x2_subsquares() - typical).abs() < 2 * order, "a typical 2 by 2 count")
  check(drawn.count_3x3_subsquares() <= 2, "hardly any 3 by 3 subsquares")

  cyclic = numbers.map(row => numbers.map(column => (row + column) % order))
  for square in [drawn.rows(), cyclic] {
    for height in [0, order / 2, order - 2, order] {
      rows = latin.complete(numbers, square[..height], edit rng).square.rows()
      check(is_latin(rows) and rows[..height] == square[..height], "{height} rows to be completed")
    }
  }

  _ = latin.Square.of(numbers, List.filled(order, numbers)) catch refusal {
    check(refusal is :clash(cells) and cells.size == order * order, "every cell to clash")
    return
  }

  panic("expected equal rows to be refused")
}
