// Runs each of the package's calls on a large square, as another program would.
import latin
import random
import ./support { check, numbers }

const order = 500

fn is_latin(rows: [List<Int>]) -> Bool {
  symbols = numbers(order)
  rows.size == order
    and rows.all(row => row.sorted() == symbols)
    and symbols.all(column => rows.map(row => row[column]).sorted() == symbols)
}

fn main() {
  var rng = random.new(1)
  symbols = numbers(order)
  drawn = latin.draw(symbols, edit rng).square
  check(is_latin(drawn.rows()), "a drawn square to be Latin")

  // The count's standard deviation is about order / 2.
  typical = order * (order - 1) / 4
  check((drawn.count_2x2_subsquares() - typical).abs() < 2 * order, "a typical 2 by 2 count")
  check(drawn.count_3x3_subsquares() <= 2, "hardly any 3 by 3 subsquares")

  cyclic = symbols.map(row => symbols.map(column => (row + column) % order))
  for square in [drawn.rows(), cyclic] {
    for height in [0, order / 2, order - 2, order] {
      rows = latin.complete(symbols, square[..height], edit rng).square.rows()
      check(is_latin(rows) and rows[..height] == square[..height], "{height} rows to be completed")
    }
  }

  _ = latin.Square.of(symbols, List.filled(order, symbols)) catch refusal {
    check(refusal is :clash(cells) and cells.size == order * order, "every cell to clash")
    return
  }

  panic("expected equal rows to be refused")
}
