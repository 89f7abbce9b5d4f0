// Times large clues whose verdict is plain, as their blanks are whole lines, or nearly.
import latin { Cell, Square }
import random
import ./support { check, numbers }

const time_limit = 10s

fn drawn(order: Size, seed: Int) -> Square<Int> {
  var rng = random.new(seed)
  latin.draw(numbers(order), edit rng).square
}

fn cyclic(order: Size) -> Square<Int> {
  symbols = numbers(order)
  Square.of(symbols, symbols.map(row => symbols.map(column => (row + column) % order)))
}

fn cells_where(order: Size, is_wanted: fn(Size, Size) -> Bool) -> List<Cell> {
  var cells = List<Cell>()
  for row in 0..order {
    for column in 0..order {
      if is_wanted(row, column) { cells.push(Cell { row, column }) }
    }
  }

  cells
}

fn check_several(square: Square<Int>, blanks: [Cell], what: Str) {
  var clues: List<List<Int?>> = square.rows().map(row => row.map(symbol => some(symbol)))
  for cell in blanks { clues[cell.row][cell.column] = none }

  start = Clock.monotonic()
  verdict = latin.solve(square.symbols, clues)
  check(Clock.monotonic() - start < time_limit, "{what} to be solved in under {time_limit}")
  :several(first, second) = verdict else panic("expected {what} to have several solutions")
  check(first.rows() != second.rows(), "the solutions for {what} to differ")
  for rows in [first.rows(), second.rows()] {
    _ = Square.of(square.symbols, rows)
    lost = cells_where(rows.size, (row, column) => {
      clues[row][column] is some(symbol) and rows[row][column] != symbol
    })

    check(lost.is_empty(), "the solutions for {what} to keep the clues")
  }
}

fn check_ambiguous(square: Square<Int>, hidden: [Cell], what: Str) {
  var rng = random.new(1)
  start = Clock.monotonic()
  _ = latin.make_puzzle(square, edit rng, :any, hidden: hidden) catch refusal {
    check(Clock.monotonic() - start < time_limit, "{what} to be refused in under {time_limit}")
    check(refusal is :hidden_ambiguous, "{what} to be ambiguous")
    return
  }

  panic("expected {what} to be refused")
}

fn main() {
  for order in [Size(300), 999] {
    check_ambiguous(cyclic(order), cells_where(order, (_, _) => true), "all of order {order}")
  }

  check_several(cyclic(50), cells_where(50, (row, _) => row >= 21), "the top 21 rows")
  check_several(cyclic(50), cells_where(50, (_, column) => column >= 21), "the left 21 columns")
  check_several(cyclic(400), cells_where(400, (_, _) => true), "a blank grid")

  for (order, seed) in [(500, 0), (500, 1), (500, 2), (500, 3), (500, 4), (1000, 0)] {
    square = drawn(Size(order), seed)
    columns = cells_where(square.order(), (_, column) => column < 3)
    symbols = cells_where(square.order(), (row, column) => square.at(row, column) < 3)
    of_square = "of order {order} from seed {seed}"
    check_several(square, columns, "three columns {of_square}")
    check_several(square, symbols, "three symbols {of_square}")
    check_ambiguous(square, columns, "three columns {of_square}")
    check_ambiguous(square, symbols, "three symbols {of_square}")
    if order == 500 {
      check_several(square, columns[1..], "nearly three columns {of_square}")
    }
  }
}
