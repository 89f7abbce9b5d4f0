// Turns a square, so that its columns or its symbols become its rows.
//
// Row, column and symbol play the same part in a Latin square, so exchanging two of them in every
// entry gives another, which is called a conjugate. Turning it the same way again gives it back.

part proofs/views

import ./cells { comes_before }
import ./definitions { are_clues, holds, is_full, is_solution, is_square, lines_have_every_symbol }
import ./grid { Grid, is_latin, max_order }
import ./needs { Entry }

// Which lines of the square are seen as its rows.
pub type View = rows | columns | symbols

pub fn View.turn(self, entry: Entry) -> Entry {
  match self {
    :rows => entry
    :columns => Entry { ..entry, row: entry.column, column: entry.row }
    :symbols => Entry { ..entry, row: entry.symbol, symbol: entry.row }
  }
}

pub fn View.turn_clues(self, clues: [List<u32?>]) -> List<List<u32?>> {
  proved require are_clues(clues)
  claim are_clues(result) and @are_turned(result, clues)

  order = clues.size
  var turned = List.filled(order, List<u32?>.filled(order, none))
  for row in 0..order {
    invariant @are_turned_before(turned, clues, row, 0)

    for column in 0..order {
      invariant @are_turned_before(turned, clues, row, column)

      symbol = clues[row][column] else continue
      entry = @turn(Entry { row, column, symbol })
      turned[entry.row][entry.column] = u32(entry.symbol)
    }
  }

  turned
}

pub fn View.turn_grid(self, grid: Grid) -> Grid {
  claim result.rows == @turned_rows(grid.rows)

  clues = grid.as_clues()
  turned = @turn_clues(clues)
  proof turning_keeps_it_full(self, turned, clues)
  proof turning_keeps_solutions(self, turned, clues)

  // Full clues have only one solution.
  prove is_solution(@turned_rows(grid.rows), turned)
  Grid.new(turned.map(row => row.filter_map(cell => cell)))
}

// Returns two rows of this view that have no clue, if there are two.
pub fn View.two_blank_lines(self, clues: [List<u32?>]) -> (Size, Size)? {
  proved require are_clues(clues)
  claim if result is some((a, b)) {
    a < b < clues.size and @is_blank(clues, a) and @is_blank(clues, b)
  }

  claim if result is none {
    every a in 0..clues.size, b in 0..clues.size {
      a == b or not (@is_blank(clues, a) and @is_blank(clues, b))
    }
  }

  order = clues.size
  var has_clue = List.filled(order, false)
  for row in 0..order {
    for column in 0..order {
      invariant @are_marked_before(has_clue, clues, row, column)

      symbol = clues[row][column] else continue
      has_clue[@turn(Entry { row, column, symbol }).row] = true
    }
  }

  first = try has_clue.find(false)
  last = try has_clue.find_last_where(has => not has)
  if first < last { (first, last) } else { none }
}

// Returns the grid with two of its rows, columns or symbols exchanged.
pub fn View.swap_lines(self, grid: Grid, a: Size, b: Size) -> Grid {
  spec order = grid.rows.size
  proved require a < b < grid.rows.size
  claim result.rows.size == order and result.rows != grid.rows
  claim every row in 0..order, column in 0..order {
    result.rows[row][column] == grid.rows[row][column]
      or @line_of(row, column, grid.rows[row][column]) == a
      or @line_of(row, column, grid.rows[row][column]) == b
  }

  var turned = @turn_grid(grid)
  spec before = turned.rows
  turned.swap_rows(a, b)
  proof turning_twice_undoes_it(self, grid.rows)  // Without the swap, the grid would come back.
  proof turning_moves_entries(self, grid.rows)
  proof turning_moves_entries(self, turned.rows)
  swapped = @turn_grid(turned)

  // An entry in any other line stays where it was in the turned grid, so it comes back unchanged.
  prove every row in 0..order, column in 0..order {
    swapped.rows[row][column] == grid.rows[row][column]
      or @line_of(row, column, grid.rows[row][column]) == a
      or @line_of(row, column, grid.rows[row][column]) == b
  } by {
    prove before[@line_of(row, column, grid.rows[row][column])].size == order
  }

  swapped
}

// The claims above are written in terms of these definitions, which are never compiled.

// Whether the clues, seen this way, have this symbol in this cell.
pub spec fn View.sees(self, clues: [List<u32?>], row: Int, column: Int, symbol: Int) -> Bool {
  match self {
    :rows => holds(clues, row, column, symbol)
    :columns => holds(clues, column, row, symbol)
    :symbols => holds(clues, symbol, column, row)
  }
}

// Whether the clues have nothing in this row, or in this column, or of this symbol.
pub spec fn View.is_blank(self, clues: [List<u32?>], line: Int) -> Bool {
  every row in 0..clues.size, column in 0..clues.size {
    if clues[row][column] is some(symbol) { @line_of(row, column, symbol) != line }
  }
}

pub spec fn View.line_of(self, row: Int, column: Int, symbol: Int) -> Int {
  match self {
    :rows => row
    :columns => column
    :symbols => symbol
  }
}

pub spec fn View.are_turned(self, turned: [List<u32?>], clues: [List<u32?>]) -> Bool {
  order = clues.size
  is_square(clues, order)
    and is_square(turned, order)
    and every row in 0..order, column in 0..order, symbol in 0..order {
      holds(turned, row, column, symbol) == @sees(clues, row, column, symbol)
    }
}

pub spec fn View.turned_rows(self, rows: [List<u32>]) -> [List<u32>] {
  lines = range_list(0, rows.size)
  lines.map(row => lines.map(column => @turned_cell(rows, row, column)))
}

pub spec fn View.turned_cell(self, rows: [List<u32>], row: Int, column: Int) -> u32 {
  if not (is_square(rows, rows.size) and 0 <= row < rows.size and 0 <= column < rows.size) {
    return 0
  }

  match self {
    :rows => rows[row][column]
    :columns => rows[column][row]
    :symbols => u32(min(rows.find_where(line => line[column] == row) else 0, max_order))
  }
}
