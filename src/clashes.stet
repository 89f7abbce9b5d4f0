// Finds the clues that keep some rows from being part of a Latin square.

import ./cells { Cell, are_in_reading_order, comes_before, lists }

// Returns each cell that has the same symbol as another in its row or column, in reading order.
pub fn clashing_cells(clues: [List<u32?>], order: Size) -> List<Cell> {
  proved require every row in 0..clues.size { clues[row].size == order }
  claim are_the_clashes(result, clues, order)

  by_row = clues.map(row => repeats(row))
  by_column = List.filled_by(order, column => repeats(clues.map(row => row[column])))
  var cells = List<Cell>()
  for row in 0..clues.size {
    for column in 0..order {
      invariant are_clashes_before(cells, clues, order, row, column)

      if by_row[row][column] or by_column[column][row] { cells.push(Cell { row, column }) }
    }
  }

  cells
}

// Says, for each position in a row or a column, whether it has a symbol that another has too. A
// column may be far shorter than the order, so this uses a Map, and not a list with a place for
// every symbol.
fn repeats(line: [u32?]) -> List<Bool> {
  claim result.size == line.size
  claim every i in 0..line.size { result[i] == is_repeated(line, i) }

  var repeated = List.filled(line.size, false), last_seen = Map<u32, Size>()
  for position, clue in line {
    invariant every symbol, i in last_seen { i < position and line[i] == symbol }
    invariant every i in 0..position {
      if line[i] is some(symbol) { last_seen.has(symbol) }
    }

    invariant repeated.size == line.size and every i in 0..line.size {
      repeated[i] == (i < position and is_repeated(line[..position], i))
    }

    symbol = clue else continue
    if last_seen.put(symbol, position) is some(earlier) {
      repeated[earlier] = true
      repeated[position] = true
    }
  }

  repeated
}

// The claims above are written in terms of these definitions, which are never compiled.

spec fn is_repeated(line: [u32?], position: Int) -> Bool {
  line[position] is not none
    and any other in 0..line.size { other != position and line[other] == line[position] }
}

// Whether the list has every cell that clashes, once and in reading order, and no other.
pub spec fn are_the_clashes<T: Exact>(cells: [Cell], clues: [List<T?>], order: Int) -> Bool {
  are_in_reading_order(cells)
    and (every cell in cells { cell.row < clues.size and cell.column < order })
    and every row in 0..clues.size, column in 0..order {
      lists(cells, row, column) == clashes_at(clues, row, column)
    }
}

// The same as `are_the_clashes`, for just the cells that come before this one.
spec fn are_clashes_before(
  cells: [Cell],
  clues: [List<u32?>],
  order: Int,
  end_row: Int,
  end_column: Int,
) -> Bool {
  are_in_reading_order(cells)
    and (every cell in cells {
      cell.row < clues.size and cell.column < order and cell.is_before(end_row, end_column)
    })
    and every row in 0..clues.size, column in 0..order {
      lists(cells, row, column)
        == (comes_before(row, column, end_row, end_column) and clashes_at(clues, row, column))
    }
}

// Whether this cell has a symbol, and another in its row or column has the same one.
pub spec fn clashes_at<T: Exact>(clues: [List<T?>], row: Int, column: Int) -> Bool {
  clue = clues[row][column]
  clue is not none
    and ((any other in 0..clues[row].size { other != column and clues[row][other] == clue })
      or any other in 0..clues.size { other != row and clues[other][column] == clue })
}
