// Finds the cells that keep some rows from being part of a Latin square.

import ./cells { Cell, are_in_reading_order, lists }

// Returns each cell that has the same value as another in its row or column, in reading order.
pub fn clashing_cells<T: Key + Copy>(rows: [List<T>], order: Size) -> List<Cell> {
  proved require every row in 0..rows.size { rows[row].size == order }
  claim are_the_clashes(result, rows, order)

  by_row = rows.map(row => repeats(row))
  by_column = List.filled_by(order, column => repeats(rows.map(row => row[column])))
  var cells = List<Cell>()
  for row in 0..rows.size {
    for column in 0..order {
      if by_row[row][column] or by_column[column][row] { cells.push(Cell { row, column }) }
    }
  }

  cells
}

// Says, for each position in a row or a column, whether another has the same number. A column may
// be far shorter than the order, so this uses a Map, and not a list with a place for every number.
fn repeats<T: Key + Copy>(line: [T]) -> List<Bool> {
  claim result.size == line.size
  claim every i in 0..line.size { result[i] == is_repeated(line, i) }

  var repeated = List.filled(line.size, false), last_seen = Map<T, Size>()
  for position, number in line {
    invariant every n, i in last_seen { i < position and line[i] == n }

    if last_seen.get(number) is some(earlier) {
      repeated[earlier] = true
      repeated[position] = true
    }

    last_seen[number] = position
  }

  repeated
}

spec fn is_repeated<T: Exact>(line: [T], position: Int) -> Bool {
  any other in 0..line.size { other != position and line[other] == line[position] }
}

// Whether the list has every cell that clashes, once and in reading order, and no other.
pub spec fn are_the_clashes<T: Exact>(cells: [Cell], rows: [List<T>], order: Int) -> Bool {
  (every cell in cells {
    cell.row < rows.size and cell.column < order and clashes_at(rows, cell.row, cell.column)
  })
    and are_in_reading_order(cells)
    and every row in 0..rows.size {
      every column in 0..order {
        if clashes_at(rows, row, column) { lists(cells, row, column) }
      }
    }
}

// Whether another cell in this one's row or column holds the same symbol.
pub spec fn clashes_at<T: Exact>(rows: [List<T>], row: Int, column: Int) -> Bool {
  (any other in 0..rows[row].size { other != column and rows[row][other] == rows[row][column] })
    or any other in 0..rows.size { other != row and rows[other][column] == rows[row][column] }
}
