// Completes the top rows of a Latin square, by adding one random row at a time.
//
// A new row is a perfect matching of columns to symbols that they don't have yet. Each column lacks
// as many symbols as each symbol lacks columns, so by Hall's theorem there always is one. It's
// found by random walks, as in Goel, Kapralov and Khanna, "Perfect matchings in O(n log n) time in
// regular bipartite graphs" (2010).
import random { Rng }
import ./grid { Grid, has_full_rows, is_rectangle, permutation }

pub fn complete(rows: [List<u32>], order: Size, edit rng: Rng) -> Grid {
  proved require rows.size <= order and is_rectangle(rows, order)
  claim result.order() == order
  claim every row in 0..rows.size {
    every column in 0..order { result.rows[row][column] == rows[row][column] }
  }

  // Each column has every symbol from the start. Filling a row only reorders the part that's left.
  var columns = List.filled_by(order, column => with_missing(rows.map(row => row[column]), order))
  for row in rows.size..order { fill_row(edit columns, row, edit rng) }

  Grid.new(List.filled_by(order, row => columns.map(column => column[row])))
}

// Returns the top of a column, followed by the numbers that it lacks.
fn with_missing(top: [u32], order: Size) -> List<u32> {
  var column = List.filled_by(order, i => u32(i)), position_of = copy column
  for row, number in top {
    position = position_of[number]
    position_of.swap(number, column[row])
    column.swap(row, position)
  }

  column
}

// Swaps a symbol up into this row in each column, so that no two columns have the same one.
fn fill_row(edit columns: List<List<u32>>, row: Size, edit rng: Rng) {
  order = columns.size

  // For each symbol, the column that has it in this row. For each column, where its next pick is.
  var holders = List<u32?>.filled(order, none), picks = List.filled(order, row)
  for start in permutation(order, edit rng) {
    find_path(columns, row, holders, start, edit picks, edit rng)
    follow_path(edit columns, row, edit holders, start, picks)
  }
}

// Has `start` pick a symbol. If another column holds it, that one picks a different symbol, and so
// on until one is free. A column that's reached again replaces its pick, which cuts out the loop.
fn find_path(
  columns: [List<u32>],
  row: Size,
  holders: [u32?],
  start: u32,
  edit picks: [Size],
  edit rng: Rng,
) {
  order = columns.size
  var column = start, first_choice = row
  loop {
    picks[column] = first_choice + rng.below(order - first_choice)
    column = holders[columns[column][picks[column]]] else return
    first_choice = row + 1
  }
}

// Gives each column on the path its pick, which takes it from the next column on the path.
fn follow_path(
  edit columns: List<List<u32>>,
  row: Size,
  edit holders: [u32?],
  start: u32,
  picks: [Size],
) {
  var column = start
  loop {
    columns[column].swap(row, picks[column])
    column = replace(edit holders[columns[column][row]], column) else return
  }
}
