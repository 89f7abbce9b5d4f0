// Completes the top rows of a Latin square, by adding one random row at a time.
//
// A new row is a perfect matching of columns to symbols that they don't have yet. Each column lacks
// as many symbols as each symbol lacks columns, so by Hall's theorem there always is one. It's
// found by random walks, as in Goel, Kapralov and Khanna, "Perfect matchings in O(n log n) time in
// regular bipartite graphs" (2010). A walk that's taking far too long gives way to a search that's
// sure to end.

part proofs/completion

import random { Rng }
import ./grid { Grid, is_arrangement, is_rectangle, max_order, permutation }

pub fn complete(rows: [List<u32>], order: Size, edit rng: Rng) -> Grid {
  proved require rows.size <= order <= max_order and is_rectangle(rows, order)
  claim result.order() == order
  claim every row in 0..rows.size {
    every column in 0..order { result.rows[row][column] == rows[row][column] }
  }

  // Each column has every symbol from the start. Filling a row only reorders the part that's left.
  var columns = List.filled_by(order, column => with_missing(rows.map(row => row[column]), order))
  spec initial = columns
  prove every column in 0..order {
    every row in 0..rows.size { columns[column][row] == rows[row][column] }
  }

  // The longest random search that was measured took under 3 * order^2 picks.
  max_random_picks = (100 * order).saturating_mul(order)
  for row in rows.size..order {
    invariant are_columns(columns, order) and agree_above(columns, initial, rows.size)
    invariant every filled in 0..row { is_filled(columns, filled) }

    fill_row(edit columns, row, max_random_picks, edit rng)
  }

  Grid.new(rows_of(columns))
}

fn rows_of(columns: [List<u32>]) -> List<List<u32>> {
  proved require every column in columns { column.size == columns.size }

  List.filled_by(columns.size, row => columns.map(column => column[row]))
}

// Returns the top of a column, followed by the numbers that it lacks.
fn with_missing(top: [u32], order: Size) -> List<u32> {
  proved require top.size <= order <= max_order and top.all_distinct(number => number)
  proved require every number in top { number < order }
  claim is_arrangement(result, order)
  claim every row in 0..top.size { result[row] == top[row] }

  var column = List.filled_by(order, i => u32(i)), position_of = copy column
  for row, number in top {
    invariant every i in 0..order { column[i] < order and position_of[column[i]] == i }
    invariant every n in 0..order { position_of[n] < order and column[position_of[n]] == n }

    position = position_of[number]
    position_of.swap(number, column[row])
    column.swap(row, position)
  }

  column
}

// Swaps a symbol up into this row in each column, so that no two columns have the same one.
fn fill_row(edit columns: List<List<u32>>, row: Size, max_random_picks: Int, edit rng: Rng) {
  proved require are_columns(columns, columns.size) and row < columns.size <= max_order
  proved require every filled in 0..row { is_filled(columns, filled) }
  claim are_columns(columns, old columns.size) and agree_above(columns, old columns, row)
  claim is_filled(columns, row)

  order = columns.size

  // For each symbol, the column that has it in this row. For each column, where its next pick is.
  var holders = List<u32?>.filled(order, none), picks = List.filled(order, row)
  starts = permutation(order, edit rng)
  for done, start in starts {
    invariant every i in 0..order {
      holds_its_symbol(columns, row, holders, starts[i]) == (i < done)
    }

    path = find_path(columns, row, holders, start, max_random_picks, edit picks, edit rng)
    follow_path(edit columns, row, edit holders, start, picks, path)
  }
}

// Has `start` pick a symbol. If another column holds it, that one picks a different symbol, and so
// on until one is free. A column that's reached again replaces its pick, which cuts out the loop.
fn find_path(
  columns: [List<u32>],
  row: Size,
  holders: [u32?],
  start: u32,
  max_random_picks: Int,
  edit picks: [Size],
  edit rng: Rng,
) -> ProofOnly<List<u32>> {
  proved require are_columns(columns, columns.size) and row < columns.size <= max_order
  proved require every filled in 0..row { is_filled(columns, filled) }
  proved require is_matching(columns, row, holders) and are_picks(picks, row, columns.size)
  proved require start < columns.size and not holds_its_symbol(columns, row, holders, start)
  claim are_picks(picks, row, columns.size)
  claim is_path_to_free_symbol(columns, holders, picks, result, start)

  order = columns.size
  var column = start, first_choice = row
  spec var path: List<u32> = [start]
  for _ in 0..max_random_picks {
    invariant column < order and row <= first_choice < order and are_picks(picks, row, order)
    invariant first_choice > row or column == start
    invariant is_path(columns, holders, picks, path, start, column)

    picks[column] = first_choice + rng.below(order - first_choice)
    proof last_row_is_filled(columns, row)
    column = holders[columns[column][picks[column]]] else return proof_only(path)
    spec path = extended(path, column)
    first_choice = row + 1
  }

  find_path_in_order(columns, row, holders, start, edit picks)
}

// Like `find_path`, but each time that a column is reached, it picks its next symbol. It never runs
// out, since it has one for each other column that could pick the symbol that it holds.
fn find_path_in_order(
  columns: [List<u32>],
  row: Size,
  holders: [u32?],
  start: u32,
  edit picks: [Size],
) -> ProofOnly<List<u32>> {
  spec order = columns.size
  proved require are_columns(columns, columns.size) and row < columns.size <= max_order
  proved require every filled in 0..row { is_filled(columns, filled) }
  proved require is_matching(columns, row, holders) and picks.size == columns.size
  proved require start < columns.size and not holds_its_symbol(columns, row, holders, start)
  claim are_picks(picks, row, order)
  claim is_path_to_free_symbol(columns, holders, picks, result, start)

  picks.fill(row)
  proof first_picks_leave_room(columns, row, holders, picks, start)
  var column = start
  spec var path: List<u32> = [start]
  for made in 0..u64(columns.size) * u64(columns.size) {
    invariant picks.sum() >= made
    invariant column < order and are_picks(picks, row, order)
    invariant is_path(columns, holders, picks, path, start, column)
    invariant are_picks_paid_for(columns, holders, picks, columns[column][picks[column]])

    spec wanted = columns[column][picks[column]]
    column = holders[columns[column][picks[column]]] else return proof_only(path)
    spec path = extended(path, column)
    proof holder_can_pick_again(columns, row, holders, picks, wanted, column)
    picks[column] += 1
  }

  proof sum_bounds(picks, pick => pick, 0, order - 1)
  never
}

// Gives each column on the path its pick, which takes it from the next column on the path.
fn follow_path(
  edit columns: List<List<u32>>,
  row: Size,
  edit holders: [u32?],
  start: u32,
  picks: [Size],
  path: ProofOnly<List<u32>>,
) {
  spec order = old columns.size
  proved require are_columns(columns, columns.size) and row < columns.size
  proved require is_matching(columns, row, holders) and are_picks(picks, row, columns.size)
  proved require start < columns.size and not holds_its_symbol(columns, row, holders, start)
  proved require is_path_to_free_symbol(columns, holders, picks, path, start)
  claim is_matching(columns, row, holders)
  claim are_columns(columns, order) and agree_above(columns, old columns, row)
  claim every other in 0..order {
    holds_its_symbol(columns, row, holders, other)
      == (other == start or holds_its_symbol(old columns, row, old holders, other))
  }

  var column = start
  spec var rest: List<u32> = path
  proof pigeonhole_in_range(rest, on_path => Int(on_path), 0, order)
  for done in 0..columns.size {
    invariant done + rest.size <= order
    invariant is_path_to_free_symbol(columns, holders, picks, rest, column)
    invariant are_columns(columns, order) and is_matching(columns, row, holders)
    invariant column < order and not holds_its_symbol(columns, row, holders, column)
    invariant every other in 0..order {
      (other == column or holds_its_symbol(columns, row, holders, other))
        == (other == start or holds_its_symbol(old columns, row, old holders, other))
    }

    columns[column].swap(row, picks[column])
    column = replace(edit holders[columns[column][row]], column) else return
    spec rest = rest[1..]
  }

  never
}

// The claims above are written in terms of these definitions, which are never compiled.

spec fn are_columns(columns: [List<u32>], order: Int) -> Bool {
  columns.size == order and every column in 0..order { is_arrangement(columns[column], order) }
}

spec fn agree_above(columns: [List<u32>], others: [List<u32>], row: Int) -> Bool {
  every column in 0..columns.size {
    every above in 0..row { columns[column][above] == others[column][above] }
  }
}

spec fn is_filled(columns: [List<u32>], row: Int) -> Bool {
  every a in 0..columns.size {
    every b in 0..columns.size { a == b or columns[a][row] != columns[b][row] }
  }
}

spec fn holds_its_symbol(columns: [List<u32>], row: Int, holders: [u32?], column: Int) -> Bool {
  holders.get(columns[column][row]) is some(some(holder)) and holder == column
}

// Whether each symbol's holder, if it has one, is a column that has it in this row.
spec fn is_matching(columns: [List<u32>], row: Int, holders: [u32?]) -> Bool {
  holders.size == columns.size and every symbol in 0..holders.size {
    if holders[symbol] is some(holder) { holder < columns.size and columns[holder][row] == symbol }
  }
}

spec fn are_picks(picks: [Size], row: Int, order: Int) -> Bool {
  picks.size == order and every column in 0..order { row <= picks[column] < order }
}
