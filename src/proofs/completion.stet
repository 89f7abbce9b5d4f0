// Why the search for a free symbol always has somewhere to go.

part of completion

// How many columns have this symbol above this row.
spec fn count_above(columns: [List<u32>], row: Int, symbol: u32) -> Int {
  range_list(0, columns.size).count(column => has_above(columns, column, row, symbol))
}

spec fn has_above(columns: [List<u32>], column: Int, row: Int, symbol: u32) -> Bool {
  columns.get(column) is some(line) and any above in 0..row { line.get(above) == symbol }
}

// Each filled row has the symbol in one more column.
proof fn each_row_has_it(columns: [List<u32>], row: Int, symbol: u32) {
  spec order = columns.size

  require are_columns(columns, order), 0 <= row <= order, symbol < order
  require every filled in 0..row { is_filled(columns, filled) }
  decreases row

  claim count_above(columns, row, symbol) == row

  if row == 0 { return }
  each_row_has_it(columns, row - 1, symbol)
  spec line = columns.map(column => column[row - 1])
  prove is_filled(columns, row - 1)
  pigeonhole_in_range(line, number => Int(number), 0, order)
  prove line.has(symbol)
  if line.find(symbol) is some(at) {
    count_differs_at(
      range_list(0, order),
      at,
      column => has_above(columns, column, row, symbol),
      column => has_above(columns, column, row - 1, symbol),
    )
  }
}

// Two columns can't both lack a symbol that all but one have.
proof fn last_row_is_filled(columns: [List<u32>], row: Int) {
  spec order = columns.size

  require are_columns(columns, order), 0 <= row < order
  require every filled in 0..row { is_filled(columns, filled) }

  claim if row == order - 1 { is_filled(columns, row) }

  if row != order - 1 { return }
  prove every a in 0..order, b in 0..order {
    if a != b { columns[a][row] != columns[b][row] }
  } by {
    spec symbol = columns[a][row]
    each_row_has_it(columns, row, symbol)
    count_differs_at(
      range_list(0, order),
      a,
      column => has_above(columns, column, row, symbol),
      column => column == a or has_above(columns, column, row, symbol),
    )
    count_differs_at(
      range_list(0, order),
      b,
      column => column == a or has_above(columns, column, row, symbol),
      column => column == a or column == b or has_above(columns, column, row, symbol),
    )
  }
}

// Whether each column on the path has picked the next one's symbol, and none is on it twice.
spec fn is_path(
  columns: [List<u32>],
  holders: [u32?],
  picks: [Size],
  path: [u32],
  first: u32,
  last: u32,
) -> Bool {
  path.size > 0
    and path[0] == first
    and path[path.size - 1] == last
    and (every i in 0..path.size {
      path[i] < columns.size and every j in 0..i { path[j] != path[i] }
    })
    and every i in 1..path.size {
      holder_of_pick(columns, holders, picks, path[i - 1]) == path[i]
    }
}

spec fn is_path_to_free_symbol(
  columns: [List<u32>],
  holders: [u32?],
  picks: [Size],
  path: [u32],
  first: u32,
) -> Bool {
  path.last() is some(last)
    and is_path(columns, holders, picks, path, first, last)
    and holder_of_pick(columns, holders, picks, last) is none
}

spec fn holder_of_pick(columns: [List<u32>], holders: [u32?], picks: [Size], column: Int) -> u32? {
  symbol = try (try columns.get(column)).get(try picks.get(column))
  try holders.get(symbol)
}

// The path once it has gone on to this column. If it has been there before, the loop is cut out.
spec fn extended(path: [u32], column: u32) -> [u32] {
  if path.find(column) is some(at) { path[..at + 1] } else { path + [column] }
}
