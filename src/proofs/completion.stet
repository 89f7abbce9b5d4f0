// Why the search for a free symbol always has somewhere to go, and why it ends.

part of completion

// How many columns have this symbol above this row.
spec fn count_above(columns: [List<u32>], row: Int, symbol: Int) -> Int {
  range_list(0, columns.size).count(column => has_above(columns, column, row, symbol))
}

spec fn has_above(columns: [List<u32>], column: Int, row: Int, symbol: Int) -> Bool {
  columns.get(column) is some(line)
    and any above in 0..row { above < line.size and line[above] == symbol }
}

// Each filled row has the symbol in one more column.
proof fn each_row_has_it(columns: [List<u32>], row: Int, symbol: u32) {
  spec order = columns.size

  require are_columns(columns, order), 0 <= row <= order, symbol < order
  require every filled in 0..row { is_filled(columns, filled) }
  decreases row

  claim count_above(columns, row, symbol) == row

  if row == 0 { return }
  each_row_has_it(columns, row - 1, symbol)
  spec line = columns.map(column => column[row - 1])
  pigeonhole_in_range(line, number => Int(number), 0, order)
  if line.find(symbol) is some(at) {
    count_differs_at(
      range_list(0, order),
      at,
      column => has_above(columns, column, row, symbol),
      column => has_above(columns, column, row - 1, symbol),
    )
  }
}

// Two columns can't both lack a symbol that all but one have.
proof fn last_row_is_filled(columns: [List<u32>], row: Int) {
  spec order = columns.size

  require are_columns(columns, order), 0 <= row < order
  require every filled in 0..row { is_filled(columns, filled) }

  claim if row == order - 1 { is_filled(columns, row) }

  if row != order - 1 { return }
  prove every a in 0..order, b in 0..order {
    if a != b { columns[a][row] != columns[b][row] }
  } by {
    next_row_adds(columns, row, a, b)
  }
}

// A symbol that's in this row of column a, and perhaps of b, wasn't above it in either.
proof fn next_row_adds(columns: [List<u32>], row: Int, a: Int, b: Int) {
  spec order = columns.size

  require are_columns(columns, order), 0 <= row < order, 0 <= a < order, 0 <= b < order
  require every filled in 0..row { is_filled(columns, filled) }

  spec symbol = columns[a][row]
  spec is_in_both = a != b and columns[b][row] == symbol
  claim row + 1 + Int(is_in_both) <= count_above(columns, row + 1, symbol) <= order

  each_row_has_it(columns, row, symbol)
  count_differs_at(
    range_list(0, order),
    a,
    column => has_above(columns, column, row, symbol),
    column => column == a or has_above(columns, column, row, symbol),
  )
  count_differs_at(
    range_list(0, order),
    b,
    column => column == a or has_above(columns, column, row, symbol),
    column => column == a
      or (column == b and is_in_both)
      or has_above(columns, column, row, symbol),
  )
}

// How many columns have this symbol in a filled row, or hold it, or have picked it in order.
spec fn count_tried(columns: [List<u32>], picks: [Size], symbol: Int) -> Int {
  range_list(0, columns.size).count(column => has_tried(columns, picks, column, symbol))
}

spec fn has_tried(columns: [List<u32>], picks: [Size], column: Int, symbol: Int) -> Bool {
  picks.get(column) is some(pick) and has_above(columns, column, pick + 1, symbol)
}

// Whether each holder's pick has only moved on when one more column tried its symbol. The holder of
// the `wanted` symbol has yet to move.
spec fn are_picks_paid_for(
  columns: [List<u32>],
  holders: [u32?],
  picks: [Size],
  wanted: Int,
) -> Bool {
  every symbol in 0..holders.size {
    if holders[symbol] is some(holder) {
      picks.get(holder) is some(pick)
        and pick + Int(symbol == wanted) < count_tried(columns, picks, symbol)
    }
  }
}

proof fn first_picks_leave_room(
  columns: [List<u32>],
  row: Int,
  holders: [u32?],
  picks: [Size],
  start: Int,
) {
  spec order = columns.size

  require are_columns(columns, order), 0 <= row < order, is_matching(columns, row, holders)
  require every filled in 0..row { is_filled(columns, filled) }
  require 0 <= start < order, not holds_its_symbol(columns, row, holders, start)
  require picks.size == order, every column in 0..order { picks[column] == row }

  claim are_picks_paid_for(columns, holders, picks, columns[start][row])

  prove every symbol in 0..order {
    if holders[symbol] is not none {
      row + Int(symbol == columns[start][row]) < count_tried(columns, picks, symbol)
    }
  } by {
    if holders[symbol] is some(holder) { next_row_adds(columns, row, holder, start) }
  }
}

proof fn holder_can_pick_again(
  columns: [List<u32>],
  row: Int,
  holders: [u32?],
  picks: [Size],
  wanted: Int,
  holder: u32,
) {
  spec order = columns.size

  require are_columns(columns, order),
    0 <= row < order <= max_order,
    is_matching(columns, row, holders)
  require are_picks(picks, row, order), are_picks_paid_for(columns, holders, picks, wanted)
  require 0 <= wanted < order, holders[wanted] == holder

  spec next = picks[holder] + 1
  spec moved = picks.with_item_at(holder, next)
  claim next < order and are_picks_paid_for(columns, holders, moved, columns[holder][next])

  prove every symbol in 0..order {
    count_tried(columns, moved, symbol)
      == count_tried(columns, picks, symbol) + Int(symbol == columns[holder][next])
  } by {
    count_differs_at(
      range_list(0, order),
      holder,
      column => has_tried(columns, picks, column, symbol),
      column => has_tried(columns, moved, column, symbol),
    )
  }
}

// Whether each column on the path has picked the next one's symbol, and none is on it twice.
spec fn is_path(
  columns: [List<u32>],
  holders: [u32?],
  picks: [Size],
  path: [u32],
  first: u32,
  last: u32,
) -> Bool {
  path.size > 0
    and path[0] == first
    and path[path.size - 1] == last
    and (every i in 0..path.size {
      path[i] < columns.size and every j in 0..i { path[j] != path[i] }
    })
    and every i in 1..path.size {
      holder_of_pick(columns, holders, picks, path[i - 1]) == path[i]
    }
}

spec fn is_path_to_free_symbol(
  columns: [List<u32>],
  holders: [u32?],
  picks: [Size],
  path: [u32],
  first: u32,
) -> Bool {
  path.last() is some(last)
    and is_path(columns, holders, picks, path, first, last)
    and holder_of_pick(columns, holders, picks, last) is none
}

spec fn holder_of_pick(columns: [List<u32>], holders: [u32?], picks: [Size], column: Int) -> u32? {
  symbol = try (try columns.get(column)).get(try picks.get(column))
  try holders.get(symbol)
}

// The path once it has gone on to this column. If it has been there before, the loop is cut out.
spec fn extended(path: [u32], column: u32) -> [u32] {
  if path.find(column) is some(at) { path[..at + 1] } else { path + [column] }
}
