// Counts subsquares: sets of k rows and k columns, adjacent or not, whose cells hold just k
// symbols.
//
// Both counts look at each pair of rows. Start at a column, read the lower row's symbol, and go to
// the column where the upper row has that symbol. Repeating that leads back to the start, and a
// subsquare's columns are a cycle of this kind. So a count takes about order^3 / 2 lookups.

part proofs/subsquares

import ./grid { Grid, is_arrangement, is_latin, max_order }

// Up to this order, order^3 fits in an Int. A larger square would take 16 TiB or more.
pub const max_counted_order = (1 << 21) - 1

pub fn count_2x2(grid: Grid) -> Int {
  require grid.order() <= max_counted_order
  claim result == number_of_2x2(grid.rows)

  var corners = 0
  for top, upper in grid.rows {
    invariant corners == 2 * range_list(0, top).sum(row => with_top_2x2(grid.rows, row))
    invariant corners <= top * max_counted_order * max_counted_order

    column_of = positions(upper)
    spec above = corners
    for bottom in top + 1..grid.order() {
      invariant corners
        == above + 2 * range_list(top + 1, bottom).sum(row => in_rows_2x2(grid.rows, top, row))
      invariant corners <= above + bottom * max_counted_order

      lower = grid.rows[bottom]
      spec before = corners
      for column, symbol in lower {
        invariant corners
          == before + range_list(0, column).sum(a => partners(grid.rows, top, bottom, a))
        invariant corners <= before + column

        proof only_partner(grid.rows, top, bottom, column, column_of[symbol])
        corners += Int(lower[column_of[symbol]] == upper[column])
      }

      proof each_is_found_twice(grid.rows, top, bottom)
    }
  }

  corners / 2  // Each subsquare was found from both of its columns.
}

pub fn count_3x3(grid: Grid) -> Int {
  require grid.order() <= max_counted_order
  claim result == number_of_3x3(grid.rows)

  row_of = List.filled_by(grid.order(), column => positions(grid.rows.map(row => row[column])))
  var total = 0
  for top, upper in grid.rows {
    invariant total == range_list(0, top).sum(row => with_top_3x3(grid.rows, row))
    invariant total <= top * max_counted_order * max_counted_order

    column_of = positions(upper)
    spec above = total
    for middle in top + 1..grid.order() {
      invariant total
        == above + range_list(top + 1, middle).sum(row => with_top_two_3x3(grid.rows, top, row))
      invariant total <= above + middle * max_counted_order

      lower = grid.rows[middle]
      spec before = total
      for a in 0..grid.order() {
        invariant total
          == before + range_list(0, a).sum(left => with_left_3x3(grid.rows, top, middle, left))
        invariant total <= before + a

        b = column_of[lower[a]]
        c = column_of[lower[b]]
        proof only_candidate(grid.rows, top, middle, row_of[a][upper[c]], a, b, c)
        if lower[c] != upper[a] { continue }

        // These two rows read x y z and y z x in columns a, b and c, so the third needs z x y. A
        // subsquare is only counted from its top two rows and its leftmost column.
        bottom = row_of[a][upper[c]]
        is_closed = grid.rows[bottom][b] == upper[a] and grid.rows[bottom][c] == upper[b]
        if is_closed and bottom > middle and a < b and a < c { total += 1 }
      }
    }
  }

  total
}

// Returns where each number is in a row or a column.
pub fn positions(line: [u32]) -> List<u32> {
  proved require is_arrangement(line, line.size) and line.size <= max_order
  claim result.size == line.size
  claim every number in 0..line.size {
    result[number] < line.size and line[result[number]] == number
  }

  proof pigeonhole_in_range(line, number => Int(number), 0, line.size)
  var found = List.filled(line.size, u32(0))
  for position, number in line { found[number] = u32(position) }

  found
}

// The claims above are written in terms of these definitions, which are never compiled. They try
// every set of rows and columns.

pub spec fn number_of_2x2<T: Exact>(rows: [List<T>]) -> Int {
  range_list(0, rows.size).sum(top => with_top_2x2(rows, top))
}

spec fn with_top_2x2<T: Exact>(rows: [List<T>], top: Int) -> Int {
  range_list(top + 1, rows.size).sum(bottom => in_rows_2x2(rows, top, bottom))
}

spec fn in_rows_2x2<T: Exact>(rows: [List<T>], top: Int, bottom: Int) -> Int {
  range_list(0, rows.size).sum(b => range_list(0, b).count(a => is_2x2(rows, top, bottom, a, b)))
}

// Whether, in columns a and b, the bottom row holds only the two symbols that the top row does.
spec fn is_2x2<T: Exact>(rows: [List<T>], top: Int, bottom: Int, a: Int, b: Int) -> Bool {
  symbols = [cell_at(rows, top, a), cell_at(rows, top, b)]
  symbols.has(cell_at(rows, bottom, a)) and symbols.has(cell_at(rows, bottom, b))
}

pub spec fn number_of_3x3<T: Exact>(rows: [List<T>]) -> Int {
  range_list(0, rows.size).sum(top => with_top_3x3(rows, top))
}

spec fn with_top_3x3<T: Exact>(rows: [List<T>], top: Int) -> Int {
  range_list(top + 1, rows.size).sum(middle => with_top_two_3x3(rows, top, middle))
}

spec fn with_top_two_3x3<T: Exact>(rows: [List<T>], top: Int, middle: Int) -> Int {
  range_list(0, rows.size).sum(a => with_left_3x3(rows, top, middle, a))
}

spec fn with_left_3x3<T: Exact>(rows: [List<T>], top: Int, middle: Int, a: Int) -> Int {
  range_list(middle + 1, rows.size).sum(bottom => in_rows_3x3(rows, top, middle, bottom, a))
}

spec fn in_rows_3x3<T: Exact>(rows: [List<T>], top: Int, middle: Int, bottom: Int, a: Int) -> Int {
  range_list(a + 1, rows.size).sum(b => {
    range_list(b + 1, rows.size).count(c => is_3x3(rows, top, middle, bottom, a, b, c))
  })
}

// Whether, in columns a, b and c, the other two rows hold only the top row's three symbols.
spec fn is_3x3<T: Exact>(
  rows: [List<T>],
  top: Int,
  middle: Int,
  bottom: Int,
  a: Int,
  b: Int,
  c: Int,
) -> Bool {
  symbols = [cell_at(rows, top, a), cell_at(rows, top, b), cell_at(rows, top, c)]
  symbols.has(cell_at(rows, middle, a))
    and symbols.has(cell_at(rows, middle, b))
    and symbols.has(cell_at(rows, middle, c))
    and symbols.has(cell_at(rows, bottom, a))
    and symbols.has(cell_at(rows, bottom, b))
    and symbols.has(cell_at(rows, bottom, c))
}

spec fn cell_at<T: Exact>(rows: [List<T>], row: Int, column: Int) -> T? {
  if 0 <= row < rows.size and 0 <= column < rows[row].size { rows[row][column] } else { none }
}
