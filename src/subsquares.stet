// Counts subsquares: sets of k rows and k columns, adjacent or not, whose cells hold just k
// symbols.
//
// Both counts look at each pair of rows. Start at a column, read the lower row's symbol, and go to
// the column where the upper row has that symbol. Repeating that leads back to the start, and a
// subsquare's columns are a cycle of this kind. So a count takes about order^3 / 2 lookups.
import ./grid { Grid }

pub fn count_2x2(grid: Grid) -> Int {
  var corners = 0
  for top, upper in grid.rows {
    column_of = positions(upper)
    for lower in grid.rows[top + 1..] {
      for column, symbol in lower { corners += Int(lower[column_of[symbol]] == upper[column]) }
    }
  }

  corners / 2  // Each subsquare was found from both of its columns.
}

pub fn count_3x3(grid: Grid) -> Int {
  row_of = List.filled_by(grid.order(), column => positions(grid.rows.map(row => row[column])))
  var total = 0
  for top, upper in grid.rows {
    column_of = positions(upper)
    for middle in top + 1..grid.order() {
      lower = grid.rows[middle]
      for a in 0..grid.order() {
        b = column_of[lower[a]]
        c = column_of[lower[b]]
        if lower[c] != upper[a] { continue }

        // These two rows read x y z and y z x in columns a, b and c, so the third needs z x y. A
        // subsquare is only counted from its top two rows and its leftmost column.
        bottom = row_of[a][upper[c]]
        is_closed = grid.rows[bottom][b] == upper[a] and grid.rows[bottom][c] == upper[b]
        if is_closed and bottom > middle and a < b and a < c { total += 1 }
      }
    }
  }

  total
}

// Returns where each number is in a row or a column.
fn positions(line: [u32]) -> List<u32> {
  var found = List.filled(line.size, u32(0))
  for position, number in line { found[number] = u32(position) }

  found
}
