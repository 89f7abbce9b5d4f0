// Finds a second solution with no guesses, if the hidden cells can plainly be swapped.

part of hiding

// `shown` is the solution with just the hidden cells blank.
//
// The caller only asks whether there's a swap, but the swapped square is what proves that the cells
// are ambiguous. It's built at most once, in order^2 steps, as `shown` was.
fn find_swap(solution: Grid, shown: [List<u32?>], hidden: ProofOnly<List<Cell>>) -> Grid? {
  proved require are_clues(shown) and is_all_but(shown, solution.rows, hidden)
  claim if include_swap(hidden, solution.rows) { result is not none }
  claim if result is some(other) { are_two_solutions(solution.rows, other.rows, shown) }

  swap_blank_lines(solution, shown, :rows)
    else swap_blank_lines(solution, shown, :columns)
    else swap_blank_lines(solution, shown, :symbols)
    else swap_subsquare(solution, shown, hidden)
}

fn swap_blank_lines(solution: Grid, shown: [List<u32?>], view: View) -> Grid? {
  proved require are_clues(shown) and is_solution(solution.rows, shown)
  claim if result is some(other) { are_two_solutions(solution.rows, other.rows, shown) }
  claim if result is none {
    every a in 0..shown.size, b in 0..shown.size {
      a == b or not (view.is_blank(shown, a) and view.is_blank(shown, b))
    }
  }

  (a, b) = try view.two_blank_lines(shown)
  view.swap_lines(solution, a, b)
}

// A hidden cell and a row below it leave one place for a subsquare's other column. So this takes up
// to `order` lookups for each hidden cell.
fn swap_subsquare(solution: Grid, shown: [List<u32?>], hidden: ProofOnly<List<Cell>>) -> Grid? {
  proved require is_all_but(shown, solution.rows, hidden)
  claim if result is some(other) { are_two_solutions(solution.rows, other.rows, shown) }
  claim if result is none {
    every top in 0..shown.size, bottom in 0..shown.size {
      top == bottom or not include_subsquare(hidden, solution.rows, top, bottom)
    }
  }

  for top, upper in solution.rows {
    invariant every a in 0..top, b in a + 1..shown.size {
      not include_subsquare(hidden, solution.rows, a, b)
    }

    blanks = blank_columns(shown[top])
    if blanks.size < 2 { continue }

    column_of = subsquares.positions(upper)
    for bottom in top + 1..solution.order() {
      invariant every b in top + 1..bottom { not include_subsquare(hidden, solution.rows, top, b) }

      lower = solution.rows[bottom]
      for done, left in blanks {
        invariant every i in 0..done, right in 0..shown.size {
          not is_hidden_subsquare(hidden, solution.rows, top, bottom, blanks[i], right)
        }

        right = column_of[lower[left]]
        if lower[right] == upper[left]
            and shown[top][right] is none
            and shown[bottom][left] is none
            and shown[bottom][right] is none {
          return with_subsquare_swapped(solution, top, bottom, left, right)
        }
      }
    }
  }

  none
}

fn blank_columns(row: [u32?]) -> List<Size> {
  claim every column in result { column < row.size and row[column] is none }
  claim every column in 0..row.size { row[column] is not none or result.has(column) }

  var blanks = List<Size>()
  for column, cell in row {
    if cell is none { blanks.push(column) }
  }

  blanks
}

fn with_subsquare_swapped(grid: Grid, top: Size, bottom: Size, left: Size, right: Size) -> Grid {
  spec order = grid.rows.size
  proved require top < bottom < grid.rows.size and left < grid.rows.size and right < grid.rows.size
  proved require grid.rows[top][left] == grid.rows[bottom][right]
    and grid.rows[top][right] == grid.rows[bottom][left]
  claim result.rows.size == order and result.rows[top][left] != grid.rows[top][left]
  claim every row in 0..order, column in 0..order {
    result.rows[row][column] == grid.rows[row][column]
      or ((row == top or row == bottom) and (column == left or column == right))
  }

  var rows = copy grid.rows
  rows[top].swap(left, right)
  rows[bottom].swap(left, right)
  Grid.new(rows)
}
