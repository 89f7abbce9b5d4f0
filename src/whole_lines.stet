// Solves clues whose lines are each full or wholly blank, with no guesses. Full rows can always be
// completed, and two rows that were blank can then be swapped.

import random
import ./definitions {
  are_clues, are_two_solutions, are_whole_columns, are_whole_lines, are_whole_rows, holds,
  is_solution,
}
import ./completion
import ./grid { Grid, is_rectangle }
import ./views { View }

// Returns none unless the rows, the columns or the symbols are like that, with two or more blank.
pub fn two_solutions(clues: [List<u32?>]) -> (Grid, Grid)? {
  proved require are_clues(clues)
  claim if are_whole_lines(clues) { result is not none }
  claim if result is some((a, b)) { are_two_solutions(a.rows, b.rows, clues) }

  solve_as_rows(clues, :rows)
    else solve_as_rows(clues, :columns)
    else solve_as_rows(clues, :symbols)
}

fn solve_as_rows(clues: [List<u32?>], view: View) -> (Grid, Grid)? {
  proved require are_clues(clues)
  claim if view is :rows and are_whole_rows(clues) { result is not none }
  claim if view is :columns and are_whole_columns(clues) { result is not none }
  claim if result is some((a, b)) { are_two_solutions(a.rows, b.rows, clues) }

  (a, b) = try view.two_blank_lines(clues)
  turned = view.turn_clues(clues)
  proof views.turning_moves_blanks(view, turned, clues)
  if not turned.all(row => is_whole(row)) { return none }

  proof views.turning_is_mutual(view, turned, clues)
  proof views.turning_keeps_solutions(view, clues, turned)
  first = view.turn_grid(complete_in_place(turned))
  second = view.swap_lines(first, a, b)
  (first, second)
}

fn is_whole(row: [u32?]) -> Bool {
  claim result == every column in 0..row.size { (row[column] is none) == (row[0] is none) }

  row.all(cell => cell is none) or row.all(cell => cell is not none)
}

// Completes the full rows as if they were on top, and then moves each back to where it was.
fn complete_in_place(clues: [List<u32?>]) -> Grid {
  spec order = clues.size
  proved require are_clues(clues)
  proved require every row in 0..clues.size, column in 0..clues.size {
    (clues[row][column] is none) == (clues[row][0] is none)
  }

  claim is_solution(result.rows, clues)

  var top = List<List<u32>>(), places = List<Size>()
  for row, cells in clues {
    invariant top.size == places.size <= row
    invariant every i in 0..top.size {
      i <= places[i] < row
        and is_row(top[i], clues, places[i])
        and every j in 0..i { places[j] < places[i] }
    }

    invariant every above in 0..row { clues[above][0] is none or places.has(above) }

    if cells[0] is none { continue }

    top.push(cells.filter_map(cell => cell))
    places.push(row)
  }

  // Any completion will do, and a fixed seed gives the same one each time.
  var rng = random.new(0)
  prove is_rectangle(top, order)
  var grid = completion.complete(top, clues.size, edit rng)
  for done, place in reverse places {
    invariant grid.rows.size == order
    invariant every i in 0..places.size {
      is_row(grid.rows[if i < done { i } else { places[i] }], clues, places[i])
    }

    grid.swap_rows(done, place)
  }

  grid
}

// Whether this line is what the clues have in one of their rows.
spec fn is_row(line: [u32], clues: [List<u32?>], row: Int) -> Bool {
  line.size == clues.size
    and every column in 0..line.size { holds(clues, row, column, line[column]) }
}
