// Decides whether cells can be hidden, by solving the square with just those cells blank.
//
// If those clues don't suit the level, nor do any that have more blanks. So the answer doesn't
// depend on which other clues a puzzle goes on to lose.

part swaps, proofs/hiding

import ./board { Board }
import ./cells { Cell, are_within, lists }
import ./definitions {
  are_clues, are_two_solutions, is_easy, is_only_solution, is_solution, is_square,
}
import ./grid { Grid }
import ./levels { Level, more_clues_still_suit, suits }
import ./needs { Entry }
import ./search { Finding, GuessLimit, Search }
import ./solving { solve_turned }
import ./subsquares
import ./views { View }

// Why the hidden cells can't all be blank.
pub type Obstacle = not_easy | ambiguous | undecided

// Returns a board that has all of the solution but the hidden cells, unless that doesn't suit the
// level. The search comes back too, with what's left of the guesses.
pub fn hide(
  solution: Grid,
  level: Level,
  hidden: [Cell],
  max_guesses: GuessLimit,
) -> (Board, Search) fails Obstacle {
  proved require are_within(hidden, solution.rows.size)
  claim if succeeds { can_hide(level, hidden, solution.rows) }
  claim if fails obstacle { stands_in_the_way(obstacle, level, hidden, solution.rows) }
  claim if level is :any and include_swap(hidden, solution.rows) { fails Obstacle.ambiguous }
  claim if hidden.is_empty() { succeeds }
  claim if succeeds and result is (board, search) {
    board.is_no_deeper_than(0)
      and search.has_order(board.cells.size)
      and is_all_but(board.cells, solution.rows, hidden)
      and is_only_solution(solution.rows, board.cells)
      and suits(level, board.cells, solution.rows)
  }

  shown = clues_without(solution, hidden)
  proof the_most_clues_decide(:easy, hidden, shown, solution.rows)
  proof the_most_clues_decide(:any, hidden, shown, solution.rows)

  // This comes before the board, which is slow to set up for a large square with many blanks.
  if level is :any and find_swap(solution, shown, proof_only(hidden)) is not none {
    fail :ambiguous
  }

  var board = Board.new(shown)
  var search = Search.new(solution.order(), max_guesses)
  if not board.fills_itself(proof_only(solution.rows)) {
    if level is :easy { fail :not_easy }

    match find_solution_differing_anywhere(edit board, edit search, solution) {
      :found(_) => fail :ambiguous
      :out_of_guesses => fail :undecided
      :no_more => {}
    }
  }

  // These clues are themselves the evidence that the cells can be hidden.
  proof clues_show_what_can_be_hidden(level, hidden, board.cells, solution.rows)
  (board, search)
}

fn clues_without(solution: Grid, hidden: [Cell]) -> List<List<u32?>> {
  proved require are_within(hidden, solution.rows.size)
  claim are_clues(result) and is_all_but(result, solution.rows, hidden)

  var shown = solution.as_clues()
  for cell in hidden { shown[cell.row][cell.column] = none }

  shown
}

// Searches as `solve` would, but passes over the solution that's known. It leaves the board as it
// was.
//
// A seed's puzzle depends on the guesses and the weights that this leaves. So a search of turned
// clues has guesses of its own, and only counts if it finds a second solution.
fn find_solution_differing_anywhere(
  edit board: Board,
  edit search: Search,
  solution: Grid,
) -> Finding {
  proved require board.is_no_deeper_than(0) and is_solution(solution.rows, board.cells)
  proved require search.has_order(board.cells.size) and not is_easy(board.cells, solution.rows)
  claim board.is_no_deeper_than(0) and board.cells == old board.cells
  claim search.has_order(board.order())
  claim if result is :found(_) { not is_only_solution(solution.rows, board.cells) }
  claim if result is :no_more { is_only_solution(solution.rows, board.cells) }

  spec clues = board.cells
  _ = board.fill_forced(1)
  if solve_turned(board, search.guesses_left) is some(:several(a, b)) {
    board.rewind(0)
    return :found(if a == solution { b } else { a })
  }

  var untried = List<Entry>()
  search.branch(board, edit untried)

  finding = search.find(edit board, edit untried, solution, proof_only(clues))
  board.rewind(0)
  finding
}

// The claims above are written in terms of these definitions, which are never compiled.

// Whether any clues at all that leave these cells blank would suit the level.
pub spec fn can_hide(level: Level, hidden: [Cell], solution: [List<u32>]) -> Bool {
  any clues: List<List<u32?>> { are_blank(hidden, clues) and suits(level, clues, solution) }
}

// Whether this is a true reason not to hide the cells. It doesn't say how many guesses are enough,
// but only that easy clues need none.
pub spec fn stands_in_the_way(
  obstacle: Obstacle,
  level: Level,
  hidden: [Cell],
  solution: [List<u32>],
) -> Bool {
  match obstacle {
    :not_easy => level is :easy and not can_hide(:easy, hidden, solution)
    :ambiguous => level is :any and not can_hide(:any, hidden, solution)
    :undecided => level is :any and not can_hide(:easy, hidden, solution)
  }
}

// Whether the cells include two whole rows, two whole columns, every cell of two symbols, or a 2 by
// 2 subsquare.
pub spec fn include_swap(cells: [Cell], solution: [List<u32>]) -> Bool {
  order = solution.size
  is_square(solution, order) and any a in 0..order, b in 0..order {
    a != b and (include_lines(cells, solution, a, b) or include_subsquare(cells, solution, a, b))
  }
}

pub spec fn include_lines(cells: [Cell], solution: [List<u32>], a: Int, b: Int) -> Bool {
  order = solution.size
  (every column in 0..order { lists(cells, a, column) and lists(cells, b, column) })
    or (every row in 0..order { lists(cells, row, a) and lists(cells, row, b) })
    or every row in 0..order, column in 0..order {
      if solution[row][column] == a or solution[row][column] == b { lists(cells, row, column) }
    }
}

pub spec fn include_subsquare(cells: [Cell], solution: [List<u32>], top: Int, bottom: Int) -> Bool {
  any left in 0..solution.size, right in 0..solution.size {
    is_hidden_subsquare(cells, solution, top, bottom, left, right)
  }
}

pub spec fn is_hidden_subsquare(
  cells: [Cell],
  solution: [List<u32>],
  top: Int,
  bottom: Int,
  left: Int,
  right: Int,
) -> Bool {
  solution[top][left] == solution[bottom][right]
    and solution[top][right] == solution[bottom][left]
    and lists(cells, top, left)
    and lists(cells, top, right)
    and lists(cells, bottom, left)
    and lists(cells, bottom, right)
}

pub spec fn are_blank(cells: [Cell], clues: [List<u32?>]) -> Bool {
  is_square(clues, clues.size)
    and are_within(cells, clues.size)
    and every cell in cells { clues[cell.row][cell.column] is none }
}

// Whether the clues are the whole solution, but for blanks in just the hidden cells.
pub spec fn is_all_but(clues: [List<u32?>], solution: [List<u32>], hidden: [Cell]) -> Bool {
  is_solution(solution, clues) and every row in 0..clues.size, column in 0..clues.size {
    (clues[row][column] is none) == lists(hidden, row, column)
  }
}
