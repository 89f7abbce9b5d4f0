// Solves clues whose symbols are numbers. It tries these in order, and stops at the first verdict.
// 1. If every line is full or wholly blank, src/whole_lines.stet gives two solutions.
// 2. Filling forced blanks may finish the square, or show that it can't be finished.
// 3. Otherwise src/search.stet guesses. If the blanks that are left lie in a few columns or
//    symbols, the clues are first turned, as src/views.stet describes, so that they lie in a few
//    rows.
import ./board { Board }
import ./definitions {
  are_clues, are_two_solutions, are_whole_lines, easy_means_one_solution, has_no_solution, is_easy,
  is_full, is_only_solution, is_solution, keeps,
}
import ./grid { Grid }
import ./needs { Entry }
import ./search { GuessLimit, Search, is_ahead }
import ./views { View }
import ./whole_lines

// The public Verdict, case for case, but with Grids in place of Squares. If that were an alias of
// one generic type, other programs could no longer write `latin.Verdict.undecided`.
pub type GridVerdict = no_solution | one(OnlyGrid) | several(Grid, Grid) | undecided

pub data OnlyGrid { grid: Grid, is_easy: Bool }

pub fn solve(take clues: List<List<u32?>>, max_guesses: GuessLimit) -> GridVerdict {
  spec given = old clues
  proved require are_clues(clues)
  claim if result is :no_solution { has_no_solution(given) }
  claim if result is :one(only) {
    is_only_solution(only.grid.rows, given) and only.is_easy == is_easy(given, only.grid.rows)
  }

  claim if result is :several(a, b) {
    is_solution(a.rows, given) and is_solution(b.rows, given) and a.rows != b.rows
  }

  // Whatever the limit is, easy clues are solved.
  claim every rows: List<List<u32>> {
    if is_easy(given, rows) { result is :one(only) and only.is_easy }
  }

  claim if are_whole_lines(given) { result is :several(_, _) }

  if whole_lines.two_solutions(clues) is some((a, b)) {
    proof easy_means_one_solution(given)
    return :several(a, b)
  }

  var board = Board.new(clues)
  outcome = board.fill_forced(1)
  prove keeps(board.cells, given) and board.has_clues(given)
  prove every rows: List<List<u32>> {
    if is_solution(rows, given) { is_easy(given, rows) == (outcome is :finished) }
  }

  match outcome {
    :finished => return :one(OnlyGrid { grid: board.grid(), is_easy: true })
    :dead_end(_) => return :no_solution
    :stuck => {}
  }

  solve_turned(board, max_guesses)
    else solve_by_guessing(edit board, max_guesses, proof_only(given))
}

// Where needs are equally good, the search works along a row. That suits blanks in a few rows, but
// blanks in a few columns or symbols can take a thousand times the guesses. So this solves those as
// rows, and returns none for any others.
pub fn solve_turned(board: Board, max_guesses: GuessLimit) -> GridVerdict? {
  proved require not is_full(board.cells)
  claim if result is some(verdict) { is_right_if_not_easy(verdict, board.cells) }

  view = try narrow_view(board)
  var turned = Board.new(view.turn_clues(board.cells))
  spec clues = turned.cells
  proof views.turning_is_mutual(view, clues, board.cells)
  proof views.turning_keeps_it_full(view, board.cells, clues)
  proof views.turning_keeps_solutions(view, clues, board.cells)
  proof views.turning_keeps_solutions(view, board.cells, clues)
  match solve_by_guessing(edit turned, max_guesses, proof_only(clues)) {
    :no_solution => :no_solution
    :one(only) => :one(OnlyGrid { grid: view.turn_grid(only.grid), is_easy: false })
    :several(a, b) => :several(view.turn_grid(a), view.turn_grid(b))
    :undecided => :undecided
  }
}

// The view that puts the blanks in the fewest rows, if that's at most half as many as they're in
// now. Scattered blanks would gain nothing by turning.
fn narrow_view(board: Board) -> View? {
  rows = board.needs.count_unfinished_rows()
  columns = board.needs.count_unfinished_columns()
  symbols = board.needs.count_unfinished_symbols()
  if min(columns, symbols) > rows / 2 { return none }
  if columns <= symbols { :columns } else { :symbols }
}

// Looks for two solutions of the clues, from a board that has lost none of them.
fn solve_by_guessing(
  edit board: Board,
  max_guesses: GuessLimit,
  clues: ProofOnly<List<List<u32?>>>,
) -> GridVerdict {
  proved require board.has_clues(clues) and board.is_no_deeper_than(1) and not is_full(board.cells)
  proved require every rows: List<List<u32>> {
    if is_solution(rows, clues) { is_solution(rows, board.cells) }
  }

  claim is_right_if_not_easy(result, clues)

  var search = Search.new(board.order(), max_guesses)
  var untried = List<Entry>()
  search.branch(board, edit untried)
  prove every rows: List<List<u32>> {
    if is_solution(rows, clues) { is_ahead(rows, board, untried) }
  }

  first = match search.find(edit board, edit untried, none, clues) {
    :found(grid) => grid
    :no_more => return :no_solution
    :out_of_guesses => return :undecided
  }

  match search.find(edit board, edit untried, first, clues) {
    :found(second) => :several(first, second)
    :no_more => :one(OnlyGrid { grid: first, is_easy: false })
    :out_of_guesses => :undecided
  }
}

// The claims above are written in terms of this definition, which is never compiled.

// Whether this is a true verdict on clues that aren't easy.
pub spec fn is_right_if_not_easy(verdict: GridVerdict, clues: [List<u32?>]) -> Bool {
  match verdict {
    :no_solution => has_no_solution(clues)
    :one(only) => is_only_solution(only.grid.rows, clues) and not only.is_easy
    :several(a, b) => are_two_solutions(a.rows, b.rows, clues)
    :undecided => true
  }
}
