// Makes a puzzle's clues, by trying to blank each cell of its solution in turn.
//
// One turn for each cell is enough. If a clue can't be spared now, it can't be once others have
// gone.

part swaps, proofs/blanking

import random { Rng }
import ./board { Board }
import ./cells { Cell, are_apart, are_within, comes_before, lists }
import ./definitions {
  are_clues, are_two_solutions, filling_shows_what_is_easy, is_easy, is_only_solution, is_solution,
  is_square, keeps, with_cell,
}
import ./grid { Grid }
import ./needs { Entry, Need }
import ./search { Finding, GuessLimit, Search, is_ahead, solve_turned }
import ./subsquares
import ./views { View }

pub data Blanked { clues: List<List<u32?>>, is_easy: Bool, is_known_minimal: Bool }

pub type Level =
  | easy  // The clues are easy, and blanking any one more would make them not easy.
  | any   // They need not be easy, and blanking any one more would allow a second solution.

// Why the hidden cells can't all be blank.
pub type Obstacle = not_easy | ambiguous | undecided

// Both levels first blank the clues that the others force. Those cost no guesses, so even if level
// any soon reaches the limit, most of the clues that can go have gone.
pub fn make_clues(
  solution: Grid,
  level: Level,
  pins: [Cell],
  hidden: [Cell],
  max_guesses: GuessLimit,
  edit rng: Rng,
) -> Blanked fails Obstacle {
  proved require are_within(pins, solution.rows.size) and are_within(hidden, solution.rows.size)
  proved require are_apart(pins, hidden)
  claim if succeeds { can_hide(level, hidden, solution.rows) }
  claim if fails obstacle { stands_in_the_way(obstacle, level, hidden, solution.rows) }
  claim if level is :any and include_swap(hidden, solution.rows) { fails Obstacle.ambiguous }
  claim if fails { identical(rng, old rng) and not hidden.is_empty() }
  claim if succeeds { are_blank(hidden, result.clues) }
  claim if succeeds {
    are_clues(result.clues) and is_only_solution(solution.rows, result.clues)
  }

  claim if succeeds {
    every pin in pins { result.clues[pin.row][pin.column] is not none }
  }

  claim if succeeds { result.is_easy == is_easy(result.clues, solution.rows) }
  claim if succeeds and result.is_known_minimal {
    is_minimal(level, result.clues, solution.rows, pins)
  }

  claim if succeeds and level is :easy { result.is_easy and result.is_known_minimal }

  shown = clues_without(solution, hidden)
  proof the_most_clues_decide(:easy, hidden, shown, solution.rows)
  proof the_most_clues_decide(:any, hidden, shown, solution.rows)

  // This comes before the board, which is slow to set up for a large square with many blanks.
  if level is :any and find_swap(solution, shown, proof_only(hidden)) is not none {
    fail :ambiguous
  }

  var board = Board.new(shown)
  var search = Search.new(solution.order(), max_guesses)
  check_start(edit board, edit search, solution, level)
  proof clues_show_what_can_be_hidden(level, hidden, board.cells, solution.rows)

  turns = unpinned_cells(solution.order(), pins, edit rng)
  blank_while_forced(edit board, solution, turns)
  if level is :easy {
    return Blanked { clues: board.cells, is_easy: true, is_known_minimal: true }
  }

  is_known_minimal = blank_while_unique(edit board, edit search, solution, turns)
  is_still_easy = fills_itself(edit board, proof_only(solution.rows))
  Blanked { clues: board.cells, is_easy: is_still_easy, is_known_minimal }
}

fn clues_without(solution: Grid, hidden: [Cell]) -> List<List<u32?>> {
  proved require are_within(hidden, solution.rows.size)
  claim are_clues(result) and is_all_but(result, solution.rows, hidden)

  var shown = solution.as_clues()
  for cell in hidden { shown[cell.row][cell.column] = none }

  shown
}

// Fails unless the clues suit the level. If they don't, nor do any that have more blanks. It leaves
// the board as it was.
fn check_start(edit board: Board, edit search: Search, solution: Grid, level: Level)
    fails Obstacle {
  spec clues = old board.cells
  proved require board.is_no_deeper_than(0) and is_solution(solution.rows, board.cells)
  proved require search.has_order(board.cells.size)
  claim board.is_no_deeper_than(0) and board.cells == clues and search.has_order(clues.size)
  claim if succeeds {
    is_only_solution(solution.rows, clues) and suits(level, clues, solution.rows)
  }

  claim if fails obstacle {
    not is_easy(clues, solution.rows) and (obstacle is :not_easy) == (level is :easy)
  }

  claim if fails Obstacle.ambiguous { not is_only_solution(solution.rows, clues) }

  if fills_itself(edit board, proof_only(solution.rows)) { return }
  if level is :easy { fail :not_easy }

  match find_other_solution(edit board, edit search, solution) {
    :found(_) => fail :ambiguous
    :out_of_guesses => fail :undecided
    :no_more => {}
  }
}

// Searches as `solve` would, but passes over the solution that's known. It leaves the board as it
// was.
//
// A seed's puzzle depends on the guesses and the weights that this leaves. So a search of turned
// clues has guesses of its own, and only counts if it finds a second solution.
fn find_other_solution(edit board: Board, edit search: Search, solution: Grid) -> Finding {
  proved require board.is_no_deeper_than(0) and is_solution(solution.rows, board.cells)
  proved require search.has_order(board.cells.size) and not is_easy(board.cells, solution.rows)
  claim board.is_no_deeper_than(0) and board.cells == old board.cells
  claim search.has_order(board.order())
  claim if result is :found(_) { not is_only_solution(solution.rows, board.cells) }
  claim if result is :no_more { is_only_solution(solution.rows, board.cells) }

  spec clues = board.cells
  _ = board.fill_forced(1)
  if solve_turned(board, search.guesses_left) is some(:several(a, b)) {
    board.rewind(0)
    return :found(if a == solution { b } else { a })
  }

  var untried = List<Entry>()
  search.branch(board, edit untried)

  finding = search.find(edit board, edit untried, solution, proof_only(clues))
  board.rewind(0)
  finding
}

// Returns the cells that aren't pinned, in a random order.
fn unpinned_cells(order: Size, pins: [Cell], edit rng: Rng) -> List<Cell> {
  proved require are_within(pins, order)
  claim are_within(result, order)
  claim every row in 0..order, column in 0..order {
    lists(result, row, column) != lists(pins, row, column)
  }

  var is_pinned = List.filled(order, List.filled(order, false))
  for done, pin in pins {
    invariant is_square(is_pinned, order) and every row in 0..order, column in 0..order {
      is_pinned[row][column] == lists(pins[..done], row, column)
    }

    is_pinned[pin.row][pin.column] = true
  }

  var cells = List<Cell>()
  for row in 0..order {
    for column in 0..order {
      invariant are_unpinned_before(cells, pins, order, row, column)

      if not is_pinned[row][column] { cells.push(Cell { row, column }) }
    }
  }

  rng.shuffle(edit cells)
  cells
}

// Blanks each clue that filling forced blanks would bring back. If the clues are easy, those are
// just the ones that they can lose and stay so.
fn blank_while_forced(edit board: Board, solution: Grid, turns: [Cell]) {
  spec was_easy = is_easy(old board.cells, solution.rows)
  proved require is_puzzle(board, solution) and are_within(turns, board.cells.size)
  claim is_puzzle(board, solution) and is_easy(board.cells, solution.rows) == was_easy
  claim lost_only(board.cells, old board.cells, turns)
  claim are_needed(:easy, turns, board.cells, solution.rows)

  for done, cell in turns {
    invariant is_puzzle(board, solution) and is_easy(board.cells, solution.rows) == was_easy
    invariant lost_only(board.cells, old board.cells, turns)

    // Each cell that has had its turn is blank, or can't be spared.
    invariant are_needed(:easy, turns[..done], board.cells, solution.rows)

    if board.cells[cell.row][cell.column] is none { continue }

    spec before = board.cells
    board.blank(cell.row, cell.column)
    if not comes_back(edit board, cell, proof_only(before), proof_only(solution.rows)) {
      board.fill(entry_at(solution, cell), 0)
      prove board.cells == before
    }

    proof needed_clues_stay_needed(:easy, turns[..done], before, board.cells, solution.rows)
  }
}

// Whether filling forced blanks fills this one. It leaves the board as it was.
fn comes_back(
  edit board: Board,
  cell: Cell,
  before: ProofOnly<List<List<u32?>>>,
  solution: ProofOnly<List<List<u32>>>,
) -> Bool {
  proved require board.is_no_deeper_than(0) and is_only_solution(solution, before)
  proved require cell.row < before.size
    and cell.column < before.size
    and board.cells == with_cell(before, cell.row, cell.column, none)
  claim board.is_no_deeper_than(0) and board.cells == old board.cells
  claim if result { is_only_solution(solution, board.cells) }
  claim is_easy(board.cells, solution) == (result and is_easy(before, solution))

  _ = board.fill_forced(1)
  proof filling_shows_what_is_easy(old board.cells, board.cells, solution)
  prove is_solution(solution, board.cells)
  prove if board.cells[cell.row][cell.column] is not none { keeps(board.cells, before) }
  is_filled = board.cells[cell.row][cell.column] is not none
  board.rewind(0)
  is_filled
}

// Whether the clues are easy. It leaves the board as it was.
fn fills_itself(edit board: Board, solution: ProofOnly<List<List<u32>>>) -> Bool {
  proved require board.is_no_deeper_than(0) and is_solution(solution, board.cells)
  claim board.is_no_deeper_than(0) and board.cells == old board.cells
  claim result == is_easy(board.cells, solution)
  claim if result { is_only_solution(solution, board.cells) }

  outcome = board.fill_forced(1)
  proof filling_shows_what_is_easy(old board.cells, board.cells, solution)
  board.rewind(0)
  outcome is :finished
}

// Returns whether every clue was settled before the guesses ran out.
fn blank_while_unique(
  edit board: Board,
  edit search: Search,
  solution: Grid,
  turns: [Cell],
) -> Bool {
  proved require is_puzzle(board, solution) and are_within(turns, board.cells.size)
  proved require search.has_order(board.cells.size)
  claim is_puzzle(board, solution) and lost_only(board.cells, old board.cells, turns)
  claim if result { are_needed(:any, turns, board.cells, solution.rows) }

  for done, cell in turns {
    invariant is_puzzle(board, solution) and lost_only(board.cells, old board.cells, turns)

    // Each cell that has had its turn is blank, or can't be spared.
    invariant are_needed(:any, turns[..done], board.cells, solution.rows)

    if board.cells[cell.row][cell.column] is none { continue }

    spec before = board.cells
    board.blank(cell.row, cell.column)
    finding = find_second_solution(edit board, edit search, solution, cell)
    if finding is not :no_more {
      board.fill(entry_at(solution, cell), 0)
      prove board.cells == before
    }

    if finding is :out_of_guesses { return false }
    proof needed_clues_stay_needed(:any, turns[..done], before, board.cells, solution.rows)
  }

  true
}

// The clues had one solution until this cell was blanked, so a second has to differ there. It
// leaves the board as it was.
fn find_second_solution(
  edit board: Board,
  edit search: Search,
  solution: Grid,
  cell: Cell,
) -> Finding {
  proved require board.is_no_deeper_than(0) and is_solution(solution.rows, board.cells)
  proved require search.has_order(board.cells.size)
    and cell.row < board.cells.size
    and cell.column < board.cells.size
  proved require every rows: List<List<u32>> {
    if is_solution(rows, board.cells)
        and rows[cell.row][cell.column] == solution.rows[cell.row][cell.column] {
      rows == solution.rows
    }
  }

  claim board.is_no_deeper_than(0) and board.cells == old board.cells
  claim search.has_order(board.order())
  claim if result is :found(_) { not is_only_solution(solution.rows, board.cells) }
  claim if result is :no_more { is_only_solution(solution.rows, board.cells) }

  spec clues = board.cells
  _ = board.fill_forced(1)
  var untried = board.ways(Need { kind: :cell, x: cell.row, y: cell.column })
  spec ways = untried
  original = entry_at(solution, cell)
  untried.retain(guess => guess != original)
  prove every rows: List<List<u32>> {
    if is_solution(rows, clues) and rows != solution.rows { is_ahead(rows, board, untried) }
  } by {
    prove any way in ways { way.is_in(rows) }
  }

  finding = search.find(edit board, edit untried, solution, proof_only(clues))
  board.rewind(0)
  finding
}

fn entry_at(solution: Grid, cell: Cell) -> Entry {
  proved require cell.row < solution.rows.size and cell.column < solution.rows.size

  Entry { row: cell.row, column: cell.column, symbol: solution.rows[cell.row][cell.column] }
}

// The claims above are written in terms of these definitions, which are never compiled.

// Whether each clue that isn't pinned is needed.
pub spec fn is_minimal(
  level: Level,
  clues: [List<u32?>],
  solution: [List<u32>],
  pins: [Cell],
) -> Bool {
  every row in 0..clues.size, column in 0..clues.size {
    if clues[row][column] is not none and not lists(pins, row, column) {
      not suits(level, with_cell(clues, row, column, none), solution)
    }
  }
}

pub spec fn suits(level: Level, clues: [List<u32?>], solution: [List<u32>]) -> Bool {
  match level {
    :easy => is_easy(clues, solution)
    :any => is_only_solution(solution, clues)
  }
}

// Whether any clues at all that leave these cells blank would suit the level.
pub spec fn can_hide(level: Level, hidden: [Cell], solution: [List<u32>]) -> Bool {
  any clues: List<List<u32?>> { are_blank(hidden, clues) and suits(level, clues, solution) }
}

pub spec fn stands_in_the_way(
  obstacle: Obstacle,
  level: Level,
  hidden: [Cell],
  solution: [List<u32>],
) -> Bool {
  match obstacle {
    :not_easy => level is :easy and not can_hide(:easy, hidden, solution)
    :ambiguous => level is :any and not can_hide(:any, hidden, solution)
    :undecided => level is :any and not can_hide(:easy, hidden, solution)
  }
}

// Whether the cells include two whole rows, two whole columns, every cell of two symbols, or a 2 by
// 2 subsquare.
pub spec fn include_swap(cells: [Cell], solution: [List<u32>]) -> Bool {
  order = solution.size
  is_square(solution, order) and any a in 0..order, b in 0..order {
    a != b and (include_lines(cells, solution, a, b) or include_subsquare(cells, solution, a, b))
  }
}

pub spec fn include_lines(cells: [Cell], solution: [List<u32>], a: Int, b: Int) -> Bool {
  order = solution.size
  (every column in 0..order { lists(cells, a, column) and lists(cells, b, column) })
    or (every row in 0..order { lists(cells, row, a) and lists(cells, row, b) })
    or every row in 0..order, column in 0..order {
      if solution[row][column] == a or solution[row][column] == b { lists(cells, row, column) }
    }
}

pub spec fn include_subsquare(cells: [Cell], solution: [List<u32>], top: Int, bottom: Int) -> Bool {
  any left in 0..solution.size, right in 0..solution.size {
    is_hidden_subsquare(cells, solution, top, bottom, left, right)
  }
}

pub spec fn is_hidden_subsquare(
  cells: [Cell],
  solution: [List<u32>],
  top: Int,
  bottom: Int,
  left: Int,
  right: Int,
) -> Bool {
  solution[top][left] == solution[bottom][right]
    and solution[top][right] == solution[bottom][left]
    and lists(cells, top, left)
    and lists(cells, top, right)
    and lists(cells, bottom, left)
    and lists(cells, bottom, right)
}

pub spec fn are_blank(cells: [Cell], clues: [List<u32?>]) -> Bool {
  is_square(clues, clues.size)
    and are_within(cells, clues.size)
    and every cell in cells { clues[cell.row][cell.column] is none }
}
