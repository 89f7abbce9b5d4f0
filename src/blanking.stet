// Makes a puzzle's clues, by trying to blank the cells of its solution one by one.
//
// It starts from the board that src/hiding.stet gives, on which the hidden cells are blank. One try
// for each cell is enough. If a clue can't be spared now, it can't be once others have gone.

part proofs/blanking

import random { Rng }
import ./board { Board }
import ./cells { Cell, are_apart, are_within, comes_before, lists }
import ./definitions {
  are_clues, filling_shows_what_is_easy, is_easy, is_only_solution, is_solution, is_square, keeps,
  with_cell,
}
import ./grid { Grid }
import ./hiding { Obstacle, are_blank, can_hide, include_swap, stands_in_the_way }
import ./levels { Level, more_clues_still_suit, suits }
import ./needs { Entry, Need }
import ./search { Finding, GuessLimit, Search, is_ahead }

pub data Blanked { clues: List<List<u32?>>, is_easy: Bool, is_known_minimal: Bool }

// Both levels first blank the clues that the others force. Those cost no guesses, so even if level
// any soon reaches the limit, most of the clues that can go have gone.
pub fn make_clues(
  solution: Grid,
  level: Level,
  pins: [Cell],
  hidden: [Cell],
  max_guesses: GuessLimit,
  edit rng: Rng,
) -> Blanked fails Obstacle {
  proved require are_within(pins, solution.rows.size) and are_within(hidden, solution.rows.size)
  proved require are_apart(pins, hidden)
  claim if succeeds { can_hide(level, hidden, solution.rows) }
  claim if fails obstacle { stands_in_the_way(obstacle, level, hidden, solution.rows) }
  claim if level is :any and include_swap(hidden, solution.rows) { fails Obstacle.ambiguous }
  claim if fails { identical(rng, old rng) and not hidden.is_empty() }
  claim if succeeds { are_blank(hidden, result.clues) }
  claim if succeeds {
    are_clues(result.clues) and is_only_solution(solution.rows, result.clues)
  }

  claim if succeeds {
    every pin in pins { result.clues[pin.row][pin.column] is not none }
  }

  claim if succeeds { result.is_easy == is_easy(result.clues, solution.rows) }
  claim if succeeds and result.is_known_minimal {
    is_minimal(level, result.clues, solution.rows, pins)
  }

  claim if succeeds and level is :easy { result.is_easy and result.is_known_minimal }

  var (board, search) = hiding.hide(solution, level, hidden, max_guesses)
  candidates = unpinned_cells(solution.order(), pins, edit rng)
  blank_while_forced(edit board, solution, candidates)
  if level is :easy {
    return Blanked { clues: board.cells, is_easy: true, is_known_minimal: true }
  }

  is_known_minimal = blank_while_unique(edit board, edit search, solution, candidates)
  is_still_easy = board.fills_itself(proof_only(solution.rows))
  Blanked { clues: board.cells, is_easy: is_still_easy, is_known_minimal }
}

// Returns the cells that aren't pinned, in a random order.
fn unpinned_cells(order: Size, pins: [Cell], edit rng: Rng) -> List<Cell> {
  proved require are_within(pins, order)
  claim are_within(result, order)
  claim every row in 0..order, column in 0..order {
    lists(result, row, column) != lists(pins, row, column)
  }

  var is_pinned = List.filled(order, List.filled(order, false))
  for done, pin in pins {
    invariant is_square(is_pinned, order) and every row in 0..order, column in 0..order {
      is_pinned[row][column] == lists(pins[..done], row, column)
    }

    is_pinned[pin.row][pin.column] = true
  }

  var cells = List<Cell>()
  for row in 0..order {
    for column in 0..order {
      invariant are_unpinned_before(cells, pins, order, row, column)

      if not is_pinned[row][column] { cells.push(Cell { row, column }) }
    }
  }

  rng.shuffle(edit cells)
  cells
}

// Blanks each clue that filling forced blanks would bring back. If the clues are easy, those are
// just the ones that they can lose and stay so.
fn blank_while_forced(edit board: Board, solution: Grid, candidates: [Cell]) {
  spec was_easy = is_easy(old board.cells, solution.rows)
  proved require is_puzzle(board, solution) and are_within(candidates, board.cells.size)
  claim is_puzzle(board, solution) and is_easy(board.cells, solution.rows) == was_easy
  claim lost_only(board.cells, old board.cells, candidates)
  claim are_needed(:easy, candidates, board.cells, solution.rows)

  for done, cell in candidates {
    invariant is_puzzle(board, solution) and is_easy(board.cells, solution.rows) == was_easy
    invariant lost_only(board.cells, old board.cells, candidates)

    // Each cell that has been tried is blank, or can't be spared.
    invariant are_needed(:easy, candidates[..done], board.cells, solution.rows)

    if board.cells[cell.row][cell.column] is none { continue }

    spec before = board.cells
    board.blank(cell.row, cell.column)
    if not comes_back(edit board, cell, proof_only(before), proof_only(solution.rows)) {
      board.fill(entry_at(solution, cell), 0)
      prove board.cells == before
    }

    proof needed_clues_stay_needed(:easy, candidates[..done], before, board.cells, solution.rows)
  }
}

// Whether filling forced blanks fills this one. It leaves the board as it was.
fn comes_back(
  edit board: Board,
  cell: Cell,
  before: ProofOnly<List<List<u32?>>>,
  solution: ProofOnly<List<List<u32>>>,
) -> Bool {
  proved require board.is_no_deeper_than(0) and is_only_solution(solution, before)
  proved require cell.row < before.size
    and cell.column < before.size
    and board.cells == with_cell(before, cell.row, cell.column, none)
  claim board.is_no_deeper_than(0) and board.cells == old board.cells
  claim if result { is_only_solution(solution, board.cells) }
  claim is_easy(board.cells, solution) == (result and is_easy(before, solution))

  _ = board.fill_forced(1)
  proof filling_shows_what_is_easy(old board.cells, board.cells, solution)
  prove is_solution(solution, board.cells)
  prove if board.cells[cell.row][cell.column] is not none { keeps(board.cells, before) }
  is_filled = board.cells[cell.row][cell.column] is not none
  board.rewind(0)
  is_filled
}

// Returns whether every clue was settled before the guesses ran out.
fn blank_while_unique(
  edit board: Board,
  edit search: Search,
  solution: Grid,
  candidates: [Cell],
) -> Bool {
  proved require is_puzzle(board, solution) and are_within(candidates, board.cells.size)
  proved require search.has_order(board.cells.size)
  claim is_puzzle(board, solution) and lost_only(board.cells, old board.cells, candidates)
  claim if result { are_needed(:any, candidates, board.cells, solution.rows) }

  for done, cell in candidates {
    invariant is_puzzle(board, solution) and lost_only(board.cells, old board.cells, candidates)

    // Each cell that has been tried is blank, or can't be spared.
    invariant are_needed(:any, candidates[..done], board.cells, solution.rows)

    if board.cells[cell.row][cell.column] is none { continue }

    spec before = board.cells
    board.blank(cell.row, cell.column)
    finding = find_solution_differing_at(edit board, edit search, solution, cell)
    if finding is not :no_more {
      board.fill(entry_at(solution, cell), 0)
      prove board.cells == before
    }

    if finding is :out_of_guesses { return false }
    proof needed_clues_stay_needed(:any, candidates[..done], before, board.cells, solution.rows)
  }

  true
}

// The clues had one solution until this cell was blanked, so a second has to differ there. It
// leaves the board as it was.
fn find_solution_differing_at(
  edit board: Board,
  edit search: Search,
  solution: Grid,
  cell: Cell,
) -> Finding {
  proved require board.is_no_deeper_than(0) and is_solution(solution.rows, board.cells)
  proved require search.has_order(board.cells.size)
    and cell.row < board.cells.size
    and cell.column < board.cells.size
  proved require every rows: List<List<u32>> {
    if is_solution(rows, board.cells)
        and rows[cell.row][cell.column] == solution.rows[cell.row][cell.column] {
      rows == solution.rows
    }
  }

  claim board.is_no_deeper_than(0) and board.cells == old board.cells
  claim search.has_order(board.order())
  claim if result is :found(_) { not is_only_solution(solution.rows, board.cells) }
  claim if result is :no_more { is_only_solution(solution.rows, board.cells) }

  spec clues = board.cells
  _ = board.fill_forced(1)
  var untried = board.ways(Need { kind: :cell, x: cell.row, y: cell.column })
  spec ways = untried
  original = entry_at(solution, cell)
  untried.retain(guess => guess != original)
  prove every rows: List<List<u32>> {
    if is_solution(rows, clues) and rows != solution.rows { is_ahead(rows, board, untried) }
  } by {
    prove any way in ways { way.is_in(rows) }
  }

  finding = search.find(edit board, edit untried, solution, proof_only(clues))
  board.rewind(0)
  finding
}

fn entry_at(solution: Grid, cell: Cell) -> Entry {
  proved require cell.row < solution.rows.size and cell.column < solution.rows.size

  Entry { row: cell.row, column: cell.column, symbol: solution.rows[cell.row][cell.column] }
}

// The claims above are written in terms of these definitions, which are never compiled.

// Whether each clue that isn't pinned is needed.
pub spec fn is_minimal(
  level: Level,
  clues: [List<u32?>],
  solution: [List<u32>],
  pins: [Cell],
) -> Bool {
  every row in 0..clues.size, column in 0..clues.size {
    if clues[row][column] is not none and not lists(pins, row, column) {
      not suits(level, with_cell(clues, row, column, none), solution)
    }
  }
}
