// Makes a puzzle's clues, by trying to blank each cell of its solution in turn.
//
// One turn for each cell is enough. If a clue can't be spared now, it can't be once others have
// gone.
import random { Rng }
import ./board { Board }
import ./clashes { Cell }
import ./grid { Grid }
import ./needs { Entry, Need }
import ./search { Finding, GuessLimit, Search }

pub data Blanked { clues: List<List<u32?>>, is_easy: Bool, is_known_minimal: Bool }

pub type Level =
  | easy  // The clues are easy, and blanking any one more would make them not easy.
  | any   // They need not be easy, and blanking any one more would allow a second solution.

// Level any carries on from the clues of level easy. Those cost no guesses, so even if the limit is
// soon reached, most of the clues that can go have gone.
pub fn make_clues(
  solution: Grid,
  level: Level,
  pins: [Cell],
  max_guesses: GuessLimit,
  edit rng: Rng,
) -> Blanked {
  turns = unpinned_cells(solution.order(), pins, edit rng)
  var board = Board.new(solution.rows.map(row => row.map(symbol => some(symbol))))
  blank_while_easy(edit board, solution, turns)
  if level is :easy {
    return Blanked { clues: board.cells, is_easy: true, is_known_minimal: true }
  }

  is_known_minimal = blank_while_unique(edit board, solution, turns, max_guesses)
  is_easy = fills_itself(edit board)
  Blanked { clues: board.cells, is_easy, is_known_minimal }
}

// Returns the cells that aren't pinned, in a random order.
fn unpinned_cells(order: Size, pins: [Cell], edit rng: Rng) -> List<Cell> {
  var is_pinned = List.filled(order, List.filled(order, false))
  for pin in pins { is_pinned[pin.row][pin.column] = true }

  var cells = List<Cell>()
  for row in 0..order {
    for column in 0..order {
      if not is_pinned[row][column] { cells.push(Cell { row, column }) }
    }
  }

  rng.shuffle(edit cells)
  cells
}

fn blank_while_easy(edit board: Board, solution: Grid, turns: [Cell]) {
  for cell in turns {
    board.blank(cell.row, cell.column)
    if not fills_itself(edit board) { board.fill(entry_at(solution, cell), 0) }
  }
}

// Whether the clues are easy. It leaves the board as it was.
fn fills_itself(edit board: Board) -> Bool {
  outcome = board.fill_forced(1)
  board.rewind(0)
  outcome is :finished
}

// Returns whether every clue was settled before the guesses ran out.
fn blank_while_unique(
  edit board: Board,
  solution: Grid,
  turns: [Cell],
  max_guesses: GuessLimit,
) -> Bool {
  var search = Search.new(board.order(), max_guesses)
  for cell in turns {
    if board.cells[cell.row][cell.column] is none { continue }

    board.blank(cell.row, cell.column)
    finding = find_second_solution(edit board, edit search, solution, cell)
    if finding is not :no_more { board.fill(entry_at(solution, cell), 0) }
    if finding is :out_of_guesses { return false }
  }

  true
}

// The clues had one solution until this cell was blanked, so a second has to differ there. It
// leaves the board as it was.
fn find_second_solution(
  edit board: Board,
  edit search: Search,
  solution: Grid,
  cell: Cell,
) -> Finding {
  spec clues = board.cells
  _ = board.fill_forced(1)
  var untried = board.ways(Need { kind: :cell, x: cell.row, y: cell.column })
  untried.retain(guess => guess != entry_at(solution, cell))
  finding = search.find(edit board, edit untried, solution, proof_only(clues))
  board.rewind(0)
  finding
}

fn entry_at(solution: Grid, cell: Cell) -> Entry {
  Entry { row: cell.row, column: cell.column, symbol: solution.rows[cell.row][cell.column] }
}
