// Makes a puzzle's clues, by trying to blank each cell of its solution in turn.
//
// One turn for each cell is enough. If a clue can't be spared now, it can't be once others have
// gone.
import random { Rng }
import ./board { Board }
import ./clashes { Cell }
import ./grid { Grid }
import ./needs { Entry }

pub data Blanked { clues: List<List<u32?>>, is_easy: Bool, is_known_minimal: Bool }

// Returns easy clues, from which no more can go without making them not easy.
pub fn easy_clues(solution: Grid, pins: [Cell], edit rng: Rng) -> Blanked {
  turns = unpinned_cells(solution.order(), pins, edit rng)
  var board = Board.new(solution.rows.map(row => row.map(symbol => some(symbol))))
  blank_while_easy(edit board, solution, turns)
  Blanked { clues: board.cells, is_easy: true, is_known_minimal: true }
}

// Returns the cells that aren't pinned, in a random order.
fn unpinned_cells(order: Size, pins: [Cell], edit rng: Rng) -> List<Cell> {
  var is_pinned = List.filled(order, List.filled(order, false))
  for pin in pins { is_pinned[pin.row][pin.column] = true }

  var cells = List<Cell>()
  for row in 0..order {
    for column in 0..order {
      if not is_pinned[row][column] { cells.push(Cell { row, column }) }
    }
  }

  rng.shuffle(edit cells)
  cells
}

fn blank_while_easy(edit board: Board, solution: Grid, turns: [Cell]) {
  for cell in turns {
    board.blank(cell.row, cell.column)
    if not is_easy(edit board) { board.fill(entry_at(solution, cell), 0) }
  }
}

// Leaves the board as it was.
fn is_easy(edit board: Board) -> Bool {
  outcome = board.fill_forced(1)
  board.rewind(0)
  outcome is :finished
}

fn entry_at(solution: Grid, cell: Cell) -> Entry {
  Entry { row: cell.row, column: cell.column, symbol: solution.rows[cell.row][cell.column] }
}
