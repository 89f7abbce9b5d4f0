// Looks for solutions by guessing, depth first.
//
// The order of the guesses never depends on how many are left, so a higher limit only carries the
// same search further.
import ./board { Board, Outcome }
import ./cells { comes_before }
import ./definitions { is_full, is_solution, is_square }
import ./grid { Grid, is_latin }
import ./needs { Entry, Kind, Need }

pub type GuessLimit = Int where it >= 0

// What all the searching in one call shares.
pub type Search {
  pub readonly guesses_left: GuessLimit,
  weights: [List<List<F64>>; 3],  // For each need, one more than the times it has been a dead end.
}

pub type Finding = found(Grid) | no_more | out_of_guesses

pub fn Search.new(order: Size, max_guesses: GuessLimit) -> Search {
  claim result.has_order(order)

  ones = List.filled(order, List.filled(order, 1.0))
  Search { guesses_left: max_guesses, weights: [ones, ones, ones] }
}

// Tries guesses, from the end of the list, until one leads to a solution other than `known`. The
// guess at position i belongs with the cells whose depth is at most i + 1.
pub fn Search.find(
  edit self,
  edit board: Board,
  edit untried: List<Entry>,
  known: Grid?,
  clues: ProofOnly<List<List<u32?>>>,
) -> Finding {
  proved require @has_order(board.cells.size) and board.has_clues(clues) and all_fit(untried, board)
  claim @has_order(board.order()) and board.has_clues(clues) and all_fit(untried, board)
  claim if result is :found(grid) {
    is_solution(grid.rows, clues) and not is_known(grid.rows, known)
  }

  claim if result is :no_more { untried.is_empty() }
  claim if result is :out_of_guesses { @guesses_left == 0 }

  // No solution is passed over.
  claim every rows: List<List<u32>> {
    if is_ahead(rows, old board, old untried) {
      is_ahead(rows, board, untried)
        or is_known(rows, known)
        or (result is :found(grid) and grid.rows == rows)
    }
  }

  while @guesses_left > 0 {
    invariant every rows: List<List<u32>> {
      if is_ahead(rows, old board, old untried) {
        is_ahead(rows, board, untried) or is_known(rows, known)
      }
    }

    if untried.is_empty() { break }

    @guesses_left -= 1
    match try_last(edit board, edit untried, clues) {
      :finished => {
        grid = board.grid()
        if known != grid { return :found(grid) }
      }
      :stuck => @branch(board, edit untried)
      :dead_end(need) => @weights[Int(need.kind)][need.x][need.y] += 1.0
    }
  }

  if untried.is_empty() { :no_more } else { :out_of_guesses }
}

// Takes the board back to where the last guess belongs, makes it, and fills what it forces.
fn try_last(
  edit board: Board,
  edit untried: List<Entry>,
  clues: ProofOnly<List<List<u32?>>>,
) -> Outcome {
  proved require untried.size > 0 and board.has_clues(clues) and all_fit(untried, board)
  claim board.has_clues(clues)
    and all_fit(untried, board)
    and board.is_no_deeper_than(untried.size + 1)
  claim board.is_at(result)
  claim every rows: List<List<u32>> {
    if is_ahead(rows, old board, old untried) {
      is_ahead(rows, board, untried) or is_solution(rows, board.cells)
    }
  }

  depth = untried.size
  guess = untried.pop() else never
  board.rewind(depth)
  prove board.allows(guess)
  board.fill(guess, depth)
  spec guessed = board
  prove every rows: List<List<u32>> {
    if is_ahead(rows, old board, old untried) {
      is_ahead(rows, board, untried) or is_solution(rows, board.cells)
    }
  }

  outcome = board.fill_forced(depth)
  prove every rows: List<List<u32>> {
    if is_ahead(rows, guessed, untried) { is_ahead(rows, board, untried) }
  }

  outcome
}

// Adds a guess for each way to meet one of the board's needs.
pub fn Search.branch(self, board: Board, edit untried: List<Entry>) {
  proved require @has_order(board.cells.size) and not is_full(board.cells)
  proved require all_fit(untried, board) and board.is_no_deeper_than(untried.size + 1)
  claim all_fit(untried, board)
  claim every rows: List<List<u32>> {
    if is_ahead(rows, board, old untried) or is_solution(rows, board.cells) {
      is_ahead(rows, board, untried)
    }
  }

  ways = board.ways(@choose_need(board))
  untried.extend(ways)
}

// Returns the open need with the fewest ways for its weight. Any open need would give right
// answers, but going where the dead ends have been finds a bad guess out sooner. This is dom/wdeg,
// from Boussemart and others, "Boosting systematic search by weighting constraints" (2004).
fn Search.choose_need(self, board: Board) -> Need {
  proved require @has_order(board.cells.size) and not is_full(board.cells)
  claim board.is_open(result)

  var best: Need? = none, best_score = 0.0
  for done, kind in Kind.all {
    invariant if best is some(need) { board.is_open(need) } else { done == 0 }

    tally = board.needs.tally(kind)
    for x in 0..board.order() {
      for y in 0..board.order() {
        invariant if best is some(need) {
          board.is_open(need)
        } else {
          is_full_before(board.cells, x, y)
        }

        if not tally.is_open[x][y] { continue }

        score = F64(tally.ways[x][y]) / @weights[Int(kind)][x][y]
        if best is none or score < best_score {
          best = Need { kind, x, y }
          best_score = score
        }
      }
    }
  }

  best else never
}

// The claims above are written in terms of these definitions, which are never compiled.

pub spec fn Search.has_order(self, order: Int) -> Bool {
  every kind in 0..3 { is_square(@weights[kind], order) }
}

pub spec fn is_known(rows: [List<u32>], known: Grid?) -> Bool {
  known is some(grid) and grid.rows == rows
}

// Whether each guess fits the cells that it belongs with.
pub spec fn all_fit(untried: [Entry], board: Board) -> Bool {
  every i in 0..untried.size { fits_to_depth(untried[i], board, i + 1) }
}

pub spec fn fits_to_depth(guess: Entry, board: Board, depth: Int) -> Bool {
  guess.is_within(board.cells.size)
    and every row in 0..board.cells.size, column in 0..board.cells.size {
      if board.cells[row][column] is some(symbol) and board.depths[row][column] <= depth {
        Int(row == guess.row) + Int(column == guess.column) + Int(symbol == guess.symbol) < 2
      }
    }
}

// Whether these rows are a Latin square that one of the guesses would lead to.
pub spec fn is_ahead(rows: [List<u32>], board: Board, untried: [Entry]) -> Bool {
  rows.size == board.cells.size and is_latin(rows) and any i in 0..untried.size {
    untried[i].is_in(rows) and agrees_to_depth(rows, board, i + 1)
  }
}

pub spec fn agrees_to_depth(rows: [List<u32>], board: Board, depth: Int) -> Bool {
  every row in 0..board.cells.size, column in 0..board.cells.size {
    if board.cells[row][column] is some(symbol) and board.depths[row][column] <= depth {
      rows[row][column] == symbol
    }
  }
}

spec fn is_full_before(cells: [List<u32?>], end_row: Int, end_column: Int) -> Bool {
  every row in 0..cells.size, column in 0..cells.size {
    if comes_before(row, column, end_row, end_column) { cells[row][column] is not none }
  }
}
