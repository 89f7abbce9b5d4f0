// Looks for solutions by guessing, depth first.
//
// The order of the guesses never depends on how many are left, so a higher limit only carries the
// same search further.
import ./board { Board }
import ./grid { Grid }
import ./needs { Entry, Kind, Need }

pub type GuessLimit = Int where it >= 0

pub type Verdict =
  | no_solution
  | one(Grid, Bool)  // The Bool says whether the clues are easy.
  | several(Grid, Grid)
  | undecided

pub fn solve(take clues: List<List<u32?>>, max_guesses: GuessLimit) -> Verdict {
  var board = Board.new(clues)
  match board.fill_forced(1) {
    :finished => return :one(board.grid(), true)
    :dead_end(_) => return :no_solution
    :stuck => {}
  }

  var search = Search.new(board.order(), max_guesses)
  var untried = board.ways(search.choose_need(board))
  first = match search.find(edit board, edit untried, none) {
    :found(grid) => grid
    :no_more => return :no_solution
    :out_of_guesses => return :undecided
  }

  match search.find(edit board, edit untried, first) {
    :found(second) => :several(first, second)
    :no_more => :one(first, false)
    :out_of_guesses => :undecided
  }
}

// What all the searching in one call shares.
pub type Search {
  guesses_left: GuessLimit,
  weights: [List<List<F64>>; 3],  // For each need, one more than the times it has been a dead end.
}

pub type Finding = found(Grid) | no_more | out_of_guesses

pub fn Search.new(order: Size, max_guesses: GuessLimit) -> Search {
  ones = List.filled(order, List.filled(order, 1.0))
  Search { guesses_left: max_guesses, weights: [ones, ones, ones] }
}

// Tries guesses, from the end of the list, until one leads to a solution other than `known`. The
// guess at position i belongs with the cells whose depth is at most i + 1.
pub fn Search.find(
  edit self,
  edit board: Board,
  edit untried: List<Entry>,
  known: Grid?,
) -> Finding {
  while @guesses_left > 0 {
    depth = untried.size
    guess = untried.pop() else break
    @guesses_left -= 1
    board.rewind(depth)
    board.fill(guess, depth)
    match board.fill_forced(depth) {
      :finished => {
        grid = board.grid()
        if known != grid { return :found(grid) }
      }
      :stuck => untried.append(board.ways(@choose_need(board)))
      :dead_end(need) => @weights[Int(need.kind)][need.x][need.y] += 1.0
    }
  }

  if untried.is_empty() { :no_more } else { :out_of_guesses }
}

// Returns the open need with the fewest ways for its weight. Any open need would give right
// answers, but going where the dead ends have been finds a bad guess out sooner. This is dom/wdeg,
// from Boussemart and others, "Boosting systematic search by weighting constraints" (2004).
fn Search.choose_need(self, board: Board) -> Need {
  var best: Need? = none, best_score = 0.0
  for kind in Kind.all {
    tally = board.needs.tally(kind)
    for x in 0..board.order() {
      for y in 0..board.order() {
        if not tally.is_open[x][y] { continue }

        score = F64(tally.ways[x][y]) / @weights[Int(kind)][x][y]
        if best is none or score < best_score {
          best = Need { kind, x, y }
          best_score = score
        }
      }
    }
  }

  best else never
}
