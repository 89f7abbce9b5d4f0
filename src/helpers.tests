// What the tests of several modules share. Unlike the plain models, these use the package's code.
import ./cells { Cell }
import ./plain_puzzles { Clues }
import ./search
import ./solving

pub fn blanks_of(clues: Clues) -> List<Cell> {
  var blanks = List<Cell>()
  for row, cells in clues {
    for column, cell in cells {
      if cell is none { blanks.push(Cell { row, column }) }
    }
  }

  blanks
}

// The lowest limit with which solving these clues gives a verdict other than undecided.
pub fn guesses_needed(clues: Clues) -> search.GuessLimit {
  var limit = 0
  while solving.solve(clues, limit) is :undecided { limit += 1 }

  limit
}
