import random
import ./completion
import ./plain_puzzles { Clues, keeps, solutions, with_cell }

fn random_pins(order: Size, edit rng: Rng) -> List<Cell> {
  var pins = List<Cell>()
  for _ in 0..rng.below(2 * order + 1) {
    pins.push(Cell { row: rng.below(order), column: rng.below(order) })
  }

  pins
}

// Each way of blanking one more clue that isn't pinned.
fn with_one_fewer(clues: Clues, pins: [Cell]) -> List<Clues> {
  var fewer = List<Clues>()
  for row in 0..clues.size {
    for column in 0..clues.size {
      if clues[row][column] is not none and not pins.has(Cell { row, column }) {
        fewer.push(with_cell(clues, row, column, none))
      }
    }
  }

  fewer
}

fn expect_puzzle(blanked: Blanked, solution: Grid, pins: [Cell]) {
  expect solutions(blanked.clues) == [solution.rows]
  expect pins.all(pin => blanked.clues[pin.row][pin.column] is not none)
  expect blanked.is_easy == plain_puzzles.is_easy(blanked.clues)
}

test "easy clues are easy, keep the pins, and can't spare any other clue" (seed: Int) {
  var rng = random.new(seed)
  order = rng.below(7)
  solution = completion.complete([], order, edit rng)
  pins = random_pins(order, edit rng)
  blanked = easy_clues(solution, pins, edit rng)
  expect_puzzle(blanked, solution, pins)
  expect blanked.is_easy and blanked.is_known_minimal
  expect not with_one_fewer(blanked.clues, pins).any(fewer => plain_puzzles.is_easy(fewer))
}
