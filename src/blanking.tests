import random
import ./completion
import ./plain_puzzles { Clues, solutions }

fn random_pins(order: Size, edit rng: Rng) -> List<Cell> {
  var pins = List<Cell>()
  for _ in 0..rng.below(2 * order + 1) {
    pins.push(Cell { row: rng.below(order), column: rng.below(order) })
  }

  pins
}

// Each way of blanking one more clue that isn't pinned.
fn with_one_fewer(clues: Clues, pins: [Cell]) -> List<Clues> {
  var fewer = List<Clues>()
  for row in 0..clues.size {
    for column in 0..clues.size {
      if clues[row][column] is not none and not pins.has(Cell { row, column }) {
        fewer.push(plain_puzzles.with_cell(clues, row, column, none))
      }
    }
  }

  fewer
}

fn expect_puzzle(blanked: Blanked, solution: Grid, pins: [Cell]) {
  expect solutions(blanked.clues) == [solution.rows]
  expect pins.all(pin => blanked.clues[pin.row][pin.column] is not none)
  expect blanked.is_easy == plain_puzzles.is_easy(blanked.clues)
}

test "easy clues are easy, keep the pins, and can't spare any other clue" (seed: Int) {
  var rng = random.new(seed)
  order = rng.below(7)
  solution = completion.complete([], order, edit rng)
  pins = random_pins(order, edit rng)
  blanked = make_clues(solution, :easy, pins, [], 0, edit rng)
  expect_puzzle(blanked, solution, pins)
  expect blanked.is_easy and blanked.is_known_minimal
  expect not with_one_fewer(blanked.clues, pins).any(fewer => plain_puzzles.is_easy(fewer))
}

test "at level any, no clue can be spared unless the puzzle says that it may be" (seed: Int) {
  var rng = random.new(seed)
  order = rng.below(7)
  solution = completion.complete([], order, edit rng)
  pins = random_pins(order, edit rng)
  max_guesses = each(0, 5, 20, 100_000)
  blanked = make_clues(solution, :any, pins, [], max_guesses, edit rng)
  expect_puzzle(blanked, solution, pins)
  expect blanked.is_known_minimal or max_guesses < 100_000
  if blanked.is_known_minimal {
    expect with_one_fewer(blanked.clues, pins).all(fewer => solutions(fewer).size == 2)
  }
}

fn clues_for_seed(solution: Grid, level: Level, max_guesses: GuessLimit, seed: Int) -> Blanked {
  var rng = random.new(seed)
  make_clues(solution, level, [], [], max_guesses, edit rng)
}

test "a higher limit only blanks more of level easy's clues, until they're minimal" {
  var rng = random.new(1), not_easy = 0
  for seed in 0..60 {
    solution = completion.complete([], 7, edit rng)
    final = clues_for_seed(solution, :any, Int.max_value(), seed)

    // At this order, only about one puzzle in twenty has fewer clues than at level easy.
    if final.is_easy and seed >= 12 { continue }

    var last = clues_for_seed(solution, :any, 0, seed), limit = 0
    expect last.clues == clues_for_seed(solution, :easy, 0, seed).clues
    while not last.is_known_minimal {
      limit += 7
      next = clues_for_seed(solution, :any, limit, seed)
      expect solutions(next.clues) == [solution.rows]
      expect next.is_easy == (next.clues == clues_for_seed(solution, :easy, 0, seed).clues)
      for row, cells in last.clues {
        for column, cell in cells { expect cell is not none or next.clues[row][column] is none }
      }

      last = next
    }

    expect last == final
    not_easy += Int(not last.is_easy)
  }

  expect not_easy > 0
}

// Each clue that level easy leaves takes at least one guess to settle.
test "the limit is on the guesses for all the clues together" {
  var rng = random.new(1)
  solution = completion.complete([], 6, edit rng)
  clues =
    clues_for_seed(solution, :easy, 0, 1).clues.sum(row => row.count(cell => cell is not none))
  expect not clues_for_seed(solution, :any, clues - 1, 1).is_known_minimal
}
