import random { Rng }
import ./completion
import ./helpers { guesses_needed }
import ./plain { is_latin_square, numbers }
import ./plain_puzzles { Clues, clues_of, scattered_clues, solutions, some_of }

fn expect_right_verdict(clues: Clues) {
  expected = solutions(clues)
  match solve(clues, 100_000) {
    :no_solution => { expect expected.is_empty() }
    :one(only) => {
      expect expected == [only.grid.rows] and only.is_easy == plain_puzzles.is_easy(clues)
    }
    :several(first, second) => {
      expect expected.size == 2 and first.rows != second.rows
      for rows in [first.rows, second.rows] {
        expect is_latin_square(numbers(clues.size), rows) and plain_puzzles.keeps(rows, clues)
      }
    }
    :undecided => panic("small clues were undecided")
  }
}

// Checks these clues, and all that can be had by adding more from this cell on.
fn count_right_verdicts(clues: Clues, from: Int) -> Int {
  expect_right_verdict(clues)
  var count = 1
  for cell in from..clues.size * clues.size {
    (row, column) = (cell / clues.size, cell % clues.size)
    for symbol in numbers(clues.size) {
      if plain_puzzles.fits(clues, row, column, symbol) {
        count += count_right_verdicts(plain_puzzles.with_cell(clues, row, column, symbol), cell + 1)
      }
    }
  }

  count
}

test "all the clues of orders 0 to 3 get the right verdict" {
  (order, count) = each((0, 1), (1, 2), (2, 35), (3, 11_776))
  expect count_right_verdicts(List.filled(order, List<u32?>.filled(order, none)), 0) == count
}

test "scattered clues, and parts of a square, get the right verdict" (seed: Int) {
  var rng = random.new(seed)
  for order in 4..=5 { expect_right_verdict(scattered_clues(order, edit rng)) }
  for order in 4..=7 {
    expect_right_verdict(some_of(completion.complete([], order, edit rng).rows, 0.45, edit rng))
  }
}

test "a verdict that's decided stays the same as the limit is raised" (seed: Int) {
  var rng = random.new(seed)
  square = completion.complete([], 7, edit rng)
  for clues in [scattered_clues(7, edit rng), some_of(square.rows, 0.4, edit rng)] {
    final = solve(clues, Int.max_value())
    needed = guesses_needed(clues)
    for limit in needed..needed + 3 { expect solve(clues, limit) == final }
  }
}

test guesses_needed {
  clues_of("A../.B./...")         => 0
  clues_of("A./.B")               => 0
  clues_of("../..")               => 0
  clues_of("..CD/..DC/CDAB/DCBA") => 2
}

// Blanks a few rows of a random square, anywhere in it, but for up to three clues.
fn few_blank_rows(order: Size, edit rng: Rng) -> Clues {
  rows = completion.complete([], order, edit rng).rows
  var clues = some_of(rows, 1.0, edit rng)
  blank_rows = grid.permutation(order, edit rng).first_items(3 + rng.below(2))
  for row in blank_rows { clues[row].fill(none) }
  for _ in 0..rng.below(4) {
    (row, column) = (blank_rows[rng.below(blank_rows.size)], rng.below(order))
    clues[row][column] = rows[row][column]
  }

  clues
}

test "blanks in a few columns or symbols need just the guesses that they would in rows" (
  seed: Int,
) {
  var rng = random.new(seed)
  clues = few_blank_rows(14 + rng.below(6), edit rng)
  needed = guesses_needed(clues)
  for same_problem in [plain_puzzles.transposed(clues), plain_puzzles.with_symbols_as_rows(clues)] {
    expect solve(same_problem, needed) is :several(_, _)
    expect needed == 0 or solve(same_problem, needed - 1) is :undecided
  }
}

// Three blanks in the top row can each hold only A or B, and every need has two ways or more.
test "clues can need guesses to show that they have no solution" {
  clues = clues_of("......./CDE..../DEF..../EFG..../FGC..../GCD..../.......")
  expect solve(clues, 0) is :undecided
  expect solve(clues, 100_000) is :no_solution
}

// A wrong symbol among the blanks can leave any number of solutions.
test "blanks in a few columns or symbols get the right verdict" (seed: Int) {
  var rng = random.new(seed)
  var clues = few_blank_rows(8, edit rng)
  for _ in 0..rng.below(60) {
    (row, column, symbol) = (rng.below(8), rng.below(8), u32(rng.below(8)))
    if plain_puzzles.fits(clues, row, column, symbol) { clues[row][column] = symbol }
  }

  expect_right_verdict(plain_puzzles.transposed(clues))
  expect_right_verdict(plain_puzzles.with_symbols_as_rows(clues))
}
