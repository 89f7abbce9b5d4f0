// Makes and solves puzzles at their real sizes, as another program would.
import latin { Cell, Level, Puzzle }
import random
import ./support { check, numbers }

// Makes a puzzle with the default limit, and checks that solving it gives its square back.
fn made_and_solved(
  order: Size,
  level: Level,
  seed: Int,
  time_limit: Duration,
  hidden: [Cell] = [],
) -> Puzzle<Int> {
  var rng = random.new(seed)
  square = latin.draw(numbers(order), edit rng).square
  start = Clock.monotonic()
  puzzle = latin.make_puzzle(square, edit rng, level, hidden: hidden)
  verdict = latin.solve(square.symbols, puzzle.clues)
  check(Clock.monotonic() - start < time_limit, "order {order} to take under {time_limit}")
  check(
    verdict is :one(only)
      and only.square.rows() == square.rows()
      and only.is_easy == puzzle.is_easy,
    "the puzzle of order {order} from seed {seed} to have its one solution",
  )
  check(hidden.all(cell => puzzle.clues[cell.row][cell.column] is none), "hidden cells to be blank")
  puzzle
}

fn top_rows(count: Size, order: Size) -> List<Cell> {
  List.filled_by(count * order, i => Cell { row: i / order, column: i % order })
}

fn refusal_for_hiding(hidden: [Cell], order: Size, level: Level) -> latin.Refusal? {
  var rng = random.new(1)
  square = latin.complete(numbers(order), [], edit rng).square
  _ = latin.make_puzzle(square, edit rng, level, hidden: hidden) catch refusal { return refusal }
  none
}

fn main() {
  for order in 0..=12 {
    for seed in 0..50 {
      check(made_and_solved(order, :any, seed, 1s).is_known_minimal, "order {order} to be minimal")
    }
  }

  check(made_and_solved(30, :easy, 1, 10s).is_known_minimal, "level easy to be minimal")

  // Alone, this takes 1.6 s of the 10 s that are promised. Here it shares the machine with a
  // prover.
  hard = made_and_solved(30, :any, 1, 30s)
  check(not hard.is_known_minimal, "order 30 to use up the limit")

  // Nothing depends on the symbols fitting in one machine word.
  check(made_and_solved(65, :easy, 1, 120s).is_easy, "order 65 to be easy")
  for order in [30, 65] {
    var clues = List.filled(order, List<Int?>.filled(order, none))
    check(latin.solve(numbers(order), clues) is :several(_, _), "a blank grid to have several")

    // A blank grid needs no search, but one with a clue does.
    clues[0][0] = 0
    check(latin.solve(numbers(order), clues, 0) is :undecided, "one clue to need guesses")
    start = Clock.monotonic()
    check(latin.solve(numbers(order), clues) is :several(_, _), "one clue to leave several")
    check(Clock.monotonic() - start < 10s, "one clue at order {order} to take under 10s")
  }

  for level in Level.all { _ = made_and_solved(30, level, 1, 30s, top_rows(1, 30)) }

  for (rows, order) in [(65, 65), (2, 1000)] {
    hidden = top_rows(rows, order)
    check(refusal_for_hiding(hidden, order, :easy) is some(:hidden_not_easy), "no easy puzzle")
    check(refusal_for_hiding(hidden, order, :any) is some(:hidden_ambiguous), "no puzzle at all")
  }
}
