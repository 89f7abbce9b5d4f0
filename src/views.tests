import random
import ./plain_puzzles { scattered_clues, transposed, with_symbols_as_rows }

test "each view turns clues as its definition says, and turns them back" (seed: Int) {
  var rng = random.new(seed)
  clues = scattered_clues(rng.below(7), edit rng)
  expect View.rows.turn_clues(clues) == clues
  expect View.columns.turn_clues(clues) == transposed(clues)
  expect View.symbols.turn_clues(clues) == with_symbols_as_rows(clues)
  for view in View.all { expect view.turn_clues(view.turn_clues(clues)) == clues }
}
