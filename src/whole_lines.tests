import random
import ./plain { is_latin_square, numbers }
import ./plain_puzzles { clues_of, keeps, transposed, with_symbols_as_rows }

test "whole lines get two solutions if two or more are blank, wherever those are" (seed: Int) {
  var rng = random.new(seed)
  order = rng.below(10)
  var rows = completion.complete([], order, edit rng).as_clues(), blank = 0
  for edit row in rows {
    if rng.chance(0.5) {
      row.fill(none)
      blank += 1
    }
  }

  for clues in [rows, transposed(rows), with_symbols_as_rows(rows)] {
    found = two_solutions(clues)
    expect (found is not none) == (blank >= 2)
    (a, b) = found else continue
    expect a != b and [a, b].all(grid => {
      is_latin_square(numbers(order), grid.rows) and keeps(grid.rows, clues)
    })
  }
}

test "two blank rows aren't enough if another is partly filled" {
  expect two_solutions(clues_of("ABCD/B.../..../....")) is none
}
