import random
import ./plain { cyclic_rows, is_latin_square, numbers }
import ./walk { Walk }

test "any number of a square's top rows are kept and completed" (seed: Int) {
  var rng = random.new(seed)
  for order in 0..9 {
    var walk = Walk.new(order)
    for _ in 0..rng.below(20) { walk.step(edit rng) }

    square = walk.grid().shuffled(edit rng)
    for height in 0..=order {
      rows = complete(square.rows[..height], order, edit rng).rows
      expect is_latin_square(numbers(order), rows)
      expect rows[..height] == square.rows[..height]
    }
  }
}

// The top of a cyclic square leaves each column a narrow band of symbols, so paths get long.
test "the last few rows of a large cyclic square are completed" {
  var rng = random.new(1)
  rows = cyclic_rows(101)[..101 - each(1, 2, 3, 10)]
  completed = complete(rows, 101, edit rng).rows
  expect is_latin_square(numbers(101), completed) and completed[..rows.size] == rows
}

test "every completion can come up" {
  (order, height, completions) = each((2, 0, 2), (3, 0, 12), (4, 0, 576), (4, 1, 24), (5, 2, 36))
  var rng = random.new(1), seen = Set<List<List<u32>>>()
  for _ in 0..completions * 30 {
    seen.add(complete(cyclic_rows(order)[..height], order, edit rng).rows)
  }

  expect seen.size == completions
}

// No seed is known to use up the real limit, so this passes a small one.
test "rows are still completed when the random search is cut short" (seed: Int) {
  var rng = random.new(seed)
  for order in 1..10 {
    var walk = Walk.new(order)
    for _ in 0..rng.below(20) { walk.step(edit rng) }

    top = walk.grid().rows[..rng.below(order)]
    var columns = List.filled_by(order, column => with_missing(top.map(row => row[column]), order))
    for row in top.size..order { fill_row(edit columns, row, rng.below(3), edit rng) }

    rows = rows_of(columns)
    expect is_latin_square(numbers(order), rows) and rows[..top.size] == top
  }
}

// A limit that searches did reach would make the rows less random, and no other test would see it.
test "rows are completed just as they would be with no limit on the picks" {
  order = each(3, 8, 31)
  top = cyclic_rows(order)[..each(0, order - 3)]
  var rng = random.new(1), plain_rng = random.new(1)
  for _ in 0..200 {
    var columns = List.filled_by(order, column => with_missing(top.map(row => row[column]), order))
    for row in top.size..order { fill_row(edit columns, row, Int.max_value(), edit plain_rng) }

    expect complete(top, order, edit rng).rows == rows_of(columns)
  }
}
