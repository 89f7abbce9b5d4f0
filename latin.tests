import random
import ./src/plain { chi_squared, numbers }

test "a drawn square has each symbol once in every row and column" (
  symbols: List<Text>,
  seed: Int,
) {
  var rng = random.new(seed)
  distinct = Set.of(symbols.first_items(12)).keys()
  square = draw(distinct, edit rng).square
  rows = square.rows()
  expect plain.is_latin_square(distinct, rows)
  expect square.symbols == distinct and square.order() == distinct.size
  for row in 0..rows.size {
    for column in 0..rows.size { expect square.at(row, column) == rows[row][column] }
  }
}

test "no symbols give the empty square, and one symbol gives one cell" {
  var rng = random.new(1)
  expect draw(numbers(0), edit rng).square.rows().is_empty()
  expect draw(['x'], edit rng).square.rows() == [['x']]
}

test "a drawn square is labeled as approximately uniform" {
  var rng = random.new(1)
  expect draw([1, 2, 3], edit rng).distribution.label == "approximately uniform"
}

test "a repeated symbol is refused, and no random numbers are used" {
  var rng = random.new(1)
  repeat = Refusal.repeated_symbol(RepeatedSymbol { first: 1, second: 3 })
  expect draw([5, 7, 9, 7], edit rng) fails :repeated_symbol(RepeatedSymbol { first: 1, second: 3 })
  expect "{repeat}" == "symbols 1 and 3 are the same"
  var unused = random.new(1)
  expect rng.next() == unused.next()
}

fn drawn_rows(order: Size, seed: Int, extra_steps: Size = 0) -> List<List<u32>> {
  var rng = random.new(seed)
  draw(numbers(order), edit rng, extra_steps).square.rows()
}

test "a seed repeats its square, and another seed or a longer walk gives another" {
  expect drawn_rows(7, 1) == drawn_rows(7, 1)
  expect drawn_rows(7, 1) != drawn_rows(7, 2)
  expect drawn_rows(7, 1) != drawn_rows(7, 1, extra_steps: 1)
}

test "all the squares of orders 2, 3 and 4 are drawn equally often" {
  // Each limit is four standard deviations above the mean.
  (order, squares, limit) = each((2, 2, 6.7), (3, 12, 29.8), (4, 576, 711.0))
  var rng = random.new(1), draws = Map<List<List<u32>>, Int>()
  for _ in 0..max(squares * 12, 500) {
    draws.increment(draw(numbers(order), edit rng).square.rows())
  }

  expect draws.size == squares
  expect chi_squared(draws.values()) < limit
}
