// The tests of refusals are in src/checking.tests, and those of puzzles in src/puzzles.tests.
import random
import ./src/lettered { rows_of }
import ./src/plain { chi_squared, numbers }

// Drawing squares.

test "a drawn square has each symbol once in every row and column" (
  symbols: List<Text>,
  seed: Int,
) {
  var rng = random.new(seed)
  distinct = Set.of(symbols.first_items(12)).keys()
  square = draw(distinct, edit rng).square
  rows = square.rows()
  expect plain.is_latin_square(distinct, rows)
  expect square.symbols == distinct and square.order() == distinct.size
  for row in 0..rows.size {
    for column in 0..rows.size { expect square.at(row, column) == rows[row][column] }
  }
}

test "no symbols give the empty square, and one symbol gives one cell" {
  var rng = random.new(1)
  expect draw(numbers(0), edit rng).square.rows().is_empty()
  expect draw(['x'], edit rng).square.rows() == [['x']]
}

test "a drawn square is labeled as approximately uniform" {
  var rng = random.new(1)
  expect draw([1, 2, 3], edit rng).distribution.label == "approximately uniform"
}

fn drawn_rows(order: Size, seed: Int, extra_steps: Size = 0) -> List<List<u32>> {
  var rng = random.new(seed)
  draw(numbers(order), edit rng, extra_steps).square.rows()
}

test "a seed repeats its square, and another seed or a longer walk gives another" {
  expect drawn_rows(7, 1) == drawn_rows(7, 1)
  expect drawn_rows(7, 1) != drawn_rows(7, 2)
  expect drawn_rows(7, 1) != drawn_rows(7, 1, extra_steps: 1)
}

test standard_steps {
  0    => 0
  2    => 32
  7    => 168
  8    => 256
  1000 => 80_000
}

expect standard_steps(1 << 48) == 49 << 51

test "a drawn square is where one walk stands after the standard steps and the extra ones" {
  extra_steps = each(0, 1, 168, 1000)
  var rng = random.new(1), walk = Walk.new(7)
  for _ in 0..168 + extra_steps { walk.step(edit rng) }

  expect drawn_rows(7, 1, extra_steps) == walk.grid().shuffled(edit rng).rows
}

// How well the walk mixes.

test "all the squares of orders 2, 3 and 4 are drawn equally often" {
  // Each limit is four standard deviations above the mean.
  (order, squares, limit) = each((2, 2, 6.7), (3, 12, 29.8), (4, 576, 711.0))
  var rng = random.new(1), draws = Map<List<List<u32>>, Int>()
  for _ in 0..max(squares * 12, 500) {
    draws.increment(draw(numbers(order), edit rng).square.rows())
  }

  expect draws.size == squares
  expect chi_squared(draws.values()) < limit
}

// Of the 161,280 squares of order 5, 17,280 are shuffles of the cyclic one and have no 2 by 2
// subsquare. The rest have four. A walk that was measured in moves would fail this.
test "the two families of order 5 are drawn in proportion to their sizes" {
  var rng = random.new(1), draws = Map<Int, Int>()
  for _ in 0..2800 {
    draws.increment(draw(numbers(5), edit rng).square.count_2x2_subsquares())
  }

  expect draws.keys().sorted() == [0, 4]
  expect draws.get(0) is some(cyclic) and 235 <= cyclic <= 365  // 300, within four deviations.
}

// At orders 31 and 33 the walk starts with none of size 2, and at 33 with 121 of size 3.
test "a larger square has about as many subsquares as a uniform one" {
  order = each(31, 33)
  var rng = random.new(1), small = 0, large = 0
  for _ in 0..10 {
    square = draw(numbers(order), edit rng).square
    small += square.count_2x2_subsquares()
    large += square.count_3x3_subsquares()
  }

  expect (small / 10 - order * (order - 1) / 4).abs() <= 20
  expect large <= 5
}

// How many of the 9,408 squares of order 6 whose first row and column are in order have each
// number of 2 by 2 subsquares. A separate program listed them all.
const order_6_census: List<(Int, Int)> = [
  (0, 40),
  (4, 1080),
  (5, 3240),
  (7, 1620),
  (9, 600),
  (11, 1080),
  (15, 1188),
  (19, 540),
  (27, 20),
]

test "draws of order 6 have subsquares in the same proportions as all the squares do" {
  var rng = random.new(1), draws = Map<Int, Int>()
  for _ in 0..9408 / 4 {
    draws.increment(draw(numbers(6), edit rng).square.count_2x2_subsquares())
  }

  expect draws.keys().sorted() == order_6_census.map(((subsquares, _)) => subsquares)
  for (subsquares, squares) in order_6_census {
    expected = F64(squares) / 4.0
    expect draws.get(subsquares) is some(drawn)
      and (F64(drawn) - expected).abs() < 4.0 * expected.sqrt()
  }
}

// By chance alone, about `order` cells match the start.
test "a fifth of the standard walk is enough to forget the starting square" {
  order = each(31, 64, 101)
  var rng = random.new(1), walk = Walk.new(order), matches = 0
  for _ in 0..standard_steps(order) / 5 { walk.step(edit rng) }

  for row, cells in walk.grid().rows {
    for column, number in cells { matches += Int(number == (row + column) % order) }
  }

  expect F64(matches) < F64(order) + 4.0 * F64(order).sqrt()
}

// Supplying rows.

test "completed rows stay on top, and the square isn't labeled as uniform" (seed: Int) {
  var rng = random.new(seed)
  symbols = "EDCBA".char_list()
  rows = rows_of(["BADEC", "ABECD"])
  sample = complete(symbols, rows, edit rng)
  expect sample.square.rows()[..2] == rows
  expect plain.is_latin_square(symbols, sample.square.rows())
  expect sample.distribution.label == "not uniform"
}

test "no rows and all the rows can both be completed" {
  var rng = random.new(1)
  rows = rows_of(["AB", "BA"])
  expect complete(['A', 'B'], rows, edit rng).square.rows() == rows
  expect plain.is_latin_square(['A', 'B'], complete(['A', 'B'], rows[..0], edit rng).square.rows())
  expect complete(numbers(0), [], edit rng).square.order() == 0
}

test "a supplied square keeps its rows, and its subsquares can be counted" {
  rows = rows_of(["ABCD", "BADC", "CDAB", "DCBA"])
  square = Square.of("DACB".char_list(), rows)
  expect square.rows() == rows
  expect square.count_2x2_subsquares() == 12 and square.count_3x3_subsquares() == 0
}
