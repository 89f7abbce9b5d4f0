import random
import ./src/lettered { rows_of }
import ./src/plain { chi_squared, numbers }

test "a drawn square has each symbol once in every row and column" (
  symbols: List<Text>,
  seed: Int,
) {
  var rng = random.new(seed)
  distinct = Set.of(symbols.first_items(12)).keys()
  square = draw(distinct, edit rng).square
  rows = square.rows()
  expect plain.is_latin_square(distinct, rows)
  expect square.symbols == distinct and square.order() == distinct.size
  for row in 0..rows.size {
    for column in 0..rows.size { expect square.at(row, column) == rows[row][column] }
  }
}

test "no symbols give the empty square, and one symbol gives one cell" {
  var rng = random.new(1)
  expect draw(numbers(0), edit rng).square.rows().is_empty()
  expect draw(['x'], edit rng).square.rows() == [['x']]
}

test "a drawn square is labeled as approximately uniform" {
  var rng = random.new(1)
  expect draw([1, 2, 3], edit rng).distribution.label == "approximately uniform"
}

test "a repeated symbol is refused, and no random numbers are used" {
  var rng = random.new(1)
  repeat = Refusal.repeated_symbol(RepeatedSymbol { first: 1, second: 3 })
  expect draw([5, 7, 9, 7], edit rng) fails :repeated_symbol(RepeatedSymbol { first: 1, second: 3 })
  expect "{repeat}" == "symbols 1 and 3 are the same"
  var unused = random.new(1)
  expect rng.next() == unused.next()
}

fn drawn_rows(order: Size, seed: Int, extra_steps: Size = 0) -> List<List<u32>> {
  var rng = random.new(seed)
  draw(numbers(order), edit rng, extra_steps).square.rows()
}

test "a seed repeats its square, and another seed or a longer walk gives another" {
  expect drawn_rows(7, 1) == drawn_rows(7, 1)
  expect drawn_rows(7, 1) != drawn_rows(7, 2)
  expect drawn_rows(7, 1) != drawn_rows(7, 1, extra_steps: 1)
}

test standard_steps {
  0    => 0
  2    => 32
  7    => 168
  8    => 256
  1000 => 80_000
}

expect standard_steps(1 << 48) == 49 << 51

test "a drawn square is where one walk stands after the standard steps and the extra ones" {
  extra_steps = each(0, 1, 168, 1000)
  var rng = random.new(1), walk = Walk.new(7)
  for _ in 0..168 + extra_steps { walk.step(edit rng) }

  expect drawn_rows(7, 1, extra_steps) == walk.grid().shuffled(edit rng).rows
}

test "all the squares of orders 2, 3 and 4 are drawn equally often" {
  // Each limit is four standard deviations above the mean.
  (order, squares, limit) = each((2, 2, 6.7), (3, 12, 29.8), (4, 576, 711.0))
  var rng = random.new(1), draws = Map<List<List<u32>>, Int>()
  for _ in 0..max(squares * 12, 500) {
    draws.increment(draw(numbers(order), edit rng).square.rows())
  }

  expect draws.size == squares
  expect chi_squared(draws.values()) < limit
}

// Of the 161,280 squares of order 5, 17,280 are shuffles of the cyclic one and have no 2 by 2
// subsquare. The rest have four. A walk that was measured in moves would fail this.
test "the two families of order 5 are drawn in proportion to their sizes" {
  var rng = random.new(1), draws = Map<Int, Int>()
  for _ in 0..2800 {
    draws.increment(draw(numbers(5), edit rng).square.count_2x2_subsquares())
  }

  expect draws.keys().sorted() == [0, 4]
  expect draws.get(0) is some(cyclic) and 235 <= cyclic <= 365  // 300, within four deviations.
}

// At orders 31 and 33 the walk starts with none of size 2, and at 33 with 121 of size 3.
test "a larger square has about as many subsquares as a uniform one" {
  order = each(31, 33)
  var rng = random.new(1), small = 0, large = 0
  for _ in 0..10 {
    square = draw(numbers(order), edit rng).square
    small += square.count_2x2_subsquares()
    large += square.count_3x3_subsquares()
  }

  expect (small / 10 - order * (order - 1) / 4).abs() <= 20
  expect large <= 5
}

// Returns the message if `Square.of` refuses these rows. It checks that `complete` gives the same
// refusal, unless there are just too few rows.
fn refusal_of(symbols: Str, lines: [Str]) -> Text? {
  var rng = random.new(1)
  _ = Square.of(symbols.char_list(), rows_of(lines)) catch refusal {
    if refusal is not :too_few_rows {
      expect complete(symbols.char_list(), rows_of(lines), edit rng) fails refusal
    }

    return "{refusal}"
  }

  none
}

test refusal_of {
  "ABC", ["ABC", "BCA", "CAB"]        => none
  "ABC", ["ABC", "BCA"]               => "there are fewer rows than symbols"
  "ABC", ["ABC", "BCA", "CAB", "ABC"] => "there are more rows than symbols"
  "ABC", ["ABC", "BC", "CAB"]         => "row 1 doesn't have one cell for each symbol"
  "ABC", ["ABC", "BCA", "CABA"]       => "row 2 doesn't have one cell for each symbol"
  "ABC", ["ABC", "BCa", "CAB"]        => "row 1, column 2 isn't one of the symbols"
  "ABC", ["ABC", "BCA", "CAA"]        => "these cells clash: row 1, column 2; row 2, column 1; row 2, column 2"

  // Each of these has more than one thing wrong with it.
  "ABBA", []                          => "symbols 1 and 2 are the same"
  "AA", ["AA", "AA", "AA"]            => "symbols 0 and 1 are the same"
  "AA", ["A", "??"]                   => "symbols 0 and 1 are the same"
  "AB", ["A", "??", "AA"]             => "there are more rows than symbols"
  "ABC", ["A?", "A"]                  => "row 0 doesn't have one cell for each symbol"
  "ABC", ["AB", "AB?"]                => "row 0 doesn't have one cell for each symbol"
  "ABC", ["A??", "AB"]                => "row 0, column 1 isn't one of the symbols"
  "ABC", ["AAA", "AB"]                => "row 1 doesn't have one cell for each symbol"
  "ABC", ["AAA", "AB?"]               => "row 1, column 2 isn't one of the symbols"
  "ABC", ["ABA"]                      => "these cells clash: row 0, column 0; row 0, column 2"
}

test "a supplied square keeps its rows, and its subsquares can be counted" {
  rows = rows_of(["ABCD", "BADC", "CDAB", "DCBA"])
  square = Square.of("DACB".char_list(), rows)
  expect square.rows() == rows
  expect square.count_2x2_subsquares() == 12 and square.count_3x3_subsquares() == 0
}

test "a long message is cut short, but the refusal has every cell" {
  _ = Square.of([1, 2, 3, 4], List.filled(4, List.filled(4, 1))) catch refusal {
    expect refusal is :clash(cells) and cells.size == 16
    expect "{refusal}".ends_with("; row 2, column 3; and 4 more")
    return
  }

  panic("the rows were accepted")
}

test "a message names up to 12 cells, and only then says how many more there are" {
  (count, ending) = each((11, ""), (12, ""), (13, "; and 1 more"))
  cells = List.filled_by(count, column => Cell { row: 0, column })
  named = List.filled_by(min(count, 12), column => "row 0, column {column}").join("; ")
  expect "{Refusal.clash(cells)}" == "these cells clash: {named}{ending}"
}

test "completed rows stay on top, and the square isn't labeled as uniform" (seed: Int) {
  var rng = random.new(seed)
  symbols = "EDCBA".char_list()
  rows = rows_of(["BADEC", "ABECD"])
  sample = complete(symbols, rows, edit rng)
  expect sample.square.rows()[..2] == rows
  expect plain.is_latin_square(symbols, sample.square.rows())
  expect sample.distribution.label == "not uniform"
}

test "no rows and all the rows can both be completed" {
  var rng = random.new(1)
  rows = rows_of(["AB", "BA"])
  expect complete(['A', 'B'], rows, edit rng).square.rows() == rows
  expect plain.is_latin_square(['A', 'B'], complete(['A', 'B'], rows[..0], edit rng).square.rows())
  expect complete(numbers(0), [], edit rng).square.order() == 0
}

test "rows that can't be completed are refused" {
  var rng = random.new(1)
  symbols = "ABCD".char_list()
  expect complete(symbols, rows_of(["ABCD", "BDCA"]), edit rng) fails :clash([
    Cell { row: 0, column: 2 },
    Cell { row: 1, column: 2 },
  ])
  expect complete(symbols, rows_of(["ABAD"]), edit rng) fails :clash([
    Cell { row: 0, column: 0 },
    Cell { row: 0, column: 2 },
  ])
  expect complete(symbols, rows_of(["AB"]), edit rng) fails :wrong_length(0)
  expect complete(symbols, rows_of(["ABC?"]), edit rng) fails :unknown_symbol(Cell {
    row: 0,
    column: 3,
  })

  expect complete(['A'], rows_of(["A", "A"]), edit rng) fails :too_many_rows
  expect complete(['A', 'A'], [], edit rng) fails :repeated_symbol(_)
}

test "rows that are refused use no random numbers" {
  (symbols, lines) =
    each(("AA", ""), ("AB", "AB BA AB"), ("AB", "A"), ("AB", "A?"), ("AB", "AB AB"))
  var rng = random.new(1), unused = random.new(1)
  expect complete(symbols.char_list(), rows_of(lines.words().list()), edit rng) fails _
  expect rng.next() == unused.next()
}

// How many of the 9,408 squares of order 6 whose first row and column are in order have each
// number of 2 by 2 subsquares. A separate program listed them all.
const order_6_census: List<(Int, Int)> = [
  (0, 40),
  (4, 1080),
  (5, 3240),
  (7, 1620),
  (9, 600),
  (11, 1080),
  (15, 1188),
  (19, 540),
  (27, 20),
]

test "draws of order 6 have subsquares in the same proportions as all the squares do" {
  var rng = random.new(1), draws = Map<Int, Int>()
  for _ in 0..9408 / 4 {
    draws.increment(draw(numbers(6), edit rng).square.count_2x2_subsquares())
  }

  expect draws.keys().sorted() == order_6_census.map(((subsquares, _)) => subsquares)
  for (subsquares, squares) in order_6_census {
    expected = F64(squares) / 4.0
    expect draws.get(subsquares) is some(drawn)
      and (F64(drawn) - expected).abs() < 4.0 * expected.sqrt()
  }
}

// By chance alone, about `order` cells match the start.
test "a fifth of the standard walk is enough to forget the starting square" {
  order = each(31, 64, 101)
  var rng = random.new(1), walk = Walk.new(order), matches = 0
  for _ in 0..standard_steps(order) / 5 { walk.step(edit rng) }

  for row, cells in walk.grid().rows {
    for column, number in cells { matches += Int(number == (row + column) % order) }
  }

  expect F64(matches) < F64(order) + 4.0 * F64(order).sqrt()
}

// This takes well under a second. With order^2 work, it would run out of time.
test "a short input with many symbols is refused without a long wait" {
  expect Square.of(numbers(500_000), []) fails :too_few_rows
}

test "no refusal takes order^2 work, whichever call gives it" {
  order = 500_000
  symbols = numbers(order)
  last = u32(order - 1)
  var rng = random.new(1)
  repeat = RepeatedSymbol { first: order - 1, second: order }
  expect draw(symbols + [last], edit rng) fails :repeated_symbol(repeat)
  expect Square.of(symbols, [symbols]) fails :too_few_rows

  // Each fault is at the very end, so that all of the input has to be read.
  but_last = symbols[..order - 1]
  last_cell = Cell { row: 0, column: order - 1 }
  cases: List<(List<List<u32>>, Refusal)> = [
    (List.filled(order + 1, List<u32>()), :too_many_rows),
    ([symbols, but_last], :wrong_length(1)),
    ([but_last + [last + 1]], :unknown_symbol(last_cell)),
    ([but_last + [0]], :clash([Cell { row: 0, column: 0 }, last_cell])),
  ]

  for (rows, refusal) in cases {
    expect Square.of(symbols, rows) fails refusal
    expect complete(symbols, rows, edit rng) fails refusal
  }
}

test "clues with no blanks are refused just as a square is" (seed: Int) {
  var rng = random.new(seed)
  symbols = each("ABC", "AB", "ABA").char_list()
  var rows = rows_of(["ABC", "BCA", "CAB", "ABC"][..rng.below(5)])
  for edit row in rows {
    if rng.chance(0.3) { row[rng.below(3)] = rng.choice(['A', 'B', 'Z']) else never }
    if rng.chance(0.1) { row.truncate(2) }
  }

  clues: List<List<Char?>> = rows.map(row => row.map(letter => some(letter)))
  square = Square.of(symbols, rows) catch refusal {
    expect solve(symbols, clues) fails refusal
    return
  }

  expect solve(symbols, clues) is :one(only) and only.square == square
}

test "no refusal of clues takes order^2 work" {
  order = 500_000
  symbols = numbers(order)
  blanks = List<u32?>.filled(order - 1, none)
  last_cell = Cell { row: 0, column: order - 1 }
  cases: List<(List<List<u32?>>, Refusal)> = [
    (List.filled(order + 1, List<u32?>()), :too_many_rows),
    ([blanks + [none], blanks], :wrong_length(1)),
    ([blanks + [u32(order)]], :unknown_symbol(last_cell)),
    ([blanks[1..] + [0, 0]], :clash([Cell { row: 0, column: order - 2 }, last_cell])),
    ([blanks + [none]], :too_few_rows),
  ]

  for (clues, refusal) in cases { expect solve(symbols, clues) fails refusal }
}
