import random
import ./src/helpers { blanks_of }
import ./src/plain { chi_squared, numbers }
import ./src/plain_puzzles { clues_of }

test "a drawn square has each symbol once in every row and column" (
  symbols: List<Text>,
  seed: Int,
) {
  var rng = random.new(seed)
  distinct = Set.of(symbols.first_items(12)).keys()
  square = draw(distinct, edit rng).square
  rows = square.rows()
  expect plain.is_latin_square(distinct, rows)
  expect square.symbols == distinct and square.order() == distinct.size
  for row in 0..rows.size {
    for column in 0..rows.size { expect square.at(row, column) == rows[row][column] }
  }
}

test "no symbols give the empty square, and one symbol gives one cell" {
  var rng = random.new(1)
  expect draw(numbers(0), edit rng).square.rows().is_empty()
  expect draw(['x'], edit rng).square.rows() == [['x']]
}

test "a drawn square is labeled as approximately uniform" {
  var rng = random.new(1)
  expect draw([1, 2, 3], edit rng).distribution.label == "approximately uniform"
}

test "a repeated symbol is refused, and no random numbers are used" {
  var rng = random.new(1)
  repeat = Refusal.repeated_symbol(RepeatedSymbol { first: 1, second: 3 })
  expect draw([5, 7, 9, 7], edit rng) fails :repeated_symbol(RepeatedSymbol { first: 1, second: 3 })
  expect "{repeat}" == "symbols 1 and 3 are the same"
  var unused = random.new(1)
  expect rng.next() == unused.next()
}

fn drawn_rows(order: Size, seed: Int, extra_steps: Size = 0) -> List<List<u32>> {
  var rng = random.new(seed)
  draw(numbers(order), edit rng, extra_steps).square.rows()
}

test "a seed repeats its square, and another seed or a longer walk gives another" {
  expect drawn_rows(7, 1) == drawn_rows(7, 1)
  expect drawn_rows(7, 1) != drawn_rows(7, 2)
  expect drawn_rows(7, 1) != drawn_rows(7, 1, extra_steps: 1)
}

test standard_steps {
  0    => 0
  2    => 32
  7    => 168
  8    => 256
  1000 => 80_000
}

expect standard_steps(1 << 48) == 49 << 51

test "a drawn square is where one walk stands after the standard steps and the extra ones" {
  extra_steps = each(0, 1, 168, 1000)
  var rng = random.new(1), walk = Walk.new(7)
  for _ in 0..168 + extra_steps { walk.step(edit rng) }

  expect drawn_rows(7, 1, extra_steps) == walk.grid().shuffled(edit rng).rows
}

test "all the squares of orders 2, 3 and 4 are drawn equally often" {
  // Each limit is four standard deviations above the mean.
  (order, squares, limit) = each((2, 2, 6.7), (3, 12, 29.8), (4, 576, 711.0))
  var rng = random.new(1), draws = Map<List<List<u32>>, Int>()
  for _ in 0..max(squares * 12, 500) {
    draws.increment(draw(numbers(order), edit rng).square.rows())
  }

  expect draws.size == squares
  expect chi_squared(draws.values()) < limit
}

// Of the 161,280 squares of order 5, 17,280 are shuffles of the cyclic one and have no 2 by 2
// subsquare. The rest have four. A walk that was measured in moves would fail this.
test "the two families of order 5 are drawn in proportion to their sizes" {
  var rng = random.new(1), draws = Map<Int, Int>()
  for _ in 0..2800 {
    draws.increment(draw(numbers(5), edit rng).square.count_2x2_subsquares())
  }

  expect draws.keys().sorted() == [0, 4]
  expect draws.get(0) is some(cyclic) and 235 <= cyclic <= 365  // 300, within four deviations.
}

// At orders 31 and 33 the walk starts with none of size 2, and at 33 with 121 of size 3.
test "a larger square has about as many subsquares as a uniform one" {
  order = each(31, 33)
  var rng = random.new(1), small = 0, large = 0
  for _ in 0..10 {
    square = draw(numbers(order), edit rng).square
    small += square.count_2x2_subsquares()
    large += square.count_3x3_subsquares()
  }

  expect (small / 10 - order * (order - 1) / 4).abs() <= 20
  expect large <= 5
}

fn rows_of(lines: [Str]) -> List<List<Char>> { lines.map(line => line.char_list()) }

// Returns the message if `Square.of` refuses these rows. It checks that `complete` gives the same
// refusal, unless there are just too few rows.
fn refusal_of(symbols: Str, lines: [Str]) -> Text? {
  var rng = random.new(1)
  _ = Square.of(symbols.char_list(), rows_of(lines)) catch refusal {
    if refusal is not :too_few_rows {
      expect complete(symbols.char_list(), rows_of(lines), edit rng) fails refusal
    }

    return "{refusal}"
  }

  none
}

test refusal_of {
  "ABC", ["ABC", "BCA", "CAB"]        => none
  "ABC", ["ABC", "BCA"]               => "there are fewer rows than symbols"
  "ABC", ["ABC", "BCA", "CAB", "ABC"] => "there are more rows than symbols"
  "ABC", ["ABC", "BC", "CAB"]         => "row 1 doesn't have one cell for each symbol"
  "ABC", ["ABC", "BCA", "CABA"]       => "row 2 doesn't have one cell for each symbol"
  "ABC", ["ABC", "BCa", "CAB"]        => "row 1, column 2 isn't one of the symbols"
  "ABC", ["ABC", "BCA", "CAA"]        => "these cells clash: row 1, column 2; row 2, column 1; row 2, column 2"

  // Each of these has more than one thing wrong with it.
  "ABBA", []                          => "symbols 1 and 2 are the same"
  "AA", ["AA", "AA", "AA"]            => "symbols 0 and 1 are the same"
  "AA", ["A", "??"]                   => "symbols 0 and 1 are the same"
  "AB", ["A", "??", "AA"]             => "there are more rows than symbols"
  "ABC", ["A?", "A"]                  => "row 0 doesn't have one cell for each symbol"
  "ABC", ["AB", "AB?"]                => "row 0 doesn't have one cell for each symbol"
  "ABC", ["A??", "AB"]                => "row 0, column 1 isn't one of the symbols"
  "ABC", ["AAA", "AB"]                => "row 1 doesn't have one cell for each symbol"
  "ABC", ["AAA", "AB?"]               => "row 1, column 2 isn't one of the symbols"
  "ABC", ["ABA"]                      => "these cells clash: row 0, column 0; row 0, column 2"
}

test "a supplied square keeps its rows, and its subsquares can be counted" {
  rows = rows_of(["ABCD", "BADC", "CDAB", "DCBA"])
  square = Square.of("DACB".char_list(), rows)
  expect square.rows() == rows
  expect square.count_2x2_subsquares() == 12 and square.count_3x3_subsquares() == 0
}

test "a long message is cut short, but the refusal has every cell" {
  _ = Square.of([1, 2, 3, 4], List.filled(4, List.filled(4, 1))) catch refusal {
    expect refusal is :clash(cells) and cells.size == 16
    expect "{refusal}".ends_with("; row 2, column 3; and 4 more")
    return
  }

  panic("the rows were accepted")
}

test "a message names up to 12 cells, and only then says how many more there are" {
  (count, ending) = each((11, ""), (12, ""), (13, "; and 1 more"))
  cells = List.filled_by(count, column => Cell { row: 0, column })
  named = List.filled_by(min(count, 12), column => "row 0, column {column}").join("; ")
  expect "{Refusal.clash(cells)}" == "these cells clash: {named}{ending}"
}

test "completed rows stay on top, and the square isn't labeled as uniform" (seed: Int) {
  var rng = random.new(seed)
  symbols = "EDCBA".char_list()
  rows = rows_of(["BADEC", "ABECD"])
  sample = complete(symbols, rows, edit rng)
  expect sample.square.rows()[..2] == rows
  expect plain.is_latin_square(symbols, sample.square.rows())
  expect sample.distribution.label == "not uniform"
}

test "no rows and all the rows can both be completed" {
  var rng = random.new(1)
  rows = rows_of(["AB", "BA"])
  expect complete(['A', 'B'], rows, edit rng).square.rows() == rows
  expect plain.is_latin_square(['A', 'B'], complete(['A', 'B'], rows[..0], edit rng).square.rows())
  expect complete(numbers(0), [], edit rng).square.order() == 0
}

test "rows that can't be completed are refused" {
  var rng = random.new(1)
  symbols = "ABCD".char_list()
  expect complete(symbols, rows_of(["ABCD", "BDCA"]), edit rng) fails :clash([
    Cell { row: 0, column: 2 },
    Cell { row: 1, column: 2 },
  ])
  expect complete(symbols, rows_of(["ABAD"]), edit rng) fails :clash([
    Cell { row: 0, column: 0 },
    Cell { row: 0, column: 2 },
  ])
  expect complete(symbols, rows_of(["AB"]), edit rng) fails :wrong_length(0)
  expect complete(symbols, rows_of(["ABC?"]), edit rng) fails :unknown_symbol(Cell {
    row: 0,
    column: 3,
  })

  expect complete(['A'], rows_of(["A", "A"]), edit rng) fails :too_many_rows
  expect complete(['A', 'A'], [], edit rng) fails :repeated_symbol(_)
}

test "rows that are refused use no random numbers" {
  (symbols, lines) =
    each(("AA", ""), ("AB", "AB BA AB"), ("AB", "A"), ("AB", "A?"), ("AB", "AB AB"))
  var rng = random.new(1), unused = random.new(1)
  expect complete(symbols.char_list(), rows_of(lines.words().list()), edit rng) fails _
  expect rng.next() == unused.next()
}

// How many of the 9,408 squares of order 6 whose first row and column are in order have each
// number of 2 by 2 subsquares. A separate program listed them all.
const order_6_census: List<(Int, Int)> = [
  (0, 40),
  (4, 1080),
  (5, 3240),
  (7, 1620),
  (9, 600),
  (11, 1080),
  (15, 1188),
  (19, 540),
  (27, 20),
]

test "draws of order 6 have subsquares in the same proportions as all the squares do" {
  var rng = random.new(1), draws = Map<Int, Int>()
  for _ in 0..9408 / 4 {
    draws.increment(draw(numbers(6), edit rng).square.count_2x2_subsquares())
  }

  expect draws.keys().sorted() == order_6_census.map(((subsquares, _)) => subsquares)
  for (subsquares, squares) in order_6_census {
    expected = F64(squares) / 4.0
    expect draws.get(subsquares) is some(drawn)
      and (F64(drawn) - expected).abs() < 4.0 * expected.sqrt()
  }
}

// By chance alone, about `order` cells match the start.
test "a fifth of the standard walk is enough to forget the starting square" {
  order = each(31, 64, 101)
  var rng = random.new(1), walk = Walk.new(order), matches = 0
  for _ in 0..standard_steps(order) / 5 { walk.step(edit rng) }

  for row, cells in walk.grid().rows {
    for column, number in cells { matches += Int(number == (row + column) % order) }
  }

  expect F64(matches) < F64(order) + 4.0 * F64(order).sqrt()
}

// This takes well under a second. With order^2 work, it would run out of time.
test "a short input with many symbols is refused without a long wait" {
  expect Square.of(numbers(500_000), []) fails :too_few_rows
}

test "no refusal takes order^2 work, whichever call gives it" {
  order = 500_000
  symbols = numbers(order)
  last = u32(order - 1)
  var rng = random.new(1)
  repeat = RepeatedSymbol { first: order - 1, second: order }
  expect draw(symbols + [last], edit rng) fails :repeated_symbol(repeat)
  expect Square.of(symbols, [symbols]) fails :too_few_rows

  // Each fault is at the very end, so that all of the input has to be read.
  but_last = symbols[..order - 1]
  last_cell = Cell { row: 0, column: order - 1 }
  cases: List<(List<List<u32>>, Refusal)> = [
    (List.filled(order + 1, List<u32>()), :too_many_rows),
    ([symbols, but_last], :wrong_length(1)),
    ([but_last + [last + 1]], :unknown_symbol(last_cell)),
    ([but_last + [0]], :clash([Cell { row: 0, column: 0 }, last_cell])),
  ]

  for (rows, refusal) in cases {
    expect Square.of(symbols, rows) fails refusal
    expect complete(symbols, rows, edit rng) fails refusal
  }
}

// The clues that `clues_of` reads, with letters as the symbols.
fn letter_clues(text: Str) -> List<List<Char?>> {
  alphabet = letters(26)
  clues_of(text).map(row => row.map(clue => clue.map(number => alphabet[number])))
}

fn text_of(square: Square<Char>) -> Text {
  square.rows().map(row => row.map(letter => "{letter}").join("")).join("/")
}

fn letters(order: Size) -> List<Char> { "ABCDEFGHIJKLMNOPQRSTUVWXYZ"[..order].char_list() }

fn verdict_of(text: Str, max_guesses: GuessLimit) -> Text {
  clues = letter_clues(text)
  match solve(letters(clues[0].size), clues, max_guesses) catch refusal { return "{refusal}" } {
    :no_solution => "no solution"
    :one(only) => "{text_of(only.square)}, {if only.is_easy { "easy" } else { "not easy" }}"
    :several(first, second) => [text_of(first), text_of(second)].sorted().join(" and ")
    :undecided => "undecided"
  }
}

test verdict_of {
  "", 100_000                              => "there are more rows than symbols"
  "A../.B./...", 100_000                   => "ACB/CBA/BAC, easy"
  "A../.B./...", 0                         => "ACB/CBA/BAC, easy"
  "A./.B", 100_000                         => "no solution"
  "A../.A./..B", 100_000                   => "no solution"
  "..CD/..DC/CDAB/DCBA", 100_000           => "ABCD/BADC/CDAB/DCBA and BACD/ABDC/CDAB/DCBA"
  "..CD/..DC/CDAB/DCBA", 0                 => "undecided"
  ".A.../..CE./.C..E/...BC/B....", 100_000 => "CAEDB/ABCED/DCBAE/EDABC/BEDCA, easy"
  ".A.D./..C../...AE/..AB./B....", 100_000 => "CAEDB/ABCED/DCBAE/EDABC/BEDCA, not easy"
  ".A.D./..C../...AE/..AB./B....", 0       => "undecided"
  "A.A/.../A.B", 100_000                   => "these cells clash: row 0, column 0; row 0, column 2; row 2, column 0"
  "A../.B.", 100_000                       => "there are fewer rows than symbols"
  "A.A/...", 100_000                       => "these cells clash: row 0, column 0; row 0, column 2"
  "A../.Z./...", 100_000                   => "row 1, column 1 isn't one of the symbols"
  "../..", 0                               => "AB/BA and BA/AB"
  ".../BCA/...", 0                         => "ABC/BCA/CAB and CAB/BCA/ABC"
  "A../B../C..", 0                         => "ABC/BCA/CAB and ACB/BAC/CBA"
  "ABC/BCA/...", 0                         => "ABC/BCA/CAB, easy"
  "ABA/.../...", 0                         => "these cells clash: row 0, column 0; row 0, column 2"
}

test "with no symbols and no rows, the one solution is the empty square" {
  expect solve(letters(0), []) is :one(only) and only.square.order() == 0 and only.is_easy
}

test "clues are solved in any symbols, and the default limit allows guesses" {
  teas: List<Text> = ["Keemun", "Assam"]
  expect solve(teas, [[none, "Keemun"], [none, none]]) is :one(only)
    and only.square.rows() == [["Assam", "Keemun"], ["Keemun", "Assam"]]
  expect solve(teas, [[none, none], [none, none]]) is :several(_, _)
  expect default_max_guesses == 100_000
}

test "clues with no blanks are refused just as a square is" (seed: Int) {
  var rng = random.new(seed)
  symbols = each("ABC", "AB", "ABA").char_list()
  var rows = rows_of(["ABC", "BCA", "CAB", "ABC"][..rng.below(5)])
  for edit row in rows {
    if rng.chance(0.3) { row[rng.below(3)] = rng.choice(['A', 'B', 'Z']) else never }
    if rng.chance(0.1) { row.truncate(2) }
  }

  clues: List<List<Char?>> = rows.map(row => row.map(letter => some(letter)))
  square = Square.of(symbols, rows) catch refusal {
    expect solve(symbols, clues) fails refusal
    return
  }

  expect solve(symbols, clues) is :one(only) and only.square == square
}

test "no refusal of clues takes order^2 work" {
  order = 500_000
  symbols = numbers(order)
  blanks = List<u32?>.filled(order - 1, none)
  last_cell = Cell { row: 0, column: order - 1 }
  cases: List<(List<List<u32?>>, Refusal)> = [
    (List.filled(order + 1, List<u32?>()), :too_many_rows),
    ([blanks + [none], blanks], :wrong_length(1)),
    ([blanks + [u32(order)]], :unknown_symbol(last_cell)),
    ([blanks[1..] + [0, 0]], :clash([Cell { row: 0, column: order - 2 }, last_cell])),
    ([blanks + [none]], :too_few_rows),
  ]

  for (clues, refusal) in cases { expect solve(symbols, clues) fails refusal }
}

fn square_of(text: Str) -> Square<Char> {
  rows = rows_of(text.split('/').list())
  Square.of(letters(rows.size), rows)
}

fn count_clues<T: Key + Copy>(puzzle: Puzzle<T>) -> Int {
  puzzle.clues.sum(row => row.count(clue => clue is not none))
}

// Tries all 512 sets of the square's cells.
fn minimal_clues_of_order_3() -> Set<plain_puzzles.Clues> {
  is_unique = List.filled_by(512, set => plain_puzzles.solutions(cells_in(set)).size == 1)
  var minimal = Set<plain_puzzles.Clues>()
  for set in 0..512 {
    smaller = List.filled_by(9, cell => set & ~(1 << cell)).filter(other => other != set)
    if is_unique[set] and not smaller.any(other => is_unique[other]) { minimal.add(cells_in(set)) }
  }

  minimal
}

fn cells_in(set: Int) -> plain_puzzles.Clues {
  var clues = clues_of("ABC/BCA/CAB")
  for cell in 0..9 {
    if (set & (1 << cell)) == 0 { clues[cell / 3][cell % 3] = none }
  }

  clues
}

test "each of the 27 minimal puzzles of order 3 comes up, and no other" {
  level = each(Level.all)
  square = Square.of(numbers(3), plain.cyclic_rows(3))
  var sizes = Map<plain_puzzles.Clues, Int>()
  for seed in 0..5000 {
    var rng = random.new(seed)
    puzzle = make_puzzle(square, edit rng, level)
    expect puzzle.is_easy and puzzle.is_known_minimal and puzzle.solution == square
    sizes[puzzle.clues] = count_clues(puzzle)
  }

  expect Set.of(sizes.keys()) == minimal_clues_of_order_3()
  expect sizes.values().sorted() == List.filled(9, 2) + List.filled(18, 3)
}

test "with the top row pinned, once or twice, the clues are that row and one more" (seed: Int) {
  var rng = random.new(seed)
  pins = top_row(3) + top_row(3)[..each(0, 2)]
  puzzle = make_puzzle(square_of("ABC/BCA/CAB"), edit rng, each(Level.all), pins)
  expect puzzle.clues[0] == letter_clues("ABC")[0] and count_clues(puzzle) == 4
}

test "with every cell pinned, the clues are the whole square" {
  var rng = random.new(1)
  square = square_of("ABC/BCA/CAB")
  puzzle = make_puzzle(square, edit rng, each(Level.all), all_cells(3), each(0, 100_000))
  expect puzzle.clues == letter_clues("ABC/BCA/CAB") and puzzle.is_easy and puzzle.is_known_minimal
}

test "the smallest squares need no clues" {
  var rng = random.new(1)
  level = each(Level.all)
  puzzle = make_puzzle(square_of("A"), edit rng, level)
  expect puzzle.clues == letter_clues(".") and puzzle.is_easy and puzzle.is_known_minimal
  expect make_puzzle(Square.of(letters(0), []), edit rng, level).clues.is_empty()
}

test "the first pin outside the square is refused, and no random numbers are used" {
  outside = each(Cell { row: 3, column: 0 }, Cell { row: 0, column: 3 })
  pins = [Cell { row: 0, column: 0 }, outside, Cell { row: 0, column: 5 }]
  expect puzzle_refusal("ABC/BCA/CAB", each(Level.all), pins, []) == :pin_outside(outside)
}

expect "{Refusal.pin_outside(Cell { row: 3, column: 0 })}"
  == "row 3, column 0 is pinned, but isn't in the square"

test "a puzzle of order 9 has one solution, and at level any it can't spare a clue" (seed: Int) {
  var rng = random.new(seed)
  symbols = "IHGFEDCBA".char_list()
  square = draw(symbols, edit rng).square
  puzzle = make_puzzle(square, edit rng, :any)
  expect puzzle.is_known_minimal and puzzle.solution == square
  expect solve(symbols, puzzle.clues) is :one(only)
    and only.square == square
    and only.is_easy == puzzle.is_easy
  for row in 0..9 {
    for column in 0..9 {
      var fewer = copy puzzle.clues
      if fewer[row][column].take() is not none { expect solve(symbols, fewer) is :several(_, _) }
    }
  }
}

test "with no guesses, a puzzle of order 9 is only known to be minimal at level easy" (seed: Int) {
  var rng = random.new(seed)
  square = draw(letters(9), edit rng).square
  level = each(Level.all)
  puzzle = make_puzzle(square, edit rng, level, max_guesses: 0)
  expect puzzle.is_easy and puzzle.is_known_minimal == (level is :easy)
  expect solve(letters(9), puzzle.clues, 0) is :one(only) and only.square == square
}

test "a seed repeats its puzzle, and another seed gives another" {
  level = each(Level.all)
  square = Square.of(numbers(7), plain.cyclic_rows(7))
  var rng = random.new(1), same = random.new(1), other = random.new(2)
  clues = make_puzzle(square, edit rng, level).clues
  expect make_puzzle(square, edit same, level).clues == clues
  expect make_puzzle(square, edit other, level).clues != clues
}

// Choosing where to guess by the fewest ways alone, this one took over 100,000 guesses.
test "an awkward puzzle of order 12 is known to be minimal, with guesses to spare" {
  var rng = random.new(127)
  square = Square.of(numbers(12), plain.cyclic_rows(12))
  expect make_puzzle(square, edit rng, :any, max_guesses: 2000).is_known_minimal
}

fn text_of_clues(puzzle: Puzzle<Char>) -> Text {
  puzzle.clues.map(row => row.map(clue => "{clue else '.'}").join("")).join("/")
}

// Gives the clues, and then the generator's next number. Every argument goes by position.
fn made_from_seed(seed: Int, level: Level, max_guesses: GuessLimit) -> Text {
  var rng = random.new(seed)
  square = draw(letters(8), edit rng).square
  puzzle = make_puzzle(square, edit rng, level, cells_at([(0, 0), (0, 1)]), max_guesses)
  "{text_of_clues(puzzle)} {rng.below(1_000_000)}"
}

// These were recorded before cells could be hidden.
test made_from_seed {
  6, :easy, 100_000 => "HE....../C..G..BE/.D..GB../.F.H...G/FG..A.D./GB.E.H.F/..A...FD/A....F.. 473315"
  6, :any, 30       => "HE....../C..G..BE/.D..GB../.F.H...G/FG..A.D./GB.E.H.F/..A...FD/A....F.. 473315"
  6, :any, 100_000  => "HE....../C..G..BE/....GB../.F.H...G/FG..A.D./GB.E.H.F/..A...FD/A....F.. 473315"
  16, :easy, 0      => "HE.G...D/B.F....G/.....BH./A.CE..../DBG....A/CAB..H../.C..H.F./.....GE. 652196"
  16, :any, 100_000 => "HE.G...D/B.F....G/.....BH./A.CE..../DB.....A/CAB..H../.C..H.F./.....GE. 652196"
}

fn cells_at(places: [(Size, Size)]) -> List<Cell> {
  places.map(((row, column)) => Cell { row, column })
}

fn top_row(order: Size) -> List<Cell> { List.filled_by(order, column => Cell { row: 0, column }) }

fn all_cells(order: Size) -> List<Cell> {
  List.filled_by(order * order, i => Cell { row: i / order, column: i % order })
}

// Returns the clues that a seed gives for ABC/BCA/CAB, which are always easy and minimal.
fn small_clues(seed: Int, level: Level, pins: [Cell], hidden: [Cell]) -> Text {
  var rng = random.new(seed)
  square = square_of("ABC/BCA/CAB")
  puzzle = make_puzzle(square, edit rng, level, pins, hidden: hidden)
  expect puzzle.is_easy and puzzle.is_known_minimal and puzzle.solution == square
  text_of_clues(puzzle)
}

test "with the diagonal hidden, each of six puzzles comes up, and no other" {
  level = each(Level.all)
  diagonal = cells_at([(0, 0), (1, 1), (2, 2)])
  var seen = Set<Text>()
  for seed in 0..2000 { seen.add(small_clues(seed, level, [], diagonal)) }

  expect seen.keys().sorted()
    == [".../..A/C..", ".../B../.A.", "..C/.../.A.", "..C/B../...", ".B./.../C..", ".B./..A/..."]
}

test "repeats and the order of the hidden cells make no difference" (seed: Int) {
  level = each(Level.all)
  hidden = top_row(3) + cells_at([(0, 0), (1, 0), (2, 0)])
  clues = small_clues(seed, level, [], hidden)
  expect clues is ".../.C./..B" | ".../.CA/.A." | ".../..A/.AB"
  expect small_clues(seed, level, [], hidden.reversed()) == clues
  expect small_clues(seed, level, [], hidden + hidden) == clues
}

test "cells can be hidden and others pinned" (seed: Int) {
  hidden = top_row(3) + cells_at([(1, 1), (2, 2)])
  expect small_clues(seed, each(Level.all), cells_at([(1, 0), (2, 1)]), hidden) == ".../B../.A."
}

// Returns why no puzzle is made, and checks that a refusal leaves the generator as it was.
fn puzzle_refusal(
  rows: Str,
  level: Level,
  pins: [Cell],
  hidden: [Cell],
  max_guesses: GuessLimit = default_max_guesses,
) -> Refusal? {
  var rng = random.new(1), unused = random.new(1)
  _ = make_puzzle(square_of(rows), edit rng, level, pins, max_guesses, hidden) catch refusal {
    expect rng.next() == unused.next()
    return refusal
  }

  none
}

test "a pin outside is refused first, then a hidden cell outside, then one that's pinned" {
  cases: List<(List<Cell>, List<Cell>, Refusal)> = [
    (
      cells_at([(1, 1)]),
      cells_at([(1, 1), (0, 3), (4, 0)]),
      :hidden_outside(Cell { row: 0, column: 3 }),
    ),
    (
      cells_at([(1, 1)]),
      cells_at([(1, 1), (3, 0), (0, 3)]),
      :hidden_outside(Cell { row: 3, column: 0 }),
    ),
    (
      cells_at([(1, 1), (3, 3)]),
      cells_at([(1, 1), (0, 3), (4, 0)]),
      :pin_outside(Cell { row: 3, column: 3 }),
    ),
    (
      cells_at([(0, 0), (2, 2)]),
      cells_at([(1, 0), (2, 2), (0, 0)]),
      :hidden_and_pinned(Cell { row: 2, column: 2 }),
    ),
    (cells_at([(0, 0)]), all_cells(3), :hidden_and_pinned(Cell { row: 0, column: 0 })),
  ]

  level = each(Level.all)
  for (pins, hidden, why) in cases {
    expect puzzle_refusal("ABC/BCA/CAB", level, pins, hidden) == why
  }
}

test "hidden cells that allow a second solution are refused at both levels" {
  (rows, shown) = each(
    ("ABC/BCA/CAB", ".../.../CAB"),
    ("ABC/BCA/CAB", ".../.../..."),
    ("AB/BA", "../.."),
    ("ABCD/BADC/CDAB/DCBA", "..CD/..DC/CDAB/DCBA"),
  )

  hidden = blanks_of(clues_of(shown))
  expect puzzle_refusal(rows, :easy, [], hidden) == :hidden_not_easy
  expect puzzle_refusal(rows, :any, [], hidden) == :hidden_ambiguous
}

test "hidden cells that leave one solution but no easy clues need level any, and guesses" {
  rows = "CAEDB/ABCED/DCBAE/EDABC/BEDCA"
  hidden = blanks_of(clues_of(".A.D./..C../...AE/..AB./B...."))
  expect puzzle_refusal(rows, :easy, [], hidden) == :hidden_not_easy
  expect puzzle_refusal(rows, :any, [], hidden, 0) == :hidden_undecided

  var rng = random.new(1)
  square = square_of(rows)
  puzzle = make_puzzle(square, edit rng, :any, hidden: hidden)
  expect hidden.all(cell => puzzle.clues[cell.row][cell.column] is none)
  expect puzzle.is_known_minimal and not puzzle.is_easy
  expect solve(letters(5), puzzle.clues) is :one(only) and only.square == square
}

// With order^3 work, or with each hidden cell looked for among the pins, it would run out of time.
test "hidden cells in a large square are refused without a long wait" {
  order = 512
  square = Square.of(numbers(order), plain.cyclic_rows(order))
  half = order / 2
  subsquare = cells_at([(0, 0), (0, half), (half, 0), (half, half)])
  var rng = random.new(1)
  expect make_puzzle(square, edit rng, :easy, hidden: subsquare) fails :hidden_not_easy
  expect make_puzzle(square, edit rng, :any, hidden: subsquare) fails :hidden_ambiguous

  last = Cell { row: 2, column: 2 }
  pins = List.filled(500_000, Cell { row: 0, column: 0 }) + [last]
  hidden = List.filled(500_000, Cell { row: 1, column: 1 }) + [last]
  expect make_puzzle(square, edit rng, :any, pins, hidden: hidden) fails :hidden_and_pinned(last)
}

fn message_of(refusal: Refusal) -> Text { "{refusal}" }

test message_of {
  :hidden_outside(Cell { row: 0, column: 3 })    => "row 0, column 3 is hidden, but isn't in the square"
  :hidden_and_pinned(Cell { row: 2, column: 1 }) => "row 2, column 1 is both hidden and pinned"
  :hidden_not_easy                               => "no easy puzzle leaves all the hidden cells blank"
  :hidden_ambiguous                              => "the hidden cells can be filled in more than one way"
  :hidden_undecided                              => "it takes more than max_guesses guesses to check the hidden cells"
}

test "a word that's hidden in the top row is uncovered by solving" {
  level = each(Level.all)
  word = "PLANETS".char_list()
  for seed in 0..100 {
    var rng = random.new(seed)
    square = complete(word, [word], edit rng).square
    puzzle = make_puzzle(square, edit rng, level, hidden: top_row(7))
    expect puzzle.clues[0].all(clue => clue is none) and puzzle.is_known_minimal
    expect solve(word, puzzle.clues) is :one(only) and only.square.rows()[0] == word
  }
}

test "README.md's puzzle is the same with no list of hidden cells, and with an empty one" {
  var rng = random.new(2027)
  square = draw(letters(5), edit rng).square
  puzzle = if each(false, true) {
    make_puzzle(square, edit rng, :easy, pins: cells_at([(0, 0)]), hidden: [])
  } else {
    make_puzzle(square, edit rng, :easy, pins: cells_at([(0, 0)]))
  }

  expect text_of_clues(puzzle) == "D.B../...D./CE.../....E/....A"
}

test "any one row or column can be hidden" (seed: Int) {
  var rng = random.new(seed)
  order = 1 + rng.below(8)
  square = draw(letters(order), edit rng).square
  line = rng.below(order)
  hidden = if each(false, true) {
    List.filled_by(order, column => Cell { row: line, column })
  } else {
    List.filled_by(order, row => Cell { row, column: line })
  }

  puzzle = make_puzzle(square, edit rng, each(Level.all), hidden: hidden)
  expect hidden.all(cell => puzzle.clues[cell.row][cell.column] is none)
}

test "the one cell of the smallest square can be hidden" {
  var rng = random.new(1)
  puzzle = make_puzzle(square_of("A"), edit rng, each(Level.all), hidden: top_row(1))
  expect text_of_clues(puzzle) == "."
}

test "with a limit of 0, a plain swap is refused at both levels, and easy clues are accepted" {
  cyclic = "ABCDE/BCDEA/CDEAB/DEABC/EABCD"
  (rows, shown, has_swap) = each(
    ("ABCD/BADC/CDAB/DCBA", "..CD/..DC/CDAB/DCBA", true),
    ("ABC/BCA/CAB", "..C/..A/CAB", false),
    (cyclic, "ABCDE/...../CDEAB/DEABC/.....", true),
    (cyclic, ".BC.E/.CD.A/.DE.B/.EA.C/.AB.D", true),
    (cyclic, "..CDE/.CDE./CDE../DE..C/E..CD", true),
    (cyclic, "ABCDE/...../CDEAB/DEABC/EABCD", false),
  )

  (level, why) = each((Level.easy, Refusal.hidden_not_easy), (Level.any, Refusal.hidden_ambiguous))
  refusal = puzzle_refusal(rows, level, [], blanks_of(clues_of(shown)), 0)
  expect if has_swap { refusal == why } else { refusal is none }
}

test "a hidden subsquare with a pinned cell is refused for the pin" {
  pin = Cell { row: 1, column: 1 }
  hidden = blanks_of(clues_of("..CD/..DC/CDAB/DCBA"))
  refusal = puzzle_refusal("ABCD/BADC/CDAB/DCBA", each(Level.all), [pin], hidden, 0)
  expect refusal == :hidden_and_pinned(pin)
}

// Rows 4 and 6 and columns 9 and 27 are the subsquare.
test "one subsquare among many hidden cells is refused as ambiguous" {
  var rng = random.new(43)
  square = draw(numbers(30), edit rng).square
  var cells = all_cells(30)
  rng.shuffle(edit cells)
  expect make_puzzle(
    square,
    edit rng,
    :any,
    [],
    each(0, 100_000),
    cells[..320],
  ) fails :hidden_ambiguous
}
