import random
import ./helpers { blanks_of }
import ./lettered { letter_clues, letters, square_of, text_of, text_of_clues }
import ./plain { numbers }
import ./plain_puzzles { clues_of }

const five_rows = "CAEDB/ABCED/DCBAE/EDABC/BEDCA"

fn cells_at(places: [(Size, Size)]) -> List<Cell> {
  places.map(((row, column)) => Cell { row, column })
}

fn top_row(order: Size) -> List<Cell> { List.filled_by(order, column => Cell { row: 0, column }) }

fn all_cells(order: Size) -> List<Cell> {
  List.filled_by(order * order, i => Cell { row: i / order, column: i % order })
}

// Solving clues.

fn verdict_of(text: Str, max_guesses: GuessLimit) -> Text {
  clues = letter_clues(text)
  match solve(letters(clues[0].size), clues, max_guesses) catch refusal { return "{refusal}" } {
    :no_solution => "no solution"
    :one(only) => "{text_of(only.square)}, {if only.is_easy { "easy" } else { "not easy" }}"
    :several(first, second) => [text_of(first), text_of(second)].sorted().join(" and ")
    :undecided => "undecided"
  }
}

test verdict_of {
  "", 100_000                              => "there are more rows than symbols"
  "A../.B./...", 100_000                   => "ACB/CBA/BAC, easy"
  "A../.B./...", 0                         => "ACB/CBA/BAC, easy"
  "A./.B", 100_000                         => "no solution"
  "A../.A./..B", 100_000                   => "no solution"
  "..CD/..DC/CDAB/DCBA", 100_000           => "ABCD/BADC/CDAB/DCBA and BACD/ABDC/CDAB/DCBA"
  "..CD/..DC/CDAB/DCBA", 0                 => "undecided"
  ".A.../..CE./.C..E/...BC/B....", 100_000 => "CAEDB/ABCED/DCBAE/EDABC/BEDCA, easy"
  ".A.D./..C../...AE/..AB./B....", 100_000 => "CAEDB/ABCED/DCBAE/EDABC/BEDCA, not easy"
  ".A.D./..C../...AE/..AB./B....", 0       => "undecided"
  ".A.D./..C../...AE/..AB./B....", 1       => "undecided"
  ".A.D./..C../...AE/..AB./B....", 2       => "CAEDB/ABCED/DCBAE/EDABC/BEDCA, not easy"
  "A.A/.../A.B", 100_000                   => "these cells clash: row 0, column 0; row 0, column 2; row 2, column 0"
  "A../.B.", 100_000                       => "there are fewer rows than symbols"
  "A.A/...", 100_000                       => "these cells clash: row 0, column 0; row 0, column 2"
  "A../.Z./...", 100_000                   => "row 1, column 1 isn't one of the symbols"
  "A.A/.Z/...", 100_000                    => "row 1 doesn't have one cell for each symbol"
  "A.A/.Z./..", 100_000                    => "row 1, column 1 isn't one of the symbols"
  "A.A/.Z./.../...", 100_000               => "there are more rows than symbols"
  "../..", 0                               => "AB/BA and BA/AB"
  ".../BCA/...", 0                         => "ABC/BCA/CAB and CAB/BCA/ABC"
  "A../B../C..", 0                         => "ABC/BCA/CAB and ACB/BAC/CBA"
  "ABC/BCA/...", 0                         => "ABC/BCA/CAB, easy"
  "ABA/.../...", 0                         => "these cells clash: row 0, column 0; row 0, column 2"
}

test "whole symbols, and a blank grid, give the same two solutions in the same order" {
  (text, first, second) = each(
    ("..C/.C./C..", "BAC/ACB/CBA", "ABC/BCA/CAB"),
    ("..../..../..../....", "DCBA/BACD/ABDC/CDAB", "CDAB/BACD/ABDC/DCBA"),
  )

  clues = letter_clues(text)
  expect solve(letters(clues.size), clues, 0) is :several(a, b)
    and text_of(a) == first
    and text_of(b) == second
}

test "with no symbols and no rows, the one solution is the empty square" {
  expect solve(letters(0), []) is :one(only) and only.square.order() == 0 and only.is_easy
}

test "clues are solved in any symbols" {
  teas: List<Text> = ["Keemun", "Assam"]
  expect solve(teas, [[none, "Keemun"], [none, none]]) is :one(only)
    and only.square.rows() == [["Assam", "Keemun"], ["Keemun", "Assam"]]
  expect solve(teas, [[none, none], [none, none]]) is :several(_, _)
}

test "the default limit allows guesses" {
  teas: List<Text> = ["Keemun", "Assam", "Sencha"]
  clues: List<List<Text?>> = [["Keemun", none, none], [none, none, none], [none, none, none]]
  expect solve(teas, clues, 0) is :undecided
  expect solve(teas, clues) is :several(_, _)
  expect default_max_guesses == 100_000
}

// Making puzzles.

fn count_clues<T: Key + Copy>(puzzle: Puzzle<T>) -> Int {
  puzzle.clues.sum(row => row.count(clue => clue is not none))
}

// Tries all 512 sets of the square's cells.
fn minimal_clues_of_order_3() -> Set<plain_puzzles.Clues> {
  is_unique = List.filled_by(512, set => plain_puzzles.solutions(cells_in(set)).size == 1)
  var minimal = Set<plain_puzzles.Clues>()
  for set in 0..512 {
    smaller = List.filled_by(9, cell => set & ~(1 << cell)).filter(other => other != set)
    if is_unique[set] and not smaller.any(other => is_unique[other]) { minimal.add(cells_in(set)) }
  }

  minimal
}

fn cells_in(set: Int) -> plain_puzzles.Clues {
  var clues = clues_of("ABC/BCA/CAB")
  for cell in 0..9 {
    if (set & (1 << cell)) == 0 { clues[cell / 3][cell % 3] = none }
  }

  clues
}

test "each of the 27 minimal puzzles of order 3 comes up, and no other" {
  level = each(Level.all)
  square = Square.of(numbers(3), plain.cyclic_rows(3))
  var sizes = Map<plain_puzzles.Clues, Int>()
  for seed in 0..5000 {
    var rng = random.new(seed)
    puzzle = make_puzzle(square, edit rng, level)
    expect puzzle.is_easy and puzzle.is_known_minimal and puzzle.solution == square
    sizes[puzzle.clues] = count_clues(puzzle)
  }

  expect Set.of(sizes.keys()) == minimal_clues_of_order_3()
  expect sizes.values().sorted() == List.filled(9, 2) + List.filled(18, 3)
}

test "the smallest squares need no clues" {
  var rng = random.new(1)
  level = each(Level.all)
  puzzle = make_puzzle(square_of("A"), edit rng, level)
  expect puzzle.clues == letter_clues(".") and puzzle.is_easy and puzzle.is_known_minimal
  expect make_puzzle(Square.of(letters(0), []), edit rng, level).clues.is_empty()
}

test "a puzzle of order 9 has one solution, and at level any it can't spare a clue" (seed: Int) {
  var rng = random.new(seed)
  symbols = "IHGFEDCBA".char_list()
  square = draw(symbols, edit rng).square
  puzzle = make_puzzle(square, edit rng, :any)
  expect puzzle.is_known_minimal and puzzle.solution == square
  expect solve(symbols, puzzle.clues) is :one(only)
    and only.square == square
    and only.is_easy == puzzle.is_easy
  for row in 0..9 {
    for column in 0..9 {
      var fewer = copy puzzle.clues
      if fewer[row][column].take() is not none { expect solve(symbols, fewer) is :several(_, _) }
    }
  }
}

test "with no guesses, a puzzle of order 9 is only known to be minimal at level easy" (seed: Int) {
  var rng = random.new(seed)
  square = draw(letters(9), edit rng).square
  level = each(Level.all)
  puzzle = make_puzzle(square, edit rng, level, max_guesses: 0)
  expect puzzle.is_easy and puzzle.is_known_minimal == (level is :easy)
  expect solve(letters(9), puzzle.clues, 0) is :one(only) and only.square == square
}

// Choosing where to guess by the fewest ways alone, this one took over 100,000 guesses.
test "an awkward puzzle of order 12 is known to be minimal, with guesses to spare" {
  var rng = random.new(127)
  square = Square.of(numbers(12), plain.cyclic_rows(12))
  expect make_puzzle(square, edit rng, :any, max_guesses: 2000).is_known_minimal
}

test "a seed repeats its puzzle, and another seed gives another" {
  level = each(Level.all)
  square = Square.of(numbers(7), plain.cyclic_rows(7))
  var rng = random.new(1), same = random.new(1), other = random.new(2)
  clues = make_puzzle(square, edit rng, level).clues
  expect make_puzzle(square, edit same, level).clues == clues
  expect make_puzzle(square, edit other, level).clues != clues
}

// Gives the clues, and then the generator's next number. Every argument goes by position.
fn made_from_seed(seed: Int, level: Level, max_guesses: GuessLimit) -> Text {
  var rng = random.new(seed)
  square = draw(letters(8), edit rng).square
  puzzle = make_puzzle(square, edit rng, level, cells_at([(0, 0), (0, 1)]), max_guesses)
  "{text_of_clues(puzzle)} {rng.below(1_000_000)}"
}

// These were recorded before cells could be hidden.
test made_from_seed {
  6, :easy, 100_000 => "HE....../C..G..BE/.D..GB../.F.H...G/FG..A.D./GB.E.H.F/..A...FD/A....F.. 473315"
  6, :any, 30       => "HE....../C..G..BE/.D..GB../.F.H...G/FG..A.D./GB.E.H.F/..A...FD/A....F.. 473315"
  6, :any, 100_000  => "HE....../C..G..BE/....GB../.F.H...G/FG..A.D./GB.E.H.F/..A...FD/A....F.. 473315"
  16, :easy, 0      => "HE.G...D/B.F....G/.....BH./A.CE..../DBG....A/CAB..H../.C..H.F./.....GE. 652196"
  16, :any, 100_000 => "HE.G...D/B.F....G/.....BH./A.CE..../DB.....A/CAB..H../.C..H.F./.....GE. 652196"
}

test "README.md's puzzle is the same with no list of hidden cells, and with an empty one" {
  var rng = random.new(2027)
  square = draw(letters(5), edit rng).square
  puzzle = if each(false, true) {
    make_puzzle(square, edit rng, :easy, pins: cells_at([(0, 0)]), hidden: [])
  } else {
    make_puzzle(square, edit rng, :easy, pins: cells_at([(0, 0)]))
  }

  expect text_of_clues(puzzle) == "D.B../...D./CE.../....E/....A"
}

// Pinning and hiding cells.

test "with the top row pinned, once or twice, the clues are that row and one more" (seed: Int) {
  var rng = random.new(seed)
  pins = top_row(3) + top_row(3)[..each(0, 2)]
  puzzle = make_puzzle(square_of("ABC/BCA/CAB"), edit rng, each(Level.all), pins)
  expect puzzle.clues[0] == letter_clues("ABC")[0] and count_clues(puzzle) == 4
}

test "with every cell pinned, the clues are the whole square" {
  var rng = random.new(1)
  square = square_of("ABC/BCA/CAB")
  puzzle = make_puzzle(square, edit rng, each(Level.all), all_cells(3), each(0, 100_000))
  expect puzzle.clues == letter_clues("ABC/BCA/CAB") and puzzle.is_easy and puzzle.is_known_minimal
}

test "repeats and the order of the pins make no difference" {
  var rng = random.new(1)
  pins = each(cells_at([(0, 0), (4, 4)]), cells_at([(4, 4), (0, 0), (4, 4)]))
  puzzle = make_puzzle(square_of(five_rows), edit rng, :any, pins)
  expect text_of_clues(puzzle) == "C..D./..CE./..B.E/..A../....A"
  expect puzzle.is_easy and puzzle.is_known_minimal
}

// Returns the clues that a seed gives for ABC/BCA/CAB, which are always easy and minimal.
fn small_clues(seed: Int, level: Level, pins: [Cell], hidden: [Cell]) -> Text {
  var rng = random.new(seed)
  square = square_of("ABC/BCA/CAB")
  puzzle = make_puzzle(square, edit rng, level, pins, hidden: hidden)
  expect puzzle.is_easy and puzzle.is_known_minimal and puzzle.solution == square
  text_of_clues(puzzle)
}

test "with the diagonal hidden, each of six puzzles comes up, and no other" {
  level = each(Level.all)
  diagonal = cells_at([(0, 0), (1, 1), (2, 2)])
  var seen = Set<Text>()
  for seed in 0..2000 { seen.add(small_clues(seed, level, [], diagonal)) }

  expect seen.keys().sorted()
    == [".../..A/C..", ".../B../.A.", "..C/.../.A.", "..C/B../...", ".B./.../C..", ".B./..A/..."]
}

test "repeats and the order of the hidden cells make no difference" (seed: Int) {
  level = each(Level.all)
  hidden = top_row(3) + cells_at([(0, 0), (1, 0), (2, 0)])
  clues = small_clues(seed, level, [], hidden)
  expect clues is ".../.C./..B" | ".../.CA/.A." | ".../..A/.AB"
  expect small_clues(seed, level, [], hidden.reversed()) == clues
  expect small_clues(seed, level, [], hidden + hidden) == clues
}

test "cells can be hidden and others pinned" (seed: Int) {
  hidden = top_row(3) + cells_at([(1, 1), (2, 2)])
  expect small_clues(seed, each(Level.all), cells_at([(1, 0), (2, 1)]), hidden) == ".../B../.A."
}

test "a word that's hidden in the top row is uncovered by solving" {
  level = each(Level.all)
  word = "PLANETS".char_list()
  for seed in 0..100 {
    var rng = random.new(seed)
    square = complete(word, [word], edit rng).square
    puzzle = make_puzzle(square, edit rng, level, hidden: top_row(7))
    expect puzzle.clues[0].all(clue => clue is none) and puzzle.is_known_minimal
    expect solve(word, puzzle.clues) is :one(only) and only.square.rows()[0] == word
  }
}

test "any one row or column can be hidden" (seed: Int) {
  var rng = random.new(seed)
  order = 1 + rng.below(8)
  square = draw(letters(order), edit rng).square
  line = rng.below(order)
  hidden = if each(false, true) {
    List.filled_by(order, column => Cell { row: line, column })
  } else {
    List.filled_by(order, row => Cell { row, column: line })
  }

  puzzle = make_puzzle(square, edit rng, each(Level.all), hidden: hidden)
  expect hidden.all(cell => puzzle.clues[cell.row][cell.column] is none)
}

test "the one cell of the smallest square can be hidden" {
  var rng = random.new(1)
  puzzle = make_puzzle(square_of("A"), edit rng, each(Level.all), hidden: top_row(1))
  expect text_of_clues(puzzle) == "."
}

// Cells that can't be pinned or hidden.

// Returns why no puzzle is made, and checks that a refusal leaves the generator as it was.
fn puzzle_refusal(
  rows: Str,
  level: Level,
  pins: [Cell],
  hidden: [Cell],
  max_guesses: GuessLimit = default_max_guesses,
) -> Refusal? {
  var rng = random.new(1), unused = random.new(1)
  _ = make_puzzle(square_of(rows), edit rng, level, pins, max_guesses, hidden) catch refusal {
    expect rng.next() == unused.next()
    return refusal
  }

  none
}

test "the first pin outside the square is refused, and no random numbers are used" {
  outside = each(Cell { row: 3, column: 0 }, Cell { row: 0, column: 3 })
  pins = [Cell { row: 0, column: 0 }, outside, Cell { row: 0, column: 5 }]
  expect puzzle_refusal("ABC/BCA/CAB", each(Level.all), pins, []) == :pin_outside(outside)
}

test "a pin outside is refused first, then a hidden cell outside, then one that's pinned" {
  cases: List<(List<Cell>, List<Cell>, Refusal)> = [
    (
      cells_at([(1, 1)]),
      cells_at([(1, 1), (0, 3), (4, 0)]),
      :hidden_outside(Cell { row: 0, column: 3 }),
    ),
    (
      cells_at([(1, 1)]),
      cells_at([(1, 1), (3, 0), (0, 3)]),
      :hidden_outside(Cell { row: 3, column: 0 }),
    ),
    (
      cells_at([(1, 1), (3, 3)]),
      cells_at([(1, 1), (0, 3), (4, 0)]),
      :pin_outside(Cell { row: 3, column: 3 }),
    ),
    (
      cells_at([(0, 0), (2, 2)]),
      cells_at([(1, 0), (2, 2), (0, 0)]),
      :hidden_and_pinned(Cell { row: 2, column: 2 }),
    ),
    (cells_at([(0, 0)]), all_cells(3), :hidden_and_pinned(Cell { row: 0, column: 0 })),
  ]

  level = each(Level.all)
  for (pins, hidden, why) in cases {
    expect puzzle_refusal("ABC/BCA/CAB", level, pins, hidden) == why
  }
}

test "a hidden subsquare with a pinned cell is refused for the pin" {
  pin = Cell { row: 1, column: 1 }
  hidden = blanks_of(clues_of("..CD/..DC/CDAB/DCBA"))
  refusal = puzzle_refusal("ABCD/BADC/CDAB/DCBA", each(Level.all), [pin], hidden, 0)
  expect refusal == :hidden_and_pinned(pin)
}

test "hidden cells that allow a second solution are refused at both levels" {
  (rows, shown) = each(
    ("ABC/BCA/CAB", ".../.../CAB"),
    ("ABC/BCA/CAB", ".../.../..."),
    ("AB/BA", "../.."),
    ("ABCD/BADC/CDAB/DCBA", "..CD/..DC/CDAB/DCBA"),
    (five_rows, "..E.B/ABCED/..B.E/EDABC/BEDCA"),  // Only this one has no plain swap.
  )

  hidden = blanks_of(clues_of(shown))
  expect puzzle_refusal(rows, :easy, [], hidden) == :hidden_not_easy
  expect puzzle_refusal(rows, :any, [], hidden) == :hidden_ambiguous
}

test "with no plain swap, hidden cells are undecided until the limit reaches a second solution" {
  (rows, shown, needed) = each(
    (five_rows, "..E.B/ABCED/..B.E/EDABC/BEDCA", 1),
    // These lie in a few columns, so the limit has to hold for the turned search too.
    ("FADECB/EDFCBA/DFEBAC/ACBDEF/CBAFDE/BECAFD", "...ECB/...CBA/...BAC/A..DEF/...FDE/.E.AFD", 4),
  )

  hidden = blanks_of(clues_of(shown))
  for limit in 0..needed {
    expect puzzle_refusal(rows, :any, [], hidden, limit) == :hidden_undecided
  }

  expect puzzle_refusal(rows, :any, [], hidden, needed) == :hidden_ambiguous
}

test "hidden cells that leave one solution but no easy clues need level any, and guesses" {
  hidden = blanks_of(clues_of(".A.D./..C../...AE/..AB./B...."))
  expect puzzle_refusal(five_rows, :easy, [], hidden) == :hidden_not_easy
  expect puzzle_refusal(five_rows, :any, [], hidden, 0) == :hidden_undecided

  var rng = random.new(1)
  square = square_of(five_rows)
  puzzle = make_puzzle(square, edit rng, :any, hidden: hidden)
  expect hidden.all(cell => puzzle.clues[cell.row][cell.column] is none)
  expect puzzle.is_known_minimal and not puzzle.is_easy
  expect solve(letters(5), puzzle.clues) is :one(only) and only.square == square
}

test "if checking the hidden cells takes the whole limit, the puzzle isn't known to be minimal" {
  shown = ".A.D./..C../...AE/..AB./B...."
  hidden = blanks_of(clues_of(shown))
  expect puzzle_refusal(five_rows, :any, [], hidden, 1) == :hidden_undecided

  var rng = random.new(1)
  puzzle = make_puzzle(square_of(five_rows), edit rng, :any, [], 2, hidden)
  expect text_of_clues(puzzle) == shown and not puzzle.is_easy and not puzzle.is_known_minimal
}

test "with a limit of 0, a plain swap is refused at both levels, and easy clues are accepted" {
  cyclic = "ABCDE/BCDEA/CDEAB/DEABC/EABCD"
  (rows, shown, has_swap) = each(
    ("ABCD/BADC/CDAB/DCBA", "..CD/..DC/CDAB/DCBA", true),
    ("ABC/BCA/CAB", "..C/..A/CAB", false),
    (cyclic, "ABCDE/...../CDEAB/DEABC/.....", true),
    (cyclic, ".BC.E/.CD.A/.DE.B/.EA.C/.AB.D", true),
    (cyclic, "..CDE/.CDE./CDE../DE..C/E..CD", true),
    (cyclic, "ABCDE/...../CDEAB/DEABC/EABCD", false),
  )

  (level, why) = each((Level.easy, Refusal.hidden_not_easy), (Level.any, Refusal.hidden_ambiguous))
  refusal = puzzle_refusal(rows, level, [], blanks_of(clues_of(shown)), 0)
  expect if has_swap { refusal == why } else { refusal is none }
}

// Rows 4 and 6 and columns 9 and 27 are the subsquare.
test "one subsquare among many hidden cells is refused as ambiguous" {
  var rng = random.new(43)
  square = draw(numbers(30), edit rng).square
  var cells = all_cells(30)
  rng.shuffle(edit cells)
  expect make_puzzle(
    square,
    edit rng,
    :any,
    [],
    each(0, 100_000),
    cells[..320],
  ) fails :hidden_ambiguous
}

// With order^3 work, or with each hidden cell looked for among the pins, it would run out of time.
test "hidden cells in a large square are refused without a long wait" {
  order = 512
  square = Square.of(numbers(order), plain.cyclic_rows(order))
  half = order / 2
  subsquare = cells_at([(0, 0), (0, half), (half, 0), (half, half)])
  var rng = random.new(1)
  expect make_puzzle(square, edit rng, :easy, hidden: subsquare) fails :hidden_not_easy
  expect make_puzzle(square, edit rng, :any, hidden: subsquare) fails :hidden_ambiguous

  last = Cell { row: 2, column: 2 }
  pins = List.filled(500_000, Cell { row: 0, column: 0 }) + [last]
  hidden = List.filled(500_000, Cell { row: 1, column: 1 }) + [last]
  expect make_puzzle(square, edit rng, :any, pins, hidden: hidden) fails :hidden_and_pinned(last)
}

fn message_of(refusal: Refusal) -> Text { "{refusal}" }

test message_of {
  :pin_outside(Cell { row: 3, column: 0 })       => "row 3, column 0 is pinned, but isn't in the square"
  :hidden_outside(Cell { row: 0, column: 3 })    => "row 0, column 3 is hidden, but isn't in the square"
  :hidden_and_pinned(Cell { row: 2, column: 1 }) => "row 2, column 1 is both hidden and pinned"
  :hidden_not_easy                               => "no easy puzzle leaves all the hidden cells blank"
  :hidden_ambiguous                              => "the hidden cells can be filled in more than one way"
  :hidden_undecided                              => "it takes more than max_guesses guesses to check the hidden cells"
}
