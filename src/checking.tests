import random
import ./lettered { letter_clues, letters, rows_of }
import ./plain { numbers }

// Which refusal is given.

test "a repeated symbol is refused, and no random numbers are used" {
  var rng = random.new(1)
  repeat = Refusal.repeated_symbol(RepeatedSymbol { first: 1, second: 3 })
  expect draw([5, 7, 9, 7], edit rng) fails :repeated_symbol(RepeatedSymbol { first: 1, second: 3 })
  expect "{repeat}" == "symbols 1 and 3 are the same"
  var unused = random.new(1)
  expect rng.next() == unused.next()
}

// Returns the message if `Square.of` refuses these rows. It checks that `complete` gives the same
// refusal, unless there are just too few rows.
fn refusal_of(symbols: Str, lines: [Str]) -> Text? {
  var rng = random.new(1)
  _ = Square.of(symbols.char_list(), rows_of(lines)) catch refusal {
    if refusal is not :too_few_rows {
      expect complete(symbols.char_list(), rows_of(lines), edit rng) fails refusal
    }

    return "{refusal}"
  }

  none
}

test refusal_of {
  "ABC", ["ABC", "BCA", "CAB"]        => none
  "ABC", ["ABC", "BCA"]               => "there are fewer rows than symbols"
  "ABC", ["ABC", "BCA", "CAB", "ABC"] => "there are more rows than symbols"
  "ABC", ["ABC", "BC", "CAB"]         => "row 1 doesn't have one cell for each symbol"
  "ABC", ["ABC", "BCA", "CABA"]       => "row 2 doesn't have one cell for each symbol"
  "ABC", ["ABC", "BCa", "CAB"]        => "row 1, column 2 isn't one of the symbols"
  "ABC", ["ABC", "BCA", "CAA"]        => "these cells clash: row 1, column 2; row 2, column 1; row 2, column 2"

  // Each of these has more than one thing wrong with it.
  "ABBA", []                          => "symbols 1 and 2 are the same"
  "AA", ["AA", "AA", "AA"]            => "symbols 0 and 1 are the same"
  "AA", ["A", "??"]                   => "symbols 0 and 1 are the same"
  "AB", ["A", "??", "AA"]             => "there are more rows than symbols"
  "ABC", ["A?", "A"]                  => "row 0 doesn't have one cell for each symbol"
  "ABC", ["AB", "AB?"]                => "row 0 doesn't have one cell for each symbol"
  "ABC", ["A??", "AB"]                => "row 0, column 1 isn't one of the symbols"
  "ABC", ["AAA", "AB"]                => "row 1 doesn't have one cell for each symbol"
  "ABC", ["AAA", "AB?"]               => "row 1, column 2 isn't one of the symbols"
  "ABC", ["ABA"]                      => "these cells clash: row 0, column 0; row 0, column 2"
}

test "rows that can't be completed are refused" {
  var rng = random.new(1)
  symbols = "ABCD".char_list()
  expect complete(symbols, rows_of(["ABCD", "BDCA"]), edit rng) fails :clash([
    Cell { row: 0, column: 2 },
    Cell { row: 1, column: 2 },
  ])
  expect complete(symbols, rows_of(["ABAD"]), edit rng) fails :clash([
    Cell { row: 0, column: 0 },
    Cell { row: 0, column: 2 },
  ])
  expect complete(symbols, rows_of(["AB"]), edit rng) fails :wrong_length(0)
  expect complete(symbols, rows_of(["ABC?"]), edit rng) fails :unknown_symbol(Cell {
    row: 0,
    column: 3,
  })

  expect complete(['A'], rows_of(["A", "A"]), edit rng) fails :too_many_rows
  expect complete(['A', 'A'], [], edit rng) fails :repeated_symbol(_)
}

test "rows that are refused use no random numbers" {
  (symbols, lines) =
    each(("AA", ""), ("AB", "AB BA AB"), ("AB", "A"), ("AB", "A?"), ("AB", "AB AB"))
  var rng = random.new(1), unused = random.new(1)
  expect complete(symbols.char_list(), rows_of(lines.words().list()), edit rng) fails _
  expect rng.next() == unused.next()
}

test "clues with no blanks are refused just as a square is" (seed: Int) {
  var rng = random.new(seed)
  symbols = each("ABC", "AB", "ABA").char_list()
  var rows = rows_of(["ABC", "BCA", "CAB", "ABC"][..rng.below(5)])
  for edit row in rows {
    if rng.chance(0.3) { row[rng.below(3)] = rng.choice(['A', 'B', 'Z']) else never }
    if rng.chance(0.1) { row.truncate(2) }
  }

  clues: List<List<Char?>> = rows.map(row => row.map(letter => some(letter)))
  square = Square.of(symbols, rows) catch refusal {
    expect solve(symbols, clues) fails refusal
    return
  }

  expect solve(symbols, clues) is :one(only) and only.square == square
}

test "a repeated symbol is refused before any fault in the clues" {
  repeat = RepeatedSymbol { first: 0, second: 2 }
  expect solve("ABA".char_list(), letter_clues("A.A/.Z./.../...")) fails :repeated_symbol(repeat)
}

test "a symbol that's none isn't a blank" {
  var rng = random.new(1)
  symbols: List<Int?> = [none, some(1)]
  rows: List<List<Int?>> = [[none, some(1)], [some(1), none]]
  expect Square.of(symbols, rows).rows() == rows
  expect complete(symbols, rows[..1], edit rng).square.rows() == rows

  twice: List<List<Int?>> = [[none, none]]
  clash = Refusal.clash([Cell { row: 0, column: 0 }, Cell { row: 0, column: 1 }])
  expect Square.of(symbols, twice) fails clash
  expect complete(symbols, twice, edit rng) fails clash
}

// The message for a clash.

test "a long message is cut short, but the refusal has every cell" {
  _ = Square.of([1, 2, 3, 4], List.filled(4, List.filled(4, 1))) catch refusal {
    expect refusal is :clash(cells) and cells.size == 16
    expect "{refusal}".ends_with("; row 2, column 3; and 4 more")
    return
  }

  panic("the rows were accepted")
}

test "blanks aren't counted among the cells that a message leaves out" {
  filled = List.filled_by(13, i => Cell { row: i / 4, column: i % 4 })
  expect solve(letters(4), letter_clues("AAAA/AAAA/AAAA/A...")) fails :clash(filled)
  expect "{Refusal.clash(filled)}".ends_with("row 2, column 3; and 1 more")
}

test "a message names up to 12 cells, and only then says how many more there are" {
  (count, ending) = each((11, ""), (12, ""), (13, "; and 1 more"))
  cells = List.filled_by(count, column => Cell { row: 0, column })
  named = List.filled_by(min(count, 12), column => "row 0, column {column}").join("; ")
  expect "{Refusal.clash(cells)}" == "these cells clash: {named}{ending}"
}

// How long a refusal takes.

// This takes well under a second. With order^2 work, it would run out of time.
test "a short input with many symbols is refused without a long wait" {
  expect Square.of(numbers(500_000), []) fails :too_few_rows
}

test "no refusal takes order^2 work, whichever call gives it" {
  order = 500_000
  symbols = numbers(order)
  last = u32(order - 1)
  var rng = random.new(1)
  repeat = RepeatedSymbol { first: order - 1, second: order }
  expect draw(symbols + [last], edit rng) fails :repeated_symbol(repeat)
  expect Square.of(symbols, [symbols]) fails :too_few_rows

  // Each fault is at the very end, so that all of the input has to be read.
  but_last = symbols[..order - 1]
  last_cell = Cell { row: 0, column: order - 1 }
  cases: List<(List<List<u32>>, Refusal)> = [
    (List.filled(order + 1, List<u32>()), :too_many_rows),
    ([symbols, but_last], :wrong_length(1)),
    ([but_last + [last + 1]], :unknown_symbol(last_cell)),
    ([but_last + [0]], :clash([Cell { row: 0, column: 0 }, last_cell])),
  ]

  for (rows, refusal) in cases {
    expect Square.of(symbols, rows) fails refusal
    expect complete(symbols, rows, edit rng) fails refusal
  }
}

test "no refusal of clues takes order^2 work" {
  order = 500_000
  symbols = numbers(order)
  blanks = List<u32?>.filled(order - 1, none)
  last_cell = Cell { row: 0, column: order - 1 }
  cases: List<(List<List<u32?>>, Refusal)> = [
    (List.filled(order + 1, List<u32?>()), :too_many_rows),
    ([blanks + [none], blanks], :wrong_length(1)),
    ([blanks + [u32(order)]], :unknown_symbol(last_cell)),
    ([blanks[1..] + [0, 0]], :clash([Cell { row: 0, column: order - 2 }, last_cell])),
    ([blanks + [none]], :too_few_rows),
  ]

  for (clues, refusal) in cases { expect solve(symbols, clues) fails refusal }
}
