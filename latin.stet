// Random Latin squares: grids in which each symbol appears once in every row and every column.
//
//     var rng = random.new(2027)
//     sample = latin.draw(['A', 'B', 'C', 'D'], edit rng)
//     for row in sample.square.rows() { Console.print("{row}") }
//
// Rows, columns and positions are counted from 0. The calls for puzzles are in src/puzzles.stet.

pub module

must not panic

part src/checking, src/puzzles, src/proofs/latin, src/proofs/puzzles

import random { Rng }
import ./src/blanking
import ./src/cells { are_apart, are_in_reading_order, are_within, lists }
import ./src/clashes { are_the_clashes, clashes_at, clashing_cells }
import ./src/definitions
import ./src/completion
import ./src/grid { Grid, has_full_rows, is_latin, is_rectangle, max_order }
import ./src/hiding
import ./src/levels
import ./src/search
import ./src/solving
import ./src/subsquares
import ./src/walk { Walk }

pub type Square<T: Key + Copy> { pub readonly symbols: List<T>, grid: Grid }
  claim @grid.order() == @symbols.size and are_distinct(@symbols)

// A random square, with a label that says how it was chosen.
pub type Sample<T: Key + Copy> {
  pub readonly square: Square<T>,
  pub readonly distribution: Distribution,
}

pub table Distribution  | label: Str {
  // Every square is about as likely as any other. No bound on the difference has been proved.
  approximately_uniform | "approximately uniform"
  // Every completion is possible, but some may be much likelier than others.
  not_uniform           | "not uniform"
}

pub type Refusal =
  | repeated_symbol(RepeatedSymbol)
  | too_many_rows
  | too_few_rows
  | wrong_length(Size)  // The first row that doesn't have a cell for each symbol.
  | unknown_symbol(Cell)  // The first cell that holds something other than one of the symbols.
  | clash(List<Cell>)  // Every cell that matches another in its row or column, in reading order.
  | pin_outside(Cell)  // The first pinned cell that isn't in the square.
  | hidden_outside(Cell)  // The first hidden cell that isn't in the square.
  | hidden_and_pinned(Cell)  // The first hidden cell that's also pinned.
  | hidden_not_easy  // At level easy, no clues that leave the hidden cells blank are easy.
  | hidden_ambiguous  // At level any, all such clues allow a second solution.
  | hidden_undecided  // It would take more guesses than the limit to say whether they do.

pub type Cell = cells.Cell

// Two positions in the list of symbols that hold the same one.
pub data RepeatedSymbol { first: Size, second: Size }

Refusal is Shown {
  fn text(self) -> Text {
    match self {
      :repeated_symbol(repeat) => "symbols {repeat.first} and {repeat.second} are the same"
      :too_many_rows => "there are more rows than symbols"
      :too_few_rows => "there are fewer rows than symbols"
      :wrong_length(row) => "row {row} doesn't have one cell for each symbol"
      :unknown_symbol(cell) => "{cell} isn't one of the symbols"
      :clash(cells) => "these cells clash: {list_briefly(cells)}"
      :pin_outside(cell) => "{cell} is pinned, but isn't in the square"
      :hidden_outside(cell) => "{cell} is hidden, but isn't in the square"
      :hidden_and_pinned(cell) => "{cell} is both hidden and pinned"
      :hidden_not_easy => "no easy puzzle leaves all the hidden cells blank"
      :hidden_ambiguous => "the hidden cells can be filled in more than one way"
      :hidden_undecided => "it takes more than max_guesses guesses to check the hidden cells"
    }
  }
}

// A large square can have millions of clashes, which would swamp a log.
const max_cells_in_message = 12

fn list_briefly(cells: [Cell]) -> Text {
  listed = cells.first_items(max_cells_in_message).map(cell => "{cell}").join("; ")
  left_out = cells.size - max_cells_in_message
  if left_out > 0 { "{listed}; and {left_out} more" } else { listed }
}

// Draws one of all the Latin squares on these symbols, by a Jacobson-Matthews walk of
// `standard_steps(symbols.size) + extra_steps` steps. Each call is a new walk.
pub fn draw<T: Key + Copy>(symbols: [T], edit rng: Rng, extra_steps: Size = 0) -> Sample<T>
    fails Refusal {
  claim fails == not are_distinct(symbols)
  claim if fails refusal {
    refusal is :repeated_symbol(repeat) and is_first_repeat(repeat, symbols)
  }

  claim if fails { identical(rng, old rng) }
  claim terminates
  claim if succeeds { result.square.symbols == symbols }
  claim if succeeds { result.distribution == :approximately_uniform }
  claim if succeeds {
    Walk.step.calls.size == standard_steps(symbols.size) + extra_steps
  }

  // Whatever the caller passes, no square is taken from a walk that's shorter than was measured.
  claim before Walk.grid(_) {
    Walk.step.calls.size >= 8 * symbols.size * symbols.size.bit_width()
  }

  // The square is a shuffle of where one walk stands after all of those steps.
  claim before Walk.grid(walked) {
    walked.history.steps == standard_steps(symbols.size) + extra_steps
  }

  claim before Grid.shuffled(grid, _) { last Walk.grid returned end and identical(end, grid) }
  claim if succeeds {
    last Grid.shuffled returned grid and identical(grid, result.square.grid)
  }

  _ = number_symbols(symbols)
  var walk = Walk.new(symbols.size)
  for _ in 0..standard_steps(symbols.size) + extra_steps { walk.step(edit rng) }

  // A shuffle never takes a distribution further from uniform. Order 2 needs one, since its walk
  // only alternates between the two squares.
  Sample {
    square: Square { symbols, grid: walk.grid().shuffled(edit rng) },
    distribution: :approximately_uniform,
  }
}

// How many steps `draw` takes, where a step goes from one Latin square to the next.
//
// This comes from measurement. Every `order` steps cut the number of cells that still show the
// starting square by a factor of about e, so it's gone after 2 * order * ln(order) steps. This is
// over five times that.
pub fn standard_steps(order: Size) -> Int {
  require order <= 1 << 48  // No list of symbols is longer.

  8 * order * order.bit_width()
}

// Returns a square whose top rows are these, and whose other rows are random. Full rows that don't
// clash can always be completed. The result isn't uniform, so if there are no rows to keep, use
// `draw`.
pub fn complete<T: Key + Copy>(symbols: [T], rows: [List<T>], edit rng: Rng) -> Sample<T>
    fails Refusal {
  claim succeeds == can_start_square(symbols, rows)
  claim if fails refusal { is_first_refusal(refusal, symbols, rows) }
  claim if fails { identical(rng, old rng) }
  claim terminates
  claim if succeeds {
    result.square.symbols == symbols and result.square.rows()[..rows.size] == rows
  }

  claim if succeeds { result.distribution == :not_uniform }
  claim if has_clash(symbols, rows) { fails Refusal.clash(_) }
  claim if fails Refusal.clash(cells) { are_the_clashes(cells, as_clues(rows), symbols.size) }

  grid = completion.complete(check_rows(symbols, rows), symbols.size, edit rng)
  Sample { square: Square { symbols, grid }, distribution: :not_uniform }
}

// Checks a whole square that came from elsewhere, so that its subsquares can be counted.
pub fn Square.of(symbols: [T], rows: [List<T>]) -> Square<T> fails Refusal {
  claim succeeds == (can_start_square(symbols, rows) and rows.size == symbols.size)
  claim if fails refusal { is_first_refusal(refusal, symbols, rows) }
  claim if succeeds { result.symbols == symbols and result.rows() == rows }
  claim if has_clash(symbols, rows) { fails Refusal.clash(_) }
  claim if fails Refusal.clash(cells) { are_the_clashes(cells, as_clues(rows), symbols.size) }

  numbered = check_rows(symbols, rows)
  if rows.size < symbols.size { fail :too_few_rows }
  Square { symbols, grid: Grid.new(numbered) }
}

// The number of symbols, which is also the number of rows and of columns.
pub fn Square.order(self) -> Size { @symbols.size }

// The symbol in one cell.
pub fn Square.at(self, row: Int, column: Int) -> read T {
  require 0 <= row < @symbols.size, 0 <= column < @symbols.size
  claim result == @rows()[row][column]

  @symbols[@grid.rows[row][column]]
}

// A copy of the whole square, from the top row down.
pub fn Square.rows(self) -> List<List<T>> {
  claim is_latin_square(@symbols, result)

  rows = @grid.rows.map(row => row.map(number => @symbols[number]))
  proof naming_keeps_it_latin(@symbols, @grid.rows, rows)
  rows
}

// The largest order whose counts are sure to fit in an Int. A square that large takes about 16 TiB.
pub const max_counted_order = subsquares.max_counted_order

// Counts the ways to pick two rows and two columns whose four cells hold just two symbols. These
// are also called intercalates. Shuffling rows, columns or symbols never changes the count, so it
// shows how well a square is mixed: a large uniform one has about order * (order - 1) / 4.
pub fn Square.count_2x2_subsquares(self) -> Int {
  require @symbols.size <= max_counted_order
  claim result == subsquares.number_of_2x2(@rows())
  claim terminates

  proof subsquares.naming_keeps_2x2(@grid.rows, @rows())
  subsquares.count_2x2(@grid)
}

// Counts the ways to pick three rows and three columns whose nine cells hold just three symbols.
// Most uniform squares have none.
pub fn Square.count_3x3_subsquares(self) -> Int {
  require @symbols.size <= max_counted_order
  claim result == subsquares.number_of_3x3(@rows())
  claim terminates

  proof subsquares.naming_keeps_3x3(@grid.rows, @rows())
  subsquares.count_3x3(@grid)
}

// The claims above are written in terms of these definitions, which are never compiled.

pub spec fn are_distinct<T: Exact>(symbols: [T]) -> Bool { symbols.all_distinct(symbol => symbol) }

// Whether the rows make a square with each symbol exactly once in every row and every column.
pub spec fn is_latin_square<T: Exact>(symbols: [T], rows: [List<T>]) -> Bool {
  rows.size == symbols.size
    and (every row in rows { row.size == symbols.size })
    and (every row in rows { has_each_once(row, symbols) })
    and every column in 0..symbols.size { has_each_once(rows.map(row => row[column]), symbols) }
}

pub spec fn has_each_once<T: Exact>(line: [T], symbols: [T]) -> Bool {
  every symbol in symbols { line.count_of(symbol) == 1 }
}
