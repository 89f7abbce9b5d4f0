// Solving clues and making puzzles, in terms of the caller's symbols.

part of latin

// How many guesses one call may make. A guess is one symbol tried in a blank that isn't forced.
pub type GuessLimit = search.GuessLimit

pub const default_max_guesses = 100_000

pub type Verdict<T: Key + Copy> =
  | no_solution
  | one(OnlySolution<T>)
  | several(Square<T>, Square<T>)  // Two different solutions. There may be more.
  | undecided                      // It would take more guesses than the limit.

// The clues are easy if filling forced blanks, over and over, finishes the square. A blank is
// forced if only one symbol fits it, or if a symbol fits it and no other blank in its row or its
// column.
pub type OnlySolution<T: Key + Copy> { pub readonly square: Square<T>, pub readonly is_easy: Bool }

// Finds the Latin squares that keep these clues, which are a whole grid with none for each blank.
// Clues that don't clash but can't be finished aren't refused: they have no solution.
pub fn solve<T: Key + Copy>(
  symbols: [T],
  clues: [List<T?>],
  max_guesses: GuessLimit = default_max_guesses,
) -> Verdict<T> fails Refusal {
  match search.solve(check_clues(symbols, clues), max_guesses) {
    :no_solution => :no_solution
    :one(grid, is_easy) => :one(OnlySolution { square: Square { symbols, grid }, is_easy })
    :several(a, b) => :several(Square { symbols, grid: a }, Square { symbols, grid: b })
    :undecided => :undecided
  }
}

pub type Level = blanking.Level

// Clues that have exactly one solution. They're minimal if no clue that isn't pinned can be blanked
// without making them not easy, at level easy, or allowing a second solution, at level any.
pub type Puzzle<T: Key + Copy> {
  pub readonly clues: List<List<T?>>,
  pub readonly solution: Square<T>,
  pub readonly is_easy: Bool,
  pub readonly is_known_minimal: Bool,  // It's false if the limit on guesses left a clue unsettled.
}

// Blanks cells of a square, in a random order, for as long as the level allows. Pinned cells always
// stay as clues. Level easy makes no guesses.
pub fn make_puzzle<T: Key + Copy>(
  square: Square<T>,
  edit rng: Rng,
  level: Level,
  pins: [Cell] = [],
  max_guesses: GuessLimit = default_max_guesses,
) -> Puzzle<T> fails Refusal {
  for pin in pins {
    if pin.row >= square.order() or pin.column >= square.order() { fail :pin_outside(pin) }
  }

  blanked = blanking.make_clues(square.grid, level, pins, max_guesses, edit rng)
  Puzzle {
    clues: blanked.clues.map(row => row.map(cell => cell.map(number => square.symbols[number]))),
    solution: square,
    is_easy: blanked.is_easy,
    is_known_minimal: blanked.is_known_minimal,
  }
}

// Returns the clues as numbers, unless they have a fault for which `Square.of` refuses a square.
fn check_clues<T: Key + Copy>(symbols: [T], clues: [List<T?>]) -> List<List<u32?>> fails Refusal {
  numbered = number_clues(symbols, clues)
  var cells = clashing_cells(numbered, symbols.size)
  cells.retain(cell => numbered[cell.row][cell.column] is not none)
  if not cells.is_empty() { fail :clash(cells) }
  if clues.size < symbols.size { fail :too_few_rows }
  numbered
}

fn number_clues<T: Key + Copy>(symbols: [T], clues: [List<T?>]) -> List<List<u32?>> fails Refusal {
  numbers = number_symbols(symbols)
  if clues.size > symbols.size { fail :too_many_rows }

  var numbered = List<List<u32?>>()
  for row, entries in clues {
    if entries.size != symbols.size { fail :wrong_length(row) }

    var line = List<u32?>.filled(entries.size, none)
    for column, entry in entries {
      symbol = entry else continue
      line[column] = numbers.get(symbol) else fail :unknown_symbol(Cell { row, column })
    }

    numbered.push(line)
  }

  numbered
}
