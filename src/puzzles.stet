// Solving clues and making puzzles, in terms of the caller's symbols.

part of latin

// How many guesses one call may make. A guess is one symbol tried in a blank that isn't forced. It
// doesn't bound the time to make a puzzle.
pub type GuessLimit = search.GuessLimit

pub const default_max_guesses = 100_000

pub type Verdict<T: Key + Copy> =
  | no_solution
  | one(OnlySolution<T>)
  | several(Square<T>, Square<T>)  // Two different solutions. There may be more.
  | undecided                      // It would take more guesses than the limit.

// The clues are easy if filling forced blanks, over and over, finishes the square. A blank is
// forced if only one symbol fits it, or if a symbol fits it and no other blank in its row or its
// column.
pub type OnlySolution<T: Key + Copy> { pub readonly square: Square<T>, pub readonly is_easy: Bool }

// Finds the Latin squares that keep these clues, which are a whole grid with none for each blank.
// Clues that don't clash but can't be finished aren't refused: they have no solution.
pub fn solve<T: Key + Copy>(
  symbols: [T],
  clues: [List<T?>],
  max_guesses: GuessLimit = default_max_guesses,
) -> Verdict<T> fails Refusal {
  claim succeeds == (can_start_clues(symbols, clues) and clues.size == symbols.size)
  claim if fails refusal { is_first_clue_refusal(refusal, symbols, clues) }
  claim terminates
  claim if succeeds and result is :no_solution {
    every rows: List<List<T>> { not is_solution(symbols, rows, clues) }
  }

  claim if succeeds and result is :one(only) {
    only.square.symbols == symbols
      and is_only_solution(symbols, only.square.rows(), clues)
      and only.is_easy == is_easy(symbols, clues, only.square.rows())
  }

  claim if succeeds and result is :several(a, b) {
    a.symbols == symbols
      and b.symbols == symbols
      and is_solution(symbols, a.rows(), clues)
      and is_solution(symbols, b.rows(), clues)
      and a.rows() != b.rows()
  }

  // Whatever the limit is, easy clues are solved.
  claim if succeeds {
    every rows: List<List<T>> {
      if is_easy(symbols, clues, rows) { result is :one(_) }
    }
  }

  // Nor does the limit matter to whole rows or columns, with two or more blank.
  claim if succeeds and definitions.are_whole_lines(clues) { result is :several(_, _) }

  numbered = check_clues(symbols, clues)
  proof numbering_keeps_solutions(symbols, clues, numbered)
  match solving.solve(numbered, max_guesses) {
    :no_solution => :no_solution
    :one(only) =>
      :one(OnlySolution { square: Square { symbols, grid: only.grid }, is_easy: only.is_easy })
    :several(a, b) => :several(Square { symbols, grid: a }, Square { symbols, grid: b })
    :undecided => :undecided
  }
}

pub type Level = levels.Level

// Clues that have exactly one solution. They're minimal if no clue that isn't pinned can be blanked
// without making them not easy, at level easy, or allowing a second solution, at level any.
pub type Puzzle<T: Key + Copy> {
  pub readonly clues: List<List<T?>>,
  pub readonly solution: Square<T>,
  pub readonly is_easy: Bool,
  pub readonly is_known_minimal: Bool,  // It's false if the limit on guesses left a clue unsettled.
}

// Blanks cells of a square, in a random order, for as long as the level allows. Pinned cells always
// stay as clues, and hidden cells never do. Level easy makes no guesses.
//
// Some cells can't all be hidden, such as two whole rows, which the solver could swap. Those are
// refused, whatever the random numbers are.
pub fn make_puzzle<T: Key + Copy>(
  square: Square<T>,
  edit rng: Rng,
  level: Level,
  pins: [Cell] = [],
  max_guesses: GuessLimit = default_max_guesses,
  hidden: [Cell] = [],
) -> Puzzle<T> fails Refusal {
  spec symbols = square.symbols
  claim if hidden.is_empty() { succeeds == are_within(pins, symbols.size) }
  claim if succeeds {
    are_usable(pins, hidden, symbols.size) and can_hide(level, symbols, hidden, square.rows())
  }

  claim if fails refusal {
    is_first_puzzle_refusal(refusal, level, symbols, square.rows(), pins, hidden)
  }

  // Whatever the limit is, hidden cells that can plainly be swapped are ambiguous.
  claim if level is :any
      and are_usable(pins, hidden, symbols.size)
      and include_swap(symbols, hidden, square.rows()) {
    fails Refusal.hidden_ambiguous
  }

  claim if fails { identical(rng, old rng) }
  claim terminates
  claim if succeeds {
    identical(result.solution, square) and is_only_solution(symbols, square.rows(), result.clues)
  }

  claim if succeeds {
    every pin in pins { result.clues[pin.row][pin.column] is not none }
  }

  claim if succeeds {
    every cell in hidden { result.clues[cell.row][cell.column] is none }
  }

  claim if succeeds {
    result.is_easy == is_easy(symbols, result.clues, square.rows())
  }

  claim if succeeds and result.is_known_minimal {
    is_minimal(level, symbols, result.clues, square.rows(), pins)
  }

  claim if succeeds and level is :easy { result.is_easy and result.is_known_minimal }

  // `solve` accepts the clues.
  claim if succeeds {
    can_start_clues(symbols, result.clues) and result.clues.size == symbols.size
  }

  check_cells(square.order(), pins, hidden)
  blanked = blanking.make_clues(square.grid, level, pins, hidden, max_guesses, edit rng) catch why {
    match why {
      :not_easy => fail :hidden_not_easy
      :ambiguous => fail :hidden_ambiguous
      :undecided => fail :hidden_undecided
    }
  }

  clues = name_clues(square.symbols, blanked.clues)
  proof numbering_keeps_solutions(symbols, clues, blanked.clues)
  proof numbering_keeps_clashes(symbols, clues, blanked.clues)
  Puzzle {
    clues,
    solution: square,
    is_easy: blanked.is_easy,
    is_known_minimal: blanked.is_known_minimal,
  }
}

fn check_cells(order: Size, pins: [Cell], hidden: [Cell]) fails Refusal {
  claim succeeds == are_usable(pins, hidden, order)
  claim if fails refusal { is_first_cell_refusal(refusal, pins, hidden, order) }

  if pins.first_where(pin => pin.row >= order or pin.column >= order) is some(pin) {
    fail :pin_outside(pin)
  }

  if hidden.first_where(cell => cell.row >= order or cell.column >= order) is some(cell) {
    fail :hidden_outside(cell)
  }

  pinned = Set.of(pins)
  if hidden.first_where(cell => pinned.has(cell)) is some(cell) { fail :hidden_and_pinned(cell) }
}

fn name_clues<T: Key + Copy>(symbols: [T], numbered: [List<u32?>]) -> List<List<T?>> {
  proved require definitions.are_clues(numbered) and numbered.size == symbols.size
  claim clues_stand_for(numbered, symbols, result)

  numbered.map(row => row.map(cell => cell.map(number => symbols[number])))
}

// The claims above are written in terms of these definitions, which are never compiled.

// Whether the rows are a Latin square that keeps every clue.
pub spec fn is_solution<T: Exact>(symbols: [T], rows: [List<T>], clues: [List<T?>]) -> Bool {
  is_latin_square(symbols, rows)
    and definitions.is_square(clues, symbols.size)
    and every row in 0..symbols.size, column in 0..symbols.size {
      if clues[row][column] is some(symbol) { rows[row][column] == symbol }
    }
}

pub spec fn is_only_solution<T: Key + Copy>(
  symbols: [T],
  solution: [List<T>],
  clues: [List<T?>],
) -> Bool {
  is_solution(symbols, solution, clues) and every rows: List<List<T>> {
    if is_solution(symbols, rows, clues) { rows == solution }
  }
}

// What the symbols are makes no difference to these four, so they're defined for numbers.
pub spec fn is_easy<T: Exact>(symbols: [T], clues: [List<T?>], solution: [List<T>]) -> Bool {
  definitions.is_easy(clue_numbers(symbols, clues), row_numbers(symbols, solution))
}

pub spec fn is_minimal<T: Exact>(
  level: Level,
  symbols: [T],
  clues: [List<T?>],
  solution: [List<T>],
  pins: [Cell],
) -> Bool {
  blanking.is_minimal(level, clue_numbers(symbols, clues), row_numbers(symbols, solution), pins)
}

// Whether any clues at all that leave these cells blank would suit the level.
pub spec fn can_hide<T: Exact>(
  level: Level,
  symbols: [T],
  hidden: [Cell],
  solution: [List<T>],
) -> Bool {
  hiding.can_hide(level, hidden, row_numbers(symbols, solution))
}

pub spec fn include_swap<T: Exact>(symbols: [T], hidden: [Cell], solution: [List<T>]) -> Bool {
  hiding.include_swap(hidden, row_numbers(symbols, solution))
}

pub spec fn row_numbers<T: Exact>(symbols: [T], rows: [List<T>]) -> [List<u32>] {
  rows.map(row => row.map(symbol => number_of(symbols, symbol)))
}

pub spec fn clue_numbers<T: Exact>(symbols: [T], clues: [List<T?>]) -> [List<u32?>] {
  clues.map(row => row.map(clue => if clue is some(symbol) {
    some(number_of(symbols, symbol))
  } else {
    none
  }))
}

// A symbol's position in the list. For anything else, it's a number that no symbol has.
pub spec fn number_of<T: Exact>(symbols: [T], symbol: T) -> u32 {
  u32(min(symbols.find(symbol) else max_order, max_order))
}

// Whether this refusal applies, and none that comes before it in README.md's table does.
pub spec fn is_first_puzzle_refusal<T: Exact>(
  refusal: Refusal,
  level: Level,
  symbols: [T],
  solution: [List<T>],
  pins: [Cell],
  hidden: [Cell],
) -> Bool {
  if not are_usable(pins, hidden, symbols.size) {
    return is_first_cell_refusal(refusal, pins, hidden, symbols.size)
  }

  obstacle: hiding.Obstacle = match refusal {
    :hidden_not_easy => :not_easy
    :hidden_ambiguous => :ambiguous
    :hidden_undecided => :undecided
    else => return false
  }

  hiding.stands_in_the_way(obstacle, level, hidden, row_numbers(symbols, solution))
}

// Whether the cells are all in the square, and none is both pinned and hidden.
pub spec fn are_usable(pins: [Cell], hidden: [Cell], order: Int) -> Bool {
  are_within(pins, order) and are_within(hidden, order) and are_apart(pins, hidden)
}

pub spec fn is_first_cell_refusal(
  refusal: Refusal,
  pins: [Cell],
  hidden: [Cell],
  order: Int,
) -> Bool {
  match refusal {
    :pin_outside(pin) => pins.first_where(p => p.row >= order or p.column >= order) == pin
    :hidden_outside(cell) => are_within(pins, order)
      and hidden.first_where(c => c.row >= order or c.column >= order) == cell
    :hidden_and_pinned(cell) => are_within(pins, order)
      and are_within(hidden, order)
      and hidden.first_where(c => pins.has(c)) == cell
    else => false
  }
}
