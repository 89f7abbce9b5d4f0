import random
import ./completion
import ./helpers { blanks_of, guesses_needed }
import ./plain_puzzles { Clues, solutions }
import ./solving
import ./views { View }

fn random_pins(order: Size, edit rng: Rng) -> List<Cell> {
  var pins = List<Cell>()
  for _ in 0..rng.below(2 * order + 1) {
    pins.push(Cell { row: rng.below(order), column: rng.below(order) })
  }

  pins
}

// Each way of blanking one more clue that isn't pinned.
fn with_one_fewer(clues: Clues, pins: [Cell]) -> List<Clues> {
  var fewer = List<Clues>()
  for row in 0..clues.size {
    for column in 0..clues.size {
      if clues[row][column] is not none and not pins.has(Cell { row, column }) {
        fewer.push(plain_puzzles.with_cell(clues, row, column, none))
      }
    }
  }

  fewer
}

fn expect_puzzle(blanked: Blanked, solution: Grid, pins: [Cell]) {
  expect solutions(blanked.clues) == [solution.rows]
  expect pins.all(pin => blanked.clues[pin.row][pin.column] is not none)
  expect blanked.is_easy == plain_puzzles.is_easy(blanked.clues)
}

test "easy clues are easy, keep the pins, and can't spare any other clue" (seed: Int) {
  var rng = random.new(seed)
  order = rng.below(7)
  solution = completion.complete([], order, edit rng)
  pins = random_pins(order, edit rng)
  blanked = make_clues(solution, :easy, pins, [], 0, edit rng)
  expect_puzzle(blanked, solution, pins)
  expect blanked.is_easy and blanked.is_known_minimal
  expect not with_one_fewer(blanked.clues, pins).any(fewer => plain_puzzles.is_easy(fewer))
}

test "at level any, no clue can be spared unless the puzzle says that it may be" (seed: Int) {
  var rng = random.new(seed)
  order = rng.below(7)
  solution = completion.complete([], order, edit rng)
  pins = random_pins(order, edit rng)
  max_guesses = each(0, 5, 20, 100_000)
  blanked = make_clues(solution, :any, pins, [], max_guesses, edit rng)
  expect_puzzle(blanked, solution, pins)
  expect blanked.is_known_minimal or max_guesses < 100_000
  if blanked.is_known_minimal {
    expect with_one_fewer(blanked.clues, pins).all(fewer => solutions(fewer).size == 2)
  }
}

fn clues_for_seed(solution: Grid, level: Level, max_guesses: GuessLimit, seed: Int) -> Blanked {
  var rng = random.new(seed)
  make_clues(solution, level, [], [], max_guesses, edit rng)
}

test "a higher limit only blanks more of level easy's clues, until they're minimal" {
  var rng = random.new(1), not_easy = 0
  for seed in 0..60 {
    solution = completion.complete([], 7, edit rng)
    final = clues_for_seed(solution, :any, Int.max_value(), seed)

    // At this order, only about one puzzle in twenty has fewer clues than at level easy.
    if final.is_easy and seed >= 12 { continue }

    var last = clues_for_seed(solution, :any, 0, seed), limit = 0
    expect last.clues == clues_for_seed(solution, :easy, 0, seed).clues
    while not last.is_known_minimal {
      limit += 7
      next = clues_for_seed(solution, :any, limit, seed)
      expect solutions(next.clues) == [solution.rows]
      expect next.is_easy == (next.clues == clues_for_seed(solution, :easy, 0, seed).clues)
      for row, cells in last.clues {
        for column, cell in cells { expect cell is not none or next.clues[row][column] is none }
      }

      last = next
    }

    expect last == final
    not_easy += Int(not last.is_easy)
  }

  expect not_easy > 0
}

// Each clue that level easy leaves takes at least one guess to settle.
test "the limit is on the guesses for all the clues together" {
  var rng = random.new(1)
  solution = completion.complete([], 6, edit rng)
  clues =
    clues_for_seed(solution, :easy, 0, 1).clues.sum(row => row.count(cell => cell is not none))
  expect not clues_for_seed(solution, :any, clues - 1, 1).is_known_minimal
}

// The rest try src/hiding.stet too, through `make_clues`.

// What stands in the way, if these are all the cells that may be shown and guesses never run out.
fn plain_obstacle(level: Level, shown: Clues) -> Obstacle? {
  match level {
    :easy if not plain_puzzles.is_easy(shown) => :not_easy
    :any if solutions(shown).size > 1 => :ambiguous
    else => none
  }
}

// Hides the blanks of `shown`, and pins a few of its clues.
fn expect_right_hiding(solution: Grid, level: Level, shown: Clues, edit rng: Rng) {
  hidden = blanks_of(shown)
  pins = random_pins(shown.size, edit rng).filter(pin => not hidden.has(pin))
  var unused = copy rng
  blanked = make_clues(solution, level, pins, hidden, 100_000, edit rng) catch obstacle {
    expect plain_obstacle(level, shown) == obstacle and rng.next() == unused.next()
    return
  }

  expect plain_obstacle(level, shown) is none
  expect_puzzle(blanked, solution, pins)
  expect hidden.all(cell => blanked.clues[cell.row][cell.column] is none)
  expect blanked.is_known_minimal and (blanked.is_easy or level is :any)
  expect with_one_fewer(blanked.clues, pins).all(fewer => plain_obstacle(level, fewer) is not none)

  var jumbled = hidden + hidden.first_items(3)
  rng.shuffle(edit jumbled)
  expect make_clues(solution, level, pins, jumbled, 100_000, edit unused) == blanked
}

test "each set of cells of order 3 is hidden, unless that leaves no puzzle" {
  var rng = random.new(1)
  level = each(Level.all)
  solution = completion.complete([], 3, edit rng)
  for set in 0..512 {
    var shown = plain_puzzles.some_of(solution.rows, 1.0, edit rng)
    for cell in 0..9 {
      if (set & (1 << cell)) == 0 { shown[cell / 3][cell % 3] = none }
    }

    expect_right_hiding(solution, level, shown, edit rng)
  }
}

test "scattered cells are hidden, unless that leaves no puzzle" (seed: Int) {
  var rng = random.new(seed)
  solution = completion.complete([], rng.below(7), edit rng)
  shown = plain_puzzles.some_of(solution.rows, each(0.4, 0.6, 0.9), edit rng)
  expect_right_hiding(solution, each(Level.all), shown, edit rng)
}

// Returns a square of order 7, and some of its cells that have one solution but aren't easy.
fn hard_start(edit rng: Rng) -> (Grid, Clues) {
  loop {
    solution = completion.complete([], 7, edit rng)
    shown = plain_puzzles.some_of(solution.rows, 0.45, edit rng)
    if solving.solve(shown, 100_000) is :one(only) and not only.is_easy { return (solution, shown) }
  }
}

test "hidden cells that leave one solution but no easy clues give a puzzle at level any" {
  var rng = random.new(1)
  for _ in 0..10 {
    (solution, shown) = hard_start(edit rng)
    for level in Level.all { expect_right_hiding(solution, level, shown, edit rng) }
  }
}

test "even if checking the hidden cells uses up the limit, no clue stays that the others force" {
  var rng = random.new(1)
  for _ in 0..10 {
    (solution, shown) = hard_start(edit rng)
    blanked = make_clues(solution, :any, [], blanks_of(shown), guesses_needed(shown), edit rng)
    expect_puzzle(blanked, solution, [])
    for fewer in with_one_fewer(blanked.clues, []) {
      expect plain_puzzles.with_forced_filled(fewer) != plain_puzzles.with_forced_filled(shown)
    }
  }
}

test "checking the hidden cells takes the guesses that solving would, out of the call's limit" {
  var rng = random.new(1)
  for _ in 0..10 {
    (solution, shown) = hard_start(edit rng)
    hidden = blanks_of(shown)
    limit = guesses_needed(shown)
    for lower in 0..limit {
      expect make_clues(solution, :any, [], hidden, lower, edit rng) fails :undecided
    }

    // With all but one clue pinned, that one can only be settled if it needs no more guesses.
    clues = unpinned_cells(7, hidden, edit rng)
    for free in clues {
      pins = clues.filter(cell => cell != free)
      blanked = make_clues(solution, :any, pins, hidden.reversed(), limit, edit rng)
      rest = plain_puzzles.with_cell(shown, free.row, free.column, none)
      is_forced = plain_puzzles.with_forced_filled(rest)[free.row][free.column] is not none
      expect blanked.is_known_minimal == is_forced
      expect blanked.clues == if is_forced { rest } else { shown }
    }
  }
}

// Returns a square of order 24, and all of its cells but for some in the first four columns.
fn narrow_start(share_shown: F64, edit rng: Rng) -> (Grid, Clues) {
  solution = completion.complete([], 24, edit rng)
  var shown = solution.as_clues()
  for edit row in shown {
    for column in 0..4 {
      if not rng.chance(share_shown) { row[column] = none }
    }
  }

  (solution, shown)
}

test "hidden cells in a few columns or symbols are refused with the guesses that solving needs" (
  seed: Int,
) {
  var rng = random.new(seed)
  (square, in_columns) = narrow_start(0.15, edit rng)
  (solution, shown) = if each(false, true) {
    (square, in_columns)
  } else {
    turned = View.symbols.turn_clues(View.columns.turn_clues(in_columns))
    (View.symbols.turn_grid(View.columns.turn_grid(square)), turned)
  }

  limit = guesses_needed(shown)
  if solving.solve(shown, limit) is :several(_, _) {
    expect make_clues(solution, :any, [], blanks_of(shown), limit, edit rng) fails :ambiguous
  }
}

// Hides cells in a few columns that leave one solution but no easy clues, and pins the other
// columns. Gives the lowest limit that makes a puzzle, the lowest that settles it, and the clues
// that stay.
fn narrow_puzzle(seed: Int) -> Text {
  var rng = random.new(seed)
  loop {
    (solution, shown) = narrow_start(0.2, edit rng)
    :one(only) = solving.solve(shown, 100_000) else continue
    if only.is_easy { continue }

    pins = unpinned_cells(24, [], edit rng).filter(cell => cell.column >= 4)
    var refused = 0
    for limit in 0..100_000 {
      var same_rng = copy rng
      blanked = make_clues(solution, :any, pins, blanks_of(shown), limit, edit same_rng) catch _ {
        refused += 1
        continue
      }

      if blanked.is_known_minimal {
        kept = blanked.clues.map(row => row[..4].count(clue => clue is not none))
        return "{refused} {limit} {kept.map(count => "{count}").join("")}"
      }
    }
  }
}

// These were recorded before any clues were turned.
test narrow_puzzle {
  1 => "2 84 010001102010100020011111"
  2 => "4 119 001010010110002112111110"
  3 => "2 104 000111010111101101101011"
  4 => "4 94 100100021110101110201200"
  5 => "2 78 010010010001102001201112"
  6 => "2 87 210111010111102011001200"
}

// Tries every pair of rows, of columns and of symbols, and every 2 by 2 set of cells.
fn has_plain_swap(shown: Clues, rows: [List<u32>]) -> Bool {
  all = List.filled_by(rows.size, i => i)
  all.count(row => shown[row].all(cell => cell is none)) >= 2
    or all.count(column => shown.all(row => row[column] is none)) >= 2
    or all.count(symbol => not shown.any(row => row.has(u32(symbol)))) >= 2
    or all.any(a => all.any(b => all.any(c => all.any(d => {
      a != b
        and rows[a][c] == rows[b][d]
        and rows[a][d] == rows[b][c]
        and [shown[a][c], shown[a][d], shown[b][c], shown[b][d]].all(cell => cell is none)
    }))))
}

test "with no guesses, hidden cells are ambiguous just when they can plainly be swapped" (
  seed: Int,
) {
  var rng = random.new(seed)
  order = 1 + rng.below(8)
  solution = completion.complete([], order, edit rng)
  var shown = plain_puzzles.some_of(solution.rows, each(0.4, 0.7, 1.0), edit rng)
  view = each(View.all)
  for _ in 0..rng.below(3) {
    line = rng.below(order)
    for cell in unpinned_cells(order, [], edit rng) {
      if view.turn(entry_at(solution, cell)).row == line { shown[cell.row][cell.column] = none }
    }
  }

  has_swap = has_plain_swap(shown, solution.rows)
  _ = make_clues(solution, :any, [], blanks_of(shown), 0, edit rng) catch obstacle {
    expect obstacle == if has_swap { Obstacle.ambiguous } else { :undecided }
    return
  }

  expect not has_swap
}
