// Slow, obvious definitions of the words about puzzles. They call none of the package's code.
import random { Rng }

pub type Clues = List<List<u32?>>

// Reads a grid such as "A./.B", in which A is 0 and a dot is a blank.
pub fn clues_of(text: Str) -> Clues {
  text.split('/').map(row => row.bytes.map(letter => number_of(letter)))
}

fn number_of(letter: u8) -> u32? {
  if letter == '.' { none } else { u32(letter - 'A') }
}

// Returns clues that don't clash, though they may well have no solution.
pub fn scattered_clues(order: Size, edit rng: Rng) -> Clues {
  var clues = List.filled(order, List<u32?>.filled(order, none))
  for _ in 0..rng.below(2 * order * order + 1) {
    (row, column, symbol) = (rng.below(order), rng.below(order), u32(rng.below(order)))
    if fits(clues, row, column, symbol) { clues[row][column] = symbol }
  }

  clues
}

// Keeps each cell of a square by chance.
pub fn some_of(rows: [List<u32>], share: F64, edit rng: Rng) -> Clues {
  var clues = List.filled(rows.size, List<u32?>.filled(rows.size, none))
  for row in 0..rows.size {
    for column in 0..rows.size {
      if rng.chance(share) { clues[row][column] = rows[row][column] }
    }
  }

  clues
}

pub fn fits(clues: Clues, row: Int, column: Int, symbol: u32) -> Bool {
  clues[row][column] is none
    and not clues[row].has(symbol)
    and not clues.any(other => other[column] == symbol)
}

pub fn is_forced(clues: Clues, row: Int, column: Int, symbol: u32) -> Bool {
  if not fits(clues, row, column, symbol) { return false }

  all = List.filled_by(clues.size, i => i)
  all.count(other => fits(clues, row, column, u32(other))) == 1
    or all.count(other => fits(clues, row, other, symbol)) == 1
    or all.count(other => fits(clues, other, column, symbol)) == 1
}

pub fn with_forced_filled(clues: Clues) -> Clues {
  for row in 0..clues.size {
    for column in 0..clues.size {
      for symbol in 0..u32(clues.size) {
        if is_forced(clues, row, column, symbol) {
          return with_forced_filled(with_cell(clues, row, column, symbol))
        }
      }
    }
  }

  clues
}

pub fn is_easy(clues: Clues) -> Bool { with_forced_filled(clues).all(row => not row.has(none)) }

// Returns up to two solutions, by trying each symbol in the first blank.
pub fn solutions(clues: Clues) -> List<List<List<u32>>> {
  row = clues.find_where(cells => cells.has(none))
    else return [clues.map(cells => cells.filter_map(cell => cell))]
  column = clues[row].find(none) else never
  var found = List<List<List<u32>>>()
  for symbol in 0..u32(clues.size) {
    if found.size < 2 and fits(clues, row, column, symbol) {
      found.append(solutions(with_cell(clues, row, column, symbol)))
    }
  }

  found.first_items(2)
}

pub fn keeps(rows: [List<u32>], clues: Clues) -> Bool {
  for row, cells in clues {
    for column, cell in cells {
      if cell is some(symbol) and rows[row][column] != symbol { return false }
    }
  }

  true
}

pub fn with_cell(clues: Clues, row: Int, column: Int, cell: u32?) -> Clues {
  var changed = clues
  changed[row][column] = cell
  changed
}

pub fn transposed(clues: Clues) -> Clues {
  List.filled_by(clues.size, column => clues.map(row => row[column]))
}

// Row s of the result says which row has the symbol s, in each column.
pub fn with_symbols_as_rows(clues: Clues) -> Clues {
  List.filled_by(clues.size, symbol => {
    transposed(clues).map(column => column.find(u32(symbol)).map(row => u32(row)))
  })
}

test "each way of being forced counts" {
  expect is_forced(clues_of("AB./.../..."), 0, 2, 2)
  expect is_forced(clues_of(".../A../.A."), 0, 2, 0)
  expect not is_forced(clues_of("A../.../..."), 1, 1, 0)
  expect not is_forced(clues_of("AB./.../..."), 0, 2, 1)
}
