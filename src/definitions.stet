// What the words about puzzles mean, for symbols that are the numbers from 0 up. Claims are written
// in terms of these definitions, which are never compiled.

part proofs/definitions

import ./grid { is_latin, max_order }

pub spec fn is_square<T: Exact>(rows: [List<T>], order: Int) -> Bool {
  rows.size == order and every row in 0..order { rows[row].size == order }
}

pub spec fn holds(clues: [List<u32?>], row: Int, column: Int, symbol: Int) -> Bool {
  clues[row][column] is some(held) and held == symbol
}

// Whether this is a whole grid of symbols and blanks, with no symbol twice in a row or a column.
pub spec fn are_clues(clues: [List<u32?>]) -> Bool {
  order = clues.size
  order <= max_order and is_square(clues, order) and every row in 0..order, column in 0..order {
    if clues[row][column] is some(symbol) {
      symbol < order
        and (every other in 0..order { other == column or not holds(clues, row, other, symbol) })
        and every other in 0..order { other == row or not holds(clues, other, column, symbol) }
    }
  }
}

pub spec fn is_full(clues: [List<u32?>]) -> Bool {
  every row in 0..clues.size, column in 0..clues.size { clues[row][column] is not none }
}

pub spec fn row_has(clues: [List<u32?>], row: Int, symbol: Int) -> Bool {
  any column in 0..clues.size { holds(clues, row, column, symbol) }
}

pub spec fn column_has(clues: [List<u32?>], column: Int, symbol: Int) -> Bool {
  any row in 0..clues.size { holds(clues, row, column, symbol) }
}

pub spec fn fits(clues: [List<u32?>], row: Int, column: Int, symbol: Int) -> Bool {
  clues[row][column] is none
    and not row_has(clues, row, symbol)
    and not column_has(clues, column, symbol)
}

// Whether only this symbol fits the blank, or it fits no other blank in the row, or in the column.
pub spec fn is_forced(clues: [List<u32?>], row: Int, column: Int, symbol: Int) -> Bool {
  order = clues.size
  fits(clues, row, column, symbol)
    and ((every other in 0..order { other == symbol or not fits(clues, row, column, other) })
      or (every other in 0..order { other == column or not fits(clues, row, other, symbol) })
      or (every other in 0..order { other == row or not fits(clues, other, column, symbol) }))
}

pub spec fn has_forced(clues: [List<u32?>]) -> Bool {
  any row in 0..clues.size, column in 0..clues.size, symbol in 0..clues.size {
    is_forced(clues, row, column, symbol)
  }
}

// Whether the rows are a Latin square that keeps every clue.
pub spec fn is_solution(rows: [List<u32>], clues: [List<u32?>]) -> Bool {
  is_square(clues, rows.size)
    and is_latin(rows)
    and every row in 0..rows.size, column in 0..rows.size {
      if clues[row][column] is some(symbol) { rows[row][column] == symbol }
    }
}

pub spec fn has_no_solution(clues: [List<u32?>]) -> Bool {
  every rows: List<List<u32>> { not is_solution(rows, clues) }
}

pub spec fn is_only_solution(solution: [List<u32>], clues: [List<u32?>]) -> Bool {
  is_solution(solution, clues) and every rows: List<List<u32>> {
    if is_solution(rows, clues) { rows == solution }
  }
}

pub spec fn are_two_solutions(a: [List<u32>], b: [List<u32>], clues: [List<u32?>]) -> Bool {
  is_solution(a, clues) and is_solution(b, clues) and a != b
}

// Whether filling forced blanks, over and over, finishes this solution. That's to say that
// whichever of its cells have been added to the clues so far, there's a forced blank unless there's
// no blank.
pub spec fn is_easy(clues: [List<u32?>], solution: [List<u32>]) -> Bool {
  is_solution(solution, clues) and every so_far: List<List<u32?>> {
    if keeps(so_far, clues) and is_solution(solution, so_far) {
      has_forced(so_far) or is_full(so_far)
    }
  }
}

// Whether every row is full or wholly blank, and two or more are blank, or the same goes for the
// columns.
pub spec fn are_whole_lines<T: Exact>(clues: [List<T?>]) -> Bool {
  is_square(clues, clues.size) and (are_whole_rows(clues) or are_whole_columns(clues))
}

pub spec fn are_whole_rows<T: Exact>(clues: [List<T?>]) -> Bool {
  order = clues.size
  (every row in 0..order, column in 0..order {
    (clues[row][column] is none) == (clues[row][0] is none)
  }) and any a in 0..order, b in 0..order { a != b and clues[a][0] is none and clues[b][0] is none }
}

pub spec fn are_whole_columns<T: Exact>(clues: [List<T?>]) -> Bool {
  order = clues.size
  (every row in 0..order, column in 0..order {
    (clues[row][column] is none) == (clues[0][column] is none)
  }) and any a in 0..order, b in 0..order { a != b and clues[0][a] is none and clues[0][b] is none }
}

pub spec fn with_cell<T: Exact>(rows: [List<T>], row: Int, column: Int, cell: T) -> [List<T>] {
  rows.with_item_at(row, rows[row].with_item_at(column, cell))
}

// Whether `more` is these clues, with none, some or all of their blanks filled.
pub spec fn keeps(more: [List<u32?>], clues: [List<u32?>]) -> Bool {
  order = clues.size
  is_square(more, order) and is_square(clues, order) and every row in 0..order, column in 0..order {
    if clues[row][column] is not none { more[row][column] == clues[row][column] }
  }
}

// Whether these cells lose none of the clues' solutions, and wherever filling the clues' forced
// blanks can end on the way to one, it has filled them.
pub spec fn follows_from(cells: [List<u32?>], clues: [List<u32?>]) -> Bool {
  (every rows: List<List<u32>> {
    if is_solution(rows, clues) { is_solution(rows, cells) }
  })
    and every end: List<List<u32?>>, rows: List<List<u32>> {
      if keeps(end, clues) and is_solution(rows, end) and not has_forced(end) { keeps(end, cells) }
    }
}
