// Why turned clues have just the turned solutions.

part of views

// Whether the clues that come before this cell in reading order have been turned, and no others.
spec fn View.are_turned_before(
  self,
  turned: [List<u32?>],
  clues: [List<u32?>],
  end_row: Int,
  end_column: Int,
) -> Bool {
  order = clues.size
  is_square(turned, order)
    and (every row in 0..order, column in 0..order {
      if turned[row][column] is some(symbol) { symbol < order }
    })
    and every row in 0..order, column in 0..order, symbol in 0..order {
      holds(turned, row, column, symbol)
        == (@sees(clues, row, column, symbol) and match self {
          :rows => comes_before(row, column, end_row, end_column)
          :columns => comes_before(column, row, end_row, end_column)
          :symbols => comes_before(symbol, column, end_row, end_column)
        })
    }
}

// Whether the flags show the lines of the clues that come before this cell in reading order.
spec fn View.are_marked_before(
  self,
  has_clue: [Bool],
  clues: [List<u32?>],
  end_row: Int,
  end_column: Int,
) -> Bool {
  order = clues.size
  has_clue.size == order and every line in 0..order {
    has_clue[line] == any row in 0..order, column in 0..order {
      comes_before(row, column, end_row, end_column)
        and clues[row][column] is some(symbol)
        and @line_of(row, column, symbol) == line
    }
  }
}

pub proof fn turning_moves_blanks(view: View, turned: [List<u32?>], clues: [List<u32?>]) {
  require are_clues(clues), are_clues(turned), view.are_turned(turned, clues)
  claim every row in 0..clues.size, column in 0..clues.size {
    (if view is :rows { turned[row][column] == clues[row][column] })
      and (if view is :columns { turned[row][column] == clues[column][row] })
  } by {
    if turned[row][column] is some(symbol) { prove holds(turned, row, column, symbol) }
    if clues[row][column] is some(symbol) { prove holds(clues, row, column, symbol) }
    if clues[column][row] is some(symbol) { prove holds(clues, column, row, symbol) }
  }
}

pub proof fn turning_is_mutual(view: View, turned: [List<u32?>], clues: [List<u32?>]) {
  require view.are_turned(turned, clues)
  claim view.are_turned(clues, turned)
}

pub proof fn turning_keeps_it_full(view: View, turned: [List<u32?>], clues: [List<u32?>]) {
  spec order = clues.size

  require are_clues(clues), view.are_turned(turned, clues)

  claim if is_full(clues) { is_full(turned) }

  if not is_full(clues) { return }
  spec rows = clues.map(row => row.map(cell => cell else 0))
  prove is_latin(rows)
  prove every row in 0..order, column in 0..order { turned[row][column] is not none } by {
    lines_have_every_symbol(rows, column, row)
    prove view.sees(clues, row, column, view.turned_cell(rows, row, column))
  }
}

proof fn turning_moves_entries(view: View, rows: [List<u32>]) {
  spec order = rows.size
  spec turned = view.turned_rows(rows)

  require is_latin(rows), order <= max_order

  claim is_square(turned, order)
  claim every row in 0..order, column in 0..order {
    turned[row][column] < order and match view {
      :rows => rows[row][column] == turned[row][column]
      :columns => rows[column][row] == turned[row][column]
      :symbols => rows[turned[row][column]][column] == row
    }
  } by {
    lines_have_every_symbol(rows, column, row)
  }
}

proof fn turning_keeps_it_latin(view: View, rows: [List<u32>]) {
  require is_latin(rows), rows.size <= max_order
  claim is_latin(view.turned_rows(rows)) and view.turned_rows(rows).size == rows.size by {
    turning_moves_entries(view, rows)
  }
}

proof fn turning_twice_undoes_it(view: View, rows: [List<u32>]) {
  require is_latin(rows), rows.size <= max_order
  claim view.turned_rows(view.turned_rows(rows)) == rows

  turning_moves_entries(view, rows)
  turning_moves_entries(view, view.turned_rows(rows))
}

proof fn turning_keeps_solution(
  view: View,
  turned: [List<u32?>],
  clues: [List<u32?>],
  rows: [List<u32>],
) {
  spec order = clues.size

  require are_clues(turned), view.are_turned(turned, clues), is_solution(rows, clues)

  claim is_solution(view.turned_rows(rows), turned)

  turning_keeps_it_latin(view, rows)
  prove every row in 0..order, column in 0..order {
    if turned[row][column] is some(symbol) { view.turned_rows(rows)[row][column] == symbol }
  } by {
    if turned[row][column] is some(symbol) { prove view.sees(clues, row, column, symbol) }
  }
}

pub proof fn turning_keeps_solutions(view: View, turned: [List<u32?>], clues: [List<u32?>]) {
  require are_clues(clues), are_clues(turned), view.are_turned(turned, clues)
  claim every rows: List<List<u32>> {
    if is_solution(rows, clues) {
      is_solution(view.turned_rows(rows), turned)
        and view.turned_rows(view.turned_rows(rows)) == rows
    }
  } by {
    turning_keeps_solution(view, turned, clues, rows)
    turning_twice_undoes_it(view, rows)
  }
}
