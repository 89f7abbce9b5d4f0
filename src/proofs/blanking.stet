// Why one try for each cell leaves clues that are minimal.

part of blanking

// Whether the board holds only clues, and they have just this solution.
spec fn is_puzzle(board: Board, solution: Grid) -> Bool {
  board.is_no_deeper_than(0) and is_only_solution(solution.rows, board.cells)
}

// Whether these are the earlier clues, but for blanks in some of the listed cells.
spec fn lost_only(clues: [List<u32?>], earlier: [List<u32?>], cells: [Cell]) -> Bool {
  keeps(earlier, clues) and every row in 0..clues.size, column in 0..clues.size {
    lists(cells, row, column) or clues[row][column] == earlier[row][column]
  }
}

// Whether each of these cells is blank, or has a clue that the level can't spare.
spec fn are_needed(
  level: Level,
  cells: [Cell],
  clues: [List<u32?>],
  solution: [List<u32>],
) -> Bool {
  every cell in cells {
    clues[cell.row][cell.column] is none
      or not suits(level, with_cell(clues, cell.row, cell.column, none), solution)
  }
}

proof fn needed_clues_stay_needed(
  level: Level,
  cells: [Cell],
  more: [List<u32?>],
  fewer: [List<u32?>],
  solution: [List<u32>],
) {
  require keeps(more, fewer), is_solution(solution, more), are_within(cells, more.size)
  require are_needed(level, cells, more, solution)
  claim are_needed(level, cells, fewer, solution)

  prove every cell in cells {
    if fewer[cell.row][cell.column] is not none {
      not suits(level, with_cell(fewer, cell.row, cell.column, none), solution)
    }
  } by {
    more_clues_still_suit(
      level,
      with_cell(more, cell.row, cell.column, none),
      with_cell(fewer, cell.row, cell.column, none),
      solution,
    )
  }
}

spec fn are_unpinned_before(
  cells: [Cell],
  pins: [Cell],
  order: Int,
  end_row: Int,
  end_column: Int,
) -> Bool {
  are_within(cells, order) and every row in 0..order, column in 0..order {
    lists(cells, row, column)
      == (comes_before(row, column, end_row, end_column) and not lists(pins, row, column))
  }
}
