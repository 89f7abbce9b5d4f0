// Why filling a forced blank loses no solution, and why the order of filling doesn't matter.

part of definitions

pub proof fn lines_have_every_symbol(rows: [List<u32>], line: Int, symbol: Int) {
  require is_latin(rows), 0 <= line < rows.size, 0 <= symbol < rows.size
  claim any column in 0..rows.size { rows[line][column] == symbol }
  claim any row in 0..rows.size { rows[row][line] == symbol }

  pigeonhole_in_range(rows[line], number => Int(number), 0, rows.size)
  pigeonhole_in_range(rows.map(row => row[line]), number => Int(number), 0, rows.size)
}

proof fn solutions_keep_forced(
  rows: [List<u32>],
  clues: [List<u32?>],
  row: Int,
  column: Int,
  symbol: Int,
) {
  spec order = clues.size

  require is_solution(rows, clues), 0 <= row < order, 0 <= column < order, 0 <= symbol < order
  require is_forced(clues, row, column, symbol)

  claim rows[row][column] == symbol

  lines_have_every_symbol(rows, row, symbol)
  lines_have_every_symbol(rows, column, symbol)
  prove fits(clues, row, column, rows[row][column])
  prove every other in 0..order {
    if rows[row][other] == symbol { fits(clues, row, other, symbol) }
  }

  prove every other in 0..order {
    if rows[other][column] == symbol { fits(clues, other, column, symbol) }
  }
}

// A forced blank stays forced, for as long as it's blank and there's still a solution.
proof fn forced_stays_forced(
  rows: [List<u32>],
  more: [List<u32?>],
  clues: [List<u32?>],
  row: Int,
  column: Int,
  symbol: Int,
) {
  spec order = clues.size

  require keeps(more, clues), is_solution(rows, more)
  require 0 <= row < order, 0 <= column < order, 0 <= symbol < order
  require is_forced(clues, row, column, symbol)

  claim holds(more, row, column, symbol) or is_forced(more, row, column, symbol)

  solutions_keep_forced(rows, clues, row, column, symbol)
  prove every r in 0..order, c in 0..order, s in 0..order {
    if fits(more, r, c, s) { fits(clues, r, c, s) }
  }
}

pub proof fn forced_fill_follows(
  clues: [List<u32?>],
  filled: [List<u32?>],
  row: Int,
  column: Int,
  symbol: Int,
) {
  spec order = clues.size

  require are_clues(clues), 0 <= row < order, 0 <= column < order, 0 <= symbol < order
  require is_forced(clues, row, column, symbol)
  require filled == with_cell(clues, row, column, some(u32(symbol)))

  claim follows_from(filled, clues)

  prove every rows: List<List<u32>> {
    if is_solution(rows, clues) { is_solution(rows, filled) }
  } by {
    solutions_keep_forced(rows, clues, row, column, symbol)
  }

  prove every end: List<List<u32?>>, rows: List<List<u32>> {
    if keeps(end, clues) and is_solution(rows, end) and not has_forced(end) { keeps(end, filled) }
  } by {
    forced_stays_forced(rows, end, clues, row, column, symbol)
  }
}

pub proof fn filling_shows_what_is_easy(
  clues: [List<u32?>],
  end: List<List<u32?>>,
  solution: List<List<u32>>,
) {
  require keeps(end, clues), follows_from(end, clues), is_solution(solution, clues)
  claim if is_full(end) {
    is_easy(clues, solution) and is_only_solution(solution, clues)
  }

  claim if not is_full(end) and not has_forced(end) { not is_easy(clues, solution) }
}

pub proof fn easy_means_one_solution(clues: [List<u32?>]) {
  require are_clues(clues)
  claim every solution: List<List<u32>>, other: List<List<u32>> {
    if is_easy(clues, solution) and is_solution(other, clues) { other == solution }
  } by {
    spec shared = shared_cells(solution, other)
    prove keeps(shared, clues) and is_solution(solution, shared) and is_solution(other, shared)
    nothing_forces_a_difference(shared, solution, other)
  }
}

spec fn shared_cells(a: [List<u32>], b: [List<u32>]) -> [List<u32?>] {
  lines = range_list(0, a.size)
  lines.map(row => lines.map(column => shared_cell(a, b, row, column)))
}

spec fn shared_cell(a: [List<u32>], b: [List<u32>], row: Int, column: Int) -> u32? {
  symbol = try (try a.get(row)).get(column)
  if (try b.get(row)).get(column) == symbol { symbol } else { none }
}

proof fn nothing_forces_a_difference(shared: List<List<u32?>>, a: [List<u32>], b: [List<u32>]) {
  spec order = shared.size

  require is_solution(a, shared), is_solution(b, shared), shared == shared_cells(a, b)

  claim not has_forced(shared)

  prove every row in 0..order, column in 0..order, symbol in 0..order {
    if is_forced(shared, row, column, symbol) { false }
  } by {
    // Both solutions would have the forced symbol there, so the cell would be shared.
    solutions_keep_forced(a, shared, row, column, symbol)
    solutions_keep_forced(b, shared, row, column, symbol)  // Likewise.
  }
}
