// Why the counts of ways say just which blanks are forced, and why filling them ends.

part of board

spec fn count_blanks(cells: [List<u32?>]) -> Int {
  opaque

  claim result >= 0

  cells.sum(row => row.count(cell => cell is none))
}

proof fn blanks_are_bounded(cells: [List<u32?>]) {
  require is_square(cells, cells.size)
  claim count_blanks(cells) <= cells.size * cells.size
}

// Whether each open need, as far as this one in reading order, has two ways or more.
spec fn leave_choices(tally: Tally, end_x: Int, end_y: Int) -> Bool {
  every x in 0..tally.is_open.size, y in 0..tally.is_open.size {
    if comes_before(x, y, end_x, end_y) and tally.is_open[x][y] { tally.ways[x][y] > 1 }
  }
}

// A count of ways is at most one just when no way but this one fits.
proof fn one_way_is_alone(yz: [List<Bool>], zx: [List<Bool>], x: Int, y: Int, z: Int) {
  spec order = yz.size

  require is_square(yz, order), is_square(zx, order)
  require 0 <= x < order, 0 <= y < order, 0 <= z < order, yz[y][z], zx[z][x]

  claim (count_ways(yz, zx, x, y) <= 1)
    == every other in 0..order { other == z or not (yz[y][other] and zx[other][x]) }

  count_differs_at(
    range_list(0, order),
    z,
    i => is_set(yz, y, i) and is_set(zx, i, x),
    i => i != z and is_set(yz, y, i) and is_set(zx, i, x),
  )
}

proof fn forced_means_one_way(board: Board, row: Int, column: Int, symbol: Int) {
  spec order = board.order()
  spec needs = board.needs

  require 0 <= row < order, 0 <= column < order, 0 <= symbol < order
  require fits(board.cells, row, column, symbol)

  claim is_forced(board.cells, row, column, symbol)
    == (needs.cells.ways[row][column] <= 1
      or needs.columns.ways[column][symbol] <= 1
      or needs.rows.ways[symbol][row] <= 1)

  one_way_is_alone(needs.columns.is_open, needs.rows.is_open, row, column, symbol)
  one_way_is_alone(needs.rows.is_open, needs.cells.is_open, column, symbol, row)
  one_way_is_alone(needs.cells.is_open, needs.columns.is_open, symbol, row, column)
}

proof fn only_way_is_forced(board: Board, need: Need, z: Size) {
  spec entry = need.way(z)

  require board.is_open(need), board.allows(entry)
  require board.needs.tally_of(need).ways[need.x][need.y] <= 1

  claim is_forced(board.cells, entry.row, entry.column, entry.symbol)

  forced_means_one_way(board, entry.row, entry.column, entry.symbol)
}

proof fn choices_force_nothing(board: Board) {
  spec order = board.order()

  require leave_choices(board.needs.cells, order, 0),
    leave_choices(board.needs.columns, order, 0),
    leave_choices(board.needs.rows, order, 0)

  claim not has_forced(board.cells)

  prove every row in 0..order, column in 0..order, symbol in 0..order {
    if fits(board.cells, row, column, symbol) { not is_forced(board.cells, row, column, symbol) }
  } by {
    forced_means_one_way(board, row, column, symbol)
  }
}

proof fn solutions_take_a_way(board: Board, need: Need) {
  claim every rows: List<List<u32>> {
    if board.is_open(need) and is_solution(rows, board.cells) {
      any z in 0..board.order() { need.way(z).is_in(rows) and board.allows(need.way(z)) }
    }
  } by {
    solution_takes_a_way(board, need, rows)
  }
}

proof fn solution_takes_a_way(board: Board, need: Need, rows: [List<u32>]) {
  require board.is_open(need), is_solution(rows, board.cells)
  claim any z in 0..board.order() { need.way(z).is_in(rows) and board.allows(need.way(z)) }

  spec z = match need.kind {
    :cell => Int(rows[need.x][need.y])
    :column => rows.find_where(row => row[need.x] == need.y) else 0
    :row => rows[need.y].find_where(symbol => symbol == need.x) else 0
  }

  lines_have_every_symbol(rows, need.x, need.y)
  lines_have_every_symbol(rows, need.y, need.x)
  prove 0 <= z < board.order() and need.way(z).is_in(rows) by { cases need.kind }
  prove board.allows(need.way(z)) by { cases need.kind }
}
