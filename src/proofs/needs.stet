// Why the counts of ways stay right.

part of needs

proof fn flip_changes_counts(
  before: [List<Bool>],
  xy: [List<Bool>],
  yz: [List<Bool>],
  zx: [List<Bool>],
  x: Int,
  y: Int,
) {
  spec order = before.size

  require is_square(before, order), is_square(yz, order), is_square(zx, order)
  require 0 <= x < order, 0 <= y < order, is_flipped(xy, before, x, y)

  spec change = if xy[x][y] { 1 } else { -1 }
  claim every a in 0..order, z in 0..order {
    count_ways(zx, xy, a, z)
      == count_ways(zx, before, a, z) + if a == y and zx[z][x] { change } else { 0 }
  } by {
    count_differs_at(
      range_list(0, order),
      x,
      i => is_set(zx, z, i) and is_set(xy, i, a),
      i => is_set(zx, z, i) and is_set(before, i, a),
    )
  }

  claim every z in 0..order, b in 0..order {
    count_ways(xy, yz, z, b)
      == count_ways(before, yz, z, b) + if b == x and yz[y][z] { change } else { 0 }
  } by {
    count_differs_at(
      range_list(0, order),
      y,
      i => is_set(xy, b, i) and is_set(yz, i, z),
      i => is_set(before, b, i) and is_set(yz, i, z),
    )
  }
}

// Whether the flags show the symbols of the cells that come before this one in reading order.
spec fn are_marked(
  in_column: [List<Bool>],
  in_row: [List<Bool>],
  cells: [List<u32?>],
  row: Int,
  column: Int,
) -> Bool {
  order = cells.size
  is_square(in_column, order) and is_square(in_row, order) and every x in 0..order, y in 0..order {
    in_column[x][y]
        == (any r in 0..order { comes_before(r, x, row, column) and holds(cells, r, x, y) })
      and in_row[x][y]
        == any c in 0..order { comes_before(y, c, row, column) and holds(cells, y, c, x) }
  }
}

spec fn Needs.are_opened(
  self,
  cells: [List<u32?>],
  in_column: [List<Bool>],
  in_row: [List<Bool>],
  x: Int,
  y: Int,
) -> Bool {
  @cells.is_open.size == cells.size and every a in 0..cells.size, b in 0..cells.size {
    @cells.is_open[a][b] == (comes_before(a, b, x, y) and cells[a][b] is none)
      and @columns.is_open[a][b] == (comes_before(a, b, x, y) and not in_column[a][b])
      and @rows.is_open[a][b] == (comes_before(a, b, x, y) and not in_row[a][b])
  }
}
