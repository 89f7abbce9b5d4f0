// What a partly filled square still needs, and how many ways there are to meet each need.
//
// A blank needs a symbol, and a column or a row needs a place for each symbol that it lacks.
// Putting a symbol in a cell meets one need of each kind, and it fits if all three are still open.
// So a blank is forced just when some open need has only one way to be met.

part proofs/needs

import ./cells { comes_before }
import ./definitions { are_clues, column_has, holds, is_square, row_has }
import ./grid { max_order }

// One symbol in one cell.
pub data Entry { row: Size, column: Size, symbol: Size }

// Each kind is indexed by two of an entry's three parts, and its ways differ in the third.
pub type Kind =
  | cell    // by row and column
  | column  // by column and symbol
  | row     // by symbol and row

pub data Need { kind: Kind, x: Size, y: Size }

// One of the entries that would meet this need, whether or not it fits.
pub fn Need.way(self, z: Size) -> Entry {
  match @kind {
    :cell => Entry { row: @x, column: @y, symbol: z }
    :column => Entry { row: z, column: @x, symbol: @y }
    :row => Entry { row: @y, column: z, symbol: @x }
  }
}

pub type Needs { pub readonly cells: Tally, pub readonly columns: Tally, pub readonly rows: Tally }
  claim are_tallies(@cells, @columns, @rows)

// The needs of one kind. A need's ways are counted as if it were open, so that needs can be closed
// and opened again in any order.
pub data Tally { is_open: List<List<Bool>>, ways: List<List<u32>> }

// Returns the needs that these cells leave open. It opens them one by one, so that a large square
// with few blanks costs little.
pub fn Needs.of(cells: [List<u32?>]) -> Needs {
  proved require are_clues(cells)
  claim result.are_those_of(cells)

  order = cells.size
  var in_column = List.filled(order, List.filled(order, false)), in_row = copy in_column
  for row in 0..order {
    invariant are_marked(in_column, in_row, cells, row, 0)

    for column in 0..order {
      invariant are_marked(in_column, in_row, cells, row, column)

      symbol = cells[row][column] else continue
      in_column[column][symbol] = true
      in_row[symbol][row] = true
    }
  }

  closed = Tally {
    is_open: List.filled(order, List.filled(order, false)),
    ways: List.filled(order, List.filled(order, u32(0))),
  }

  var needs = Needs { cells: closed, columns: closed, rows: closed }
  for x in 0..order {
    invariant needs.are_opened(cells, in_column, in_row, x, 0)

    for y in 0..order {
      invariant needs.are_opened(cells, in_column, in_row, x, y)

      if cells[x][y] is none { needs.flip(Need { kind: :cell, x, y }) }
      if not in_column[x][y] { needs.flip(Need { kind: :column, x, y }) }
      if not in_row[x][y] { needs.flip(Need { kind: :row, x, y }) }
    }
  }

  needs
}

pub fn Needs.order(self) -> Size { @cells.is_open.size }

pub fn Needs.tally(self, kind: Kind) -> read Tally {
  match kind {
    :cell => @cells
    :column => @columns
    :row => @rows
  }
}

pub fn Needs.fits(self, entry: Entry) -> Bool {
  proved require entry.is_within(@cells.is_open.size)

  @cells.is_open[entry.row][entry.column]
    and @columns.is_open[entry.column][entry.symbol]
    and @rows.is_open[entry.symbol][entry.row]
}

// Each of these three reads the tally whose first index is the kind of line that it counts, which
// isn't always the tally of that name.

// A cell's need is indexed first by its row, and is open if the cell is blank.
pub fn Needs.count_unfinished_rows(self) -> Int { @cells.count_open_lines() }

// A column's need is indexed first by that column, and is open if the column lacks a symbol.
pub fn Needs.count_unfinished_columns(self) -> Int { @columns.count_open_lines() }

// A row's need is indexed first by a symbol, and is open if the row lacks that symbol.
pub fn Needs.count_unfinished_symbols(self) -> Int { @rows.count_open_lines() }

fn Tally.count_open_lines(self) -> Int { @is_open.count(line => line.has(true)) }

// Closes the three needs that an entry meets, or opens them again if they're closed.
pub fn Needs.flip_all(edit self, entry: Entry) {
  proved require entry.is_within(@cells.is_open.size)
  claim @order() == (old self).order()
  claim is_flipped(@cells.is_open, old @cells.is_open, entry.row, entry.column)
  claim is_flipped(@columns.is_open, old @columns.is_open, entry.column, entry.symbol)
  claim is_flipped(@rows.is_open, old @rows.is_open, entry.symbol, entry.row)

  @flip(Need { kind: :cell, x: entry.row, y: entry.column })
  @flip(Need { kind: :column, x: entry.column, y: entry.symbol })
  @flip(Need { kind: :row, x: entry.symbol, y: entry.row })
}

fn Needs.flip(edit self, need: Need) {
  proved require need.is_within(@cells.is_open.size)

  match need.kind {
    :cell => flip_in(edit @cells, edit @columns, edit @rows, need.x, need.y)
    :column => flip_in(edit @columns, edit @rows, edit @cells, need.x, need.y)
    :row => flip_in(edit @rows, edit @cells, edit @columns, need.x, need.y)
  }
}

// Opens or closes a need in one tally, and updates the ways in the other two.
fn flip_in(edit xy: Tally, edit yz: Tally, edit zx: Tally, x: Size, y: Size) {
  proved require are_tallies(xy, yz, zx) and x < xy.is_open.size and y < xy.is_open.size
  claim are_tallies(xy, yz, zx)
  claim is_flipped(xy.is_open, old xy.is_open, x, y)
  claim yz.is_open == old yz.is_open and zx.is_open == old zx.is_open

  spec order = xy.is_open.size
  opens = not xy.is_open[x][y]
  xy.is_open[x][y] = opens
  change = if opens { 1 } else { -1 }
  proof flip_changes_counts(old xy.is_open, xy.is_open, yz.is_open, zx.is_open, x, y)
  for z in 0..xy.is_open.size {
    // The ways before z have been brought up to date in this tally.
    invariant every a in 0..order, b in 0..order {
      yz.ways[a][b]
        == if a == y and b < z {
          count_ways(zx.is_open, xy.is_open, a, b)
        } else {
          (old yz.ways)[a][b]
        }
    }

    // The same goes for the other.
    invariant every a in 0..order, b in 0..order {
      zx.ways[a][b]
        == if b == x and a < z {
          count_ways(xy.is_open, yz.is_open, a, b)
        } else {
          (old zx.ways)[a][b]
        }
    }

    yz.ways[y][z] = u32(Int(yz.ways[y][z]) + change * Int(zx.is_open[z][x]))
    zx.ways[z][x] = u32(Int(zx.ways[z][x]) + change * Int(yz.is_open[y][z]))
  }
}

// The claims above are written in terms of these definitions, which are never compiled.

pub spec fn Entry.is_within(self, order: Int) -> Bool {
  @row < order and @column < order and @symbol < order
}

pub spec fn Entry.is_in(self, rows: [List<u32>]) -> Bool {
  @row < rows.size and @column < rows[@row].size and rows[@row][@column] == @symbol
}

pub spec fn Entry.meets(self, need: Need) -> Bool {
  match need.kind {
    :cell => @row == need.x and @column == need.y
    :column => @column == need.x and @symbol == need.y
    :row => @symbol == need.x and @row == need.y
  }
}

pub spec fn Need.is_within(self, order: Int) -> Bool { @x < order and @y < order }

pub spec fn Needs.tally_of(self, need: Need) -> Tally {
  match need.kind {
    :cell => @cells
    :column => @columns
    :row => @rows
  }
}

// Whether the open needs are just those that these cells don't meet.
pub spec fn Needs.are_those_of(self, cells: [List<u32?>]) -> Bool {
  @cells.is_open.size == cells.size and every x in 0..cells.size, y in 0..cells.size {
    @cells.is_open[x][y] == (cells[x][y] is none)
      and @columns.is_open[x][y] == not column_has(cells, x, y)
      and @rows.is_open[x][y] == not row_has(cells, y, x)
  }
}

pub spec fn are_tallies(xy: Tally, yz: Tally, zx: Tally) -> Bool {
  order = xy.is_open.size
  order <= max_order
    and xy.has_order(order)
    and yz.has_order(order)
    and zx.has_order(order)
    and is_counted(xy.ways, yz.is_open, zx.is_open)
    and is_counted(yz.ways, zx.is_open, xy.is_open)
    and is_counted(zx.ways, xy.is_open, yz.is_open)
}

pub spec fn Tally.has_order(self, order: Int) -> Bool {
  is_square(@is_open, order) and is_square(@ways, order)
}

pub spec fn is_counted(ways: [List<u32>], yz: [List<Bool>], zx: [List<Bool>]) -> Bool {
  every x in 0..ways.size, y in 0..ways.size { ways[x][y] == count_ways(yz, zx, x, y) }
}

// How many entries would meet the need at x and y, and have their other two needs open.
pub spec fn count_ways(yz: [List<Bool>], zx: [List<Bool>], x: Int, y: Int) -> Int {
  opaque

  claim 0 <= result <= yz.size

  range_list(0, yz.size).count(z => is_set(yz, y, z) and is_set(zx, z, x))
}

pub spec fn is_set(flags: [List<Bool>], x: Int, y: Int) -> Bool {
  flags.get(x) is some(line) and 0 <= y < line.size and line[y]
}

pub spec fn is_flipped(flags: [List<Bool>], before: [List<Bool>], x: Int, y: Int) -> Bool {
  is_square(flags, before.size) and every a in 0..before.size, b in 0..before.size {
    flags[a][b] == (before[a][b] != (a == x and b == y))
  }
}
