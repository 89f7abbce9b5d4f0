// What a partly filled square still needs, and how many ways there are to meet each need.
//
// A blank needs a symbol, and a column or a row needs a place for each symbol that it lacks.
// Putting a symbol in a cell meets one need of each kind, and it fits if all three are still open.
// So a blank is forced just when some open need has only one way to be met.

// One symbol in one cell.
pub data Entry { row: Size, column: Size, symbol: Size }

// Each kind is indexed by two of an entry's three parts, and its ways differ in the third.
pub type Kind =
  | cell    // by row and column
  | column  // by column and symbol
  | row     // by symbol and row

pub data Need { kind: Kind, x: Size, y: Size }

// One of the entries that would meet this need, whether or not it fits.
pub fn Need.way(self, z: Size) -> Entry {
  match @kind {
    :cell => Entry { row: @x, column: @y, symbol: z }
    :column => Entry { row: z, column: @x, symbol: @y }
    :row => Entry { row: @y, column: z, symbol: @x }
  }
}

pub type Needs { pub readonly cells: Tally, pub readonly columns: Tally, pub readonly rows: Tally }

// The needs of one kind. A need's ways are counted as if it were open, so that needs can be closed
// and opened again in any order.
pub data Tally { is_open: List<List<Bool>>, ways: List<List<u32>> }

// Returns the needs that these cells leave open. It opens them one by one, so that a large square
// with few blanks costs little.
pub fn Needs.of(cells: [List<u32?>]) -> Needs {
  order = cells.size
  var in_column = List.filled(order, List.filled(order, false)), in_row = copy in_column
  for row in 0..order {
    for column in 0..order {
      symbol = cells[row][column] else continue
      in_column[column][symbol] = true
      in_row[symbol][row] = true
    }
  }

  closed = Tally {
    is_open: List.filled(order, List.filled(order, false)),
    ways: List.filled(order, List.filled(order, u32(0))),
  }

  var needs = Needs { cells: closed, columns: closed, rows: closed }
  for x in 0..order {
    for y in 0..order {
      if cells[x][y] is none { needs.flip(Need { kind: :cell, x, y }) }
      if not in_column[x][y] { needs.flip(Need { kind: :column, x, y }) }
      if not in_row[x][y] { needs.flip(Need { kind: :row, x, y }) }
    }
  }

  needs
}

pub fn Needs.order(self) -> Size { @cells.is_open.size }

pub fn Needs.tally(self, kind: Kind) -> read Tally {
  match kind {
    :cell => @cells
    :column => @columns
    :row => @rows
  }
}

pub fn Needs.fits(self, entry: Entry) -> Bool {
  @cells.is_open[entry.row][entry.column]
    and @columns.is_open[entry.column][entry.symbol]
    and @rows.is_open[entry.symbol][entry.row]
}

// Closes the three needs that an entry meets, or opens them again if they're closed.
pub fn Needs.flip_all(edit self, entry: Entry) {
  @flip(Need { kind: :cell, x: entry.row, y: entry.column })
  @flip(Need { kind: :column, x: entry.column, y: entry.symbol })
  @flip(Need { kind: :row, x: entry.symbol, y: entry.row })
}

fn Needs.flip(edit self, need: Need) {
  match need.kind {
    :cell => flip_in(edit @cells, edit @columns, edit @rows, need.x, need.y)
    :column => flip_in(edit @columns, edit @rows, edit @cells, need.x, need.y)
    :row => flip_in(edit @rows, edit @cells, edit @columns, need.x, need.y)
  }
}

// Opens or closes a need in one tally, and updates the ways in the other two.
fn flip_in(edit xy: Tally, edit yz: Tally, edit zx: Tally, x: Size, y: Size) {
  opens = not xy.is_open[x][y]
  xy.is_open[x][y] = opens
  change = if opens { 1 } else { -1 }
  for z in 0..xy.is_open.size {
    yz.ways[y][z] = u32(Int(yz.ways[y][z]) + change * Int(zx.is_open[z][x]))
    zx.ways[z][x] = u32(Int(zx.ways[z][x]) + change * Int(yz.is_open[y][z]))
  }
}
