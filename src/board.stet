// A partly filled square, on which symbols can be tried and taken back.
import ./grid { Grid }
import ./needs { Entry, Kind, Need, Needs }

// Each filled cell has a depth, which says when it's taken back. A clue's is 0.
pub type Board {
  pub readonly cells: List<List<u32?>>,
  pub readonly depths: List<List<Size>>,
  pub readonly needs: Needs,
}

// Where filling the forced blanks ends.
pub type Outcome =
  | finished
  | stuck           // There are blanks left, and none is forced.
  | dead_end(Need)  // There's no way to meet this need.

pub fn Board.new(take clues: List<List<u32?>>) -> Board {
  order = clues.size
  needs = Needs.of(clues)
  Board { cells: clues, depths: List.filled(order, List<Size>.filled(order, 0)), needs }
}

pub fn Board.order(self) -> Size { @cells.size }

pub fn Board.fill(edit self, entry: Entry, depth: Size) {
  @cells[entry.row][entry.column] = u32(entry.symbol)
  @depths[entry.row][entry.column] = depth
  @needs.flip_all(entry)
}

pub fn Board.blank(edit self, row: Size, column: Size) {
  symbol = @cells[row][column] else return
  @cells[row][column] = none
  @depths[row][column] = 0
  @needs.flip_all(Entry { row, column, symbol })
}

// Blanks every cell that's deeper than this.
pub fn Board.rewind(edit self, depth: Size) {
  for row in 0..@order() {
    for column in 0..@order() {
      if @depths[row][column] > depth { @blank(row, column) }
    }
  }
}

// Fills forced blanks, over and over.
pub fn Board.fill_forced(edit self, depth: Size) -> Outcome {
  // Each pass but the last fills a blank.
  for _ in 0..=u64(@order()) * u64(@order()) {
    var has_filled = false
    for kind in Kind.all {
      for x in 0..@order() {
        for y in 0..@order() {
          tally = @needs.tally(kind)
          if not tally.is_open[x][y] or tally.ways[x][y] > 1 { continue }

          need = Need { kind, x, y }
          @fill(@first_way(need) else return :dead_end(need), depth)
          has_filled = true
        }
      }
    }

    if not has_filled {
      return if @has_blank() { :stuck } else { :finished }
    }
  }

  never
}

// The entries that fit, of those that would meet this need.
pub fn Board.ways(self, need: Need) -> List<Entry> {
  var ways = List<Entry>()
  for z in 0..@order() {
    if @needs.fits(need.way(z)) { ways.push(need.way(z)) }
  }

  ways
}

// The square on a board that's finished.
pub fn Board.grid(self) -> Grid {
  Grid.new(@cells.map(row => row.map(cell => cell else never)))
}

fn Board.first_way(self, need: Need) -> Entry? {
  for z in 0..@order() {
    if @needs.fits(need.way(z)) { return need.way(z) }
  }

  none
}

fn Board.has_blank(self) -> Bool { @cells.any(row => row.any(cell => cell is none)) }
