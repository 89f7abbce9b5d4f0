// A partly filled square, on which symbols can be tried and taken back.

part proofs/board

import ./cells { comes_before }
import ./definitions {
  are_clues, fits, follows_from, forced_fill_follows, has_forced, has_no_solution,
  filling_shows_what_is_easy, is_easy, is_only_solution, is_forced, is_full, is_solution, is_square,
  lines_have_every_symbol, with_cell,
}
import ./grid { Grid }
import ./needs { Entry, Kind, Need, Needs, Tally, count_ways, is_set }

// Each filled cell has a depth, which says when it's taken back. A clue's is 0.
pub type Board {
  pub readonly cells: List<List<u32?>>,
  pub readonly depths: List<List<Size>>,
  pub readonly needs: Needs,
}
  claim are_clues(@cells) and is_square(@depths, @cells.size) and @needs.are_those_of(@cells)

// Where filling the forced blanks ends.
pub type Outcome =
  | finished
  | stuck           // There are blanks left, and none is forced.
  | dead_end(Need)  // There's no way to meet this need.

pub fn Board.new(take clues: List<List<u32?>>) -> Board {
  proved require are_clues(clues)
  claim result.cells == old clues and result.is_no_deeper_than(0)

  order = clues.size
  needs = Needs.of(clues)
  Board { cells: clues, depths: List.filled(order, List<Size>.filled(order, 0)), needs }
}

pub fn Board.order(self) -> Size { @cells.size }

pub fn Board.fill(edit self, entry: Entry, depth: Size) {
  proved require @allows(entry)
  claim @cells == with_cell(old @cells, entry.row, entry.column, some(u32(entry.symbol)))
  claim @depths == with_cell(old @depths, entry.row, entry.column, depth)

  @cells[entry.row][entry.column] = u32(entry.symbol)
  @depths[entry.row][entry.column] = depth
  @needs.flip_all(entry)
}

pub fn Board.blank(edit self, row: Size, column: Size) {
  proved require row < @cells.size and column < @cells.size
  claim @cells == with_cell(old @cells, row, column, none)
  claim every r in 0..@order(), c in 0..@order() {
    (r == row and c == column) or @depths[r][c] == (old @depths)[r][c]
  }

  symbol = @cells[row][column] else return
  @cells[row][column] = none
  @depths[row][column] = 0
  @needs.flip_all(Entry { row, column, symbol })
}

// Blanks every cell that's deeper than this.
pub fn Board.rewind(edit self, depth: Size) {
  claim @is_rewound(old self, depth, @order(), 0)

  for row in 0..@order() {
    for column in 0..@order() {
      invariant @is_rewound(old self, depth, row, column)

      if @depths[row][column] > depth { @blank(row, column) }
    }
  }
}

// Fills forced blanks, over and over.
pub fn Board.fill_forced(edit self, depth: Size) -> Outcome {
  claim @adds_to(old self, depth) and follows_from(@cells, old @cells)
  claim @is_at(result)

  // Each pass but the last fills a blank.
  proof blanks_are_bounded(@cells)
  for passes in 0..u64(@order()) * u64(@order()) + 1 {
    invariant @adds_to(old self, depth) and follows_from(@cells, old @cells)
    invariant count_blanks(@cells) + passes <= count_blanks(old @cells)

    var has_filled = false
    for done, kind in Kind.all {
      invariant has_filled
        or every i in 0..done { leave_choices(@needs.tally(Kind.all[i]), @order(), 0) }

      match @sweep(kind, depth) {
        :filled => has_filled = true
        :none_forced => {}
        :dead_end(need) => return :dead_end(need)
      }
    }

    if not has_filled {
      proof choices_force_nothing(self)
      return if @has_blank() { :stuck } else { :finished }
    }
  }

  never
}

// Whether the clues are easy. It leaves the board as it was.
pub fn Board.fills_itself(edit self, solution: ProofOnly<List<List<u32>>>) -> Bool {
  proved require @is_no_deeper_than(0) and is_solution(solution, @cells)
  claim @is_no_deeper_than(0) and @cells == old @cells
  claim result == is_easy(@cells, solution)
  claim if result { is_only_solution(solution, @cells) }

  outcome = @fill_forced(1)
  proof filling_shows_what_is_easy(old @cells, @cells, solution)
  @rewind(0)
  outcome is :finished
}

type Sweep = filled | none_forced | dead_end(Need)

// Goes once through the needs of one kind, and meets each that has only one way.
fn Board.sweep(edit self, kind: Kind, depth: Size) -> Sweep {
  claim @adds_to(old self, depth) and follows_from(@cells, old @cells)
  claim count_blanks(@cells) + Int(result is :filled) <= count_blanks(old @cells)
  claim if result is :none_forced {
    identical(self, old self) and leave_choices(@needs.tally(kind), @order(), 0)
  }

  claim if result is :dead_end(need) { need.is_within(@order()) and has_no_solution(@cells) }

  var has_filled = false
  for x in 0..@order() {
    invariant has_filled or (identical(self, old self) and leave_choices(@needs.tally(kind), x, 0))

    for y in 0..@order() {
      invariant has_filled
        or (identical(self, old self) and leave_choices(@needs.tally(kind), x, y))

      tally = @needs.tally(kind)
      if not tally.is_open[x][y] or tally.ways[x][y] > 1 { continue }

      need = Need { kind, x, y }
      if not @meet(need, depth) { return :dead_end(need) }
      has_filled = true
    }
  }

  if has_filled { :filled } else { :none_forced }
}

// Fills in a need's only way, or returns false if it has none.
fn Board.meet(edit self, need: Need, depth: Size) -> Bool {
  proved require @is_open(need) and @needs.tally_of(need).ways[need.x][need.y] <= 1
  claim @adds_to(old self, depth) and follows_from(@cells, old @cells)
  claim count_blanks(@cells) == count_blanks(old @cells) - Int(result)
  claim result or has_no_solution(@cells)

  for z in 0..@order() {
    invariant identical(self, old self) and every i in 0..z { not @allows(need.way(i)) }

    entry = need.way(z)
    if @needs.fits(entry) {
      proof only_way_is_forced(self, need, z)
      @fill(entry, depth)
      proof forced_fill_follows(old @cells, @cells, entry.row, entry.column, entry.symbol)
      return true
    }
  }

  proof solutions_take_a_way(self, need)
  false
}

// The entries that fit, of those that would meet this need.
pub fn Board.ways(self, need: Need) -> List<Entry> {
  proved require need.is_within(@cells.size)
  claim every way in result { @allows(way) }
  claim if @is_open(need) {
    every rows: List<List<u32>> {
      if is_solution(rows, @cells) {
        any way in result { way.is_in(rows) and way.meets(need) }
      }
    }
  }

  var ways = List<Entry>()
  for z in 0..@order() {
    invariant every i in 0..z {
      if @allows(need.way(i)) { ways.has(need.way(i)) }
    }

    if @needs.fits(need.way(z)) { ways.push(need.way(z)) }
  }

  proof solutions_take_a_way(self, need)
  ways
}

// The square on a board that's finished.
pub fn Board.grid(self) -> Grid {
  proved require is_full(@cells)
  claim is_solution(result.rows, @cells)
  claim every rows: List<List<u32>> {
    if is_solution(rows, @cells) { rows == result.rows }
  }

  Grid.new(@cells.map(row => row.filter_map(cell => cell)))
}

fn Board.has_blank(self) -> Bool {
  claim result == not is_full(@cells)

  @cells.any(row => row.any(cell => cell is none))
}

// The claims above are written in terms of these definitions, which are never compiled.

pub spec fn Board.allows(self, entry: Entry) -> Bool {
  entry.is_within(@cells.size) and fits(@cells, entry.row, entry.column, entry.symbol)
}

pub spec fn Board.is_at(self, outcome: Outcome) -> Bool {
  match outcome {
    :finished => is_full(@cells)
    :stuck => not is_full(@cells) and not has_forced(@cells)
    :dead_end(need) => need.is_within(@cells.size) and has_no_solution(@cells)
  }
}

pub spec fn Board.is_open(self, need: Need) -> Bool {
  need.is_within(@cells.size) and @needs.tally_of(need).is_open[need.x][need.y]
}

pub spec fn Board.is_no_deeper_than(self, depth: Int) -> Bool {
  every row in 0..@cells.size, column in 0..@cells.size {
    @cells[row][column] is none or @depths[row][column] <= depth
  }
}

pub spec fn Board.clue_at(self, row: Int, column: Int) -> u32? {
  if @depths[row][column] == 0 { @cells[row][column] } else { none }
}

pub spec fn Board.has_clues(self, clues: [List<u32?>]) -> Bool {
  is_square(clues, @cells.size) and every row in 0..@cells.size, column in 0..@cells.size {
    @clue_at(row, column) == clues[row][column]
  }
}

// Whether this is the earlier board, with none, some or all of its blanks filled at this depth.
pub spec fn Board.adds_to(self, earlier: Board, depth: Int) -> Bool {
  @cells.size == earlier.cells.size and every row in 0..@cells.size, column in 0..@cells.size {
    if earlier.cells[row][column] is none {
      @cells[row][column] is none or @depths[row][column] == depth
    } else {
      @cells[row][column] == earlier.cells[row][column]
        and @depths[row][column] == earlier.depths[row][column]
    }
  }
}

// Whether the earlier board's deeper cells have been blanked, as far as this one in reading order.
pub spec fn Board.is_rewound(
  self,
  earlier: Board,
  depth: Int,
  end_row: Int,
  end_column: Int,
) -> Bool {
  @cells.size == earlier.cells.size and every row in 0..@cells.size, column in 0..@cells.size {
    if comes_before(row, column, end_row, end_column) and earlier.depths[row][column] > depth {
      @cells[row][column] is none
    } else {
      @cells[row][column] == earlier.cells[row][column]
        and @depths[row][column] == earlier.depths[row][column]
    }
  }
}
