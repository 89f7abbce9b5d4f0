// Why every step of the walk ends on a Latin square. Each plane describes the cube, and a move adds
// the same weights to all three descriptions, so they go on agreeing. The last few definitions and
// lemmas show why `remove_flaw` ends.

part of walk

// Whether the three planes describe the same cube, with no flaw.
spec fn Planes.is_proper(self) -> Bool {
  order = @symbol_at.size
  @are_full() and every row in 0..order {
    every column in 0..order {
      every symbol in 0..order { @agree_plainly_at(row, column, symbol) }
    }
  }
}

// Whether the three planes describe the same cube, and the move can be made in it.
spec fn Planes.allows(self, move: Move) -> Bool {
  order = @symbol_at.size
  @are_full() and move.fits(order) and every row in 0..order {
    every column in 0..order {
      every symbol in 0..order { @agree_at(move, row, column, symbol) }
    }
  }
}

spec fn Planes.agree_plainly_at(self, row: Int, column: Int, symbol: Int) -> Bool {
  holds = has_one_at(@symbol_at, row, column, symbol)
  holds == has_one_at(@column_of, row, symbol, column)
    and holds == has_one_at(@row_of, column, symbol, row)
}

// Whether the three lines through the start of a move are stored as having their 1 at its far end.
spec fn Planes.hold_far_ends(self, move: Move) -> Bool {
  has_one_at(@symbol_at, move.row.near, move.column.near, move.symbol.far)
    and has_one_at(@column_of, move.row.near, move.symbol.near, move.column.far)
    and has_one_at(@row_of, move.column.near, move.symbol.near, move.row.far)
}

spec fn has_one_at(plane: [List<u32>], a: Int, b: Int, c: Int) -> Bool {
  plane.get(a) is some(line) and line.get(b) is some(one) and one == c
}

spec fn Planes.agree_at(self, move: Move, row: Int, column: Int, symbol: Int) -> Bool {
  here = weight(@symbol_at, move.row.near, move.column.near, move.symbol, row, column, symbol)
  here == weight(@column_of, move.row.near, move.symbol.near, move.column, row, symbol, column)
    and here == weight(@row_of, move.column.near, move.symbol.near, move.row, column, symbol, row)
}

spec fn Move.fits(self, order: Int) -> Bool {
  @row.fits(order) and @column.fits(order) and @symbol.fits(order)
}

spec fn Planes.are_full(self) -> Bool {
  order = @symbol_at.size
  @column_of.size == order
    and @row_of.size == order
    and has_full_rows(@symbol_at, order)
    and has_full_rows(@column_of, order)
    and has_full_rows(@row_of, order)
}

spec fn Edge.fits(self, order: Int) -> Bool {
  @near < order and @far < order and @kept < order and @near != @far
}

// The cube's weight at (a, b, c), according to one plane. A plane has no room for a flaw, so the
// line at (x, y), where the next move starts, is read from that move's z edge.
spec fn weight(plane: [List<u32>], x: Int, y: Int, z: Edge, a: Int, b: Int, c: Int) -> Int {
  if a == x and b == y {
    Int(c == z.far) + Int(c == z.kept) - Int(c == z.near)
  } else {
    Int(has_one_at(plane, a, b, c))
  }
}

// What a move adds to the weight at (a, b, c).
spec fn change(x: Edge, y: Edge, z: Edge, a: Int, b: Int, c: Int) -> Int {
  x.signed(a, y.signed(b, z.signed(c, 1)))
}

spec fn Edge.signed(self, position: Int, amount: Int) -> Int {
  if position == @near { amount } else if position == @far { -amount } else { 0 }
}

spec fn Move.has_ends_of(self, other: Move) -> Bool {
  @row.has_ends_of(other.row)
    and @column.has_ends_of(other.column)
    and @symbol.has_ends_of(other.symbol)
}

spec fn Edge.has_ends_of(self, other: Edge) -> Bool {
  self == other or (@near == other.near and @far == other.kept and @kept == other.far)
}

proof fn change_is_symmetric(move: Move, row: Int, column: Int, symbol: Int) {
  spec amount = change(move.row, move.column, move.symbol, row, column, symbol)
  claim change(move.row, move.symbol, move.column, row, symbol, column) == amount
  claim change(move.column, move.symbol, move.row, column, symbol, row) == amount
}

// The three corners next to the one where a move starts each hold a 1, in every plane.
proof fn corners_hold_ones(planes: Planes, move: Move) {
  spec row = move.row
  spec column = move.column
  spec symbol = move.symbol

  require planes.allows(move)

  claim planes.symbol_at[row.near][column.far] == symbol.near
  claim planes.symbol_at[row.far][column.near] == symbol.near
  claim planes.column_of[row.near][symbol.far] == column.near
  claim planes.column_of[row.far][symbol.near] == column.near
  claim planes.row_of[column.near][symbol.far] == row.near
  claim planes.row_of[column.far][symbol.near] == row.near

  // Each corner is a 1 in one plane by definition, and the other two planes agree with that one.
  prove planes.agree_at(move, row.far, column.near, symbol.near)
    and planes.agree_at(move, row.near, column.far, symbol.near)
    and planes.agree_at(move, row.near, column.near, symbol.far)
}

proof fn either_end_is_allowed(planes: Planes, back: Move, move: Move) {
  require planes.allows(back), back.symbol.kept != back.symbol.near, move.has_ends_of(back)
  claim planes.allows(move)

  spec order = planes.symbol_at.size
  prove planes.agree_at(back, back.row.near, back.column.near, back.symbol.near)
  prove move.fits(order)
}

proof fn no_flaw_is_proper(planes: Planes, move: Move) {
  require planes.allows(move), planes.hold_far_ends(move)
  claim move.starts_at_flaw() or planes.is_proper()

  if move.starts_at_flaw() { return }
  spec order = planes.symbol_at.size
  prove planes.agree_at(move, move.row.near, move.column.near, move.symbol.near)
  prove every row in 0..order {
    every column in 0..order {
      every symbol in 0..order { planes.agree_plainly_at(row, column, symbol) }
    }
  } by {
    prove planes.agree_at(move, row, column, symbol)
  }
}

// The other two planes lead back from a symbol to its cell, so no row or column has it twice.
proof fn proper_is_latin(planes: Planes) {
  require planes.is_proper()
  claim is_latin(planes.symbol_at)

  spec order = planes.symbol_at.size
  prove every row in 0..order {
    every column in 0..order {
      symbol = planes.symbol_at[row][column]
      planes.column_of[row][symbol] == column and planes.row_of[column][symbol] == row
    }
  }
}

// The two 1s on a line through a flaw are in different places.
proof fn flaw_has_two_ends(planes: Planes, move: Move) {
  require planes.allows(move), move.starts_at_flaw()
  claim move.column.far != move.column.kept and move.symbol.far != move.symbol.kept

  prove planes.agree_at(move, move.row.near, move.column.far, move.symbol.near)
    and planes.agree_at(move, move.row.near, move.column.near, move.symbol.far)
}

// What `pass_flaw_along` does to its two rows. The flaw's cell gives one of its two symbols to the
// far row, and the flaw goes to the column where that row had it.
spec fn is_passed_along(before: [List<u32>], move: Move, after: [List<u32>], next: Move) -> Bool {
  (near, far) = (move.row.near, move.row.far)
  next.row.near == near
    and next.row.far == far
    and next.column.far == move.column.far
    and next.column.near != move.column.near
    and next.symbol.kept == move.symbol.far
    and before[far][next.column.near] == move.symbol.far
    and after[near][move.column.near] == move.symbol.kept
    and after[far][move.column.near] == move.symbol.far
    and every column in 0..before.size {
      column == move.column.near
        or column == move.column.far
        or column == next.column.near
        or (after[near][column] == before[near][column]
          and after[far][column] == before[far][column])
    }
}

// Whether the columns that the flaw has left form a chain. Each symbol that the far row has in them
// is one that the near row has in them too, or is about to keep.
spec fn is_trail(symbol_at: [List<u32>], move: Move, has_left: [Bool]) -> Bool {
  not has_left[move.column.near]
    and not has_left[move.column.far]
    and every column in 0..has_left.size {
      symbol = symbol_at[move.row.far][column]
      not has_left[column] or symbol == move.symbol.kept or any other in 0..has_left.size {
        has_left[other] and symbol_at[move.row.near][other] == symbol
      }
    }
}

// The near row only has the passed symbol at the flaw, so that symbol leads to a new column.
proof fn trail_grows(planes: Planes, move: Move, has_left: [Bool], after: [List<u32>], next: Move) {
  spec order = planes.symbol_at.size

  require planes.allows(move), move.starts_at_flaw(), next.fits(order)
  require has_left.size == order, is_trail(planes.symbol_at, move, has_left)
  require after.size == order, has_full_rows(after, order)
  require is_passed_along(planes.symbol_at, move, after, next)

  claim is_trail(after, next, has_left.with_item_at(move.column.near, true))

  prove every column in 0..order {
    column == move.column.near or planes.symbol_at[move.row.near][column] != move.symbol.far
  } by {
    prove planes.agree_at(move, move.row.near, move.column.near, move.symbol.far)
  }
}
