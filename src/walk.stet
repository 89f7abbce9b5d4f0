// The random walk of Jacobson and Matthews, from "Generating uniformly distributed random Latin
// squares" (Journal of Combinatorial Designs, 1996).
//
// Picture a square as a cube of weights, with a 1 at (row, column, symbol) if that cell holds that
// symbol and a 0 elsewhere, so that each line through the cube adds up to 1. A move picks a box in
// the cube, and adds 1 and -1 to alternate corners, which leaves every line's total as it was. One
// corner may end up at -1. That's the flaw, and the next move starts from it.
//
// The cube isn't stored. Three planes say where each line's 1 is, so a move takes constant time.

part proofs/walk

import random { Rng }
import ./grid { Grid, has_full_rows, is_latin, max_order }

// For each line of the cube that runs in one direction, the position of its 1.
type Plane = List<List<u32>>

// A flaw only exists inside `step`, so a Walk always stands on a Latin square.
pub type Walk { planes: Planes, pub readonly history: ProofOnly<History> }
  claim @planes.is_proper()
  claim @planes.symbol_at.size <= max_order

// This lets a claim say how far one particular walk has come, which a count of calls can't.
pub spec data History { steps: Int }

type Planes {
  symbol_at: Plane,  // by row and column
  column_of: Plane,  // by row and symbol
  row_of: Plane,     // by column and symbol
}

// A move's box, along one axis. The move adds 1 at `near`, and takes away the 1 at `far`. A line
// through a flaw has a second 1, at `kept`. If there's no flaw, `kept` is the same as `near`.
data Edge { near: u32, far: u32, kept: u32 }

data Move { row: Edge, column: Edge, symbol: Edge }

// Starts at the square in which each row is the one above it, moved one place to the left.
pub fn Walk.new(order: Size) -> Walk {
  proved require order <= max_order
  claim result.order() == order and result.history.steps == 0

  sums = List.filled_by(order, a => {
    List.filled_by(order, b => u32(if a + b < order { a + b } else { a + b - order }))
  })

  differences = List.filled_by(order, a => {
    List.filled_by(order, b => u32(if a <= b { b - a } else { b - a + order }))
  })

  Walk {
    planes: Planes { symbol_at: sums, column_of: differences, row_of: differences },
    history: proof_only(History { steps: 0 }),
  }
}

pub fn Walk.order(self) -> Size { @planes.symbol_at.size }

pub fn Walk.grid(self) -> Grid {
  claim result.order() == @order() and result.rows == @planes.symbol_at

  proof proper_is_latin(@planes)
  Grid.new(@planes.symbol_at)
}

// The longest of 400 million measured steps took 24 moves for each symbol.
const max_random_moves_per_symbol = 1000

// Moves until it next stands on a Latin square, which takes about `order` moves.
//
// Measure a walk in these steps, and never in moves. Stopping at the first square after a fixed
// number of moves would favor the squares that take longest to get to, however long the walk.
pub fn Walk.step(edit self, edit rng: Rng) {
  claim @order() == (old self).order() and @history.steps == old @history.steps + 1

  // At no order can a step be skipped, or the walk would be shorter than it says.
  claim if @order() >= 2 { Planes.first_move.calls.size == 1 and Planes.apply called }

  @history = proof_only(History { steps: @history.steps + 1 })
  if @order() < 2 { return }  // There's no other square to go to.

  @planes.move_to_square(max_random_moves_per_symbol * @order(), edit rng)
}

// Moves at random until there's no flaw. If that's taking far too long, it removes the flaw.
fn Planes.move_to_square(edit self, max_random_moves: Int, edit rng: Rng) {
  proved require @is_proper() and 2 <= @symbol_at.size <= max_order and max_random_moves >= 1
  claim @is_proper() and @symbol_at.size == old @symbol_at.size

  var move = @first_move(edit rng)
  for made in 0..max_random_moves {
    // Even with a flaw, the three planes describe one cube.
    invariant @allows(move)
    invariant made == 0 or move.starts_at_flaw()

    back = @apply(move)
    proof no_flaw_is_proper(self, back)
    if not back.starts_at_flaw() { return }
    move = back.with_random_ends(edit rng)
    proof either_end_is_allowed(self, back, move)
  }

  @remove_flaw(move)
}

// Passes the flaw along its row until it's gone. It never comes back to a column that it has left.
fn Planes.remove_flaw(edit self, first: Move) {
  spec order = old @symbol_at.size
  require first.starts_at_flaw()
  proved require @allows(first)
  claim @is_proper() and @symbol_at.size == order

  var move = first
  spec var has_left: List<Bool> = range_list(0, order).map(_ => false)
  for passes in 0..@symbol_at.size {
    invariant has_left.count(is_left => is_left) == passes

    // The columns that it has left form a chain, which the next pass can't join.
    invariant @allows(move)
      and @symbol_at.size == order
      and has_left.size == order
      and is_trail(@symbol_at, move, has_left)

    spec before = self
    next = @pass_flaw_along(move) else return
    proof trail_grows(before, move, has_left, @symbol_at, next)
    spec has_left = has_left.with_item_at(move.column.near, true)
    move = next
  }

  never
}

// Makes two moves, which take the flaw to the move's far row, and then back to another column of
// its own. Returns the move that carries on from there, or none if the flaw has gone.
fn Planes.pass_flaw_along(edit self, move: Move) -> Move? {
  require move.starts_at_flaw()
  proved require @allows(move)
  claim @symbol_at.size == old @symbol_at.size
  claim if result is some(next) { @allows(next) and next.starts_at_flaw() } else { @is_proper() }
  claim if result is some(next) { is_passed_along(old @symbol_at, move, @symbol_at, next) }

  across = @apply(move)
  proof no_flaw_is_proper(self, across)
  if not across.starts_at_flaw() { return none }

  home = Move { ..across, column: across.column.swapped_if(true) }
  proof either_end_is_allowed(self, across, home)
  proof flaw_has_two_ends(self, across)
  proof corners_hold_ones(self, home)
  back = @apply(home)
  if not back.starts_at_flaw() { return none }

  Move { ..back, symbol: back.symbol.swapped_if(true) }
}

// Picks one of the cube's zeros, each equally likely. The 1s in line with it settle the box.
fn Planes.first_move(self, edit rng: Rng) -> Move {
  proved require @is_proper() and 2 <= @symbol_at.size <= max_order
  claim @allows(result)

  order = @symbol_at.size
  row = u32(rng.below(order))
  column = u32(rng.below(order))
  present = @symbol_at[row][column]
  other = u32(rng.below(order - 1))
  symbol = if other < present { other } else { other + 1 }
  Move {
    row: Edge { near: row, far: @row_of[column][symbol], kept: row },
    column: Edge { near: column, far: @column_of[row][symbol], kept: column },
    symbol: Edge { near: symbol, far: present, kept: symbol },
  }
}

// Makes a move, and returns the move that would undo it.
fn Planes.apply(edit self, move: Move) -> Move {
  proved require @allows(move)
  claim @symbol_at.size == old @symbol_at.size
  claim @allows(result) and @hold_far_ends(result)

  proof corners_hold_ones(self, move)
  back = Move {
    row: move_in_plane(edit @row_of, move.column, move.symbol, move.row),
    column: move_in_plane(edit @column_of, move.row, move.symbol, move.column),
    symbol: move_in_plane(edit @symbol_at, move.row, move.column, move.symbol),
  }

  spec order = @symbol_at.size
  prove every row in 0..order {
    every column in 0..order {
      every symbol in 0..order { @agree_at(back, row, column, symbol) }
    }
  } by {
    prove (old self).agree_at(move, row, column, symbol)
    change_is_symmetric(move, row, column, symbol)
  }

  back
}

// Makes a move in one plane, which is indexed along x and y and holds positions along z. Returns
// the z edge as it's seen from the box's far corner.
fn move_in_plane(edit plane: Plane, x: Edge, y: Edge, z: Edge) -> Edge {
  spec order = old plane.size
  proved require has_full_rows(plane, plane.size)
  proved require x.fits(plane.size) and y.fits(plane.size) and z.fits(plane.size)
  proved require plane[x.near][y.far] == z.near and plane[x.far][y.near] == z.near
  claim plane.size == order and has_full_rows(plane, order)
  claim result.near == z.far and result.far == z.near and result.kept == (old plane)[x.far][y.far]
  claim plane[x.far][y.far] == result.far
  claim every a in 0..order {
    every b in 0..order {
      every c in 0..order {
        before = weight(old plane, x.near, y.near, z, a, b, c)
        weight(plane, x.far, y.far, result, a, b, c) == before + change(x, y, z, a, b, c)
      }
    }
  }

  displaced = plane[x.far][y.far]
  plane[x.near][y.near] = z.kept
  plane[x.near][y.far] = z.far
  plane[x.far][y.near] = z.far
  plane[x.far][y.far] = z.near
  Edge { near: z.far, far: z.near, kept: displaced }
}

fn Move.starts_at_flaw(self) -> Bool { @symbol.kept != @symbol.near }

// Each of the three lines through a flaw has two 1s. This picks which one the move takes away.
fn Move.with_random_ends(self, edit rng: Rng) -> Move {
  claim result.has_ends_of(self)

  coins = rng.next()
  Move {
    row: @row.swapped_if((coins & 1) != 0),
    column: @column.swapped_if((coins & 2) != 0),
    symbol: @symbol.swapped_if((coins & 4) != 0),
  }
}

fn Edge.swapped_if(self, swaps: Bool) -> Edge {
  if swaps { Edge { near: @near, far: @kept, kept: @far } } else { self }
}
