import random
import ./plain { chi_squared, cyclic_rows, is_latin_square, numbers }

test "every step ends on a Latin square" (seed: Int) {
  var rng = random.new(seed)
  for order in 0..8 {
    var walk = Walk.new(order)
    expect walk.grid().rows == cyclic_rows(order)
    for _ in 0..10 {
      walk.step(edit rng)
      expect is_latin_square(numbers(order), walk.grid().rows)
    }
  }
}

// No seed is known to use up the real limit, so this passes a small one.
test "a step still ends on a Latin square when its random moves are cut short" (seed: Int) {
  var rng = random.new(seed)
  for order in 2..10 {
    var planes = Walk.new(order).planes
    for _ in 0..10 {
      planes.move_to_square(1 + rng.below(3), edit rng)
      expect is_latin_square(numbers(order), planes.symbol_at)
    }
  }
}

// A limit that steps did reach would bias the walk, perhaps too little for other tests to see.
test "steps go just where they would with no limit on their moves" {
  order = each(3, 8, 31)
  var rng = random.new(1), walk = Walk.new(order)
  var plain_rng = random.new(1), planes = Walk.new(order).planes
  for _ in 0..5000 {
    walk.step(edit rng)
    var back = planes.apply(planes.first_move(edit plain_rng))
    while back.starts_at_flaw() { back = planes.apply(back.with_random_ends(edit plain_rng)) }

    expect walk.planes.symbol_at == planes.symbol_at
  }
}

// Nothing is shuffled here, since that would hide a bias among squares of the same family.
test "the walk alone visits all 576 squares of order 4 equally often" {
  var rng = random.new(1), walk = Walk.new(4), visits = Map<List<List<u32>>, Int>()
  for _ in 0..576 * 30 {
    for _ in 0..20 { walk.step(edit rng) }
    visits.increment(walk.grid().rows)
  }

  expect visits.size == 576
  expect chi_squared(visits.values()) < 711.0  // Four standard deviations above 575.
}

// The paper's own form of the walk, which stores every weight that isn't 0.
type Cube { order: Size, weights: Map<(Int, Int, Int), Int> }

fn Cube.of(rows: [List<u32>]) -> Cube {
  var weights = Map<(Int, Int, Int), Int>()
  for row, symbols in rows {
    for column, symbol in symbols { weights[(row, column, Int(symbol))] = 1 }
  }

  Cube { order: rows.size, weights }
}

fn Cube.at(self, row: Int, column: Int, symbol: Int) -> Int {
  @weights.get((row, column, symbol)) else 0
}

fn Cube.apply(edit self, move: Move) {
  for (row, row_sign) in [(move.row.near, 1), (move.row.far, -1)] {
    for (column, column_sign) in [(move.column.near, 1), (move.column.far, -1)] {
      for (symbol, symbol_sign) in [(move.symbol.near, 1), (move.symbol.far, -1)] {
        corner = (Int(row), Int(column), Int(symbol))
        @weights.get_or_insert(corner, 0) += row_sign * column_sign * symbol_sign
      }
    }
  }

  @weights.retain((_, weight) => weight != 0)
}

// A move has to start from the flaw, or from a 0 if there's no flaw, and reach to three 1s.
fn Cube.allows(self, move: Move) -> Bool {
  (row, column, symbol) = (move.row.near, move.column.near, move.symbol.near)
  @at(row, column, symbol) == (if @has_flaw() { -1 } else { 0 })
    and @at(move.row.far, column, symbol) == 1
    and @at(row, move.column.far, symbol) == 1
    and @at(row, column, move.symbol.far) == 1
}

fn Cube.has_flaw(self) -> Bool { @weights.any((_, weight) => weight < 0) }

test "each move is one that the paper allows, and has the same result" (seed: Int) {
  var rng = random.new(seed)
  for order in 2..7 {
    var planes = Walk.new(order).planes, cube = Cube.of(cyclic_rows(order))
    var move = planes.first_move(edit rng)
    for _ in 0..30 {
      expect cube.allows(move)
      cube.apply(move)
      back = planes.apply(move)
      expect back.starts_at_flaw() == cube.has_flaw()
      if cube.has_flaw() {
        move = back.with_random_ends(edit rng)
      } else {
        expect Cube.of(planes.symbol_at) == cube
        move = planes.first_move(edit rng)
      }
    }
  }
}

test "the 48 moves from a square of order 4 are equally likely" {
  var rng = random.new(1), picks = Map<Move, Int>()
  planes = Walk.new(4).planes
  for _ in 0..4800 { picks.increment(planes.first_move(edit rng)) }

  expect picks.size == 48
  expect chi_squared(picks.values()) < 86.0  // Four standard deviations above 47.
}

test "the 8 moves from a flaw are equally likely" {
  var rng = random.new(1), picks = Map<Move, Int>()
  edge = Edge { near: 0, far: 1, kept: 2 }
  back = Move { row: edge, column: edge, symbol: edge }
  for _ in 0..4000 { picks.increment(back.with_random_ends(edit rng)) }

  expect picks.size == 8
  expect chi_squared(picks.values()) < 22.0  // Four standard deviations above 7.
}
