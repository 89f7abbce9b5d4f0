import random
import ./plain { cyclic_rows }
import ./walk { Walk }

// Every way to choose `size` of the numbers below `order`.
fn choices(order: Int, size: Int) -> List<List<Int>> {
  if size == 0 { return [[]] }

  var all = List<List<Int>>()
  for last in 0..order {
    for earlier in choices(last, size - 1) { all.push(earlier + [last]) }
  }

  all
}

fn count_by_definition(grid: Grid, size: Int) -> Int {
  lines = choices(grid.order(), size)
  var total = 0
  for rows in lines {
    for columns in lines {
      symbols = Set.of(rows.flat_map(row => columns.map(column => grid.rows[row][column])))
      if symbols.size == size { total += 1 }
    }
  }

  total
}

test "the counts agree with trying every set of rows and columns" (seed: Int) {
  var rng = random.new(seed)
  for order in 0..8 {
    var walk = Walk.new(order)
    for _ in 0..rng.below(30) { walk.step(edit rng) }

    grid = walk.grid().shuffled(edit rng)
    expect count_2x2(grid) == count_by_definition(grid, 2)
    expect count_3x3(grid) == count_by_definition(grid, 3)
  }
}

// Most squares have no 3 by 3 subsquare, so this stays near one that has several.
test "the counts agree on squares that are a few steps from the cyclic one of order 9" {
  var rng = random.new(1), walk = Walk.new(9), counts = Set<Int>()
  for _ in 0..8 {
    grid = walk.grid().shuffled(edit rng)
    expect count_3x3(grid) == count_by_definition(grid, 3)
    counts.add(count_3x3(grid))
    walk.step(edit rng)
  }

  expect counts.size >= 3
}

test "a cyclic square has (order / k)^2 subsquares of size k if k divides its order, or else none" {
  order = each(0..20)
  grid = Grid.new(cyclic_rows(order))
  expect count_2x2(grid) == if order % 2 == 0 { (order / 2).pow(2) } else { 0 }
  expect count_3x3(grid) == if order % 3 == 0 { (order / 3).pow(2) } else { 0 }
}

test "the squares with the most subsquares reach the known limits" {
  xor = List.filled_by(16, a => List.filled_by(16, b => u32(a ^ b)))
  expect count_2x2(Grid.new(xor)) == 16 * 16 * 15 / 4

  ternary =
    List.filled_by(9, a => List.filled_by(9, b => u32((a + b) % 3 + (a / 3 + b / 3) % 3 * 3)))
  expect count_3x3(Grid.new(ternary)) == 9 * 9 * 8 / 18
}
