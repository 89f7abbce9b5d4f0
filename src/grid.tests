import random
import ./plain { cyclic_rows, is_latin_square, numbers }

test "a shuffled grid is still a Latin square" (seed: Int) {
  var rng = random.new(seed)
  for order in 0..8 {
    expect is_latin_square(numbers(order), Grid.new(cyclic_rows(order)).shuffled(edit rng).rows)
  }
}

test "shuffling reaches only 432 of the 576 squares of order 4" {
  var rng = random.new(1), seen = Set<List<List<u32>>>()
  cyclic = Grid.new(cyclic_rows(4))
  for _ in 0..6000 { seen.add(cyclic.shuffled(edit rng).rows) }

  expect seen.size == 432
}
