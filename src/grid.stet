// Latin squares whose symbols are the numbers from 0 up. The algorithms work on these, and
// latin.stet translates to and from the caller's symbols.
import random { Rng }

// The symbols are numbered through a Map, which holds no more than this. So each fits in a u32.
pub const max_order = (1 << 32) - 1

pub type Grid { pub readonly rows: List<List<u32>> }
  claim is_latin(@rows)
  claim @rows.size <= max_order

pub fn Grid.new(take rows: List<List<u32>>) -> Grid {
  proved require is_latin(rows) and rows.size <= max_order
  claim result.rows == old rows

  Grid { rows }
}

pub fn Grid.order(self) -> Size { @rows.size }

// The grid as clues that have no blank.
pub fn Grid.as_clues(self) -> List<List<u32?>> { @rows.map(row => row.map(symbol => some(symbol))) }

pub fn Grid.swap_rows(edit self, a: Size, b: Size) {
  proved require a < @rows.size and b < @rows.size
  claim @rows == (old @rows).with_item_at(a, (old @rows)[b]).with_item_at(b, (old @rows)[a])

  @rows.swap(a, b)
}

// Returns the grid with its rows, its columns and its symbols each put in a random order.
pub fn Grid.shuffled(self, edit rng: Rng) -> Grid {
  claim result.order() == @order()

  order = @order()
  rows = permutation(order, edit rng)
  columns = permutation(order, edit rng)
  symbols = permutation(order, edit rng)
  Grid { rows: rows.map(row => columns.map(column => symbols[@rows[row][column]])) }
}

// Returns the numbers below `order`, in a random order.
pub fn permutation(order: Size, edit rng: Rng) -> List<u32> {
  proved require order <= max_order
  claim is_arrangement(result, order)
  claim every number in 0..order {
    any i in 0..order { result[i] == number }
  }

  var numbers = List.filled_by(order, i => u32(i))
  rng.shuffle(edit numbers)
  proof pigeonhole_in_range(numbers, number => Int(number), 0, order)
  numbers
}

// Whether the line has each number below `order`, once.
pub spec fn is_arrangement(line: [u32], order: Int) -> Bool {
  line.size == order and every i in 0..order {
    line[i] < order and every j in 0..order { i == j or line[i] != line[j] }
  }
}

// Whether each row has `order` numbers, all of them below `order`.
pub spec fn has_full_rows(rows: [List<u32>], order: Int) -> Bool {
  every row in 0..rows.size {
    rows[row].size == order and every column in 0..order { rows[row][column] < order }
  }
}

// Whether these are full rows, with no number twice in a row or a column.
pub spec fn is_rectangle(rows: [List<u32>], order: Int) -> Bool {
  has_full_rows(rows, order) and every row in 0..rows.size {
    every column in 0..order {
      (every other in 0..order { other == column or rows[row][other] != rows[row][column] })
        and every other in 0..rows.size { other == row or rows[other][column] != rows[row][column] }
    }
  }
}

pub spec fn is_latin(rows: [List<u32>]) -> Bool { is_rectangle(rows, rows.size) }
