// Slow, obvious definitions for the tests to compare with. They call none of the package's code.

// Whether the rows make a square with each symbol exactly once in every row and column.
pub fn is_latin_square<T: Equal + Copy>(symbols: [T], rows: [List<T>]) -> Bool {
  if rows.size != symbols.size or rows.any(row => row.size != symbols.size) { return false }

  for symbol in symbols {
    for line in 0..symbols.size {
      if rows[line].count(entry => entry == symbol) != 1 { return false }
      if rows.count(row => row[line] == symbol) != 1 { return false }
    }
  }

  true
}

pub fn numbers(order: Size) -> List<u32> { List.filled_by(order, i => u32(i)) }

// The square in which each row is the one above it, moved one place to the left.
pub fn cyclic_rows(order: Size) -> List<List<u32>> {
  List.filled_by(order, row => List.filled_by(order, column => u32((row + column) % order)))
}

test "is_latin_square rejects each way of being wrong" {
  expect is_latin_square([1, 2], [[1, 2], [2, 1]])
  expect not is_latin_square([1, 2], [[1, 2], [1, 2]])
  expect not is_latin_square([1, 2], [[1, 1], [2, 2]])
  expect not is_latin_square([1, 2], [[1, 3], [3, 1]])
  expect not is_latin_square([1, 2], [[1, 2]])
  expect not is_latin_square([1, 2], [[1, 2, 3], [2, 1, 4]])
}

// Pearson's chi-squared statistic, for counts that should all be equal. For fair counts it's close
// to the number of counts, with a standard deviation of the square root of twice that.
pub fn chi_squared(counts: [Int]) -> F64 {
  expected = F64(counts.sum()) / F64(counts.size)
  var total = 0.0
  for count in counts { total += (F64(count) - expected).powi(2) / expected }

  total
}
