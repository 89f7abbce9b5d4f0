// Why a Latin square of numbers is still one when each number is replaced by its symbol.

part of latin

proof fn naming_keeps_it_latin<T: Exact>(symbols: [T], grid: [List<u32>], rows: [List<T>]) {
  spec order = symbols.size

  require are_distinct(symbols), is_latin(grid), grid.size == order, rows.size == order
  require every row in 0..order {
    rows[row].size == order
      and every column in 0..order { rows[row][column] == symbols[grid[row][column]] }
  }

  claim is_latin_square(symbols, rows)

  prove every row in 0..order { has_each_once(rows[row], symbols) } by {
    full_line_has_each_once(symbols, grid[row], rows[row])
  }

  prove every column in 0..order { has_each_once(rows.map(row => row[column]), symbols) } by {
    full_line_has_each_once(symbols, grid.map(row => row[column]), rows.map(row => row[column]))
  }
}

// A line with no repeats, and as many cells as there are symbols, has to have them all.
proof fn full_line_has_each_once<T: Exact>(symbols: [T], numbers: [u32], line: [T]) {
  spec order = symbols.size

  require are_distinct(symbols), are_distinct(numbers), numbers.size == order, line.size == order
  require every i in 0..order { numbers[i] < order and line[i] == symbols[numbers[i]] }

  claim has_each_once(line, symbols)

  pigeonhole_in_range(numbers, number => Int(number), 0, order)
  prove are_distinct(line)
}
