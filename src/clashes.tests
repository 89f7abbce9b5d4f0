fn clashes_by_definition(clues: [List<u32?>], order: Size) -> List<Cell> {
  var cells = List<Cell>()
  for row in 0..clues.size {
    for column in 0..order {
      symbol = clues[row][column] else continue
      in_row = clues[row].count(other => other == symbol)
      in_column = clues.count(other => other[column] == symbol)
      if in_row > 1 or in_column > 1 { cells.push(Cell { row, column }) }
    }
  }

  cells
}

test "the clashes of every grid of order 3, with up to three rows, are listed in reading order" {
  height = each(0..=3)

  // The third value is a symbol, or a blank.
  values: List<u32?> = [0, 1, each(some(u32(2)), none)]
  for code in 0..3.pow(3 * height) {
    clues = List.filled_by(
      height,
      row => List.filled_by(3, column => values[code / 3.pow(3 * row + column) % 3]),
    )
    expect clashing_cells(clues, 3) == clashes_by_definition(clues, 3)
  }
}
