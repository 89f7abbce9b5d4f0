fn clashes_by_definition(rows: [List<u32>], order: Size) -> List<Cell> {
  var cells = List<Cell>()
  for row in 0..rows.size {
    for column in 0..order {
      number = rows[row][column]
      in_row = rows[row].count(other => other == number)
      in_column = rows.count(other => other[column] == number)
      if in_row > 1 or in_column > 1 { cells.push(Cell { row, column }) }
    }
  }

  cells
}

test "the clashes of every grid of order 3, with up to three rows, are listed in reading order" {
  height = each(0..=3)
  for code in 0..3.pow(3 * height) {
    rows = List.filled_by(
      height,
      row => List.filled_by(3, column => u32(code / 3.pow(3 * row + column) % 3)),
    )
    expect clashing_cells(rows, 3) == clashes_by_definition(rows, 3)
  }
}
