// A cell of a square, and the small words that claims use about cells.

pub data Cell { row: Size, column: Size }

pub Cell is Shown {
  fn text(self) -> Text { "row {@row}, column {@column}" }
}

// These definitions are never compiled.

pub spec fn lists(cells: [Cell], row: Int, column: Int) -> Bool {
  any cell in cells { cell.row == row and cell.column == column }
}

pub spec fn are_within(cells: [Cell], order: Int) -> Bool {
  every cell in cells { cell.row < order and cell.column < order }
}

pub spec fn are_apart(cells: [Cell], others: [Cell]) -> Bool {
  every cell in cells { not lists(others, cell.row, cell.column) }
}

// Whether the first cell comes before the second in reading order. It takes plain numbers, since a
// loop's claim may name a place past the last cell.
pub spec fn comes_before(row: Int, column: Int, other_row: Int, other_column: Int) -> Bool {
  row < other_row or (row == other_row and column < other_column)
}

pub spec fn Cell.is_before(self, row: Int, column: Int) -> Bool {
  comes_before(@row, @column, row, column)
}

pub spec fn are_in_reading_order(cells: [Cell]) -> Bool {
  every later in 0..cells.size, earlier in 0..later {
    cells[earlier].is_before(cells[later].row, cells[later].column)
  }
}
