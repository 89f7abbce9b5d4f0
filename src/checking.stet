// Checks the symbols, rows and clues that a caller supplies, and replaces symbols by numbers.

part of latin

// Returns the rows as numbers, if they can be the top rows of a Latin square.
fn check_rows<T: Key + Copy>(symbols: [T], rows: [List<T>]) -> List<List<u32>> fails Refusal {
  claim succeeds == can_start_square(symbols, rows)
  claim if fails refusal { is_first_refusal(refusal, symbols, rows) }
  claim if succeeds {
    is_rectangle(result, symbols.size) and stand_for(result, symbols, rows)
  }

  claim if has_clash(symbols, rows) { fails Refusal.clash(_) }
  claim if fails Refusal.clash(cells) { are_the_clashes(cells, rows, symbols.size) }

  numbered = number_rows(symbols, rows)
  cells = clashing_cells(numbered, symbols.size)
  proof numbering_keeps_clashes(numbered, symbols, rows)
  if not cells.is_empty() { fail :clash(cells) }
  numbered
}

fn number_rows<T: Key + Copy>(symbols: [T], rows: [List<T>]) -> List<List<u32>> fails Refusal {
  claim succeeds == are_full_rows(symbols, rows)
  claim if succeeds { stand_for(result, symbols, rows) }
  claim if fails refusal { is_first_refusal(refusal, symbols, rows) }
  claim never fails Refusal.clash(_)

  numbers = number_symbols(symbols)
  if rows.size > symbols.size { fail :too_many_rows }

  var numbered = List<List<u32>>()
  for row, entries in rows {
    invariant stand_for(numbered, symbols, rows[..row])

    if entries.size != symbols.size { fail :wrong_length(row) }

    var line = List<u32>()
    for column, entry in entries {
      invariant line.size == column
        and every i in 0..column { line[i] < symbols.size and symbols[line[i]] == entries[i] }

      line.push(numbers.get(entry) else fail :unknown_symbol(Cell { row, column }))
    }

    numbered.push(line)
  }

  numbered
}

// Returns the clues as numbers, unless they have a fault for which `Square.of` refuses a square.
fn check_clues<T: Key + Copy>(symbols: [T], clues: [List<T?>]) -> List<List<u32?>> fails Refusal {
  claim succeeds == (can_start_clues(symbols, clues) and clues.size == symbols.size)
  claim if fails refusal { is_first_clue_refusal(refusal, symbols, clues) }
  claim if succeeds {
    definitions.are_clues(result) and clues_stand_for(result, symbols, clues)
  }

  numbered = number_clues(symbols, clues)
  proof numbering_keeps_clue_clashes(symbols, clues, numbered)
  var cells = clashing_cells(numbered, symbols.size)
  cells.retain(cell => numbered[cell.row][cell.column] is not none)
  if not cells.is_empty() { fail :clash(cells) }
  if clues.size < symbols.size { fail :too_few_rows }
  numbered
}

fn number_clues<T: Key + Copy>(symbols: [T], clues: [List<T?>]) -> List<List<u32?>> fails Refusal {
  claim succeeds == are_clue_rows(symbols, clues)
  claim if succeeds {
    clues_stand_for(result, symbols, clues) and symbols.size <= max_order
  }

  claim if fails refusal { is_first_clue_refusal(refusal, symbols, clues) }

  numbers = number_symbols(symbols)
  if clues.size > symbols.size { fail :too_many_rows }

  var numbered = List<List<u32?>>()
  for row, entries in clues {
    invariant clues_stand_for(numbered, symbols, clues[..row])

    if entries.size != symbols.size { fail :wrong_length(row) }

    var line = List<u32?>.filled(entries.size, none)
    for column, entry in entries {
      invariant line.size == entries.size and every i in 0..line.size {
        if i < column { stands_for(line[i], symbols, entries[i]) } else { line[i] is none }
      }

      symbol = entry else continue
      line[column] = numbers.get(symbol) else fail :unknown_symbol(Cell { row, column })
    }

    numbered.push(line)
  }

  numbered
}

// Gives each symbol its position in the list as a number.
fn number_symbols<T: Key + Copy>(symbols: [T]) -> Map<T, u32> {
  claim fails == not are_distinct(symbols)
  claim if fails refusal {
    refusal is :repeated_symbol(repeat) and is_first_repeat(repeat, symbols)
  }

  claim if succeeds { symbols.size <= max_order }
  claim if succeeds {
    every symbol in symbols { result.has(symbol) }
  }

  claim if succeeds {
    every symbol, number in result { symbols.get(number) == symbol }
  }

  var numbers = Map<T, u32>()
  for position, symbol in symbols {
    invariant numbers.size == position
    invariant every known, number in numbers { number < position and symbols[number] == known }
    invariant every earlier in 0..position {
      numbers.get(symbols[earlier]) is some(number) and number == earlier
    }

    if numbers.get(symbol) is some(first) {
      fail Refusal.repeated_symbol(RepeatedSymbol { first, second: position })
    }

    numbers[symbol] = u32(position)
  }

  numbers
}

// The claims above are written in terms of these definitions, which are never compiled.

// Whether these are full rows of the symbols, and there's room for them all in a square.
pub spec fn are_full_rows<T: Exact>(symbols: [T], rows: [List<T>]) -> Bool {
  are_distinct(symbols)
    and rows.size <= symbols.size
    and every row in rows { is_full_row(symbols, row) }
}

pub spec fn is_full_row<T: Exact>(symbols: [T], row: [T]) -> Bool {
  row.size == symbols.size and every entry in row { symbols.has(entry) }
}

pub spec fn can_start_square<T: Exact>(symbols: [T], rows: [List<T>]) -> Bool {
  are_full_rows(symbols, rows) and every row in 0..rows.size {
    every column in 0..symbols.size { not clashes_at(rows, row, column) }
  }
}

pub spec fn has_clash<T: Exact>(symbols: [T], rows: [List<T>]) -> Bool {
  are_full_rows(symbols, rows) and not can_start_square(symbols, rows)
}

// Whether this refusal applies, and none that comes before it in README.md's table does.
pub spec fn is_first_refusal<T: Exact>(refusal: Refusal, symbols: [T], rows: [List<T>]) -> Bool {
  match refusal {
    :repeated_symbol(repeat) => is_first_repeat(repeat, symbols)
    :too_many_rows => are_distinct(symbols) and rows.size > symbols.size
    :wrong_length(row) => are_full_above(symbols, rows, row) and rows[row].size != symbols.size
    :unknown_symbol(cell) => are_full_above(symbols, rows, cell.row)
      and rows[cell.row].size == symbols.size
      and is_first_unknown(symbols, rows[cell.row], cell.column)
    :clash(cells) => has_clash(symbols, rows) and are_the_clashes(cells, rows, symbols.size)
    :too_few_rows => can_start_square(symbols, rows) and rows.size < symbols.size
    :pin_outside(_) | :hidden_outside(_) | :hidden_and_pinned(_) => false
    :hidden_not_easy | :hidden_ambiguous | :hidden_undecided => false
  }
}

// Whether the two positions hold the same symbol, and there's no repeat before the second.
pub spec fn is_first_repeat<T: Exact>(repeat: RepeatedSymbol, symbols: [T]) -> Bool {
  repeat.first < repeat.second < symbols.size
    and symbols[repeat.first] == symbols[repeat.second]
    and are_distinct(symbols[..repeat.second])
}

// Whether all that `are_full_rows` asks is true as far as the start of this row.
pub spec fn are_full_above<T: Exact>(symbols: [T], rows: [List<T>], row: Int) -> Bool {
  are_distinct(symbols)
    and row < rows.size <= symbols.size
    and every above in 0..row { is_full_row(symbols, rows[above]) }
}

pub spec fn is_first_unknown<T: Exact>(symbols: [T], row: [T], column: Int) -> Bool {
  0 <= column < row.size
    and not symbols.has(row[column])
    and every left in 0..column { symbols.has(row[left]) }
}

// Whether each number is the position, among the symbols, of what the rows have in that cell.
spec fn stand_for<T: Exact>(numbered: [List<u32>], symbols: [T], rows: [List<T>]) -> Bool {
  numbered.size == rows.size
    and has_full_rows(numbered, symbols.size)
    and every row in 0..rows.size {
      rows[row].size == symbols.size
        and every column in 0..symbols.size { rows[row][column] == symbols[numbered[row][column]] }
    }
}

// The rest are for clues what the definitions above are for rows.

pub spec fn is_clue_row<T: Exact>(symbols: [T], row: [T?]) -> Bool {
  row.size == symbols.size and every clue in row { is_clue(symbols, clue) }
}

pub spec fn is_clue<T: Exact>(symbols: [T], clue: T?) -> Bool {
  if clue is some(symbol) { symbols.has(symbol) } else { true }
}

pub spec fn are_clue_rows<T: Exact>(symbols: [T], clues: [List<T?>]) -> Bool {
  are_clue_rows_above(symbols, clues, clues.size)
}

pub spec fn are_clue_rows_above<T: Exact>(symbols: [T], clues: [List<T?>], row: Int) -> Bool {
  are_distinct(symbols)
    and row <= clues.size <= symbols.size
    and every above in 0..row { is_clue_row(symbols, clues[above]) }
}

pub spec fn can_start_clues<T: Exact>(symbols: [T], clues: [List<T?>]) -> Bool {
  are_clue_rows(symbols, clues) and every row in 0..clues.size, column in 0..symbols.size {
    not clue_clashes_at(clues, row, column)
  }
}

pub spec fn clue_clashes_at<T: Exact>(clues: [List<T?>], row: Int, column: Int) -> Bool {
  clues[row][column] is not none and clashes_at(clues, row, column)
}

pub spec fn is_first_clue_refusal<T: Exact>(
  refusal: Refusal,
  symbols: [T],
  clues: [List<T?>],
) -> Bool {
  match refusal {
    :repeated_symbol(repeat) => is_first_repeat(repeat, symbols)
    :too_many_rows => are_distinct(symbols) and clues.size > symbols.size
    :wrong_length(row) => are_clue_rows_above(symbols, clues, row)
      and row < clues.size
      and clues[row].size != symbols.size
    :unknown_symbol(cell) => are_clue_rows_above(symbols, clues, cell.row)
      and cell.row < clues.size
      and clues[cell.row].size == symbols.size
      and clues[cell.row].find_where(clue => not is_clue(symbols, clue)) == cell.column
    :clash(cells) => are_clue_rows(symbols, clues)
      and not cells.is_empty()
      and are_the_clue_clashes(cells, clues, symbols.size)
    :too_few_rows => can_start_clues(symbols, clues) and clues.size < symbols.size
    :pin_outside(_) | :hidden_outside(_) | :hidden_and_pinned(_) => false
    :hidden_not_easy | :hidden_ambiguous | :hidden_undecided => false
  }
}

pub spec fn are_the_clue_clashes<T: Exact>(cells: [Cell], clues: [List<T?>], order: Int) -> Bool {
  are_in_reading_order(cells)
    and (every cell in cells { cell.row < clues.size and cell.column < order })
    and every row in 0..clues.size, column in 0..order {
      lists(cells, row, column) == clue_clashes_at(clues, row, column)
    }
}
