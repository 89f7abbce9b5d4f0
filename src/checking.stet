// Checks the symbols, rows and clues that a caller supplies, and replaces symbols by numbers.
//
// Full rows are just clues that have no blank, so both are checked by the same code, and refusals
// are defined only for clues.

part of latin

// Returns the rows as numbers, if they can be the top rows of a Latin square.
fn check_rows<T: Key + Copy>(symbols: [T], rows: [List<T>]) -> List<List<u32>> fails Refusal {
  claim succeeds == can_start_square(symbols, rows)
  claim if fails refusal { is_first_refusal(refusal, symbols, rows) }
  claim if succeeds {
    is_rectangle(result, symbols.size) and stand_for(result, symbols, rows)
  }

  claim if has_clash(symbols, rows) { fails Refusal.clash(_) }
  claim if fails Refusal.clash(cells) { are_the_clashes(cells, as_clues(rows), symbols.size) }

  numbered = number_entries(symbols, rows, symbol => some(symbol))
  check_clashes(symbols, numbered, proof_only(as_clues(rows)))
  numbered.map(row => row.map(number => number else never))
}

// Returns the clues as numbers, if they're a whole grid with no fault.
fn check_clues<T: Key + Copy>(symbols: [T], clues: [List<T?>]) -> List<List<u32?>> fails Refusal {
  claim succeeds == (can_start_clues(symbols, clues) and clues.size == symbols.size)
  claim if fails refusal { is_first_clue_refusal(refusal, symbols, clues) }
  claim if succeeds {
    definitions.are_clues(result) and clues_stand_for(result, symbols, clues)
  }

  numbered = number_entries(symbols, clues, clue => clue)
  check_clashes(symbols, numbered, proof_only(clues))
  if clues.size < symbols.size { fail :too_few_rows }
  numbered
}

// Numbers rows or clues, unless they have a fault that comes before a clash. `clue_in` lends an
// entry's symbol, or gives none for a blank, so that full rows needn't be copied as clues.
//
// The claims are on its callers. A clause here that called `clue_in` would keep other programs from
// proving that the package doesn't panic, as test/add.sh would show.
inline fn number_entries<T: Key + Copy, Entry: Key + Copy>(
  symbols: [T],
  rows: [List<Entry>],
  clue_in: pure fn(Entry) -> read T?,
) -> List<List<u32?>> fails Refusal {
  numbers = number_symbols(symbols)
  if rows.size > symbols.size { fail :too_many_rows }

  var numbered = List<List<u32?>>()
  for row, entries in rows {
    invariant numbered.size == row and every above in 0..row {
      numbered[above].size == symbols.size
        and rows[above].size == symbols.size
        and every column in 0..symbols.size {
          stands_for(numbered[above][column], symbols, clue_in(rows[above][column]))
        }
    }

    if entries.size != symbols.size { fail :wrong_length(row) }

    var line = List<u32?>.filled(entries.size, none)
    for column, entry in entries {
      invariant line.size == entries.size and every i in 0..line.size {
        if i < column { stands_for(line[i], symbols, clue_in(entries[i])) } else { line[i] is none }
      }

      symbol = clue_in(entry) else continue
      line[column] = numbers.get(symbol) else fail :unknown_symbol(Cell { row, column })
    }

    numbered.push(line)
  }

  numbered
}

fn check_clashes<T: Key + Copy>(
  symbols: [T],
  numbered: [List<u32?>],
  clues: ProofOnly<List<List<T?>>>,
) fails Refusal {
  proved require are_clue_rows(symbols, clues) and clues_stand_for(numbered, symbols, clues)
  claim succeeds == can_start_clues(symbols, clues)
  claim if fails refusal {
    refusal is :clash(_) and is_first_clue_refusal(refusal, symbols, clues)
  }

  proof numbering_keeps_clashes(symbols, clues, numbered)
  clashing = clashing_cells(numbered, symbols.size)
  if not clashing.is_empty() { fail :clash(clashing) }
}

// Gives each symbol its position in the list as a number.
fn number_symbols<T: Key + Copy>(symbols: [T]) -> Map<T, u32> {
  claim fails == not are_distinct(symbols)
  claim if fails refusal {
    refusal is :repeated_symbol(repeat) and is_first_repeat(repeat, symbols)
  }

  claim if succeeds { symbols.size <= max_order }
  claim if succeeds {
    every symbol in symbols { result.has(symbol) }
  }

  claim if succeeds {
    every symbol, number in result { symbols.get(number) == symbol }
  }

  var numbers = Map<T, u32>()
  for position, symbol in symbols {
    invariant numbers.size == position
    invariant every known, number in numbers { number < position and symbols[number] == known }
    invariant every earlier in 0..position {
      numbers.get(symbols[earlier]) is some(number) and number == earlier
    }

    if numbers.get(symbol) is some(first) {
      fail Refusal.repeated_symbol(RepeatedSymbol { first, second: position })
    }

    numbers[symbol] = u32(position)
  }

  numbers
}

// The claims above are written in terms of these definitions, which are never compiled.

// Whether this refusal applies, and none that comes before it in README.md's table does.
pub spec fn is_first_clue_refusal<T: Exact>(
  refusal: Refusal,
  symbols: [T],
  clues: [List<T?>],
) -> Bool {
  match refusal {
    :repeated_symbol(repeat) => is_first_repeat(repeat, symbols)
    :too_many_rows => are_distinct(symbols) and clues.size > symbols.size
    :wrong_length(row) => are_clue_rows_above(symbols, clues, row)
      and row < clues.size
      and clues[row].size != symbols.size
    :unknown_symbol(cell) => are_clue_rows_above(symbols, clues, cell.row)
      and cell.row < clues.size
      and clues[cell.row].size == symbols.size
      and first_unknown(symbols, clues[cell.row]) == cell.column
    :clash(cells) => are_clue_rows(symbols, clues)
      and not cells.is_empty()
      and are_the_clue_clashes(cells, clues, symbols.size)
    :too_few_rows => can_start_clues(symbols, clues) and clues.size < symbols.size
    :pin_outside(_) | :hidden_outside(_) | :hidden_and_pinned(_) => false
    :hidden_not_easy | :hidden_ambiguous | :hidden_undecided => false
  }
}

// Whether the two positions hold the same symbol, and there's no repeat before the second.
pub spec fn is_first_repeat<T: Exact>(repeat: RepeatedSymbol, symbols: [T]) -> Bool {
  repeat.first < repeat.second < symbols.size
    and symbols[repeat.first] == symbols[repeat.second]
    and are_distinct(symbols[..repeat.second])
}

spec fn first_unknown<T: Exact>(symbols: [T], row: [T?]) -> Int? {
  row.find_where(clue => not is_clue(symbols, clue))
}

// Whether nothing is wrong with the clues, except that there may be too few rows.
pub spec fn can_start_clues<T: Exact>(symbols: [T], clues: [List<T?>]) -> Bool {
  are_clue_rows(symbols, clues) and every row in 0..clues.size, column in 0..symbols.size {
    not clue_clashes_at(clues, row, column)
  }
}

pub spec fn are_clue_rows<T: Exact>(symbols: [T], clues: [List<T?>]) -> Bool {
  are_clue_rows_above(symbols, clues, clues.size)
}

// Whether the symbols are distinct, there's room for all the rows in a square, and each row above
// this one is a row of symbols and blanks.
pub spec fn are_clue_rows_above<T: Exact>(symbols: [T], clues: [List<T?>], row: Int) -> Bool {
  are_distinct(symbols)
    and row <= clues.size <= symbols.size
    and every above in 0..row { is_clue_row(symbols, clues[above]) }
}

pub spec fn is_clue_row<T: Exact>(symbols: [T], row: [T?]) -> Bool {
  row.size == symbols.size and every clue in row { is_clue(symbols, clue) }
}

pub spec fn is_clue<T: Exact>(symbols: [T], clue: T?) -> Bool {
  if clue is some(symbol) { symbols.has(symbol) } else { true }
}

// These two let other programs use src/clashes.stet's definitions.
pub spec fn clue_clashes_at<T: Exact>(clues: [List<T?>], row: Int, column: Int) -> Bool {
  clashes_at(clues, row, column)
}

pub spec fn are_the_clue_clashes<T: Exact>(cells: [Cell], clues: [List<T?>], order: Int) -> Bool {
  are_the_clashes(cells, clues, order)
}

// Whether each number is the position, among the symbols, of what the clues have in that cell.
spec fn clues_stand_for<T: Exact>(numbered: [List<u32?>], symbols: [T], clues: [List<T?>]) -> Bool {
  numbered.size == clues.size and every row in 0..clues.size {
    numbered[row].size == symbols.size
      and clues[row].size == symbols.size
      and every column in 0..symbols.size {
        stands_for(numbered[row][column], symbols, clues[row][column])
      }
  }
}

spec fn stands_for<T: Exact>(number: u32?, symbols: [T], clue: T?) -> Bool {
  if number is some(n) {
    n < symbols.size and clue is some(symbol) and symbol == symbols[n]
  } else {
    clue is none
  }
}

// The rest say the same of full rows, by reading them as clues. Other programs can use the public
// ones in their own claims, so those stay even if nothing here does.

spec fn as_clues<T: Exact>(rows: [List<T>]) -> [List<T?>] { rows.map(row => as_clue_row(row)) }

spec fn as_clue_row<T: Exact>(row: [T]) -> [T?] { row.map(symbol => some(symbol)) }

pub spec fn is_first_refusal<T: Exact>(refusal: Refusal, symbols: [T], rows: [List<T>]) -> Bool {
  is_first_clue_refusal(refusal, symbols, as_clues(rows))
}

pub spec fn can_start_square<T: Exact>(symbols: [T], rows: [List<T>]) -> Bool {
  can_start_clues(symbols, as_clues(rows))
}

pub spec fn has_clash<T: Exact>(symbols: [T], rows: [List<T>]) -> Bool {
  are_full_rows(symbols, rows) and not can_start_square(symbols, rows)
}

pub spec fn are_full_rows<T: Exact>(symbols: [T], rows: [List<T>]) -> Bool {
  are_clue_rows(symbols, as_clues(rows))
}

pub spec fn are_full_above<T: Exact>(symbols: [T], rows: [List<T>], row: Int) -> Bool {
  row < rows.size and are_clue_rows_above(symbols, as_clues(rows), row)
}

pub spec fn is_full_row<T: Exact>(symbols: [T], row: [T]) -> Bool {
  is_clue_row(symbols, as_clue_row(row))
}

pub spec fn is_first_unknown<T: Exact>(symbols: [T], row: [T], column: Int) -> Bool {
  first_unknown(symbols, as_clue_row(row)) == column
}

spec fn stand_for<T: Exact>(numbered: [List<u32>], symbols: [T], rows: [List<T>]) -> Bool {
  clues_stand_for(as_clues(numbered), symbols, as_clues(rows))
}
