// Why clues have the same clashes and the same solutions when each symbol is replaced by its
// number.

part of latin

proof fn numbering_keeps_clashes<T: Exact>(
  symbols: [T],
  clues: [List<T?>],
  numbered: [List<u32?>],
) {
  require are_distinct(symbols), clues_stand_for(numbered, symbols, clues)
  claim every row in 0..clues.size, column in 0..symbols.size {
    clashes_at(numbered, row, column) == clashes_at(clues, row, column)
  }
}

proof fn numbering_keeps_solutions<T: Key + Copy>(
  symbols: [T],
  clues: [List<T?>],
  numbered: [List<u32?>],
) {
  require are_distinct(symbols), clues.size == symbols.size <= max_order
  require clues_stand_for(numbered, symbols, clues)
  claim clue_numbers(symbols, clues) == numbered
  claim every rows: List<List<T>> {
    if is_solution(symbols, rows, clues) {
      definitions.is_solution(row_numbers(symbols, rows), numbered)
        and stand_for(row_numbers(symbols, rows), symbols, rows)
    }
  } by {
    numbering_keeps_it_latin(symbols, rows)
  }
}

proof fn numbering_keeps_it_latin<T: Exact>(symbols: [T], rows: [List<T>]) {
  spec order = symbols.size

  require are_distinct(symbols), order <= max_order, is_latin_square(symbols, rows)

  claim is_latin(row_numbers(symbols, rows))
    and stand_for(row_numbers(symbols, rows), symbols, rows)

  prove every row in 0..order { are_distinct(rows[row]) and is_full_row(symbols, rows[row]) } by {
    pigeonhole(symbols, symbol => symbol, rows[row])
  }

  prove every column in 0..order { are_distinct(rows.map(row => row[column])) } by {
    pigeonhole(symbols, symbol => symbol, rows.map(row => row[column]))
  }
}
