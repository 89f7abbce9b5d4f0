import ./plain_puzzles { clues_of }

test "unfinished rows, columns and symbols are each counted as their own kind" {
  needs = Needs.of(clues_of("A...E/B.D.A/CDEAB/DEABC/EABCD"))
  expect needs.count_unfinished_rows() == 2 and needs.count_unfinished_columns() == 3
  expect needs.count_unfinished_symbols() == 4
}
