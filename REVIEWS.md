# Reviews

## 2027-01-09, at da8c59e
No bug found.

### For the owner to decide
README.md or NOTES.md names each of these gaps. None gave a wrong answer, but each could cost a user. The symbols are the Ints from 0, and the limit is the default.

1. **A refusal can take over a minute** (question 2 in NOTES.md). With every cell of the cyclic square of order 300 hidden, level any took 76 s, and gave `:hidden_undecided`.
2. **`:hidden_undecided` can come where no limit would give a puzzle,** though README.md suggests raising it. With `random.new(43)`, draw a square of order 30. With the same generator, shuffle a list of its 900 cells in reading order, and hide the first 320. Level any gives `:hidden_undecided`, yet rows 4 and 6 and columns 9 and 27 are a hidden 2 by 2 subsquare. This was 1 seed of 60.
3. **`solve` can be undecided where a person can see the verdict.** A blank grid of order 400 has several solutions, but gave `:undecided` after 151 s. A grid of order 17 that's blank but for the cyclic square of order 9 in its top left corner has no solution, since a smaller subsquare can't be over half the order. It gave `:undecided` in 0.1 s.
4. **Nothing limits the time to make a large puzzle.** Level easy took 16 s for a drawn square of order 100, and 107 s at order 150, which is past the end of README.md's table.

### What was tried
The calls came from programs that add the package. Verdicts, puzzles and counts up to order 7 were compared with a separate brute-force model.
- 8,000 calls of `make_puzzle` at orders 0 to 7, mixing levels, pins, hidden cells, cells as far outside as 2^56, and limits from 0 to the largest Int. Each was repeated with its hidden cells reversed and doubled, and at level easy. Refusals left the generator alone.
- 5,000 calls of `solve` at orders 1 to 7, with the symbols in any order, some with clashes, and each again with a low limit.
- Both counts for 369 squares up to order 12, including group tables, and completing every number of their top rows.
- The first draw from consecutive seeds, at orders 2 to 5 (806,400 at order 5). A chi-squared test found no bias.
- Puzzles from group tables and drawn squares at orders 11 to 30, with and without a hidden row. All solved to one solution, and those of orders 11 and 12 were known to be minimal. None took over 2 s to make.
- Odd symbols: empty text, NUL, accents and emoji, optionals with `none` as a symbol, the extreme Ints, Bools, Decimals, lists, tuples and variants.
- Large input: blank grids of each order up to 70, and at order 1,000, drawing, completing the last 2 or 10 rows, and hiding 2, 3 or 10 rows.
- In a copy, making `make_puzzle` ignore its hidden cells. The claims caught that, with Int and with Text.
