# Reviews

## 2027-01-09, second review, at 0b3dcb0
One bug found. The symbols are the Ints from 0, and the limit is the default. Times are from `stet build`, with up to four runs sharing four cores.

### Bug: three blank columns take minutes, where three blank rows take seconds
**Input.** With `random.new(0)`, draw a square of order 1,000. Blank its columns 0, 1 and 2, and `solve` those clues. Or hide those columns in `make_puzzle`, at level any.

**Right answer.** `:several` from `solve`, and `:hidden_ambiguous` from `make_puzzle`, since two of the blank columns can be swapped. Seconds would do: the transposed square with its rows 0, 1 and 2 blank is the same problem, and gets those answers in 2 s.

**What it did.** Each call ran for 21 minutes, and gave up.

| Order and seeds | Call | Transposed, with three blank rows | Three blank columns |
|-|-|-|-|
| 1,000, seed 0 | `solve` | `:several` in 1.8 s | `:undecided` after 1,268 s |
| 1,000, seed 0 | `make_puzzle` | `:hidden_ambiguous` in 2 s | `:hidden_undecided` after 1,276 s |
| 1,000, seeds 1 to 9 | `make_puzzle` | `:hidden_ambiguous`, each in under 3 s | Seed 6 gave that in 99 s. I stopped the other eight after 2 minutes |
| 500, seeds 0 to 19 | `solve` | `:several`, each in under 0.4 s | `:several` in 1 s to 163 s, with a median of 14 s |

For a quicker case, use order 500 and seed 0, which takes 29 s against 0.3 s. Up to order 200, no call took over 0.1 s. Blanking every cell of three symbols is also slower than rows at order 300, and I didn't try it above that.

README.md allows a call to give up at its limit, so the bug is the time. Question 2 in NOTES.md expects a long wait only with many hidden cells, and these are 0.3% of the square.

### For the owner to decide
**`solve` can be undecided on clues that always have several solutions,** at far lower orders than the blank grid in the review below.
- A grid of order 45 whose only clue is the symbol 40 at (0, 0) gives `:undecided`, after 1 s. A limit of 1,000,000 gives `:several`. With one random clue, it was 1 grid of 100 at order 40 and at order 50, and none up to order 35.
- So do the top 21 rows of the cyclic square of order 50, with the rest blank, though full rows can always be completed.

### What was tried
The calls came from a program that adds the package.
- README.md's first example, run and released as it's written.
- Every call that takes symbols or a square, with 15 lists of symbols, including borrowed text, bytes, i128, a ranged Int, records, Durations and Frozen values. All gave the same counts and numbers of blanks, and each program was proved under `must not panic` and `must terminate`.
- Uniformity past order 5, with no bias found: 2.8 million draws of order 6 against all 9,408 reduced squares, with 0 and with 1 extra step; repeats among 2 million draws of order 7; and the parities of rows and columns and the counts of subsquares, at five orders from 16 to 64. `complete` also reached all 9,408.
- Clues that are whole rows, columns or symbols, a corner or a triangle, at orders 10 to 50. Triangles and blank lines at orders 128 to 512, and there also puzzles with nearly every cell pinned.
- Puzzles of orders 6 to 20 with one cell filled in or one clue changed, as a player might. None was undecided, a right entry always left one solution, and a wrong entry in a blank left none.
- 225 puzzles at level any, at orders 16 to 27, where the limit starts to run out. `solve` found one solution for each, within the default limit.

## 2027-01-09, at da8c59e
No bug found.

### For the owner to decide
README.md or NOTES.md names each of these gaps. None gave a wrong answer, but each could cost a user. The symbols are the Ints from 0, and the limit is the default.

1. **A refusal can take over a minute** (question 2 in NOTES.md). With every cell of the cyclic square of order 300 hidden, level any took 76 s, and gave `:hidden_undecided`.
2. **`:hidden_undecided` can come where no limit would give a puzzle,** though README.md suggests raising it. With `random.new(43)`, draw a square of order 30. With the same generator, shuffle a list of its 900 cells in reading order, and hide the first 320. Level any gives `:hidden_undecided`, yet rows 4 and 6 and columns 9 and 27 are a hidden 2 by 2 subsquare. This was 1 seed of 60.
3. **`solve` can be undecided where a person can see the verdict.** A blank grid of order 400 has several solutions, but gave `:undecided` after 151 s. A grid of order 17 that's blank but for the cyclic square of order 9 in its top left corner has no solution, since a smaller subsquare can't be over half the order. It gave `:undecided` in 0.1 s.
4. **Nothing limits the time to make a large puzzle.** Level easy took 16 s for a drawn square of order 100, and 107 s at order 150, which is past the end of README.md's table.

### What was tried
The calls came from programs that add the package. Verdicts, puzzles and counts up to order 7 were compared with a separate brute-force model.
- 8,000 calls of `make_puzzle` at orders 0 to 7, mixing levels, pins, hidden cells, cells as far outside as 2^56, and limits from 0 to the largest Int. Each was repeated with its hidden cells reversed and doubled, and at level easy. Refusals left the generator alone.
- 5,000 calls of `solve` at orders 1 to 7, with the symbols in any order, some with clashes, and each again with a low limit.
- Both counts for 369 squares up to order 12, including group tables, and completing every number of their top rows.
- The first draw from consecutive seeds, at orders 2 to 5 (806,400 at order 5). A chi-squared test found no bias.
- Puzzles from group tables and drawn squares at orders 11 to 30, with and without a hidden row. All solved to one solution, and those of orders 11 and 12 were known to be minimal. None took over 2 s to make.
- Odd symbols: empty text, NUL, accents and emoji, optionals with `none` as a symbol, the extreme Ints, Bools, Decimals, lists, tuples and variants.
- Large input: blank grids of each order up to 70, and at order 1,000, drawing, completing the last 2 or 10 rows, and hiding 2, 3 or 10 rows.
- In a copy, making `make_puzzle` ignore its hidden cells. The claims caught that, with Int and with Text.
