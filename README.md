# latin
This Stet package draws random Latin squares, which are grids in which each symbol appears once in every row and every column. You can use one to plan a fair experiment, or to make a puzzle.

Shuffling the rows, columns and symbols of one square reaches only a small family of squares. This package takes a random walk among all of them, by Jacobson-Matthews moves. It also completes rows that you supply, makes and solves puzzles, and counts small subsquares so that you can judge the mixing.

## Drawing a square
Add the package to your project with `stet add PATH_TO_THIS_FOLDER local/latin`. Each example on this page is a whole program, followed by all that it prints. Put it in src/main.stet, and run it with `stet run`.

```stet
import local/latin
import random

fn main() {
  var rng = random.new(2027)
  symbols = "ABCD".char_list()

  sample = latin.draw(symbols, edit rng)
  Console.print(sample.distribution.label)
  for row in sample.square.rows() { Console.print("{row}") }
}
```
```text
approximately uniform
['A', 'D', 'C', 'B']
['B', 'C', 'A', 'D']
['D', 'A', 'B', 'C']
['C', 'B', 'D', 'A']
```

The label says that every square was about as likely as any other. Random numbers come only from the generator that you pass, so the same seed gives the same square or puzzle, in later versions too.

A symbol can be anything that you can copy and use as a Map's key, such as an integer, a Decimal, a Char or a Text, but not a float. The number of symbols is the square's *order*. Rows and columns are counted from 0.

## Keeping rows of your own
`complete` keeps your rows on top, and fills in the rest at random. If two cells in a row or a column hold the same symbol, they *clash*, and the call fails with a `Refusal` that names them.

```stet
import local/latin
import random

fn main() {
  var rng = random.new(2027)
  symbols = "ABCD".char_list()

  sample = latin.complete(symbols, ["BADC".char_list()], edit rng)
  Console.print(sample.distribution.label)
  for row in sample.square.rows() { Console.print("{row}") }

  _ = latin.complete(symbols, ["BADB".char_list()], edit rng) catch refusal {
    Console.print("{refusal}")
  }
}
```
```text
not uniform
['B', 'A', 'D', 'C']
['D', 'B', 'C', 'A']
['C', 'D', 'A', 'B']
['A', 'C', 'B', 'D']
these cells clash: row 0, column 0; row 0, column 3
```

`complete` can give any completion, but it favors some, so use `draw` when fairness matters. demo/main.stet uses both to plan a tea tasting.

## Making and solving a puzzle
`make_puzzle` blanks cells of your square, in a random order, so that the square is still the only way to fill them. Any cells that you *pin* are always shown.

```stet
import local/latin
import random

fn main() {
  var rng = random.new(2027)
  symbols = "ABCDE".char_list()
  square = latin.draw(symbols, edit rng).square

  puzzle = latin.make_puzzle(square, edit rng, :easy, pins: [latin.Cell { row: 0, column: 0 }])
  for row in puzzle.clues { Console.print(row.map(clue => "{clue else '.'}").join(" ")) }

  match latin.solve(symbols, puzzle.clues) {
    :one(only) => Console.print("One solution, which starts {only.square.rows()[0]}")
    :several(_, _) => Console.print("Several solutions")
    :no_solution => Console.print("No solution")
    :undecided => Console.print("It needs more guesses")
  }
}
```
```text
D . B . .
. . . D .
C E . . .
. . . . E
. . . . A
One solution, which starts ['D', 'A', 'B', 'E', 'C']
```

The rest of this page uses these words.
- *Clues* are a whole grid, with `none` for each blank. A *solution* is a Latin square that keeps them all.
- A symbol *fits* a blank if it's in neither that row nor that column.
- A blank is *forced* if only one symbol fits it, or if some symbol fits it and no other blank in its row, or no other in its column.
- Clues are *easy* if filling forced blanks, over and over, finishes the square.
- A *guess* is one symbol tried in a blank that isn't forced. `max_guesses` limits the guesses of a whole call, and can be any Int from 0 up.

A Puzzle has `clues`, which `solve` accepts as they are, and also `solution`, `is_easy` and `is_known_minimal`. You choose one of two levels.
- At level `:easy`, the clues are easy, and making them takes no guesses. They're always *minimal*, which here means that blanking any clue that isn't pinned would make them not easy.
- At level `:any`, the clues need not be easy, and minimal means that blanking any clue that isn't pinned would allow a second solution. If the guesses run out before a clue is settled, that clue stays, and `is_known_minimal` is false.

Level any starts from level easy's clues, if there are any, and blanks more. So small puzzles often stay easy: 82% did at order 9, and 41% at order 12.

`solve` gives one of four verdicts. Easy clues need no guesses, and raising the limit never changes a verdict that was decided.

| Verdict | What it means |
|-|-|
| `:no_solution` | The clues don't clash, but they can't be finished. |
| `:one(only)` | `only.square` is the one solution, and `only.is_easy` says whether the clues are easy. |
| `:several(first, second)` | These are two different solutions, and there may be more. |
| `:undecided` | It would take more than `max_guesses` guesses to say. |

If every row is full or wholly blank, and two or more are blank, the verdict is `:several` whatever the limit is. The same goes for columns, and for symbols that are each shown in all their cells or in none.

Neither the puzzles nor the solutions are chosen uniformly, and they have no label.

### Hiding a word
Cells that you *hide* are always blank in the clues, though `puzzle.solution` still shows them. To have the solver uncover a word, supply it as the top row, and hide that row.

```stet
import local/latin
import random

fn main() {
  var rng = random.new(2027)
  word = "PLANETS".char_list()
  square = latin.complete(word, [word], edit rng).square

  top_row = List.filled_by(word.size, column => latin.Cell { row: 0, column })
  puzzle = latin.make_puzzle(square, edit rng, :easy, hidden: top_row)
  for row in puzzle.clues { Console.print(row.map(clue => "{clue else '.'}").join(" ")) }
}
```
```text
. . . . . . .
. . P . S . .
. P . T . N E
. A . . T . .
A S . E . . .
. T E . . P .
S . L . . E .
```

Repeats and the order of your hidden cells make no difference to the puzzle. One row or one column can always be hidden, but some cells can't all be.

Hidden cells have a *plain swap* if they include two whole rows, two whole columns, every cell of two symbols, or a 2 by 2 subsquare, which is four cells in two rows and two columns that hold just two symbols. A solver could swap those, so level any refuses them whatever the limit is.

Otherwise `make_puzzle` first solves your square with just the hidden cells blank, and refuses if that doesn't suit the level. Another seed won't help, so hide fewer cells or use another square.

## The calls
| Call | What it gives |
|-|-|
| `draw(symbols, edit rng, extra_steps: 0)` | A Sample from the walk, labeled `:approximately_uniform` |
| `complete(symbols, rows, edit rng)` | A Sample with your rows on top and the rest from random matching, labeled `:not_uniform` |
| `Square.of(symbols, rows)` | A Square that you already have, once it's been checked |
| `solve(symbols, clues, max_guesses: 100_000)` | A Verdict on your clues |
| `make_puzzle(square, edit rng, level, pins: [], max_guesses: 100_000, hidden: [])` | A Puzzle whose only solution is your square |
| `sample.square`, `sample.distribution` | The Square, and its label |
| `square.rows()`, `at(row, column)`, `order()`, `symbols` | The square's contents |
| `square.count_2x2_subsquares()`, `count_3x3_subsquares()` | How many sets of 2 rows and 2 columns hold just 2 symbols, or the same for 3 |

## Refusals
Bad input fails with one `Refusal`, which is the first in this table that applies. A call that's refused uses no random numbers.

| Refusal | Why |
|-|-|
| `:repeated_symbol(positions)` | The list of symbols has one twice. |
| `:too_many_rows` | There are more rows than symbols. |
| `:wrong_length(row)`, `:unknown_symbol(cell)` | This is the first row that doesn't have a cell for each symbol, or that holds something else. Clues may hold blanks. |
| `:clash(cells)` | Each of these cells matches another in its row or column. Blanks never clash. |
| `:too_few_rows` | `Square.of` or `solve` was given fewer rows than symbols. |
| `:pin_outside(cell)` | This is the first pinned cell that isn't in the square. |
| `:hidden_outside(cell)` | This is the first hidden cell that isn't in the square. |
| `:hidden_and_pinned(cell)` | This is the first hidden cell that's also pinned. |
| `:hidden_not_easy` | At level easy, the clues aren't easy even with every cell shown but the hidden ones. Level any may work. |
| `:hidden_ambiguous` | At level any, those clues have a second solution, which a plain swap or a search has found. |
| `:hidden_undecided` | At level any, there's no plain swap, and that search needs more than `max_guesses` guesses. A higher limit may work. |

A call panics if you go outside one of these ranges.
- `at` needs a cell inside the square.
- `extra_steps`, and a Cell's row and column, have to be from 0 to 2^56, and `max_guesses` can't be negative.
- The counts of subsquares need an order of at most `max_counted_order` (2,097,151), and `standard_steps` needs one from 0 to 2^48.

## Judging the mixing
The longer the walk, the closer every square comes to being equally likely, but nobody has proved how long is enough. `draw` takes `standard_steps(order)` steps from square to square, which is over five times what it took to lose all measured trace of the starting square, at orders from 31 to 1,024. To walk further, pass `extra_steps`.

Shuffling never changes a count of subsquares, so the counts show whether the walk has left the family that it began in. A large uniform square has about `order * (order - 1) / 4` of size 2, give or take `order / 2`, and usually none of size 3. A typical count is evidence of mixing, and not proof.

These odds are for ideal random numbers. `random.new` has 2^64 seeds, and from order 8 up there are more squares than that, so a new generator's first call can give only some of them. Don't use the squares for secrets, since the generator can be predicted.

## Speed and limits
All of these times are from one machine, with the default limit. They're medians for drawn squares, or single runs from order 75 up for puzzles, and from order 1,000 up for squares.

| Order | `draw` | `complete` | Both counts |
|-:|-:|-:|-:|
| 10 | 0.02 ms | 0.003 ms | 0.002 ms |
| 100 | 4 ms | 0.4 ms | 0.8 ms |
| 1,000 | 1.5 s | 0.12 s | 0.8 s |
| 2,000 | 47 s | 1.1 s | 8 s |

| Order | Make, `:easy` | Make, `:any` | Known to be minimal at `:any` | Solve that puzzle |
|-:|-:|-:|-:|-:|
| 9 | 0.3 ms | 0.9 ms | 1,000 of 1,000 | 0.01 ms |
| 12 | 1 ms | 4 ms | 5,000 of 5,000 | 0.04 ms |
| 20 | 8 ms | 0.14 s | 50 of 50 | 1 ms |
| 30 | 48 ms | 1.7 s | 0 of 10 | 0.3 ms |
| 50 | 0.5 s | 5 s | 0 of 3 | 1 ms |
| 75 | 4 s | 13 s | 0 of 1 | 4 ms |
| 100 | 17 s | 31 s | 0 of 1 | 8 ms |
| 150 | 2 minutes | 2.5 minutes | 0 of 1 | 25 ms |

**`max_guesses` doesn't bound the time to make a puzzle.** Level easy makes no guesses, and level any does the same work before it makes any. That time grows about as the fifth power of the order, so twice the order takes about 30 times as long. Making is practical up to about order 100.

**Clues can be `:undecided` even when a person can see the verdict.** With the integers from 0 as symbols and the default limit, these two are:
- A grid of order 45 with only the symbol 40 at (0, 0), which has several solutions.
- A grid of order 17 with only the cyclic square of order 9 in its top left corner, which has none. In a cyclic square, each row is the one above it, moved one place to the left.

**Using up the limit on a large grid takes minutes,** since each guess takes time in proportion to the number of cells. At order 30 it takes under 2 s, and scattered clues are hardest there when about three fifths of the cells are given. Wholly blank lines among full ones take about as long as `complete`. Other blanks that lie in a few columns, or in the cells of a few symbols, are solved about as quickly as blanks in a few rows. But even those can use up the limit, if some clues are left among them.

**Checking hidden cells can take as long as solving,** and its guesses count against `max_guesses`. If the hidden cells lie in a few columns or symbols, level any first looks for a second solution with up to `max_guesses` guesses that don't count, so the check can take twice as long. A plain swap is refused in under a second at order 1,000.

## What's proved
The compiler proves these for all input, whatever the random numbers are.

**Squares**
- Every square has each of your symbols exactly once in every row and column. The walk passes through flawed grids, but they never escape.
- Rows that can be completed come back completed. `complete` and `Square.of` keep your rows unchanged.
- `draw` takes exactly `standard_steps(order) + extra_steps` steps on one walk, and then shuffles the square that it has reached. From order 2 up, each step makes at least one move.
- `draw` labels its result as approximately uniform, and `complete` never does.
- Both counts of subsquares are what you'd get by trying every set of rows and columns.

**Solving**
- When `solve` gives `:no_solution`, `:one` or `:several`, it's right, and every square that it gives keeps all your clues.
- Easy clues are solved whatever the limit is. Clues are called easy exactly when they are.
- If clues don't clash, and their rows are each full or wholly blank, with two or more blank, they get `:several` whatever the limit is. The same goes for columns.

**Making puzzles**
- A puzzle's clues have exactly one solution, which is your square, and `solve` never refuses them.
- Pinned cells stay, and hidden cells are blank.
- A puzzle that's called easy or minimal is so. At level easy, it's always called both.
- At level any, hidden cells with a plain swap are refused as `:hidden_ambiguous` whatever the limit is, unless an earlier refusal applies.
- After `:hidden_not_easy`, no easy puzzle for your square leaves those cells blank. After `:hidden_ambiguous`, no puzzle for it does.

**Every call**
- Input is refused exactly when the table of refusals says so, with the first refusal that applies. The exception is `:hidden_undecided`. It's proved to come only at level any, and only if the hidden cells have no plain swap and no easy puzzle leaves them blank.
- A clash lists every clashing cell and no other, once each, row by row and from left to right.
- A refused call leaves your generator as it was.
- Every call ends, and none panics if you keep to the ranges above. So a program that says `must not panic` and `must terminate` can use the package.

These proofs use Int as the type of symbol. With Char and Text, test/add.sh proves only that:
- Calls end and don't panic.
- `draw` and `complete` give Latin squares for all the input that they should, and `complete` keeps your rows or gives the right refusal.
- `solve` is right about a refusal or a single solution.
- A puzzle's only solution is your square, and its hidden cells are blank.

## What's only tested
The proofs say nothing about odds, about how many guesses are needed, or about time and memory.

**Odds**
- Draws are close to uniform. They're compared with all the squares of orders 2 to 4, and with the exact spread of subsquare counts at orders 5 and 6. Moves are compared with the paper's definition, and the shuffle only reorders rows, columns and symbols.
- Every completion can come up, at orders up to 5, and so can all 27 minimal puzzles of a square of order 3.
- A seed repeats its square or puzzle, whatever the order of the pins and hidden cells, or their repeats. Some seeds' results are recorded, so that a change would be noticed.

**Guesses**
- Guesses are counted rightly, and raising the limit changes no decided verdict.
- A call gives up only when the limit runs out, whether with `:undecided`, `:hidden_undecided` or a false `is_known_minimal`. A plain solver checks the verdicts on all the clues of orders 0 to 3, the refusals for every set of hidden cells in a square of order 3, and random cases of both up to order 7.
- Two or more wholly blank symbols, with no other blanks, get `:several` with no guesses.
- Blanks in a few columns or symbols take the guesses that they would in rows, and hiding them is refused with no more guesses than solving needs.

**Time**
- A refusal's time follows the size of your input. Each kind that's about symbols, rows or clues is tried with 500,000 symbols, and `:hidden_and_pinned` with 500,000 pins and as many hidden cells. The table's last three can take longer, since they come from solving.
- Plain swaps, and blanks in three columns or symbols, are timed up to order 1,000.

**The rest**
- The proofs call clues easy if, whichever of the solution's cells you add to them, either some blank is forced or no blank is left. The tests check that this is the same as filling forced blanks over and over.
- A whole row or column can be hidden.
- The messages of refusals are right, and the examples on this page print what's shown.

A random search could in theory go on forever. So a step of the walk finishes without random numbers after `1000 * order` moves, and so does a search in the matching after `100 * order^2` picks. The proofs cover those endings. That they're too rare to affect the odds is only measured: in hundreds of millions of searches, none used a thirtieth of its limit.
