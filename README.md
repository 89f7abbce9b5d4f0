# latin
Random Latin squares for Stet programs: grids in which each symbol appears once in every row and every column.

Shuffling the rows, columns and symbols of one square reaches only a small family of them. This package walks among all of them by Jacobson-Matthews moves. It also completes rows that you supply, counts small subsquares so that you can judge the mixing, and makes and solves puzzles.

Add it with `stet add PATH_TO_THIS_FOLDER local/latin`, and then:

```stet
import random
import local/latin

fn main() {
  var rng = random.new(2027)  // The same seed gives the same squares.
  symbols = "ABCD".char_list()

  sample = latin.draw(symbols, edit rng)
  Console.print(sample.distribution.label)  // approximately uniform
  for row in sample.square.rows() { Console.print("{row}") }

  completed = latin.complete(symbols, ["BADC".char_list()], edit rng)
  Console.print("{completed.square.at(0, 0)}")  // B

  _ = latin.complete(symbols, ["BADB".char_list()], edit rng) catch refusal {
    Console.print("{refusal}")  // these cells clash: row 0, column 0; row 0, column 3
  }
}
```

demo/main.stet is a longer example, which `stet run demo/main.stet` builds and runs.

| Call | What it gives |
|-|-|
| `draw(symbols, edit rng, extra_steps: 0)` | A Sample from the walk, labeled `:approximately_uniform` |
| `complete(symbols, rows, edit rng)` | A Sample with your rows on top and the rest from random matching, labeled `:not_uniform` |
| `Square.of(symbols, rows)` | A Square that you already have, once it's been checked |
| `solve(symbols, clues, max_guesses: 100_000)` | A Verdict on a grid of symbols and blanks |
| `make_puzzle(square, edit rng, level, pins: [], max_guesses: 100_000, hidden: [])` | A Puzzle whose only solution is your square |
| `sample.square`, `sample.distribution` | The Square, and its label |
| `square.rows()`, `at(row, column)`, `order()`, `symbols` | Its contents. The order is the number of symbols |
| `square.count_2x2_subsquares()`, `count_3x3_subsquares()` | How many sets of k rows and k columns hold just k symbols |

Random numbers come only from the `random.Rng` that you pass. A symbol can be anything that you can copy and use as a Map's key, such as an integer, a Decimal, a Char or a Text, but not a float. Rows and columns are counted from 0. Bad input fails with a `Refusal`, which is the first of these that applies:

| Refusal | Why |
|-|-|
| `:repeated_symbol(positions)` | The list of symbols has one twice |
| `:too_many_rows` | There are more rows than symbols |
| `:wrong_length(row)`, `:unknown_symbol(cell)` | This is the first row that doesn't have a cell for each symbol, or that holds something else. Clues may hold blanks |
| `:clash(cells)` | Each of these cells matches another in its row or column. Blanks never clash |
| `:too_few_rows` | `Square.of` or `solve` was given fewer rows than symbols |
| `:pin_outside(cell)` | This is the first of `make_puzzle`'s pins that isn't in the square |
| `:hidden_outside(cell)` | This is the first of its hidden cells that isn't in the square |
| `:hidden_and_pinned(cell)` | This is the first of its hidden cells that's also pinned |
| `:hidden_not_easy` | At level easy, the clues aren't easy even with every cell shown but the hidden ones |
| `:hidden_ambiguous` | At level any, those clues have a second solution, by a plain swap or by a search |
| `:hidden_undecided` | At level any, there's no plain swap, and that search needs more than `max_guesses` guesses |

## Puzzles
This is from demo/puzzle.stet, which goes on to solve the puzzle.

```stet
var rng = random.new(2027)
symbols = "ABCDE".char_list()
square = latin.draw(symbols, edit rng).square

puzzle = latin.make_puzzle(square, edit rng, :easy, pins: [latin.Cell { row: 0, column: 0 }])
for row in puzzle.clues { Console.print(row.map(clue => "{clue else '.'}").join(" ")) }
```
```
D . B . .
. . . D .
C E . . .
. . . . E
. . . . A
```

*Clues* are a whole grid, with `none` for each blank, and a *solution* is a Latin square that keeps them all. A symbol *fits* a blank if it's in neither that row nor that column. A blank is *forced* if only one symbol fits it, or if some symbol fits it and no other blank in its row, or no other in its column. Clues are *easy* if filling forced blanks, over and over, finishes the square. A *guess* is one symbol tried in a blank that isn't forced.

| `solve` gives | When |
|-|-|
| `:no_solution` | The clues don't clash, but can't be finished |
| `:one(only)` | `only.square` is the one solution. `only.is_easy` says whether the clues are easy |
| `:several(first, second)` | These are two different solutions, and there may be more |
| `:undecided` | It needs more than `max_guesses` guesses |

A Puzzle has `clues`, which `solve` accepts as they are, `solution`, `is_easy` and `is_known_minimal`. The random numbers choose which clues go, pinned cells always stay, and hidden cells are always blank. Neither call's result is uniform, or labeled so.

| Level | The clues | They're minimal if blanking any one that isn't pinned would |
|-|-|-|
| `:easy` | Are easy, and always minimal | Make them not easy |
| `:any` | Need not be easy | Allow a second solution |

Level any starts from level easy's clues, if there are any, and blanks more, so small puzzles often stay easy: 82% did at order 9, and 41% at order 12. If the limit leaves a clue unsettled, that clue stays, and `is_known_minimal` is false.

`max_guesses` is for the whole call, and can be any Int from 0 up. Easy clues and level easy need none. Raising it never changes a verdict that was decided.

If every row is full or wholly blank, and two or more are blank, the verdict is `:several` whatever the limit is, and takes about as long as `complete`. The same goes for columns, and for symbols that are each shown in all their cells or in none. Other blanks that lie in a few columns, or in the cells of a few symbols, are solved about as quickly as blanks in a few rows.

These are median times for drawn squares, with the default limit.

| Order | Make, `:easy` | Make, `:any` | Known to be minimal at `:any` | Solve that puzzle |
|-:|-:|-:|-:|-:|
| 9 | 0.3 ms | 0.9 ms | 1,000 of 1,000 | 0.01 ms |
| 12 | 1 ms | 4 ms | 5,000 of 5,000 | 0.04 ms |
| 20 | 8 ms | 0.14 s | 50 of 50 | 1 ms |
| 30 | 46 ms | 1.6 s | 0 of 10 | 0.3 ms |
| 100 | 17 s | 33 s | 0 of 1 | 9 ms |

The slowest puzzle of order 12 took 8 ms to make. At order 30, scattered clues are hardest to solve when about three fifths of the cells are given. A few of those used up the limit, which took 1.7 s.

### Limits
**`max_guesses` doesn't bound the time to make a puzzle.** Level easy makes no guesses, and level any does the same work before it makes any. That time grows about as the fifth power of the order, so twice the order takes over 30 times as long. Making is practical up to about order 100. These times are for level easy, on a machine that's about three times slower than the one above.

| Order | 30 | 50 | 75 | 100 | 150 |
|-|-:|-:|-:|-:|-:|
| Make, `:easy` | 0.13 s | 1.5 s | 13 s | 54 s | 6 minutes |

**Other clues can be `:undecided` even when a person can see the verdict.** With the integers from 0 as symbols and the default limit, these two are:
- Order 45 with only the symbol 40 at (0, 0), which has several solutions.
- Order 17 with only the cyclic square of order 9 in its top left corner, which has none.

Each guess takes time in proportion to the number of cells, so using up the default limit on a large grid takes minutes. That can happen even with blanks in a few lines, if some clues are left among them.

### Hiding a word
To have the solver uncover a word, supply it as the top row, and hide that row. This is from demo/word.stet.

```stet
var rng = random.new(2027)
word = "PLANETS".char_list()
square = latin.complete(word, [word], edit rng).square

top_row = List.filled_by(word.size, column => latin.Cell { row: 0, column })
puzzle = latin.make_puzzle(square, edit rng, :easy, hidden: top_row)
for row in puzzle.clues { Console.print(row.map(clue => "{clue else '.'}").join(" ")) }
```
```
. . . . . . .
. . P . S . .
. P . T . N E
. A . . T . .
A S . E . . .
. T E . . P .
S . L . . E .
```

`puzzle.solution` still shows the hidden cells. Repeats and the order of your list make no difference to the puzzle.

One row or one column can always be hidden, but some cells can't all be. Hidden cells have a *plain swap* if they include two whole rows, two whole columns, every cell of two symbols, or a 2 by 2 subsquare, since a solver could swap those. Level any refuses them as `:hidden_ambiguous` whatever the limit is. At order 1,000 that takes under a second.

Otherwise `make_puzzle` first solves your square with just the hidden cells blank, and refuses if that doesn't suit the level. Another seed won't help, so hide fewer cells or use another square. After `:hidden_not_easy`, level any may work, and after `:hidden_undecided`, a higher limit may.

That check takes about as long as `solve` would, and its guesses count against `max_guesses`. There's one exception. If the hidden cells lie in a few columns or symbols, level any first looks for a second solution with up to `max_guesses` guesses that don't count, so the check can take twice as long.

## Judging the mixing
The longer the walk, the closer every square comes to being equally likely, but nobody has proved how long is enough. `draw` takes `standard_steps(order)` steps from square to square, which is over five times what it took to lose all measured trace of the starting square, at orders from 31 to 1,024. To walk further, pass `extra_steps`.

Shuffling never changes a count of subsquares, so the counts show whether the walk has left the family that it began in. A large uniform square has about `order * (order - 1) / 4` of size 2, give or take `order / 2`, and usually none of size 3. A typical count is evidence of mixing, and not proof.

`complete` can give any completion, but favors some, so use `draw` when fairness matters. Don't use either for secrets, since the generator can be predicted.

The odds above are for ideal random numbers. `random.new` has 2^64 seeds, and from order 8 up there are more squares than that, so a new generator's first call can give only some of them.

| Order | `draw` | `complete` | Both counts |
|-:|-:|-:|-:|
| 10 | 0.06 ms | 0.01 ms | 0.005 ms |
| 100 | 6 ms | 1 ms | 2 ms |
| 1,000 | 4 s | 0.3 s | 2 s |
| 2,000 | 1 minute | 2 s | 12 s |

## What's proved
These hold whatever the random numbers are.
- Every square has each of your symbols exactly once in every row and column. The walk's flawed grids never escape.
- Rows that can be completed come back completed. `complete` and `Square.of` keep your rows unchanged.
- Input is refused exactly when the table of refusals calls for it, with the first refusal that applies. For `:hidden_undecided`, see below. A clash lists every clashing cell, once and in reading order, and no other.
- A refused call leaves your generator as it was.
- `draw` takes exactly `standard_steps(order) + extra_steps` steps on one walk, and then shuffles the square that it has reached. From order 2 up, each step makes at least one move.
- `draw` labels its result as approximately uniform, and `complete` never does.
- Both counts of subsquares are what you'd get by trying every set of rows and columns of `square.rows()`.
- When `solve` gives `:no_solution`, `:one` or `:several`, it's right. Every square that it gives is Latin and keeps all your clues. Easy clues are solved whatever the limit is.
- Clues that don't clash get `:several` whatever the limit is, if every row is full or wholly blank and two or more are blank, or the same goes for the columns.
- At level any, hidden cells with a plain swap are refused as `:hidden_ambiguous` whatever the limit is, unless an earlier refusal applies.
- A puzzle's clues have exactly one solution, which is your square, whatever the level, pins, hidden cells or limit. Pinned cells stay, hidden cells are blank, and `solve` never refuses the clues.
- After `:hidden_not_easy`, no easy puzzle for your square leaves those cells blank. After `:hidden_ambiguous`, no puzzle for it does.
- Clues are called easy exactly when they are. If `is_known_minimal` is true, the puzzle is minimal. A puzzle at level easy is always easy and known to be minimal.
- Every call ends, and none panics if you keep to the ranges below. So a program that says `must not panic` and `must terminate` can use the package.

Where the proofs stop:
- They don't count guesses, so they don't show that a call gives up only when `max_guesses` runs out. That's only tested, for `:undecided`, `:hidden_undecided` and a false `is_known_minimal`. It is proved that `:hidden_undecided` comes only at level any, and only if the hidden cells have no plain swap and no easy puzzle leaves them blank.
- They're checked with Int as the type of symbol. With Char and Text, test/add.sh proves just these, and the rest is tested:
  - Calls end and don't panic.
  - `draw` and `complete` give Latin squares for all the input that they should, and `complete` keeps your rows or gives the right refusal.
  - `solve` is right about a refusal or a single solution.
  - A puzzle's only solution is your square, and its hidden cells are blank.
- They define easy in another way: whichever of the solution's cells you add to the clues, either some blank is forced or no blank is left. That this is the same as filling forced blanks over and over is tested.
- They say nothing of how long a call takes, or of running out of memory.
- Some ranges are checked at run time, and a call panics if you go outside them: `at` needs a cell inside the square, `extra_steps` and a Cell's row and column have to be from 0 to 2^56, `max_guesses` can't be negative, the counts need an order of at most `max_counted_order` (2,097,151), and `standard_steps` one from 0 to 2^48.

## What's only tested
- That draws are close to uniform. They're compared with all the squares of orders 2 to 4, and with the exact spread of subsquare counts at orders 5 and 6. Moves are compared with the paper's definition.
- That the shuffle only reorders rows, columns and symbols.
- That every completion can come up, at orders up to 5.
- That clues that aren't easy get a verdict other than `:undecided`, and that puzzles at level any are known to be minimal, when the limit allows. Verdicts are compared with a plain solver's, on all the clues of orders 0 to 3 and on random ones up to order 7.
- That hidden cells that leave no easy clues get a puzzle or `:hidden_ambiguous` at level any, when the limit allows. Refusals are compared with the plain solver's, for every set of cells of a square of order 3 and for random ones up to order 7.
- That a whole row or column can be hidden.
- That two or more wholly blank symbols, with no other blanks, get `:several` with no guesses.
- That blanks in a few columns or symbols take the guesses that they would in rows, and that hiding them is refused with no more guesses than solving needs. Three such lines are timed at orders 500 and 1,000.
- That guesses are counted rightly against the limit, and that raising it changes no decided verdict.
- That a seed repeats its puzzle, whatever the order of the hidden cells or their repeats, that with none hidden it gives the puzzle that it always did, and that all 27 minimal puzzles of a square of order 3 come up.
- That a refusal's time follows the size of your input. Each kind that's about symbols, rows or clues is tried with 500,000 symbols, and `:hidden_and_pinned` with 500,000 pins and as many hidden cells. The table's last three can take longer, since they come from solving, but plain swaps are timed up to order 1,000.
- The messages.

A random search could in theory go on forever. So a step of the walk finishes without random numbers after `1000 * order` moves, and so does a search in the matching after `100 * order^2` picks. The proofs cover those endings. That they're too rare to affect the odds is only measured: in hundreds of millions of searches, none used a thirtieth of its limit.
