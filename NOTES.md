# Notes

## Open questions
1. What if the hidden cells leave no puzzle? The ticket doesn't say. Hiding two whole rows, or a 2 by 2 subsquare, allows a second solution whatever else is shown, so no answer could keep both rule 11 and rule 16. Such a call is refused, after the ticket's own refusals. So is one at level easy whose hidden cells leave no easy clues, and one at level any whose limit is too low to show that there's one solution.
2. May those three refusals be an exception to rule 10? They come from solving the square that I passed with its hidden cells blank, which rule 11 calls for. With a few hidden cells, their time follows the size of that square. With many, it grows faster, as `solve`'s does, and at level any it's `max_guesses` that bounds it. The only quicker way is to refuse unchecked, which would turn away hidden cells that leave a good puzzle.

## Rules that must always hold
1. Every square that I get has each of my symbols exactly once in every row and every column. I never see a flawed grid.
2. The rows that I supply come back unchanged, and rows that can be completed always come back completed.
3. If my rows or clues clash, and nothing else is wrong with my input, I'm told every cell that clashes, and no other. Blanks never clash.
4. Given ideal random numbers, the walk can give me any square, and each about as often as any other.
5. A square from the walk is labeled as approximately uniform, and no other square is.
6. A count of subsquares is exact.
7. I can make the walk longer, but never shorter.
8. A call that's refused uses no random numbers, and gives the first refusal that applies in README.md's table.
9. No call hangs, and none panics unless I break its `require` or pass a number outside a parameter's type.
10. A refusal takes time in proportion to what I passed, and not to the square that I asked for. See question 2 for hidden cells that leave no puzzle.
11. A puzzle's clues have exactly one solution, the square that I gave, whatever the level, pins, limit or random numbers. Pinned cells stay as clues.
12. A verdict is never wrong, and every square in it is Latin and keeps all my clues.
13. What's called easy or minimal is so.
14. Easy clues and level easy need no guesses, and raising the limit never changes a verdict that was decided.
15. The same seed gives the same square or puzzle. Repeats and the order of my hidden cells make no difference to it.
16. A puzzle that I'm given shows none of my hidden cells.
17. With no hidden cells, calls that I've already written work unchanged, and each seed gives the puzzle that it gave before cells could be hidden.

## Other rules
- No symbols give the empty square, and aren't refused.
- Symbols are compared exactly, so "a" and "A" are different.
- If several symbols are repeated, the refusal names the one whose repeat comes first.
- A row that has the wrong length and an unknown symbol is refused for its length.
- A clash's message names its first 12 cells, and says how many more there are.
- Input gets one refusal, so rows that clash and have an earlier fault too get no list of clashes.
- Random numbers come only from a `random.Rng`.
- Every symbol that's tried in a blank that isn't forced counts as a guess, even the last one left to try there.
- Clues have no solution, with no guess needed, if filling forced blanks leaves a blank that no symbol fits, or a row or column with no place for a symbol that it lacks.
- Where level easy gives a puzzle, the clues at level any are some or all of its clues for the same seed. With a limit of 0 they're the same.
