# Notes

## Rules that must always hold
1. Every square that I get has each of my symbols exactly once in every row and every column. I never see a flawed grid.
2. The rows that I supply come back unchanged, and rows that can be completed always come back completed.
3. If my rows or clues clash, and nothing else is wrong with my input, I'm told every cell that clashes, and no other. Blanks never clash.
4. Given ideal random numbers, the walk can give me any square, and each about as often as any other. I can make the walk longer, but never shorter.
5. A square from the walk is labeled as approximately uniform, and no other square is.
6. A count of subsquares is exact.
7. A call that's refused uses no random numbers, and gives the first refusal that applies in README.md's table.
8. A refusal takes time in proportion to what I passed, and not to the square that I asked for. The exception is hidden cells that leave no puzzle, which may take as long as solving does, or twice that if they lie in a few columns or symbols. But at level any, those that include a 2 by 2 subsquare, two whole rows, two whole columns or every cell of two symbols are refused as ambiguous within seconds, whatever the limit.
9. No call hangs, and none panics unless I break its `require` or pass a number outside a parameter's type.
10. A puzzle's clues have exactly one solution, the square that I gave, whatever the level, pins, limit or random numbers. Pinned cells stay as clues, and hidden cells are never shown.
11. A verdict is never wrong, and every square in it keeps all my clues. What's called easy or minimal is so.
12. Easy clues and level easy need no guesses, and raising the limit never changes a verdict that was decided.
13. If every row of my clues is full or wholly blank, and two or more are blank, the verdict is several, whatever the limit. The same goes for columns.
14. Blanks that lie in a few columns, or in the cells of a few symbols, are solved about as quickly as blanks in a few rows.
15. The same seed gives the same square or puzzle, in this version and in later ones. Repeats and the order of my hidden cells make no difference to it.

## Other rules
- No symbols give the empty square, and aren't refused.
- Symbols are compared exactly, so "a" and "A" are different.
- If several symbols are repeated, the refusal names the one whose repeat comes first.
- A row that has the wrong length and an unknown symbol is refused for its length.
- A clash's message names its first 12 cells, and says how many more there are.
- Every symbol that's tried in a blank that isn't forced counts as a guess, even the last one left to try there.
- Clues have no solution, with no guess needed, if filling forced blanks leaves a blank that no symbol fits, or a row or column with no place for a symbol that it lacks.
- Blanks lie in a few columns or symbols if, once forced blanks are filled, they're in at most half as many of those as rows.
- The same clues and limit always give the same verdict, but which two solutions come with several, and how many guesses they take, may change between versions.
- Where level easy gives a puzzle, level any with a limit of 0 gives the same clues for the same seed.
