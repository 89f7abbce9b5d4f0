# Notes

## Open questions
- SPEC.md doesn't say where supplied rows go. They become the top rows, in the order given.
- It doesn't say how small a "small subsquare" is. Those of 2 by 2 and of 3 by 3 are counted.
- It labels the walk's results as approximately uniform, which wouldn't be true of a very short walk. So a caller can make the walk longer, but not shorter.
- It says that rows are "refused with the clashing cells". Rows that are also too many, the wrong length or hold an unknown symbol are refused for that, with no list of clashes. The alternative is to list the clashes as well.
- It doesn't say where the "random numbers" come from. They come from a `random.Rng`, whose 2^64 seeds are fewer than the squares of order 8. The alternative is to let callers supply their own source.

## Rules that must always hold
1. Every square that I get has each of my symbols exactly once in every row and every column. I never see a flawed grid.
2. The rows that I supply come back unchanged, and rows that can be completed always come back completed.
3. If my rows clash, and nothing else is wrong with my input, I'm told every cell that clashes, and no other.
4. Given ideal random numbers, the walk can give me any square, and each about as often as any other.
5. A square from the walk is labeled as approximately uniform, and no other square is.
6. A count of subsquares is exact.
7. I can make the walk longer, but never shorter.
8. A call that's refused uses no random numbers, and gives the first refusal that applies in README.md's table.
9. No call hangs, and none panics unless I break its `require` or pass a number outside a parameter's type.
10. A refusal takes time in proportion to what I passed, and not to the square that I asked for.

## Other rules
- No symbols give the empty square, and aren't refused.
- Symbols are compared exactly, so "a" and "A" are different.
- If several symbols are repeated, the refusal names the one whose repeat comes first.
- A row that has the wrong length and an unknown symbol is refused for its length.
- A clash's message names its first 12 cells, and says how many more there are.
