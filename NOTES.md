# Notes

## Open questions
- The spec doesn't say whether walls may shut some tiles away from the gap. Such a board is refused, as it's most likely a slip in the drawing.
- The spec doesn't say what the memory limit covers. It's taken to cover all that grows with the groups: the tables, the maps that index them, and the scratch space for building them.

## Rules that must always hold
1. A par is true: no shorter solution exists.
2. The estimate never exceeds the true number of moves left, even when a table entry is capped.
3. Every solution replays to the goal.
4. A search that runs out of allowance says so. A scramble is only called impossible if it is.
5. The tables are built within the memory limit.
6. The same file and options give the same output, on any number of cores.
