# Notes

## Rules that must always hold
1. A par is true: no shorter solution exists.
2. The estimate never exceeds the true number of moves left, even when a table entry is capped.
3. Every solution replays to the goal, including one that's taken from a note.
4. A scramble is only called impossible if it is. A search that runs out of allowance says so, unless its scramble's note is as short as the lower bound, which settles the par.
5. A note never changes a search or its count, and only changes an answer whose search ran out. A warning about one never changes the standard output or the exit code.
6. The tables are built within the memory limit, together with any list of positions.
7. The same file, options and seed give the same output, on any number of cores, and whether the file's lines end in `\n`, `\r\n` or `\r`.
8. A drawing with an indented row never gets an answer.
9. The program reads back whatever scrambles it makes, each with the par printed above it, given enough allowance.
10. No scramble that's made repeats another that's made, or one in the file.
11. It never says that there are no more scrambles of a par when another exists.
12. Making always ends. By default, on a board of up to 32 cells, a par never runs out if at most two million positions have that par or less.
13. A pack is decided by the goal, the options, the seed and the set of the file's scrambles, whatever their pars. Comments, spacing, order and drawing a scramble twice make no difference. Packs that are made from different scrambles share a level only by chance, so with any seed a pack is extended as readily as the goal alone, so long as the par has plenty more.

## Other rules
- A move slides one tile by one cell. Pushing a row of three tiles is three moves.
- Tiles have different whole numbers from 1 up, in any order.
- A row is indented if a whole column of text lies between the end of another row's first cell and the start of its own, be that a tile, a wall or the gap. Each drawing is judged alone. A tab moves on to the next multiple of eight columns, any other blank is one column wide, and comments and a byte order mark don't count.
- A line ends at a line feed, together with any carriage returns directly before it, or else at a single carriage return. One file may mix them.
- A board whose walls cut a tile off from the gap is refused.
- A file with any mistake is refused whole, with the line of the mistake. An indented row is named before any other mistake, except a word that isn't a cell in the same drawing or an earlier one.
- A note's words are in lower case, its numbers are bare digits, and the colon is joined to the number before it, with a blank after it. Its numbers may have any number of digits. A comment of that form is a note even if a number isn't a tile's, so `// slide 0` can get a warning, and `// slide 4 .` can't.
- Extra blanks in a note don't matter. A no-break space is a blank there, though it's refused between cells.
- In a comparison, notes apply to the best search for each scramble, so there's only a warning if every grouping ran out. The rows count the searches alone.
- A warning comes after the answers that its scramble is printed with. It's dropped if standard error can't be written.
- Without `--groups`, it uses the largest groups that fit. But before it builds tables of 8 MiB or more, it gives the next smaller ones a brief trial, and keeps them if they settle every scramble. The trial starts with a sample of up to 32 scrambles, and ends there unless three quarters of those settle quickly. A trial that fails isn't shown, and doesn't use up any allowance. Notes play no part in a trial.
- On a board of up to 32 cells, more memory never leads the automatic choice to groups that are searched one position at a time, up to a limit of 16G. So no size is passed over. Larger tables do take longer to build, which a pack of a few seconds may not win back.
- A `--groups` that doesn't fit the memory limit is refused, even in a comparison. The refusal may give only a lower bound, so "at least 8.5 MiB" can turn out to be 20.7. Each grouping in a comparison has the whole limit, and the whole allowance for each scramble.
- A position is visited each time that a search estimates it, in any pass and on any core. That's one visit even if it's also estimated in the board's mirror, and retracing a solution that's been found isn't counted. Positions are visited in batches, so even an easy scramble can take some hundreds. The allowance affects how the last of the work is shared out, so a long search may need a little more of it than the count that it printed.
- Groups of six or more tiles that are images of each other, when the board is turned or flipped, usually share a table. Its memory is counted once.
- Answers are printed in the file's order, about a second's work at a time.
- Only the pars and the verdicts are answers. The positions visited, the automatic groups, the memory that a grouping needs, which of several shortest solutions is printed and which scrambles a seed gives may all change from one version to the next.
- `--memory` covers all that grows with the groups: the tables, the maps that index them, and the scratch space for building them. It leaves out the searches' own stacks, the few MiB for finding the routes that a search can skip, the pack itself, and in making about a MiB on each core for the walk in progress. It counts in powers of 1,024, and sizes that are printed are rounded up.
- A group with more than about 500 million sets of cells and gap regions is refused under any limit, since they're numbered in 29 bits.
- `--make` takes bare digits and commas, with no blanks or signs. A seed may have any number of digits, and zeros at its start don't count.
- A pack's pars come in the order given, and each par's scrambles are sorted by their cells. The file's own scrambles aren't solved or printed, and their notes are ignored.
- A pack in which nothing was made is the goal alone, so only `--make` reads it.
- The list of positions stops at two million, at half of the allowance, or when it would take the memory that the smallest tables or `--groups` need. It needs about twice its size while it's made. Each par that it doesn't reach starts with those positions counted against its allowance. What's kept of the list can make the automatic groups smaller.
- Without `--groups`, making starts with single tiles, and goes on to the largest groups that fit if that's slow. Unlike a trial in solving, those visits count against the allowance, and the scrambles are kept.
