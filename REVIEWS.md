# Reviews

## 2027-01-07, after the ticket on notes
**No bug was found.**

### What was tried
All of it was on the built program.
- About 8,800 runs on random boards of 2 to 70 cells, against a separate breadth-first search, with random memory, allowance and groups, and with `--compare` and `--make`. Pars, bounds, solutions, repeats, "no more" and exit codes were right. Shortest, longer and wrong notes changed only the answers that ran out, and as the ticket says.
- About 1,600 boards of 11 to 34 cells, with scrambles of up to 2,000 moves, each under up to six groupings. No bound or par was over any solution's length. A tenth were run again on one core, and printed the same.
- Odd notes: tabs, CRLF, a byte order mark, zeros, huge numbers, a second `//`, and notes above a solved or an impossible scramble.
- The extremes: a board that's only a gap, boards up to 100 by 100, a loop with par 3,000, the largest numbers for each option, and 3.5 GiB of tables.
- A pack of 30,000 read back with three allowances, and the ticket's own pack. Also a file twice over, a link, a pipe and a full disk.

### For the owner to decide
README.md or NOTES.md names each of these, but they could hurt a user.

1. **Blanks drawn for an inner wall can get a false "impossible".** With the goal `1 2 3` / `4   5` / `6 7 .`, the scramble `1 2 3` / `4   .` / `6 7 5` is one move from home as it looks. The program reads the middle row as `4 5 #`, and prints "impossible, because tile 7 can't get past the others", with no warning. The same slip at the start of a row is refused.
2. **A lower allowance can make a run a hundred times slower.** On an open 14 by 14 board, a scramble of par 30 takes 0.8 s by default. With `--allowance 1` and its note, it takes 86 s, since the trial fails and the largest tables are built. Adding `--memory 4M` gives the same answer in 0.2 s. Notes invite a low allowance as the quick way to read a pack back: ten scrambles of par 200 on that board took 106 s with `--allowance 100`, and 102 s without it.
3. **A note that's wrong is passed over in silence** (the open question in NOTES.md). With the goal `1 2 3` / `4 5 .` and `--allowance 1`, `// par 2: slide 4 5` above `1 2 3` / `4 . 5` gives "par is 1 or more". A right note is passed over too if it has a no-break space between two moves, as pasted text may. In a drawing, that character is refused, with its line.
4. **Making can take minutes to give up on a tiny board.** On `1 2` / `3 .`, `--make 7 --memory 300` runs out after 146 s. With the default memory it says "no more" at once. It takes a limit that few would set.
