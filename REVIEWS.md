# Reviews

## 2027-01-07, after the ticket on notes
**No bug was found.**

### What was tried
All of it was on the built program.
- About 8,800 runs on random boards of 2 to 70 cells, against a separate breadth-first search, with random memory, allowance and groups, and with `--compare` and `--make`. Pars, bounds, solutions, repeats, "no more" and exit codes were right. Shortest, longer and wrong notes changed only the answers that ran out, and as the ticket says.
- About 1,600 boards of 11 to 34 cells, with scrambles of up to 2,000 moves, each under up to six groupings. No bound or par was over any solution's length. A tenth were run again on one core, and printed the same.
- Odd notes: tabs, CRLF, a byte order mark, zeros, huge numbers, a second `//`, and notes above a solved or an impossible scramble.
- The extremes: a board that's only a gap, boards up to 100 by 100, a loop with par 3,000, the largest numbers for each option, and 3.5 GiB of tables.
- A pack of 30,000 read back with three allowances, and the ticket's own pack. Also a file twice over, a link, a pipe and a full disk.

### For the owner to decide
README.md or NOTES.md names each of these, but they could hurt a user.

1. **Blanks drawn for an inner wall can get a false "impossible".** With the goal `1 2 3` / `4   5` / `6 7 .`, the scramble `1 2 3` / `4   .` / `6 7 5` is one move from home as it looks. The program reads the middle row as `4 5 #`, and prints "impossible, because tile 7 can't get past the others", with no warning. The same slip at the start of a row is refused.
2. **A lower allowance can make a run a hundred times slower.** On an open 14 by 14 board, a scramble of par 30 takes 0.8 s by default. With `--allowance 1` and its note, it takes 86 s, since the trial fails and the largest tables are built. Adding `--memory 4M` gives the same answer in 0.2 s. Notes invite a low allowance as the quick way to read a pack back: ten scrambles of par 200 on that board took 106 s with `--allowance 100`, and 102 s without it.
3. **A note that's wrong is passed over in silence** (the open question in NOTES.md). With the goal `1 2 3` / `4 5 .` and `--allowance 1`, `// par 2: slide 4 5` above `1 2 3` / `4 . 5` gives "par is 1 or more". A right note is passed over too if it has a no-break space between two moves, as pasted text may. In a drawing, that character is refused, with its line.
4. **Making can take minutes to give up on a tiny board.** On `1 2` / `3 .`, `--make 7 --memory 300` runs out after 146 s. With the default memory it says "no more" at once. It takes a limit that few would set.

## 2027-01-07, a second look
**One bug was found.**

### Bug: asking a pack for more can give none, though there are plenty
goal.txt is the goal of the 24-puzzle: five rows of five, from 1 to 24 and then the gap. Each run takes about 8 s.

    $ tmp/main goal.txt --make 90 --count 300 > a.txt
    $ tmp/main a.txt --make 90 --count 300 > b.txt
    $ tmp/main b.txt --make 90 --count 300

- **The right answer** is 300 more scrambles. README.md says "you can give it a pack to get more", and the first two runs each make 300. So does the third with `--seed` 2, 3, 4 or 5, or with the last scramble of b.txt deleted. So the par isn't too hard for the allowance.
- **The program** prints the goal and `// par 90: made 0 of 300, then ran out of allowance`, and exits with 3. From b.txt it can't make even one, with `--count 1`. It isn't bad luck: the third run also makes 0 when all three have `--seed 2`, or all have `--seed 3`.

With an easier par, the third run only takes longer. On the courtyard with `--make 90 --count 100`, it's 4.1 s where the others take 2.5 s.

### What was tried
All of it was on the built program, and the rest was right.
- About 2,500 runs on 630 symmetric boards of 13 to 34 cells, with loops and corridors, against a separate breadth-first search. Most had groups that were chosen to be each other's images, by flips, half turns and quarter turns. The 60,000 scrambles included the deepest that the search reached, and about 100 with pars from 246 to 254, where the searcher changes.
- `--compare` with tables of up to 13.9 GiB, on boards of 20, 25 and 36 cells, whose pars matched those from small tables. Also `--compare` on 20,000 scrambles.
- Three runs under valgrind, which has no AVX-512. They printed the same.
- Time and peak memory in making pars up to 1,000, on about 20 boards of up to 400 cells, and in solving on open boards of up to 40 by 40. Packs of 10,000 on 14 by 14 and 20 by 20 were read back.
- Odd spellings of each option, an option given twice, a folder, UTF-16, Latin-1, control characters and a file cut short.

### For the owner to decide
1. **Making each pack from the last one goes round in a circle.** On the 15-puzzle with `--make 40 --count 5`, the fourth pack is the second again, byte for byte, and the fifth is the third. No rule is broken, since a pack leaves out the scrambles that it was made from. But a designer who collects the packs gets the same levels twice, with no warning. README.md could say to keep them all in the file.
2. **It isn't only "the board's very hardest pars" that run out,** as README.md has it. By default, `--make 110` runs out on the 24-puzzle, though the program itself gives "par is 126 or more" for that board turned half way round.
3. **Lines that end in a carriage return alone are read as one row.** With `--make`, the goal `1 2 3` / `4 5 .` is then taken for a corridor of six cells, and par 6 is said to have no more. The pack does show the goal as one row, and few editors still write such files.
