# slides

This command is for designers of sliding-tile puzzles. You draw a board of any shape and some scrambles of it, and it finds a shortest solution for each. The number of moves in that solution is the scramble's *par*. It can also make new scrambles of a par that you choose.

## Solving a puzzle
Build the program with `stet build`, which writes tmp/main. Then give it a puzzle file, which has a drawing of the goal and then one for each scramble, with blank lines between them.

    $ cat examples/small.txt
    // The goal
    # 1 2
    3 4 5
    6 7 .

    // An easy scramble
    # 4 1
    3 . 2
    6 7 5

    // A harder one
    # 7 5
    6 . 1
    3 4 2

    // Tiles 6 and 7 have traded places.
    # 1 2
    3 4 5
    7 6 .

    $ tmp/main examples/small.txt
    Groups: 1 2 3 4 5 6 7
    Memory: 1.6 MiB

    Scramble 1 (line 7): par 4, after 10 positions
      slide 4 1 2 5
    Scramble 2 (line 12): par 26, after 100 positions
      slide 6 3 4 6 7 5 1 2 6 4 3 7 5 1 2 5 4 6 5 4 7 3 6 7 4 5
    Scramble 3 (line 17): impossible, because two tiles in tile 1's part of the board are swapped

A solution lists the tiles to slide into the gap, in order. The first two lines tell you how the search was guided. The program divides the tiles into *groups*, and builds a table of the moves that each group needs alone. Larger groups take more memory, but the search then visits fewer positions.

Each search has an *allowance* of positions. If it runs out, you get a lower bound for the par.

    $ tmp/main examples/small.txt --memory 1K --allowance 20
    Groups: 1 / 2 / 3 / 4 / 5 / 6 / 7
    Memory: 626 B

    Scramble 1 (line 7): par 4, after 10 positions
      slide 4 1 2 5
    Scramble 2 (line 12): ran out of allowance after 20 positions, so par is 12 or more
    Scramble 3 (line 17): impossible, because two tiles in tile 1's part of the board are swapped

The exit code is 3 if a scramble ran out of allowance and no note settled it, or else 1 if one is impossible, or else 0. It's 2 for a bad file or option.

### Drawing a board
A cell is a tile's number, `#` for a wall or `.` for the gap. Put spaces between cells, and start a comment with `//`. There's a larger board in examples/courtyard.txt.

A short row ends in walls, but you have to draw every other wall. Blanks between cells are never walls, however wide they are, and a row that's indented past another row's first cell is refused. You can still indent a whole drawing, or line numbers up on the right.

### Options
Name the file `-` to read standard input.

| Option | Meaning | Default |
|-|-|-|
| `-m`, `--memory SIZE` | The most that the tables and any list of positions may take, even while they're built | 512M |
| `-a`, `--allowance N` | The most positions that one search may visit, or that may go by without a new scramble being made | 1000000000 |
| `-g`, `--groups GROUPS` | Your own groups, of up to 8 tiles each | chosen for you |
| `-c`, `--compare` | Compare groupings | |
| `--make PARS` | Make scrambles of these different pars, from 1 to 1,000 | |
| `--count N` | How many to make of each, up to 10,000 | 1 |
| `--seed N` | A whole number from 0, which decides which are made | 1 |

## Comparing groups
`--compare` solves the file with each size of group that fits, and with any groups of your own, which come last. It shows what each cost, and then prints the best search for each scramble.

    $ tmp/main examples/small.txt --compare --memory 16K --groups '1 2 5 / 3 6 / 4 7'
        Memory          Visited  Ran out  Groups
         626 B            6,721        0  1 / 2 / 3 / 4 / 5 / 6 / 7
       2.8 KiB            1,997        0  2 5 / 3 4 / 6 7 / 1
       9.4 KiB              312        0  3 4 6 / 2 5 7 / 1
      10.5 KiB              301        0  1 2 5 / 3 6 / 4 7

    The best search for each scramble:
    Scramble 1 (line 7): par 4, after 10 positions
      slide 4 1 2 5
    Scramble 2 (line 12): par 26, after 291 positions
      slide 6 3 4 6 7 5 1 2 6 4 3 7 5 1 2 5 4 6 5 4 7 3 6 7 4 5
    Scramble 3 (line 17): impossible, because two tiles in tile 1's part of the board are swapped

## Noting a solution
If you know a solution, you can write it as a *note*, which is a comment that's alone on the line directly above a scramble. It has one of the two forms below, with nothing after the moves. The number after "par" doesn't matter.

    $ cat examples/noted.txt
    1 2 3
    4 5 .

    // slide 4 5 3 3
    1 2 3
    . 4 5

    // par 1: slide 5
    1 2 3
    4 . 5

A note is only used if the search runs out. If it's as short as the lower bound, it settles the par. If it's longer, you get a range and the note's moves, and that still counts as running out.

    $ tmp/main examples/noted.txt --allowance 1
    Groups: 1 2 3 4 5
    Memory: 26.2 KiB

    Scramble 1 (line 5): ran out of allowance after 1 position, so par is from 2 to 4
      slide 4 5 3 3
    Scramble 2 (line 9): par 1, after 1 position
      slide 5

A note that doesn't solve its scramble is never used. If the search runs out, you get a warning on standard error that gives the note's line.

## Making a pack
`--make` prints a *pack*, which is a puzzle file with the goal and new scrambles, each below a note of a shortest solution. The file that it reads may hold the goal alone.

    $ tmp/main examples/small.txt --make 5,12 --seed 7
    # 1 2
    3 4 5
    6 7 .

    // par 5: slide 1 2 5 4 7
    # . 1
    3 5 2
    6 4 7

    // par 12: slide 4 2 5 1 7 4 1 5 2 1 4 7
    # 4 2
    3 . 5
    6 7 1

No new scramble *repeats* another, or one in the file, so you can give it a pack to get more. A scramble repeats another if it's the same, or its image under a flip or turn that takes the board to itself and leaves the gap's home in place.

Only the file's own scrambles are kept out. If you make each pack from the last one, a scramble from an earlier pack can come again, which is likely if the par has few. To rule that out, collect the packs in one file, and repeat the last two of these lines for each further pack. The `sed` leaves out the new pack's goal.

    $ tmp/main examples/small.txt --make 20 --count 5 > all.txt
    $ tmp/main all.txt --make 20 --count 5 > more.txt
    $ sed -n '/^$/,$p' more.txt >> all.txt

A par that falls short ends in one of these lines. The exit code is 3 if a par ran out, or else 1 if one has no more, or else 0.

    // par 31: made 1 of 3, and there are no more
    // par 90: made 1 of 3, then ran out of allowance

The program first lists the positions nearest the goal, up to two million of them, and picks at random from the pars that this list covers. Only those pars can be said to have no more. For any other par it walks away from the goal, and keeps a scramble if the search gives it that par. Those scrambles lean toward ones that the tables estimate well.

Reading a pack back may take more allowance than making it did, since a scramble from the list isn't searched as it's made. With too little, its note is used.

Making can run out well short of a board's hardest par, even where scrambles exist. With the default options the 24-puzzle runs out at 110, yet that board turned half way round gets "par is 138 or more". Near the limit it's a matter of luck, so another seed may succeed. This is how many of the seeds from 1 to 10 made one scramble from the goal alone, by default.

| Board | All ten | Only some | None |
|-|-|-|-|
| The 15-puzzle | par 76 | par 80 (one) | |
| The courtyard | par 96 | par 100 (one) | |
| The 24-puzzle | par 106 | par 110 (nine), par 114 (five) | par 120 |

## Speed and limits
These are whole runs on four cores with AVX-512, with the building of the tables, and with the default options unless others are given. With only AVX2 they take about twice as long, and print the same.

| Pack | Time | Peak memory |
|-|-|-|
| 1,000 fully shuffled scrambles of the 15-puzzle | 0.6 s | 171 MB |
| 10,000 of them | 3 s | 177 MB |
| The same with `--memory 2G` or `4G` | 3 to 4 s | 1.0 GB |
| 20 fully shuffled scrambles of the courtyard | 0.7 s | 344 MB |
| 20 scrambles of 100 moves, on a 5 by 5 board with a wall in its middle | 0.4 to 1.2 s | 149 MB |
| The courtyard's pack with `--compare --allowance 20000000` | 3.4 s | 347 MB |
| Making 20 each of pars 20, 40, 60 and 80 on the courtyard | 1.2 s | 355 MB |
| Making 1,000 of par 50 on the 15-puzzle | 1.1 s | 174 MB |
| Making 10,000 of them | 4 s | 178 MB |
| Making 10 of par 60 on the 24-puzzle | 0.6 s | 133 MB |

The *wide searcher* takes over a hundred positions at a time. It visits 70 to 900 million a second, and the most with small groups. The *narrow searcher* takes one at a time, and is several times slower. It's used for a board of over 32 cells, a par of over 250, tables of over 16 GiB, single tiles on 32 cells, and some groupings of your own that have many groups.

- A fully shuffled 24-puzzle can need more than the default allowance.
- The time for building tables has no limit, and `--allowance` doesn't cover it. On a board of 200 cells or more, the tables for a hard scramble can take over a minute. A lower `--memory` shortens it.
- A very low `--allowance` can make a run far slower, since the program then gives up on its smaller tables and builds the largest. A lower `--memory` avoids that. On a 14 by 14 board, a scramble of par 30 takes under a second by default, about 90 s with `--allowance 1`, and 0.2 s if you add `--memory 4M`.
- Making a par that can't be listed or found uses its whole allowance, which by default takes 5 to 40 s on most boards. It can take some minutes on a tiny board whose `--memory` leaves no room for a list.
- With the default limit, the whole process takes up to about 30 MiB more than its tables and its list. The pack is extra: 180,000 scrambles of the 8-puzzle take about 130 MiB.

## How sure it is
"Impossible" is proved, and every solution is replayed to the goal before it's printed. That no shorter solution exists is proved only in part.

### A par rests on two tested conditions
The search looks for a solution within a limit on its length, and raises that limit until it finds one. It's proved that no solution is shorter than a par or a lower bound, if both of these hold.

1. No table overstates the moves that its group needs.
2. When the limit is the par, the search doesn't finish without finding a solution.

**Those two are only tested.** The tables are compared with a plain breadth-first search on small boards of random shapes. The wide searcher is compared with a plain one, visit for visit, and the narrow one with the wide one and with true pars. Three 15-puzzles are compared with their published pars.

Some parts of them are proved. For example, capping a table's entry never makes it too high, writing one entry changes no other, and the wide searcher drops no move that its estimates put within the limit. Counting a table's moves, finding a position's entry and joining these parts together are only tested.

### What else is proved
- A scramble that has a solution is never called impossible, on any board and with any allowance. That every other scramble is called impossible is only tested.
- A note never gives moves that don't solve its scramble, or makes a true par or bound untrue. It changes no count, and no answer of a search that finished. It's picked out for a warning just if its search ran out and it wasn't accepted. Reading notes, accepting every good one and printing the warning are only tested.
- A comparison gives each scramble the answer of one of its groupings, before any note is used. That answer only says that the allowance ran out if they all did, and then has the highest bound. Picking the search with the fewest visits is only tested.
- A scramble that's picked from the list has just the par that you asked for. So has one that's found by walking, but that rests on the two conditions above, and putting it in the pack is only tested.
- A par is only said to have no more if every scramble of that par is a repeat. Finding a scramble's flips and turns, and passing on the file's scrambles, are only tested.
- Groups are refused if the memory that's worked out for them is over the limit. That the tables really keep to that figure, and that groups which fit are accepted, are only tested.

The proofs don't say that a run ends. They also rely on checks that are made on every run, and the program stops if one fails. The main ones are that each solution replays to the goal, and that a scramble that's made isn't a repeat.

### What else is only tested
Reading the file and the options, printing the answers and choosing the exit code are only tested. So is keeping to the allowance, and so is giving the same output on any number of cores. The times above were measured by hand.

## The code
Run `stet prove --thorough` and then `stet test --thorough --scripts` to check a change. `stet prove --list-claims` lists all that's proved, and NOTES.md has the finer rules. The scripts in test/ try the built program at full size.

| In src/ | What it does |
|-|-|
| puzzle, board | Read and write the drawings, and replay a solution |
| note, digits | Read the solution that's noted above a scramble, and numbers of any length |
| solvable | Decides whether a scramble is possible |
| grouping, plan | Divide the tiles, and work out the memory |
| footprints, regions, shapes, orders | Number the ways that a group can stand, and the moves between them |
| entries, database, tables | Pack, read and add up the pattern databases |
| sweep, network, capping | Build a large database, hundreds of entries at a time |
| symmetry, mirror, twins | Use the board's symmetries for a second estimate, and to share tables |
| routes | Finds the runs of moves that a search can skip |
| search, start, crew | Raise the limit pass by pass, and share a pass among the cores |
| narrow | Is the narrow searcher |
| wide, batch, rows | Are the wide searcher |
| layout, counts, edges | Pack the wide searcher's work into words |
| stances, spots, lookup, placements | Read the tables for a whole batch, for large groups and for small ones |
| solver | Gives the searches' verdicts, for a pack's scrambles side by side |
| ruling | Applies a scramble's note to its verdict |
| shortcut | Tries small tables before large ones are built |
| maker, haul | Make a pack par by par, and keep repeats out of it |
| position_list, packed_positions | List every position up to a par |
| climb, walk | Find a scramble of a par that isn't listed |
| main, wording | Read the command line, and print the output |
| proofs/ | Holds the longer proofs, each a part of the module that it's about |
| main.tests, command/ | Test the whole command, with a file for each subject |
| model.tests, helpers.tests | Hold the plain model that tests compare with, and their shared set-up |
