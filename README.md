# slides

Finds the shortest solution, or *par*, for scrambles of a sliding-tile board of any shape. It divides the tiles into groups, tabulates the moves that each group needs alone in half a byte per entry, and uses those pattern databases to guide a depth-first search with a rising limit. It also makes scrambles of a given par.

## Running it
Build it with `stet build`, which writes tmp/main. A puzzle file has a drawing of the goal and then one for each scramble, with blank lines between them. A cell is a tile's number, `#` for a wall or `.` for the gap. Put spaces between cells, and start a comment with `//`. This is the goal in examples/courtyard.txt:

     #  1  2  3  #
     4  5  6  7  8
     9 10  # 11 12
    13 14 15 16  .

A short row ends in walls, but walls on the left have to be drawn, so a file with an *indented* row is refused. A row is indented if a whole column of text lies between the end of another row's first cell and the start of its own, be that a tile, a wall or the gap. A tab moves on to the next multiple of eight columns, and comments and a byte order mark don't count. Each drawing is judged alone, so you can indent a whole drawing, or line numbers up on the right. The rule only looks at first cells: blanks between cells are never walls, however wide they are.

A line ends at a line feed, together with any carriage returns directly before it, or else at a single carriage return. One file may mix them.

A solution lists the tiles to slide into the gap. The long lines are cut short here.

    $ tmp/main examples/courtyard.txt
    Groups: 1 2 3 5 6 / 7 8 11 12 16 / 9 10 13 14 15 / 4
    Memory: 4.3 MiB

    Scramble 1 (line 7): par 58, after 1,376 positions
      slide 9 16 3 5 8 2 12 7 11 14 16 15 13 10 14 16 ...
    Scramble 2 (line 12): par 44, after 17,493 positions
      slide 4 13 9 4 5 3 15 16 11 14 8 11 16 15 3 6 ...
    Scramble 3 (line 18): impossible, because two tiles in tile 1's part of the board are swapped

`--compare` tries each size of group that fits, and any groupings of your own, and then prints the solutions. The last row is the one made by hand.

    $ tmp/main examples/courtyard.txt --compare --memory 64M --groups '1 2 3 5 6 7 / 4 9 10 13 14 / 8 11 12 15 16'
        Memory          Visited  Ran out  Groups
       1.8 KiB        6,408,622        0  1 / 2 / 3 / 4 / 5 / 6 / 7 / 8 / 9 / 10 / 11 / 12 / 13 / 14 / 15 / 16
      12.7 KiB        3,962,830        0  1 2 / 4 5 / 9 10 / 7 8 / 3 6 / 13 14 / 11 12 / 15 16
     115.5 KiB          108,643        0  3 7 8 / 2 5 6 / 4 9 10 / 13 14 15 / 11 12 16 / 1
       1.2 MiB           43,824        0  2 3 6 7 / 1 4 5 9 / 10 13 14 15 / 8 11 12 16
       4.3 MiB           18,869        0  1 2 3 5 6 / 7 8 11 12 16 / 9 10 13 14 15 / 4
      29.2 MiB            4,321        0  1 2 3 4 5 6 / 7 8 11 12 15 16 / 9 10 13 14
      20.7 MiB            6,469        0  1 2 3 5 6 7 / 4 9 10 13 14 / 8 11 12 15 16
    ...

A search that runs out of allowance says what it has shown so far.

    $ tmp/main examples/courtyard.txt --memory 4K --allowance 1000
    ...
    Scramble 1 (line 7): ran out of allowance after 1,000 positions, so par is 44 or more
    ...

| Option | Meaning | Default |
|-|-|-|
| `-m`, `--memory SIZE` | The most that the tables and any list of positions may take, even while they're built | 512M |
| `-a`, `--allowance N` | The most positions that one search may visit, or that may go by without a new scramble being made | 1000000000 |
| `-g`, `--groups GROUPS` | Your own groups, of up to 8 tiles each | chosen for you |
| `-c`, `--compare` | Compare groupings | |
| `--make PARS` | Make scrambles of these different pars, from 1 to 1,000 | |
| `--count N` | How many to make of each, up to 10,000 | 1 |
| `--seed N` | A whole number from 0, which decides which are made | 1 |

Name the file `-` to read standard input. The exit code is 3 if a scramble ran out of allowance and no note settled it, or else 1 if one is impossible, or else 0. It's 2 for a bad file or option.

## Noting a solution
A scramble's *note* is a comment that's alone on the line directly above its first row, in either of these forms, with nothing after the moves. Extra blanks don't matter, and nor does the number after "par". After the `//`, a no-break space is a blank, though it's refused between cells.

    // par 4: slide 4 5 3 3
    // slide 4 5 3 3

A note is only used if the search runs out. If it's longer than the lower bound, you get the range and its moves, and it still counts as running out. Otherwise it settles the par.

    $ cat noted.txt
    1 2 3
    4 5 .

    // slide 4 5 3 3
    1 2 3
    . 4 5

    // par 1: slide 5
    1 2 3
    4 . 5
    $ tmp/main noted.txt --allowance 1
    ...
    Scramble 1 (line 5): ran out of allowance after 1 position, so par is from 2 to 4
      slide 4 5 3 3
    Scramble 2 (line 9): par 1, after 1 position
      slide 5

A note whose moves don't solve its scramble is never used. If the search runs out, you get "2 or more" as if there were no note, and a warning on standard error that gives the note's line. A warning never changes the standard output or the exit code.

    slides: line 4: this note doesn't solve its scramble, so it isn't used

In a comparison, notes apply to the best search for each scramble, so there's only a warning if every grouping ran out. The rows count the searches alone. `--make` ignores the notes that it reads.

## Making a pack
`--make` prints a puzzle file with the goal and the new scrambles, each below a shortest solution. The file that it reads may hold the goal alone. Pars come in the order given, and each par's scrambles are sorted by their cells.

    $ tmp/main examples/courtyard.txt --make 20,40,60 --count 5 --seed 7
     #  1  2  3  #
     4  5  6  7  8
     9 10  # 11 12
    13 14 15 16  .

    // par 20: slide 15 12 16 8 12 16 11 6 5 10 14 9 13 14 10 5 6 7 8 12
     #  1  2  3  #
     4  5  6 11  7
    14 10  # 12 16
     9 13  . 15  8

    // par 20: slide 10 9 13 5 4 13 9 10 13 9 10 14 15 11 12 7 8 12 11 16
    ...

None *repeats* another, or one in the file, so you can give it a pack to get more. A scramble repeats another if it's the same, or its image under a flip or turn that takes the board to itself and leaves the gap's home in place. The file's scrambles aren't solved or printed.

Only the file's own scrambles are kept out. If you make each pack from the last one, a level from an earlier pack can come again by chance, which is likely if the par has few. To rule that out, collect the packs in one file, and make each from that. The `sed` leaves out the new pack's goal.

    $ tmp/main goal.txt --make 40 --count 5 > all.txt
    $ tmp/main all.txt --make 40 --count 5 > more.txt
    $ sed -n '/^$/,$p' more.txt >> all.txt

Repeat the last two lines for each further pack. Packs that are made from different scrambles are unrelated, even with the same seed. A file's comments, spacing and order of scrambles don't affect what's made.

A pack reads back with its pars, given enough allowance. That may be more than it took to make, since a scramble that's picked from the list, as below, isn't solved as it's made. With less, the solution above each scramble serves as its note.

A par that falls short ends in one of these lines. The exit code is 3 if a par ran out, or else 1 if one has no more, or else 0.

    // par 31: made 1 of 3, and there are no more
    // par 90: made 1 of 3, then ran out of allowance

It first lists the positions nearest the goal, up to two million of them, and picks at random from the pars that it gets through. Only those can be said to have no more. For any other par it walks away from the goal, guided by the tables, and keeps a scramble if the solver gives it that par. So those lean toward scrambles that the tables estimate well.

Making can run out well short of a board's hardest par, even where scrambles exist. With the default options the 24-puzzle runs out at 110, yet that board turned half way round gets "par is 138 or more". Near the limit it's a matter of luck, so another seed may succeed. This is how many of the seeds from 1 to 10 made one scramble from the goal alone, by default.

| Board | All ten | Only some | None |
|-|-|-|-|
| The 15-puzzle | par 76 | par 80 (one) | |
| The courtyard | par 96 | par 100 (one) | |
| The 24-puzzle | par 106 | par 110 (nine), par 114 (five) | par 120 |

## How fast it is
These are whole runs on four cores with AVX-512, with the building of the tables, and with the default options unless others are given. With only AVX2 they take about twice as long, and print the same.

| Pack | Time | Peak memory |
|-|-|-|
| 1,000 fully shuffled scrambles of the 15-puzzle | 0.6 s | 171 MB |
| 10,000 of them | 3 s | 177 MB |
| The same with `--memory 2G` or `4G` | 3 to 4 s | 1.0 GB |
| 20 fully shuffled scrambles of the courtyard | 0.7 s | 344 MB |
| 20 scrambles of 100 moves, on a 5 by 5 board with a wall in its middle | 0.4 to 1.2 s | 149 MB |
| The courtyard's pack with `--compare --allowance 20000000` | 3.4 s | 347 MB |
| Making 20 each of pars 20, 40, 60 and 80 on the courtyard | 1.2 s | 355 MB |
| Making 1,000 of par 50 on the 15-puzzle | 1.1 s | 174 MB |
| Making 10,000 of them | 4 s | 178 MB |
| Making 10 of par 60 on the 24-puzzle | 0.6 s | 133 MB |

The search visits 70 to 900 million positions a second, and the most with small groups. A board of over 32 cells, or a par of over 250, is searched one position at a time, which is several times slower. So are tables of over 16 GiB, single tiles on 32 cells, and some groupings of your own that have many groups. A fully shuffled 24-puzzle can still need more than the default allowance.

The time for building tables has no limit, and `--allowance` doesn't cover it. On a board of 200 cells or so, and on larger ones, the tables for a hard scramble can take over a minute. A lower `--memory` shortens it.

A par that can't be listed or found uses its whole allowance, which by default takes 5 to 40 s on most boards. It can take some minutes on a tiny board whose `--memory` leaves no room for a list.

With the default limit, the whole process takes up to about 30 MiB more than its tables and its list. The pack is extra: 180,000 scrambles of the 8-puzzle take about 130 MiB.

## How sure it is
"Impossible" is proved, and every solution is replayed before it's printed. That no shorter solution exists is proved only in part.

The proofs go by the rule of the puzzle in src/board.stet, `is_solved_by`, and whatever replays to the goal is proved to follow it. They don't say that a run ends. Reading the file and the options, printing the answers and choosing the exit code are only tested.

**Proved of the answers**
- **A scramble that has a solution is never called impossible,** on any board and with any allowance (`solve`, `find_obstacle`). That every other scramble is called so is only tested.
- **No solution is shorter than a par or a lower bound, if two things hold that are only tested** (`solve`, `shortest`, `is_thorough`). One is that no table overstates the moves that its group needs. The other is that a *pass*, which is the search at one limit, never finishes without a solution when that limit is the par. Every par rests on these two, except one that `--make` picks from its list.
- **A note never gives moves that don't solve its scramble, or makes a true par or lower bound untrue** (`with_note`). It changes no count, and no answer of a search that finished. Once accepted, it gives the range or the par as described above. It's picked out for a warning just if its search ran out and it wasn't accepted. Finding each scramble's note, reading it, accepting every good one and printing the warning are only tested.
- **A comparison gives each scramble the answer of one of its groupings,** before any note is used (`best_of`). It only says that the allowance ran out if they all did, and then gives the highest bound. That it picks the search with the fewest visits is only tested.
- **A scramble that's made has just the par that was asked for** (`PositionList.fill`, `to_par`). For one that's found by walking, that rests on the two things above, and putting it in the pack is only tested.
- **A par is only said to have no more if every scramble of that par is a repeat,** on any board and with any limits (`Job.work`, `PositionList.fill`). Finding a scramble's flips and turns, and passing on the file's scrambles, are only tested.
- **A grouping is refused if the memory that's worked out for it is over the limit** (`Plan.new`). That the tables really keep to that figure, and that a grouping that fits is accepted, are only tested.

**Proved of the tables and the search**

These are parts of the two things that a par rests on. Finding a position's own entry in a table, and the loops that join these parts together, are only tested. The *fast searcher* visits a batch of positions at a time, and the other searcher visits one.
- **Capping an entry never makes it too high** (`fill_with`, `capped`). For a group of four or more, an entry stops at 30 moves over the easiest order of those tiles on those cells, and is exact up to there. Counting the moves before they're capped is only tested, and so are the tables of smaller groups, which have no cap.
- **Writing one half-byte changes no other,** and neither does counting one up.
- **A search's first estimate is never more than a solution's length,** if no table overstates (`Start.new`, `never_overstate`). That includes the estimate in the board's *mirror*, which is a flip or turn of it.
- **An entry is never read too high at the start of a search, and is followed exactly from move to move,** if each move changes it by one (`moves_from`, `after_move`, `read_entry`, src/proofs/lookup.stet). That it's never read too low is only tested, and so is the fast searcher's own way of following small groups.
- **The fast searcher's estimates never outgrow their bytes,** and it adds to them exactly, unless one would go below 0 (`Searcher`, src/counts.stet). For large groups, a move changes no other group's bits.
- **A batch drops no move that keeps to the limit, and doesn't pass over the goal,** by the estimates that it's given. No move is lost when work is put aside, or is split between cores (`move_on`, `resize_batch`, `split`).

**Checked on every run**

The proofs rely on these, and the program stops if one fails.
- Each solution is replayed to the goal before it's printed, and is just as long as the limit that found it. A note is replayed too, and is left unused if that fails. One that's used is no shorter than the lower bound.
- A scramble that's made has a solution of just its par, which is replayed too. It doesn't repeat an earlier one or one in the file, by the flips and turns that were found (`Haul`).
- The first estimate is odd or even as the scramble's solutions are.
- Each tile is in exactly one group.
- A mirror takes the board to itself, and leaves the gap's home where it is.
- Each group's bits in the fast searcher have room for all its stances, and overlap no other's.
- The paths that bring the gap home, for deciding whether a scramble is possible, get one step nearer with each move.

**Only tested**
- A file is refused at its first indented row, and other spacing changes nothing. That's tried on drawings with random blanks, tabs and comments.
- A file is read the same, line numbers and all, with each kind of line ending and with random mixes of them.
- The tables hold the right numbers, and a move changes only its own group's. They're compared with a plain breadth-first search on small boards of random shapes, and on ones whose entries are capped, with a *twin* too, which is a group that shares another's table. The code that reorders a group's tiles while its table is built is tried on every move of every order.
- A pass misses nothing. Each form of the fast searcher is compared, visit for visit, with a plain pass that works out every estimate afresh. That's on boards of up to 32 cells, with groups of up to eight, and with a capped twin, a mirror and a solution just over the limit together. The other searcher, and the sharing of a pass among the cores, are compared with true pars and with the fast one.
- Pars and lower bounds are compared with a breadth-first search on small boards, down to what's printed. Three 15-puzzles are compared with their published pars, and the largest tables with small ones.
- A search only gives up when it has used its whole allowance, and never goes over it.
- Skipping routes loses no shortest solution. Every state and barred move is checked, which covers routes of any length, on five boards with the program's own effort and on random ones with less.
- An impossible scramble is called so. That's tried on every arrangement of small boards, and on boards of up to 40 cells against the group of permutations that their moves generate.
- Building the tables and the fast searcher's layout takes at least nine tenths of the memory that was worked out, and at most 384 KiB more than it. That's tried with and without twins.
- Each size of group that fits is offered, and choosing the groups takes no more memory than the largest tables that fit.
- The fast searcher has a form for each size of group from pairs up that fits in 16 GiB. That's tried on six boards, and on a random one of each size up to 32 cells. On the 15-puzzle, 2G gives the same pars as the default for fewer visits. Times are only measured by hand.
- Notes change only the answers that ran out, and no search or row of a comparison. A pack's output with shortest, longer and wrong notes is compared with its output without them, and with its true pars.
- Each wrong note whose search ran out gets one warning, in order, and nothing else does. That's tried on random packs with every kind of blank. The output and the exit code are the same without those notes, and when standard error is full or closed.
- A pack that's made is read back with its pars, given enough allowance. That's tried at full size, up to par 1,000 and 10,000 scrambles. On small random boards, with little memory or allowance too, its pars, repeats and shortfalls are compared with a plain model.
- A par is listed whenever there's room for all the positions up to it, and by default there's room for two million of 32 cells. The list and the tables keep to `--memory` together.
- A par that's walked to gets a new allowance with each scramble, and ends when that's used up. Its scrambles differ in many cells, and so do another seed's.
- Files with different scrambles give unrelated packs, and the order of a file's scrambles doesn't matter. Making each pack from the last is tried at full size, and so is collecting them in one file.
- The output is the same on any number of cores.

## The code
| In src/ | What it does |
|-|-|
| puzzle, board | Read and write the drawings, and replay a solution |
| note | Reads the solution that's noted above a scramble |
| solvable | Decides whether a scramble is possible |
| grouping, plan | Divide the tiles, and work out the memory |
| footprints, regions, shapes, orders | Number the ways that a group can stand, and the moves between them |
| entries, database, tables | Pack, read and add up the pattern databases |
| sweep, network, capping | Build a large database, hundreds of entries at a time |
| symmetry, mirror, twins | Use the board's symmetries for a second estimate, and to share tables |
| routes | Finds the runs of moves that a search can skip |
| search, start, crew | Raise the limit pass by pass, and share a pass among the cores |
| narrow | Visits one position at a time, on any board |
| wide, batch, layout, counts, rows | Visit over a hundred positions at a time |
| stances, spots, lookup, placements | Read the tables for a whole batch, for large groups and for small ones |
| solver | Gives the verdicts, for a pack's scrambles side by side, applies their notes and picks out the wrong ones |
| shortcut | Tries small tables before large ones are built |
| maker, haul | Make a pack par by par, and keep repeats out of it |
| position_list, packed_positions | List every position up to a par |
| climb, walk | Find a scramble of a par that isn't listed |
| main, wording | The command line and the output |
| proofs/ | The longer proofs, each a part of the module that it's about |
