# slides

Finds the shortest solution, or *par*, for scrambles of a sliding-tile board of any shape. It divides the tiles into groups, tabulates the moves that each group needs alone in half a byte per entry, and uses those pattern databases to guide a depth-first search with a rising limit.

## Running it
Build it with `stet build`, which writes tmp/main. A puzzle file has a drawing of the goal and then one for each scramble, with blank lines between them. A cell is a tile's number, `#` for a wall or `.` for the gap. Put spaces between cells, and start a comment with `//`. This is the goal in examples/courtyard.txt:

     #  1  2  3  #
     4  5  6  7  8
     9 10  # 11 12
    13 14 15 16  .

A solution lists the tiles to slide into the gap. The long lines are cut short here.

    $ tmp/main examples/courtyard.txt
    Groups: 1 2 3 5 6 / 7 8 11 12 16 / 9 10 13 14 15 / 4
    Memory: 4.3 MiB

    Scramble 1 (line 7): par 58, after 1,376 positions
      slide 9 16 3 5 8 2 12 7 11 14 16 15 13 10 14 16 ...
    Scramble 2 (line 12): par 44, after 17,493 positions
      slide 4 13 9 4 5 3 15 16 11 14 8 11 16 15 3 6 ...
    Scramble 3 (line 18): impossible, because two tiles in tile 1's part of the board are swapped

`--compare` tries each size of group that fits, and any groupings of your own, and then prints the solutions. The last row is the one made by hand.

    $ tmp/main examples/courtyard.txt --compare --memory 64M --groups '1 2 3 5 6 7 / 4 9 10 13 14 / 8 11 12 15 16'
        Memory          Visited  Ran out  Groups
       1.8 KiB        6,408,622        0  1 / 2 / 3 / 4 / 5 / 6 / 7 / 8 / 9 / 10 / 11 / 12 / 13 / 14 / 15 / 16
      12.7 KiB        3,962,830        0  1 2 / 4 5 / 9 10 / 7 8 / 3 6 / 13 14 / 11 12 / 15 16
     115.5 KiB          108,643        0  3 7 8 / 2 5 6 / 4 9 10 / 13 14 15 / 11 12 16 / 1
       1.2 MiB           43,824        0  2 3 6 7 / 1 4 5 9 / 10 13 14 15 / 8 11 12 16
       4.3 MiB           18,869        0  1 2 3 5 6 / 7 8 11 12 16 / 9 10 13 14 15 / 4
      29.2 MiB            4,321        0  1 2 3 4 5 6 / 7 8 11 12 15 16 / 9 10 13 14
      20.7 MiB            6,469        0  1 2 3 5 6 7 / 4 9 10 13 14 / 8 11 12 15 16
    ...

A search that runs out of allowance says what it has shown so far.

    $ tmp/main examples/courtyard.txt --memory 4K --allowance 1000
    ...
    Scramble 1 (line 7): ran out of allowance after 1,000 positions, so par is 44 or more
    ...

| Option | Meaning | Default |
|-|-|-|
| `-m`, `--memory SIZE` | The most that the tables may take, even while they're built | 512M |
| `-a`, `--allowance N` | The most positions that one search may visit | 1000000000 |
| `-g`, `--groups GROUPS` | Your own groups, of up to 8 tiles each | chosen for you |
| `-c`, `--compare` | Compare groupings | |

Name the file `-` to read standard input. The exit code is 3 if a scramble ran out of allowance, or else 1 if one is impossible, or else 0. It's 2 for a bad file or option.

## How fast it is
These are whole runs on four cores with AVX-512, with the default options and the building of the tables. With only AVX2 they take about twice as long, and print the same.

| Pack | Time | Peak memory |
|-|-|-|
| 1,000 fully shuffled scrambles of the 15-puzzle | 0.6 s | 171 MB |
| 20 fully shuffled scrambles of the courtyard | 0.7 s | 344 MB |
| 20 scrambles of 100 moves, on a 5 by 5 board with a wall in its middle | 0.4 to 1.2 s | 149 MB |
| The courtyard's pack with `--compare --allowance 20000000` | 3.4 s | 347 MB |

The search visits 150 to 900 million positions a second, and the most with small groups. A board of over 32 cells, or a par of over 250, is searched one position at a time, which is several times slower. A fully shuffled 24-puzzle can still need more than the default allowance. The whole process takes up to about 20 MiB more than its tables.

## How sure it is
**Proved**
- Writing one half-byte changes no other, and neither does counting one up. If a move changes what a group needs by one, the searcher that visits one position at a time works out the new number exactly from the old one and the entry. That the entries are right, that a move does change the number so, and that the fast searcher does the same, are only tested.
- A grouping is refused if the memory that's worked out for it is over the limit. That the tables really take that much, and that a grouping that fits is accepted, are only tested.
- Running out of allowance never makes the verdict "impossible". That comes only from a separate check, which does no search. That the check is right is only tested.

**Checked on every run**
- Each solution is replayed to the goal before it's printed.
- Each tile is in exactly one group.

**Only tested**
- The tables hold the right numbers, the estimate never exceeds the moves that are left, even when an entry is capped, and each par and lower bound is true. These are compared with a plain breadth-first search on small boards of random shapes, and on one whose entries are capped. Three 15-puzzles are compared with their published pars.
- The ways of saving work lose no shortest solution: skipping routes that repeat another, reading the tables in a mirror, sharing a table between groups, and skipping the last pass. The fast searcher is compared with the one that visits one position at a time.
- A scramble is called impossible exactly when it is. That's tried on every arrangement of small boards.
- The output is the same on any number of cores.

## The code
| In src/ | What it does |
|-|-|
| puzzle, board | Read the drawings, and replay a solution |
| solvable | Decides whether a scramble is possible |
| grouping, plan | Divide the tiles, and work out the memory |
| footprints, regions, shapes, orders | Number the ways that a group can stand, and the moves between them |
| entries, database, tables | Pack, read and add up the pattern databases |
| sweep, network | Build a large database, hundreds of entries at a time |
| symmetry, mirror, twins | Use the board's symmetries for a second estimate, and to share tables |
| routes | Finds the runs of moves that a search can skip |
| search, start, crew | Raise the limit pass by pass, and share a pass among the cores |
| narrow | Visits one position at a time, on any board |
| wide, batch, layout, rows | Visit over a hundred positions at a time |
| stances, lookup, placements | Read the tables for a whole batch, for large groups and for small ones |
| solver | Gives the verdicts, for a pack's scrambles side by side |
| shortcut | Tries small tables before large ones are built |
| main, wording | The command line and the output |
