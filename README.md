# slides

Finds the shortest solution, or *par*, for scrambles of a sliding-tile board of any shape. It divides the tiles into groups, tabulates the moves that each group needs alone in half a byte per entry, and uses those pattern databases to guide a depth-first search with a rising limit.

## Running it
Build it with `stet build`, which writes tmp/main. A puzzle file has a drawing of the goal and then one for each scramble, with blank lines between them. A cell is a tile's number, `#` for a wall or `.` for the gap. Put spaces between cells, and start a comment with `//`. This is the goal in examples/courtyard.txt:

     #  1  2  3  #
     4  5  6  7  8
     9 10  # 11 12
    13 14 15 16  .

A solution lists the tiles to slide into the gap. The long lines are cut short here.

    $ tmp/main examples/courtyard.txt
    Groups: 1 2 4 5 6 / 9 10 13 14 15 / 3 7 8 11 12 / 16
    Memory: 4.0 MiB

    Scramble 1 (line 7): par 58, after 40,282 positions
      slide 9 16 3 5 8 2 12 7 11 14 16 15 13 10 14 16 ...
    Scramble 2 (line 12): par 44, after 20,304 positions
      slide 4 13 9 4 5 3 15 16 11 14 8 11 16 15 3 6 ...
    Scramble 3 (line 18): impossible, because two tiles in tile 1's part of the board are swapped

`--compare` tries each size of group that fits, and any groupings of your own, and then prints the solutions. A grouping made by hand can beat the automatic ones, as the last row does.

    $ tmp/main examples/courtyard.txt --compare --memory 64M --groups '1 2 3 5 6 7 / 4 9 10 13 14 / 8 11 12 15 16'
        Memory          Visited  Ran out  Groups
       2.0 KiB       15,989,579        0  1 / 2 / 3 / 4 / 5 / 6 / 7 / 8 / 9 / 10 / 11 / 12 / 13 / 14 / 15 / 16
      11.2 KiB        7,823,344        0  1 2 / 4 5 / 9 10 / 3 7 / 6 8 / 13 14 / 11 12 / 15 16
      85.8 KiB        1,275,036        0  1 2 5 / 4 9 10 / 3 6 7 / 13 14 15 / 8 11 12 / 16
     579.7 KiB          140,732        0  4 5 9 10 / 1 2 3 6 / 13 14 15 16 / 7 8 11 12
       4.0 MiB           60,586        0  1 2 4 5 6 / 9 10 13 14 15 / 3 7 8 11 12 / 16
      31.4 MiB           17,402        0  3 7 8 11 12 16 / 1 2 4 5 6 10 / 9 13 14 15
      23.1 MiB            2,442        0  1 2 3 5 6 7 / 4 9 10 13 14 / 8 11 12 15 16
    ...

A search that runs out of allowance says what it has shown so far.

    $ tmp/main examples/courtyard.txt --memory 4K --allowance 1000
    ...
    Scramble 1 (line 7): ran out of allowance after 1,000 positions, so par is 44 or more
    ...

| Option | Meaning | Default |
|-|-|-|
| `-m`, `--memory SIZE` | The most that the tables may take, even while they're built | 512M |
| `-a`, `--allowance N` | The most positions that one search may visit | 1000000000 |
| `-g`, `--groups GROUPS` | Your own groups, of up to 8 tiles each | chosen for you |
| `-c`, `--compare` | Compare groupings | |

Name the file `-` to read standard input. The exit code is 3 if a scramble ran out of allowance, or else 1 if one is impossible, or else 0. It's 2 for a bad file or option.

On four cores, the 15-puzzle's tables take 1.5 s to build (171 MiB) and the 24-puzzle's take 5 s (421 MiB). The search visits about 60 million positions a second. That settles a random 15-puzzle in milliseconds, but a fully shuffled 24-puzzle usually needs more than the default allowance. The whole process takes up to a tenth more memory than its tables, and a few MiB besides.

## How sure it is
**Proved**
- An entry never stands for more moves than it was made from, even when it's capped, and it's exact below the cap. Writing one half-byte changes no other.
- A grouping is refused if the memory that's worked out for it is over the limit. That the tables really take that much, and that a grouping that fits is accepted, are only tested.
- Running out of allowance never makes the verdict "impossible". That comes only from a separate check, which does no search. That the check is right is only tested.

**Checked on every run**
- Each solution is replayed to the goal before it's printed.
- Each tile is in exactly one group.

**Only tested**
- The tables hold the right numbers, the estimate never exceeds the moves that are left, and each par and lower bound is true. These are compared with a plain breadth-first search on small boards of random shapes, and on one whose entries are capped. Three 15-puzzles are compared with their published pars.
- A scramble is called impossible exactly when it is. That's tried on every arrangement of small boards.
- The output is the same on any number of cores.

## The code
| In src/ | What it does |
|-|-|
| puzzle, board | Read the drawings, and replay a solution |
| solvable | Decides whether a scramble is possible |
| grouping, plan | Divide the tiles, and work out the memory |
| shapes, orders | Number the ways that a group can stand, and the moves between them |
| entries, database, tables | Pack, build and add up the pattern databases |
| search, solver | Find a shortest solution, and give the verdict |
| shortcut | Tries small tables before large ones are built |
| main, wording | The command line and the output |
