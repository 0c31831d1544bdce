#!/usr/bin/env python3
"""Makes packs at their real size, checks them by rules of its own, and reads them back."""
import itertools
import re

from boards import drawing, grid, replayed, ring, run


def cells_in(rows):
    words = {(r, c): word for r, row in enumerate(rows) for c, word in enumerate(row.split())}
    return {place: word for place, word in words.items() if word != "#"}


def images(goal, scramble):
    """With the gap's home in the last corner, the only flip is about the diagonal."""
    yield tuple(scramble.values())
    if all((c, r) in goal for r, c in goal):
        renamed = {goal[r, c]: goal[c, r] for r, c in goal}
        yield tuple(renamed[scramble[c, r]] for r, c in goal)


def make(text, pars, count, *options, exit_code=0):
    """Returns what's printed, and the scrambles that were made."""
    made = run(text, "--make", ",".join(map(str, pars)), "--count", str(count), *options)
    assert made.returncode == exit_code, made.returncode
    goal_rows, *blocks = (block.splitlines() for block in made.stdout.split("\n\n"))
    goal, seen, scrambles, printed_pars = cells_in(goal_rows), set(), [], []
    for comment, *rows in blocks:
        if not rows:
            continue
        par, moves = re.fullmatch(r"// par (\d+): slide (.*)", comment).groups()
        scramble = cells_in(rows)
        assert len(moves.split()) == int(par) and replayed(scramble, moves.split()) == goal
        assert seen.isdisjoint(images(goal, scramble))
        seen.update(images(goal, scramble))
        scrambles.append(tuple(scramble.values()))
        printed_pars.append(par)

    assert re.findall(r": par (\d+),", run(made.stdout).stdout) == printed_pars
    assert exit_code != 0 or printed_pars == [str(par) for par in pars for _ in range(count)]
    return made.stdout, scrambles


def fewest_differences(scrambles):
    pairs = itertools.combinations(scrambles, 2)
    return min(sum(a != b for a, b in zip(first, second)) for first, second in pairs)


# The three packs that should take a few seconds.
courtyard = "# 1 2 3 #\n4 5 6 7 8\n9 10 # 11 12\n13 14 15 16 .\n"
pack, scrambles = make(courtyard, [20, 40, 60, 80], 20)
assert fewest_differences(scrambles[20:]) >= 6
assert fewest_differences(make(drawing(grid(4, 4)), [50], 1000)[1]) >= 5
assert fewest_differences(make(drawing(grid(5, 5)), [60], 10)[1]) >= 12

# The pack doesn't depend on the number of cores.
assert run(courtyard, "--make", "20,40,60,80", "--count", "20", cores="1").stdout == pack

# With too little allowance to read it back, each scramble still gets its par or its note.
hurried = run(pack, "--memory", "4M", "--allowance", "100000")
notes = re.findall(r"// par (\d+): (slide .*)", pack)
answers = re.findall(r"(?:: par|par is from (\d+) to) (\d+).*\n  (slide .*)", hurried.stdout)
assert hurried.returncode == 3 and len(answers) == len(notes) and any(low for low, _, _ in answers)
for (low, high, moves), (par, noted) in zip(answers, notes):
    assert high == par and (not low or (int(low) < int(par) and moves == noted))

# It can be extended, even with the same seed.
assert set(make(pack, [20, 40, 60, 80], 20)[1]).isdisjoint(scrambles)

# The 2 by 5 board has 1,814,400 positions, of which two have par 55, and none has more.
pack, scrambles = make(drawing(grid(2, 5)), [1000, 55, 56], 3, exit_code=1)
assert re.findall(r"par (\d+): made (\d) of 3, and there are no more", pack) == [
    ("1000", "0"),
    ("55", "2"),
    ("56", "0"),
]

# The 15-puzzle has 3,938 positions of par 11, and none with an odd par is its own image.
assert len(make(drawing(grid(4, 4)), [11], 10_000, exit_code=1)[1]) == 3938 // 2

# The largest count, from a list and by climbing, on as many cells as a wide searcher takes.
make(drawing(grid(4, 8)), [16, 30], 10_000)

# The largest par, and more cells than a byte can number.
pack, scrambles = make(drawing(ring(250)), [1000], 3, exit_code=1)
assert len(scrambles) == 2
assert run(pack, "--allowance", "1").stdout.count("par 1000, after 1 position\n  slide") == 2
make(drawing(grid(17, 17)), [5, 40], 5)

# No scramble of the 15-puzzle has a par of over 80, but there are too many to list.
pack, _ = make(drawing(grid(4, 4)), [1000, 1, 30], 2, "--allowance", "20000000", exit_code=3)
assert "par 1000: made 0 of 2, then ran out of allowance" in pack
assert "par 1: made 1 of 2, and there are no more" in pack and pack.count("par 30: slide") == 2
