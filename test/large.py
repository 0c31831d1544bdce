#!/usr/bin/env python3
"""Runs the built program on large boards, and replays what it prints by rules of its own."""
import random
import re

from boards import drawing, grid, replayed, ring, run


def neighbors(position, place):
    row, column = place
    around = [(row - 1, column), (row + 1, column), (row, column - 1), (row, column + 1)]
    return [other for other in around if other in position]


def gap_in(position):
    return next(place for place, tile in position.items() if tile == ".")


def scrambled(goal, steps, seed):
    rng, position, gap, last = random.Random(seed), dict(goal), gap_in(goal), None
    for _ in range(steps):
        source = rng.choice([place for place in neighbors(position, gap) if place != last])
        position[gap], position[source] = position[source], "."
        gap, last = source, gap
    return position


def output_after(steps, goal, *options, count=1):
    """Scrambles a board, checks that the printed solutions reach the goal, and returns the output."""
    positions = [scrambled(goal, steps, seed) for seed in range(1, count + 1)]
    solved = run("\n".join(drawing(position) for position in [goal, *positions]), *options)
    assert solved.returncode == 0, solved.returncode
    answers = re.findall(r"par (\d+), .*\n  slide (.*)", solved.stdout)
    assert len(answers) == count
    for position, (par, moves) in zip(positions, answers):
        assert replayed(position, moves.split()) == goal
        assert int(par) == len(moves.split()) <= steps
    return solved.stdout


def numbers_after(word, output):
    return [int(number.replace(",", "")) for number in re.findall(word + r" ([\d,]+)", output)]


def pars_after(steps, goal, *options, count=1):
    return numbers_after("par", output_after(steps, goal, *options, count=count))


# The 24-puzzle, with the largest tables that the default limit allows, and with smaller ones.
square = grid(5, 5)
six_each = "1 2 3 6 7 8 / 11 12 16 17 21 22 / 4 5 9 10 14 15 / 13 18 19 20 23 24"
assert pars_after(80, square, "--groups", six_each) == pars_after(80, square, "--memory", "32M")


def in_groups_of(size, goal):
    tiles = [str(number) for number in range(1, len(goal))]
    return " / ".join(" ".join(tiles[at : at + size]) for at in range(0, len(tiles), size))


# Tables that are too large for the other tests give the pars that groups of three do.
for size, goal in [
    (8, grid(2, 7)),
    (7, grid(3, 6)),
    (6, grid(5, 5, lambda row, column: row == column == 2)),  # It has a mirror.
    (6, grid(4, 7)),
    (5, grid(4, 8)),
    (8, grid(3, 5)),  # These three have split fields.
    (7, grid(4, 5)),
    (6, grid(4, 8)),
]:
    large, small = (
        pars_after(46, goal, "--memory", "2G", "--groups", in_groups_of(each, goal), count=40)
        for each in (size, 3)
    )
    assert large == small, (size, goal)

# More memory gives the same pars for less work. Visits stand in for time, which is too noisy.
less, more = (output_after(500, grid(4, 4), "-m", limit, count=1000) for limit in ("512M", "2G"))
assert numbers_after("par", more) == numbers_after("par", less)
assert sum(numbers_after("after", more)) < sum(numbers_after("after", less))

# Far more cells than a word has bits.
pars_after(40, grid(20, 20))

# On a ring there's no way to cut a scramble short, so this solution is 100,000 moves deep.
assert pars_after(100_000, ring(250)) == [100_000]
