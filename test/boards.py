"""What large.py and make.py share. It goes by rules of its own, and none of the program's.

A position maps the (row, column) of each open cell to what's drawn there, in reading order.
"""
import os
import subprocess


def run(text, *options, cores=None):
    env = os.environ | ({"STET_CORES": cores} if cores else {})
    command = [os.environ["PROGRAM"], "-", *options]
    return subprocess.run(command, input=text, stdout=subprocess.PIPE, text=True, env=env)


def grid(height, width, is_wall=lambda row, column: False):
    """Returns a goal with its tiles in order, and its gap in the last cell."""
    places = [(r, c) for r in range(height) for c in range(width) if not is_wall(r, c)]
    return {place: str(at + 1) for at, place in enumerate(places[:-1])} | {places[-1]: "."}


def ring(width):
    return grid(3, width, lambda row, column: row == 1 and 0 < column < width - 1)


def drawing(position):
    height, width = (max(place[axis] for place in position) + 1 for axis in (0, 1))
    rows = ([position.get((row, column), "#") for column in range(width)] for row in range(height))
    return "".join(" ".join(row) + "\n" for row in rows)


def replayed(scramble, moves):
    """Returns the position after sliding these tiles, each of which has to be beside the gap."""
    places = {tile: place for place, tile in scramble.items()}
    for tile in moves:
        assert sum(abs(a - b) for a, b in zip(places[tile], places["."])) == 1
        places[tile], places["."] = places["."], places[tile]
    return {place: tile for tile, place in places.items()}
