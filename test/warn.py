#!/usr/bin/env python3
"""Checks a large pack's warnings, and that nothing else changes if they can't be written."""
import os
import subprocess

count = 50_000
pack = "1 2 3\n4 5 .\n" + "\n// par 2: slide 4 5\n1 2 3\n4 . 5\n" * count


def run(text, **streams):
    command = [os.environ["PROGRAM"], "-", "--allowance", "1"]
    return subprocess.run(command, input=text.encode(), stdout=subprocess.PIPE, **streams)


plain = run(pack.replace("slide", "try"), stderr=subprocess.PIPE)
assert plain.returncode == 3 and plain.stderr == b""

warnings = "".join(
    f"slides: line {4 * at + 4}: this note doesn't solve its scramble, so it isn't used\n"
    for at in range(count)
)
for ending in ["\n", "\r\n", "\r"]:
    warned = run(pack.replace("\n", ending), stderr=subprocess.PIPE)
    assert (warned.returncode, warned.stdout, warned.stderr) == (3, plain.stdout, warnings.encode())

reader, unread = os.pipe()
os.close(reader)
with open("/dev/full", "w") as full:
    for streams in [{"stderr": full}, {"stderr": unread}, {"preexec_fn": lambda: os.close(2)}]:
        lost = run(pack, **streams)
        assert (lost.returncode, lost.stdout) == (3, plain.stdout), streams
