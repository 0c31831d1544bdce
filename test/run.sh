#!/bin/sh
# Tests the output and exit codes of the built program, $PROGRAM. It runs in an empty folder.
set -eu

# Runs the program, saves what it prints in the file out, and checks its exit code.
expect_exit() {
  expected_code=$1
  shift
  code=0
  "$PROGRAM" "$@" > out 2>&1 || code=$?
  [ "$code" = "$expected_code" ] || { echo "$*: exit code $code: $(cat out)"; exit 1; }
}

expect_text() {
  grep -qF -- "$1" out || { echo "expected '$1', but got: $(cat out)"; exit 1; }
}

# The first three of Korf's 100 scrambles of the 15-puzzle (1985), whose pars are published.
cat > korf <<'END'
 .  1  2  3
 4  5  6  7
 8  9 10 11
12 13 14 15

14 13 15  7
11 12  9  5
 6  .  2  1
 4  8 10  3

13  5  4 10
 9 12  8 14
 2  3  7  1
 . 15 11  6

14  7  8  2
13 11 10  4
 9 12  5  .
 3  6  1 15
END
expect_exit 0 korf
expect_text 'Scramble 1 (line 6): par 57,'
expect_text 'Scramble 2 (line 11): par 55,'
expect_text 'Scramble 3 (line 16): par 59,'

# The output doesn't depend on the number of cores.
expect_exit 0 korf --memory 20M
STET_CORES=1 "$PROGRAM" korf --memory 20M | diff - out

expect_exit 3 korf --memory 1M --allowance 1000
expect_text 'ran out of allowance after 1,000 positions'

expect_exit 2 missing
expect_text 'no such file or folder'

expect_exit 0 --help
expect_text usage
