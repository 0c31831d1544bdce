#!/bin/sh
# Asks packs for more, at their real size. It runs $PROGRAM in an empty folder.
set -eu

# Checks how many different scrambles the packs hold between them.
expect_levels() {
  expected=$1
  shift
  levels=$(awk 'BEGIN { RS = ""; FS = "\n" } /slide/ { $1 = ""; seen[$0] = 1 }
    END { for (level in seen) count++; print count + 0 }' "$@")
  [ "$levels" = "$expected" ] || { echo "$*: $levels levels, and not $expected"; exit 1; }
}

# Makes the packs $1.1 to $1.$2, each from the one before, with the remaining options.
make_chain() {
  name=$1 length=$2
  shift 2
  for at in $(seq "$length"); do
    "$PROGRAM" "$name.$((at - 1))" "$@" > "$name.$at" || { tail -n 1 "$name.$at"; exit 1; }
  done
}

printf '1 2 3\n4 5 6\n7 8 .\n' > eight.0
printf '1 2 3 4\n5 6 7 8\n9 10 11 12\n13 14 15 .\n' > fifteen.0
printf '1 2 3 4 5\n6 7 8 9 10\n11 12 13 14 15\n16 17 18 19 20\n21 22 23 24 .\n' > twenty-four.0

make_chain twenty-four 3 --make 90 --count 300
expect_levels 900 twenty-four.*

make_chain fifteen 10 --make 40 --count 5
expect_levels 50 fifteen.*

# This par is picked from the list. It has 16,993 scrambles, so one seed in 20 has a level twice.
make_chain eight 10 --make 20 --count 5
expect_levels 50 eight.*

# Collecting packs as README.md shows gives all 44 scrambles of this par, each of them once.
printf '1 2 3\n4 5 .\n' > goal.txt
"$PROGRAM" goal.txt --make 14 --count 4 > all.txt
for _ in $(seq 10); do
  "$PROGRAM" all.txt --make 14 --count 4 > more.txt
  sed -n '/^$/,$p' more.txt >> all.txt
done
expect_levels 44 all.txt
"$PROGRAM" all.txt > answers.txt
[ "$(grep -c '^Scramble' answers.txt)" = 44 ]
[ "$(grep -c ': par 14,' answers.txt)" = 44 ]
