#!/bin/sh
# Runs the built program on shapes of about a million corners, laid out so that comparing edges or
# rings in pairs would take hours.
set -eu

# Repairs the file "in", checks its row in the table of areas, and repairs the copy again.
expect_row() {
  "$PROGRAM" in --repaired once --areas areas > report
  [ "$(tail -n 1 areas)" = "$1" ] || { echo "expected $1, but got $(tail -n 1 areas)"; exit 1; }
  "$PROGRAM" once --repaired twice > report
  cmp once twice
  tail -n 1 report | grep -q ' 0 repairable, 0 rejected$'
}

# A saw with 500,000 long slanted teeth, each of area 500,000, on a base that's 1 wide.
awk 'BEGIN {
  printf "shape saw\nring -1 0"
  for (i = 0; i < 500000; i++) printf ", 0 %d, 1000000 %d", i, i + 1000000
  print ", 0 500000, -1 500000, -1 0"
}' > in
expect_row saw,1,250000500000,500001000000

# 250,000 squares, each inside the next. The holes all run the wrong way.
awk 'BEGIN {
  print "shape target"
  for (i = 1; i <= 250000; i++) printf "ring -%d -%d, %d -%d, %d %d, -%d %d, -%d -%d\n", i, i, i, i, i, i, i, i, i, i
}' > in
expect_row target,1,125000500000,250001000000

# A ring that starts at the tip of a spike with 500,000 bends.
awk 'BEGIN {
  printf "shape whip\nring "
  for (i = 500000; i >= 0; i--) printf "%d %d, ", i, i % 2
  printf "%s", "-5 0, 0 -5"
  for (i = 0; i <= 500000; i++) printf ", %d %d", i, i % 2
  print ""
}' > in
expect_row whip,1,12.5,25

# 250,000 small shapes, each with a spike.
awk 'BEGIN { for (i = 1; i <= 250000; i++) printf "shape s%d\nring 0 0, 9 0, 4 0, 0 4, 0 0\n", i }' > in
expect_row s250000,499999,8,16

# One chain of 250,000 holes from side to side, which is pinched at both ends and between each two.
awk 'BEGIN {
  print "shape chain\nring 0 -2, 500000 -2, 500000 2, 0 2, 0 -2"
  for (i = 0; i < 500000; i += 2) printf "hole %d 0, %d 1, %d 0, %d 0\n", i, i + 1, i + 2, i
}' > in
code=0
"$PROGRAM" in --faults faults > report || code=$?
[ "$code" = 1 ]
[ "$(grep -c 'holes cut the shape apart' report)" = 250001 ]
[ "$(grep -c '^chain,1,fatal,holes cut the shape apart,\([0-9]*\),0,at (\1 0)$' faults)" = 250001 ]
