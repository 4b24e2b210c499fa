#!/bin/sh
# Runs the built program on shapes in which many edges meet. Each takes a second or two, but would
# take minutes if all the edges at a spot were compared in pairs.
set -eu

# Checks the file "in", and compares the exit code and the number of fatal faults.
expect_quickly() {
  code=0
  timeout 20 "$PROGRAM" in > report || code=$?
  [ "$code" != 124 ] || { echo "$(head -n 1 in): still running after 20 seconds"; exit 1; }
  found="$code $(grep -c '^  fatal' report || true)"
  [ "$found" = "$1 $2" ] || { echo "$(head -n 1 in): expected $1 $2, but got $found"; exit 1; }
}

# 1,000 contours that were cut off at the edge of a map, which 5,000 plots touch from outside.
awk 'BEGIN {
  print "shape contours"
  for (i = 1; i <= 1000; i++) printf "ring %d 0, %d 0, 0 %d, %d 0\n", -i, 10000 + i, i, -i
  for (i = 0; i < 10000; i += 2) printf "ring %d 0, %d -1, %d -1, %d 0\n", i, i, i + 1, i
}' > in
expect_quickly 1 499500

# 100,000 slices that touch at one point.
awk 'BEGIN {
  print "shape slices"
  for (i = 0; i < 200000; i += 2) printf "ring 0 0, 9 %d, 9 %d, 0 0\n", i, i + 1
}' > in
expect_quickly 0 0
