#!/bin/sh
# Runs the built program on large GeoJSON files, each all on one line.
set -eu

# Writes the file "in", from some awk that prints its features.
draw() {
  awk 'BEGIN {
    printf "{\"type\":\"FeatureCollection\",\"features\":["
    start = "{\"type\":\"Feature\",\"geometry\":{\"type\":\"MultiPolygon\",\"coordinates\":["
    '"$1"'
    printf "]}"
  }' > in
}

check() { timeout 30 "$PROGRAM" --geojson --decimals 7 "$@" > report; }

expect_last_line() {
  [ "$(tail -n 1 "$1")" = "$2" ] || { echo "expected $2, but got $(tail -n 1 "$1")"; exit 1; }
}

# Takes the exit code, the summary and the table's last row. The copy has to be sound, and settled.
expect_repair() {
  code=0
  check in --repaired once --areas areas --faults faults || code=$?
  [ "$code" = "$1" ] || { echo "expected exit code $1, but got $code"; exit 1; }
  expect_last_line report "$2"
  expect_last_line areas "$3"
  [ "$(grep -cE ',(harmless|fatal),' faults)" = "$(grep -cE '^  (harmless|fatal):' report)" ]
  check once --repaired twice --areas areas_again
  cmp once twice
  cmp areas areas_again
  tail -n 1 report | grep -q ' 0 repairable, 0 rejected'
}

# 50,000 features of 20 corners on a parabola. By turns they're backward, sound and crossed.
draw '
  for (f = 0; f < 50000; f++) {
    printf "%s%s[[", f ? "," : "", start
    for (i = 0; i <= 20; i++) {
      x = i % 20
      if (f % 3 == 0) x = 19 - x
      if (f % 3 == 2 && (x == 5 || x == 6)) x = 11 - x
      printf "%s[122.%07d,37.%07d,12.5]", i ? "," : "", f * 20 + x, x * x
    }
    printf "]]]},\"properties\":{\"name\":\"plot %d\"}}", f + 1
  }'
expect_repair 1 '50000 shapes: 16667 sound, 16667 repairable, 16666 rejected' \
  'plot 50000,50000,1140,2280'

# One feature of 250,000 polygons, which are backward and collapsed by turns.
draw '
  printf "%s", start
  for (i = 0; i < 250000; i++) {
    printf "%s[[[%de-7,0],[%de-7,%de-7],", i ? "," : "", 3 * i, 3 * i, i % 2 * 2
    printf "[%de-7,0],[%de-7,0]]]", 3 * i + 1, 3 * i
  }
  printf "]}}"'
expect_repair 0 '1 shape: 0 sound, 1 repairable, 0 rejected' 'unnamed,1,125000,250000'

# 500,000 properties, of which one is nested a million deep, and a number of a million digits.
draw '
  printf "%s[[[0,0],[0,2e-7],[1", start
  for (i = 0; i < 1000000; i++) printf "0"
  printf "e-1000007,0],[0,0]]]]},\"properties\":{"
  for (i = 0; i < 500000; i++) printf "\"p%d\":0,", i
  printf "\"deep\":"
  for (i = 0; i < 1000000; i++) printf "["
  for (i = 0; i < 1000000; i++) printf "]"
  printf ",\"name\":\"odd\"}}"'
expect_repair 0 '1 shape: 0 sound, 1 repairable, 0 rejected' 'odd,1,1,2'
