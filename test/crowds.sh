#!/bin/sh
# Runs the built program on shapes in which many edges meet. Each takes a second or two, but would
# take minutes if all the edges at a spot were compared in pairs.
set -eu

# Prints a shape with this name, from some awk that calls ring(x, y), to(x, y) and end().
draw() {
  awk -v name="$1" -v turns="$turns" '
    function corner(x, y,  turn, was) {
      for (turn = 0; turn < turns; turn++) { was = x; x = -y; y = was }
      return sprintf("%.0f %.0f", x, y)
    }
    function ring(x, y) { first = corner(x, y); printf "ring %s", first }
    function to(x, y) { printf ", %s", corner(x, y) }
    function end() { print ", " first }
    function triangle(a, b, c, d, e, f) { ring(a, b); to(c, d); to(e, f); end() }
    BEGIN { print "shape " name ", turned " turns " times"; '"$2"' }'
}

# Runs the program on "in". Takes the exit code and the number of fatal faults that it should get,
# and perhaps an option.
expect_report() {
  code=0
  timeout 20 "$PROGRAM" ${3-} in > report || code=$?
  [ "$code" != 124 ] || { echo "$(head -n 1 in): still running after 20 seconds"; exit 1; }
  found="$code $(grep -c '^  fatal' report || true)"
  [ "$found" = "$1 $2" ] || { echo "$(head -n 1 in): expected $1 $2, but got $found"; exit 1; }
}

# Takes a name, the exit code and the number of fatal faults that it should get, and a drawing.
expect_quickly() {
  draw "$1" "$4" > in
  expect_report "$2" "$3" --max-tangles=1000000
}

# Takes a name and a drawing with far too many tangles. A sound shape after it must get its verdict.
expect_first_tangles() {
  { draw "$1" "$2"; draw yard 'triangle(0, 0, 4, 0, 0, 3)'; } > in
  expect_report 1 100
  [ "$(tail -n 4 report | head -n 1)" = '  more tangles not listed (see --max-tangles)' ]
  [ "$(tail -n 1 report)" = '2 shapes: 1 sound, 0 repairable, 1 rejected' ]
}

# Draws a ring with 50,000 edges through (0 0), which meet nowhere else.
star='
  ring(-10, 0); to(-9, 0)
  for (i = 0; i < 50000; i += 2) { to(9, i); to(9, i + 1); to(-9, -i - 1); to(-9, -i - 2) }
  to(-10, -50000); end()'

plots='for (i = 0; i < 10000; i += 2) triangle(i, 0, i, -1, i + 1, -1)'

# Quarter turns decide whether the edges start or end at a shared point, and which are vertical.
for turns in 0 1 2; do
  # 1,000 edges along the side of a map, which 5,000 plots touch. Each two of the 1,000 overlap.
  expect_quickly contours 1 499500 "$plots"'
    for (i = 1; i <= 1000; i++) triangle(-i, 0, 10000 + i, 0, 0, i)'
  expect_quickly spiral 1 499500 "$plots"'
    ring(-1001, -5)
    for (i = 1; i <= 1000; i++) { to(-i, 0); to(10000 + i, 0); to(0, i) }
    to(-1001, 0); end()'

  # 100,000 rings that touch at one point: side by side, as holes, and each inside the next.
  expect_quickly slices 0 0 '
    for (i = 0; i < 200000; i += 2) triangle(0, 0, 9, i, 9, i + 1)'
  expect_quickly holes 0 0 '
    triangle(0, -9, 900000, -9, 0, 900000)
    for (i = 0; i < 200000; i += 2) triangle(0, 0, 9, i + 1, 9, i)'
  expect_quickly wedges 0 0 '
    for (i = 1; i <= 100000; i++) {
      y = i % 2 ? -i * i : i * i
      triangle(0, 0, i, -y, i, y)
    }'

  # Two rings in such a crowd cross, at that point and at one other.
  expect_quickly tangle 1 2 '
    for (i = 0; i < 200000; i += 2) triangle(0, 0, 9, i, 9, i + 1)
    triangle(0, 0, 9, -9, 9, -7); triangle(0, 0, 18, -16, 18, -12)'

  # 100,000 corners on a circle, in shuffled order.
  expect_first_tangles shuffled '
    srand(1)
    for (i = 0; i < 100000; i++) { j = int(rand() * (i + 1)); order[i] = order[j]; order[j] = i }
    ring(1e9, -1)
    for (i = 0; i < 100000; i++) to(1e9 * cos(order[i] / 16000), 1e9 * sin(order[i] / 16000))
    end()'

  # Edges cross at one spot: between corners, and at another ring's corner.
  expect_first_tangles star "$star"
  expect_first_tangles pinned "$star; triangle(0, 0, 1, -90000, 2, -90000)"

  # At one corner, a ring touches itself, rings cross, and many rings each touch themselves.
  expect_first_tangles petals '
    ring(0, 0)
    for (i = 0; i < 70000; i += 2) { to(9, i); to(9, i + 1); to(0, 0) }
    end()'
  expect_first_tangles fans '
    for (i = 1; i <= 35000; i++) triangle(0, 0, 9, i, 9, 35000 + i)'
  expect_first_tangles flowers '
    for (i = 0; i < 70000; i += 4) {
      ring(0, 0); to(9, i); to(9, i + 1); to(0, 0); to(9, i + 2); to(9, i + 3); end()
    }'

  # Edges lie along one line, and begin one after another, or all at once.
  expect_first_tangles coil '
    ring(-35001, -5)
    for (i = 1; i <= 35000; i++) { to(-i, 0); to(i, 0); to(0, i) }
    to(-35001, 0); end()'
  expect_first_tangles laps '
    ring(0, 0)
    for (i = 1; i <= 35000; i++) { to(9, 0); to(9, i); to(0, 0) }
    end()'
done
