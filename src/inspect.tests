import ./area
import ./helpers { high_limit, points, repaired_outline, shape_of }
import ./line_format { parse }
import ./report

// Inspects a shape with these lines, and returns its verdict and faults, each fault followed by its
// edges in the form ring:corner-corner.
fn findings(rings: [Str]) -> Text { findings_in(parse("shape a\n{rings.join("\n")}")[0]) }

// The same, for polygons whose rings are separated by semicolons.
fn polygon_findings(polygons: [Str]) -> Text {
  findings_in(shape_of(polygons.map(polygon => polygon.split(';').map(ring => points(ring)))))
}

fn findings_in(shape: Shape) -> Text {
  inspection = inspect(shape, high_limit)
  var text = "{inspection.verdict().name}"
  for fault in inspection.faults {
    edges = fault.edges.map(edge => " {edge.ring + 1}:{edge.from_corner}-{edge.to_corner}")
    text += "; {report.fault_text(fault)}{edges.join("")}"
  }

  text
}

const square = "ring 0 0, 10 0, 10 10, 0 10, 0 0"

expect findings([square]) == "sound"
expect findings(["ring 0 0, 2 0, 4 0, 0 4, 0 0"]) == "sound"

test "repeated corners and spikes are harmless, and a spike is named once, at its tip" {
  expect findings(["ring 0 0, 4 0, 4 0, 0 4, 0 0"]) == "repairable; repeated corner at (4 0) 1:2-3"
  expect findings(["ring 9 0, 4 0, 0 4, 0 0, 9 0"]) == "repairable; spike at (9 0) 1:4-5 1:1-2"
  expect findings(["ring 0 0, 4 0, 6 1, 6 6, 6 6, 6 1, 4 0, 0 4, 0 0"])
    == "repairable; repeated corner at (6 6) 1:4-5; spike at (6 6) 1:3-4 1:5-6"
}

test "a collapsed ring is harmless, unless nothing else is left" {
  expect findings([square, "hole 1 1, 3 3, 1 1"]) == "repairable; collapsed ring at (1 1) 2:1-2"
  expect findings(["ring 1 1, 1 1"])
    == "rejected; collapsed ring at (1 1) 1:1-2; no ring encloses any ground"
  expect findings([]) == "rejected; no ring encloses any ground"
}

test "an open ring is rejected, with the edges at its loose ends" {
  expect findings(["ring 0 0, 4 0, 4 4, 0 4"])
    == "rejected; open ring from (0 4) to (0 0) 1:1-2 1:3-4"
  expect findings([square, "ring 1 1, 2 2"]) == "rejected; open ring from (2 2) to (1 1) 2:1-2"
}

test "a ring of one corner is open, whatever its label, and keeps roles from being checked" {
  lone = "{each("ring", "shell", "hole")} 1 1"
  expect findings([lone]) == "rejected; open ring at (1 1) 1:1-1"
  expect findings([square, lone, "hole 11 1, 11 2, 12 1, 11 1"])
    == "rejected; open ring at (1 1) 2:1-1"
  expect findings([lone, "ring 0 0, 4 4, 4 0, 0 4, 0 0"])
    == "rejected; open ring at (1 1) 1:1-1; self-crossing at (2 2) 2:1-2 2:3-4"
}

test "a self-crossing is found inside edges, at a corner on an edge, and where corners meet" {
  expect findings(["ring 0 0, 5 5, 5 0, 0 5, 0 0"])
    == "rejected; self-crossing at (5/2 5/2) 1:1-2 1:3-4"
  expect findings(["ring 2 2, 4 4, 4 0, 0 4, 0 0, 2 2"])
    == "rejected; self-crossing at (2 2) 1:5-6 1:1-2 1:3-4"
  expect findings(["ring 0 0, 2 2, 4 4, 4 0, 2 2, 0 4, 0 0"])
    == "rejected; self-crossing at (2 2) 1:1-2 1:2-3 1:4-5 1:5-6"
}

test "a ring may not touch itself" {
  expect findings(["ring 0 0, 4 0, 4 4, 2 0, 0 4, 0 0"])
    == "rejected; ring touches itself at (2 0) 1:1-2 1:3-4 1:4-5"
}

test "rings may touch, but not cross, even if they only meet at corners" {
  expect findings([square, "ring 10 10, 12 10, 10 12, 10 10"]) == "sound"
  expect findings([square, "ring 10 5, 12 4, 12 6, 10 5"]) == "sound"
  expect findings([square, "ring 9 5, 12 4, 12 5, 9 5"])
    == "rejected; rings cross at (10 14/3) 1:2-3 2:1-2; rings cross at (10 5) 1:2-3 2:3-4"
  expect findings([square, "ring 9 5, 10 4, 11 5, 10 6, 9 5"])
    == "rejected; rings cross at (10 4) 1:2-3 2:1-2 2:2-3; rings cross at (10 6) 1:2-3 2:3-4 2:4-5"
}

test "an overlap is named once, with both of its ends" {
  expect findings([square, "ring 10 8, 12 8, 10 12, 10 8"])
    == "rejected; edges overlap from (10 8) to (10 10) 1:2-3 2:3-4"
}

test "a spike that crosses an edge is still harmless" {
  expect findings(["ring 0 0, 4 0, 0 4, 0 0, 9 9, 0 0"]) == "repairable; spike at (9 9) 1:4-5 1:5-6"
}

test "an open ring doesn't hide the faults of the others, whose corners keep their numbers" {
  expect findings(["ring 0 1, 9 1", "ring 0 0, 0 0, 4 4, 4 0, 0 4, 0 0"])
    == "rejected; open ring from (9 1) to (0 1) 1:1-2; repeated corner at (0 0) 2:1-2"
      + "; self-crossing at (2 2) 2:1-3 2:4-5"
}

// Returns a shape's area, and what each ring turned out to be.
fn roles(rings: [Str]) -> Text {
  shape = parse("shape a\n{rings.join("\n")}")[0]
  repaired = inspect(shape, high_limit).repaired else return "rejected"
  "{area.area_text(repaired.twice_area)}: {repaired.rings.map(ring => report.ring_text(ring)).join("; ")}"
}

const pond = "ring 2 2, 2 8, 8 8, 8 2, 2 2"

test "nesting decides the roles, in whatever order the rings come" {
  expect roles(["ring 4 4, 5 4, 4 5, 4 4", pond, "ring 3 3, 3 3", square])
    == "64.5: shell in ring 2, area 0.5; hole in ring 4, area 36; collapsed; shell, area 100"
}

test "rings that start at the same corner are nested correctly" {
  expect roles([square, "ring 0 0, 2 4, 4 2, 0 0", "ring 0 0, 1 -4, 4 -1, 0 0"])
    == "101.5: shell, area 100; hole in ring 1, area 6; shell, area 7.5"
}

test "a ring in another's bay is outside it" {
  expect roles(["ring 0 0, 9 0, 1 4, 9 8, 0 8, 0 0", "ring 5 4, 6 4, 5 5, 5 4"])
    == "40.5: shell, area 40; shell, area 0.5"
}

test "a ring that runs the wrong way keeps its role" {
  rings = ["ring 0 0, 0 9, 9 0, 0 0", "ring 1 1, 2 1, 1 2, 1 1"]
  expect findings(rings)
    == "repairable; wrong direction at (0 0) 1:3-4; wrong direction at (1 1) 2:1-2"
  expect roles(rings) == "40: shell, area 40.5; hole in ring 1, area 0.5"
}

test "a label that the nesting contradicts rejects the shape" {
  expect findings([square, "hole 1 1, 1 2, 2 1, 1 1"]) == "sound"
  expect findings([square, "hole 11 1, 11 2, 12 1, 11 1"]) == "rejected; stray hole at (11 1) 2:3-4"
  expect findings([square, pond, "hole 4 4, 4 5, 5 4, 4 4"])
    == "rejected; stray hole at (4 4) 3:3-4 2:4-5"
  expect findings([square, "shell 4 4, 5 4, 4 5, 4 4"])
    == "rejected; shell inside a shell at (4 4) 2:1-2 1:1-2"
}

test "a hole may touch its shell once, but twice cuts the shape apart" {
  expect findings([square, "hole 0 5, 5 7, 5 3, 0 5"]) == "sound"
  expect findings([square, "hole 0 5, 10 5, 5 3, 0 5"])
    == "rejected; holes cut the shape apart at (0 5) 1:4-5 2:1-2 2:3-4"
      + "; holes cut the shape apart at (10 5) 1:2-3 2:1-2 2:2-3"
}

test "a chain of holes is named at each link, but not where another hole only leans on it" {
  chain = ["hole 0 5, 5 5, 3 3, 0 5", "hole 5 5, 10 5, 7 3, 5 5"]
  expect findings([square, chain[0], chain[1], "hole 2 5, 1 7, 3 7, 2 5"])
    == "rejected; holes cut the shape apart at (0 5) 1:4-5 2:1-2 2:3-4"
      + "; holes cut the shape apart at (5 5) 2:1-2 2:2-3 3:1-2 3:3-4"
      + "; holes cut the shape apart at (10 5) 1:2-3 3:1-2 3:2-3"
}

test "three holes that meet at one point cut nothing off" {
  holes = ["hole 5 5, 4 8, 6 8, 5 5", "hole 5 5, 8 6, 8 4, 5 5", "hole 5 5, 2 4, 2 6, 5 5"]
  expect findings([square, holes[0], holes[1], holes[2]]) == "sound"
}

test "an island may touch the edge of its pond many times" {
  expect findings([square, pond, "shell 2 5, 5 2, 8 5, 5 8, 2 5"]) == "sound"
}

const field = "0 0, 10 0, 10 10, 0 10, 0 0"
const lake = "2 2, 2 8, 8 8, 8 2, 2 2"
const far_field = "20 0, 30 0, 20 10, 20 0"

test "a hole is stray in another polygon's shell, whichever way it runs" {
  expect polygon_findings(["{field}; {lake}", far_field]) == "sound"
  expect polygon_findings([field, "{far_field}; {lake}"])
    == "rejected; stray hole at (2 2) 3:4-5 1:1-2"
  expect polygon_findings([field, "{far_field}; 2 2, 8 2, 2 8, 2 2"])
    == "rejected; stray hole at (2 2) 3:1-2 1:1-2"
}

test "a hole is stray in an island, though its own shell is around that" {
  expect polygon_findings(["{field}; {lake}; 4 4, 4 5, 5 4, 4 4", "3 3, 7 3, 7 7, 3 7, 3 3"])
    == "rejected; stray hole at (4 4) 3:3-4 4:1-2"
}

test "a hole whose shell has collapsed isn't given to another" {
  expect polygon_findings([field, "20 0, 30 0, 20 0; {lake}"])
    == "rejected; collapsed ring at (20 0) 2:1-2; stray hole at (2 2) 3:4-5 1:1-2"
}

test "another polygon's stray hole isn't a shell" {
  expect polygon_findings(["{far_field}; {field}", "40 0, 50 0, 40 9, 40 0; {lake}"])
    == "rejected; stray hole at (0 0) 2:1-2; stray hole at (2 2) 4:4-5 2:1-2"
}

fn kept_corners(ring: Str) -> List<Size> { repaired_outline(points(ring)).numbers }

test "a repaired ring says which corners it kept, and ends with its first" {
  expect kept_corners("0 0, 4 0, 4 0, 0 4, 0 0") == [1, 2, 4, 1]
  expect kept_corners("0 0, 0 4, 4 0, 0 0") == [1, 3, 2, 1]
  expect kept_corners("9 9, 4 0, 0 0, 0 4, 4 0, 9 9") == [2, 4, 3, 2]

  // The spike's tip is at a later corner, and isn't mistaken for it.
  expect kept_corners("0 0, 4 4, 0 0, 4 0, 4 4, 0 4, 0 0") == [1, 4, 5, 6, 1]
}

const yard = "shell 0 0, 5 0, 0 5, 0 0"
const outer_hole = "10 10, 10 30, 30 10, 10 10"
const inner_hole = "12 12, 12 15, 15 12, 12 12"

test "in a stray hole, an island and its pond are good, and a second hole is stray" {
  expect findings([yard, "hole {outer_hole}", "shell 12 12, 15 12, 12 15, 12 12"])
    == "rejected; stray hole at (10 10) 2:3-4"
  expect findings(["hole {outer_hole}", "ring 11 11, 20 11, 11 20, 11 11", "hole {inner_hole}"])
    == "rejected; stray hole at (10 10) 1:3-4"
  expect findings([yard, "hole {outer_hole}", "hole {inner_hole}"])
    == "rejected; stray hole at (10 10) 2:3-4; stray hole at (12 12) 3:3-4 2:3-4"
}

test "a polygon that lies in another keeps its own hole" {
  expect polygon_findings([field, "1 1, 9 1, 9 9, 1 9, 1 1; {lake}"])
    == "rejected; shell inside a shell at (1 1) 2:1-2 1:1-2"
}

test "directions and cuts aren't reported while a label is wrong" {
  expect findings(["shell 0 0, 0 5, 5 0, 0 0", "hole {outer_hole}"])
    == "rejected; stray hole at (10 10) 2:3-4"
  expect findings(["shell 0 0, 4 0, 4 4, 0 4, 0 0", "shell 0 2, 2 1, 4 2, 2 3, 0 2"])
    == "rejected; shell inside a shell at (0 2) 2:1-2 1:1-2"
}

test "a hole whose shell has collapsed is stray, even in another hole" {
  expect polygon_findings(["0 0, 0 0; {outer_hole}; {inner_hole}"])
    == "rejected; collapsed ring at (0 0) 1:1-2; stray hole at (10 10) 2:3-4"
      + "; stray hole at (12 12) 3:3-4 2:3-4"
}
