import ./report
import ./shapes

// Inspects a shape with these lines, and returns its verdict and faults, each fault followed by its
// edges in the form ring:corner-corner.
fn findings(rings: [Str]) -> Text {
  shape = shapes.parse("shape a\n{rings.join("\n")}")[0]
  inspection = inspect(shape)
  var text = "{inspection.verdict().name}"
  for fault in inspection.faults {
    edges = fault.edges.map(edge => " {edge.ring + 1}:{edge.from_corner}-{edge.to_corner}")
    text += "; {report.fault_text(fault)}{edges.join("")}"
  }

  text
}

const square = "ring 0 0, 10 0, 10 10, 0 10, 0 0"

expect findings([square]) == "sound"
expect findings(["ring 0 0, 2 0, 4 0, 0 4, 0 0"]) == "sound"

test "repeated corners and spikes are harmless, and a spike is named once, at its tip" {
  expect findings(["ring 0 0, 4 0, 4 0, 0 4, 0 0"]) == "repairable; repeated corner at (4 0) 1:2-3"
  expect findings(["ring 9 0, 4 0, 0 4, 0 0, 9 0"]) == "repairable; spike at (9 0) 1:4-5 1:1-2"
  expect findings(["ring 0 0, 4 0, 6 1, 6 6, 6 6, 6 1, 4 0, 0 4, 0 0"])
    == "repairable; repeated corner at (6 6) 1:4-5; spike at (6 6) 1:3-4 1:5-6"
}

test "a collapsed ring is harmless, unless nothing else is left" {
  expect findings([square, "hole 1 1, 3 3, 1 1"]) == "repairable; collapsed ring at (1 1) 2:1-2"
  expect findings(["ring 1 1"])
    == "rejected; collapsed ring at (1 1) 1:1-1; no ring encloses any ground"
  expect findings([]) == "rejected; no ring encloses any ground"
}

test "an open ring is rejected, with the edges at its loose ends" {
  expect findings(["ring 0 0, 4 0, 4 4, 0 4"])
    == "rejected; open ring from (0 4) to (0 0) 1:1-2 1:3-4"
  expect findings([square, "ring 1 1, 2 2"]) == "rejected; open ring from (2 2) to (1 1) 2:1-2"
}
