// The words of the fault report, and the tables of areas and faults.
import csv
import printf
import ./area { area_text }
import ./faults { Edge, Fault, Location, may_hide_others }
import ./grid { Grid }
import ./inspect { Inspection, Verdict }
import ./markers { marker }
import ./repair { RepairedRing }
import ./segments { Segment }
import ./shapes { Shape, Unit }

pub fn shape_report(shape: Shape, inspection: Inspection, grid: Grid) -> Text {
  name = printf.replace_control_chars(shape.name)
  var text = "{name} ({shape.origin}): {inspection.verdict().name}"
  if inspection.repaired is some(repaired) {
    text += ", area {area_text(repaired.twice_area)}\n"
    for index, ring in repaired.rings { text += "  ring {index + 1}: {ring_text(ring)}\n" }
  } else {
    text += "\n"
  }

  for fault in inspection.faults {
    text += "  {severity(fault)}: {fault_text(fault, grid)}\n"
    for edge in fault.edges { text += "    {edge_text(shape, edge, grid)}\n" }
  }

  if caveat(inspection) is some(words) { text += "  {words}\n" }
  text
}

pub fn summary(inspections: [Inspection], skipped_count: Size) -> Text {
  counts = Verdict.all.map(verdict => {
    "{inspections.count(each => each.verdict() == verdict)} {verdict.name}"
  })

  noun = if inspections.size == 1 { "shape" } else { "shapes" }
  skipped = if skipped_count > 0 { "; {skipped_count} skipped" } else { "" }
  "{inspections.size} {noun}: {counts.join(", ")}{skipped}\n"
}

// Returns CSV with a row for each shape that wasn't rejected.
pub fn area_table(shapes: [Shape], inspections: [Inspection], unit: Unit) -> Text {
  require inspections.size == shapes.size

  var writer = csv.Writer.for_programs(',', :lf)
  writer.write_row(["shape", unit.name, "area", "twice_area"])
  for index, shape in shapes {
    repaired = inspections[index].repaired else continue
    writer.write_row([
      shape.name,
      "{shape.origin.number}",
      area_text(repaired.twice_area),
      "{repaired.twice_area}",
    ])
  }

  writer.take_text()
}

// Returns CSV with a row for each fault in the report, and for each caveat.
pub fn fault_table(shapes: [Shape], inspections: [Inspection], unit: Unit, grid: Grid) -> Text {
  require inspections.size == shapes.size

  var writer = csv.Writer.for_programs(',', :lf)
  writer.write_row(["shape", unit.name, "severity", "fault", "x", "y", "spot"])
  for index, shape in shapes {
    inspection = inspections[index]
    for fault in inspection.faults { writer.write_row(fault_row(shape, fault, grid)) }
    if caveat(inspection) is some(words) {
      writer.write_row([shape.name, "{shape.origin.number}", "", words, "", "", ""])
    }
  }

  writer.take_text()
}

// The words that end a list of faults that may not be complete.
fn caveat(inspection: Inspection) -> Str? {
  if inspection.has_more_tangles { return "more tangles not listed (see --max-tangles)" }
  if not may_hide_others(inspection.faults) { return none }
  "other faults may show once these are mended"
}

fn fault_row(shape: Shape, fault: Fault, grid: Grid) -> List<Text> {
  (x, y) = if marker(fault.location) is some(point) {
    (grid.decimal_text(point.x), grid.decimal_text(point.y))
  } else {
    ("", "")
  }

  spot = spot_text(fault.location, grid) else ""
  [shape.name, "{shape.origin.number}", severity(fault), fault.kind.title, x, y, spot]
}

pub fn ring_text(ring: RepairedRing) -> Text {
  match ring {
    :kept(sound) | :rewritten(sound) => {
      inside = if sound.placement.parent is some(parent) { " in ring {parent + 1}" } else { "" }
      "{sound.placement.role.name}{inside}, area {area_text(sound.twice_area.abs())}"
    }
    :dropped => "collapsed"
  }
}

pub fn fault_text(fault: Fault, grid: Grid = Grid {}) -> Text {
  spot = spot_text(fault.location, grid) else return fault.kind.title
  "{fault.kind.title} {spot}"
}

fn severity(fault: Fault) -> Str {
  if fault.kind.is_harmless { "harmless" } else { "fatal" }
}

fn spot_text(location: Location, grid: Grid) -> Text? {
  match location {
    :point(point) => "at ({grid.point_text(point)})"
    :crossing(spot) => "at ({grid.crossing_text(spot)})"
    :stretch(stretch) => "from {segment_text(stretch, grid)}"
    :whole_shape => none
  }
}

fn edge_text(shape: Shape, edge: Edge, grid: Grid) -> Text {
  ring = "ring {edge.ring + 1} ({shape.rings[edge.ring].origin})"
  "{ring}, corners {edge.from_corner}-{edge.to_corner}: {segment_text(edge.segment, grid)}"
}

fn segment_text(segment: Segment, grid: Grid) -> Text {
  "({grid.point_text(segment.from)}) to ({grid.point_text(segment.to)})"
}
