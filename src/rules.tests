// Tries the rules in NOTES.md on random shapes, against the model. The grid is small, so that rings
// often touch, overlap and share corners.
import random { Rng }
import ./faults { Kind }
import ./geometry { Point }
import ./inspect { Inspection, inspect }
import ./model { Judgment, encloses, judge }
import ./rewrite { repaired_copy }
import ./shapes { Shape, parse }

fn random_point(edit rng: Rng, size: Int) -> Point {
  Point { x: rng.below(size + 1), y: rng.below(size + 1) }
}

fn box(a: Point, b: Point) -> List<Point> {
  [a, Point { x: b.x, y: a.y }, b, Point { x: a.x, y: b.y }]
}

// Returns a line with a ring through these corners, which may have been damaged.
fn ring_line(edit rng: Rng, size: Int, take corners: List<Point>) -> Text {
  while rng.below(6) == 0 {
    at = rng.below(corners.size)
    way_out = [corners[at]][..] + List.filled_by(rng.below(3), _ => random_point(edit rng, size))
    corners =
      corners[..at] + way_out + way_out[..max(way_out.size - 1, 1)].reversed() + corners[at + 1..]
  }

  start = rng.below(corners.size)
  end = if rng.below(100) == 0 { start } else { start + 1 }
  keyword = match rng.below(24) {
    0 => "shell"
    1 => "hole"
    else => "ring"
  }

  "{keyword} {(corners[start..] + corners[..end]).map(corner => "{corner}").join(", ")}\n"
}

// Random rings nearly always tangle, so most of those that do are thrown away.
fn random_shape(edit rng: Rng) -> Text {
  size = 2 + rng.below(7)
  var text = "shape a\n"
  if rng.below(3) > 0 {
    text += ring_line(edit rng, size, box(Point { x: 0, y: 0 }, Point { x: size, y: size }))
  }

  for _ in 0..rng.below(24) {
    corners = match rng.below(4) {
      0 => box(random_point(edit rng, size), random_point(edit rng, size))
      1 => List.filled_by(1 + rng.below(7), _ => random_point(edit rng, size))
      else => List.filled_by(3, _ => random_point(edit rng, size))
    }

    longer = text + ring_line(edit rng, size, corners)
    if judge(parse(longer)[0]) is :accepted(_, _) {
      text = longer
    } else if rng.below(12) == 0 {
      return longer
    }
  }

  text
}

fn judgment_of(inspection: Inspection) -> Judgment {
  if inspection.repaired is some(repaired) {
    return :accepted(
      inspection.verdict() is :sound,
      repaired.twice_area.to_int() else panic("it's small"),
    )
  }

  kinds = inspection.faults.map(fault => fault.kind)
  if kinds.has(:open_ring) { return :open }
  if kinds.any(kind => kind is :self_crossing | :self_touch | :rings_cross | :overlap) {
    return :tangled
  }

  if kinds.has(:empty_shape) { return :empty }
  if kinds.has(:stray_hole) or kinds.has(:nested_shell) { return :mislabeled }
  expect kinds.has(:pinch)
  :cut_apart
}

fn expect_edges_named(shape: Shape, inspection: Inspection) {
  for fault in inspection.faults {
    expect fault.edges.is_empty() == (fault.kind is :empty_shape)
    for edge in fault.edges {
      expect shape.rings[edge.ring].points[edge.from_corner - 1] == edge.segment.from
      expect shape.rings[edge.ring].points[edge.to_corner - 1] == edge.segment.to
    }
  }
}

fn expect_safe_repair(text: Str, shape: Shape, inspection: Inspection) {
  repaired = repaired_copy(text, [shape], [inspection])
  again = parse(repaired)
  expect repaired_copy(repaired, again, again.map(each => inspect(each))) == repaired

  :accepted(_, twice_area) = judge(shape) else {
    expect repaired == text.lines().map(line => "# rejected: {line}\n").join("")
    return
  }

  expect again.map(each => judge(each)) == [Judgment.accepted(true, twice_area)]
  for x in 0..24 {
    for y in 0..24 {
      expect encloses(again[0], x, y, 3) == encloses(shape, x, y, 3)
    }
  }
}

test "random shapes are judged as the model judges them, and are repaired safely" {
  var rng = random.new(1), kinds = Set<Kind>()
  for _ in 0..5_000 {
    text = random_shape(edit rng)
    shape = parse(text)[0]
    inspection = inspect(shape)
    expect (text, judgment_of(inspection)) == (text, judge(shape))
    expect_edges_named(shape, inspection)
    expect_safe_repair(text, shape, inspection)
    kinds.extend(inspection.faults.map(fault => fault.kind))
  }

  expect kinds == Set.of(Kind.all)
}

// Stretching and turning changes the order of the sweep, and takes the corners to the range's ends.
fn stretched(point: Point) -> Point {
  Point { x: (point.y - 4) * (1 << 60), y: (4 - point.x) * (1 << 60) }
}

test "a shape has the same faults when it's turned and stretched" {
  var rng = random.new(9)
  for _ in 0..600 {
    var shape = copy parse(random_shape(edit rng))[0]
    before = inspect(shape).faults.map(fault => fault.kind.name).sorted()
    for edit ring in shape.rings { ring.points = ring.points.map(point => stretched(point)) }
    expect inspect(shape).faults.map(fault => fault.kind.name).sorted() == before
  }
}

// Changes one byte of a file, or cuts the file short there.
test "a damaged file is refused, or else its repair settles" (position: u16, new_byte: u8?) {
  var bytes =
    copy "# map\r\nshape a\n shell 0 0, 9 0, 9 9, 0 9, 0 0\nhole 0 4, 4 6, 4 -0, 4 2, 0 4\n".bytes
  index = Int(position) % bytes.size
  if new_byte is some(byte) { bytes[index] = byte } else { bytes.truncate(index) }
  text = bytes.utf8() else return
  shapes = parse(text) catch _ { return }

  repaired = repaired_copy(text, shapes, shapes.map(shape => inspect(shape)))
  again = parse(repaired)
  expect repaired_copy(repaired, again, again.map(shape => inspect(shape))) == repaired
}
