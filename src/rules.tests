// Tries the rules in NOTES.md on random shapes, against the model.
import big { Integer }
import random
import ./faults { Edge, Fault, Kind, Location }
import ./geometry { Point }
import ./helpers { Polygon, high_limit, repair_lines, repaired_outline, shape_of, without_polygons }
import ./inspect { Inspection, inspect }
import ./line_format { parse }
import ./model { Judgment, Step, encloses, finding, judge, step_name, walk }
import ./random_shapes {
  crowded_shape, faulty_shape, nested_shape, random_polygons, random_shape, sound_ring,
}
import ./report { fault_text, ring_text }
import ./segments { Crossing, Segment }
import ./shapes { Role, Shape }

fn judgment_of(inspection: Inspection) -> Judgment {
  if inspection.repaired is some(repaired) {
    return :accepted(inspection.verdict() is :sound, small(repaired.twice_area))
  }

  kinds = inspection.faults.map(fault => fault.kind)
  if kinds.has(:open_ring) { return :open }
  if kinds.any(kind => kind is :self_crossing | :self_touch | :rings_cross | :overlap) {
    return :tangled
  }

  if kinds.has(:empty_shape) { return :empty }
  if kinds.has(:stray_hole) or kinds.has(:nested_shell) { return :mislabeled }
  expect kinds.has(:pinch)
  :cut_apart
}

fn expect_edges_named(shape: Shape, inspection: Inspection) {
  for fault in inspection.faults {
    expect fault.edges.is_empty() == (fault.kind is :empty_shape)
    for edge in fault.edges {
      written = shape.rings[edge.ring].points
      expect written[edge.from_corner - 1] == edge.segment.from
      expect written[edge.to_corner - 1] == edge.segment.to

      // Between those two corners, the ring follows the edge, apart from any spikes.
      between = if edge.from_corner <= edge.to_corner {
        written[edge.from_corner - 1..edge.to_corner]
      } else {
        written[edge.from_corner - 1..] + written[..edge.to_corner]
      }

      expect model.without_retracing(walk(between)) == steps_along(edge)
    }
  }
}

fn steps_along(edge: Edge) -> List<Step> { walk([edge.segment.from, edge.segment.to]) }

fn has_spot(step: Step, location: Location) -> Bool {
  (x, y, scale) = match location {
    :point(point) => (point.x, point.y, 1)
    :crossing(spot) => (small(spot.x), small(spot.y), small(spot.divisor))
    else => panic("it's at one spot")
  }

  model.offset(step, x, y, scale) == 0
    and (step.from.x * scale - x) * (step.to.x * scale - x) <= 0
    and (step.from.y * scale - y) * (step.to.y * scale - y) <= 0
}

fn small(number: Integer) -> Int { number.to_int() else panic("it's small") }

// Names the steps that `is_there` picks from a fault's edges. Every edge has to have one.
fn steps_named(fault: Fault, is_there: fn(Edge, Step) -> Bool) -> List<Text> {
  fault.edges.flat_map(edge => {
    steps = steps_along(edge).filter(step => is_there(edge, step))
    steps.map(step => step_name(edge.ring, step))
      + if steps.is_empty() { ["{edge}, which isn't there"] } else { [] }
  })
}

// Puts a fault in the model's terms.
fn findings_of(fault: Fault) -> List<Text> {
  named = match fault.kind {
    :repeated_corner | :spike | :collapsed_ring | :open_ring | :empty_shape =>
      fault.edges.map(edge => model.corners_name(edge.ring, edge.from_corner, edge.to_corner))
    :self_crossing | :self_touch | :rings_cross | :pinch =>
      steps_named(fault, (_, step) => has_spot(step, fault.location))
    :wrong_direction | :stray_hole | :nested_shell =>
      steps_named(fault, (edge, step) => has_spot(step, :point(edge.segment.forward().from)))
    :overlap => return overlap_findings(fault)
  }

  [finding(fault_text(fault), named)]
}

fn overlap_findings(fault: Fault) -> List<Text> {
  :stretch(stretch) = fault.location else panic("an overlap has two ends")
  expect stretch.from < stretch.to
  walk([stretch.from, stretch.to]).map(shared => {
    words = model.overlap_words(shared)
    finding(words, steps_named(fault, (_, step) => model.overlap_words(step) == words))
  })
}

fn expect_same_faults(text: Str, shape: Shape, inspection: Inspection) {
  found = inspection.faults.flat_map(fault => findings_of(fault)).sorted()
  expect (text, found) == (text, model.findings(shape))
  expect_edges_named(shape, inspection)
}

fn expect_same_rings(text: Str, shape: Shape, inspection: Inspection) {
  repaired = inspection.repaired else return
  expect (text, repaired.rings.map(ring => ring_text(ring)))
    == (text, model.ring_descriptions(shape))
}

fn expect_safe_repair(text: Str, shape: Shape) {
  repaired = repair_lines(text)
  again = parse(repaired)
  expect repair_lines(repaired) == repaired

  :accepted(_, twice_area) = judge(shape) else {
    expect repaired == text.lines().map(line => "# rejected: {line}\n").join("")
    return
  }

  expect again.map(each => judge(each)) == [Judgment.accepted(true, twice_area)]
  for x in 0..24 {
    for y in 0..24 {
      expect encloses(again[0], x, y, 3) == encloses(shape, x, y, 3)
    }
  }
}

test "random shapes are judged as the model judges them, and are repaired safely" {
  var rng = random.new(1), kinds = Set<Kind>()
  for _ in 0..5_000 {
    text = random_shape(edit rng)
    shape = parse(text)[0]
    inspection = inspect(shape, high_limit)
    expect (text, judgment_of(inspection)) == (text, judge(shape))
    expect_same_faults(text, shape, inspection)
    expect_same_rings(text, shape, inspection)
    expect_safe_repair(text, shape)
    kinds.extend(inspection.faults.map(fault => fault.kind))
  }

  expect kinds == Set.of(Kind.all)
}

test "every fault is found in a shape that has many" {
  var rng = random.new(2), found_twice = Set<Kind>()
  for round in 0..2_000 {
    text = faulty_shape(edit rng, round % 2 == 0)
    shape = parse(text)[0]
    inspection = inspect(shape, high_limit)
    expect_same_faults(text, shape, inspection)
    expect_same_rings(text, shape, inspection)
    found_twice.extend(
      Kind.all.filter(kind => inspection.faults.count(fault => fault.kind == kind) > 1)
    )
  }

  expect found_twice == Set.of(Kind.all.filter(kind => kind is not :empty_shape))
}

test "every tangle is found where many begin at one spot" {
  var rng = random.new(7)
  for _ in 0..300 {
    text = crowded_shape(edit rng)
    shape = parse(text)[0]
    expect_same_faults(text, shape, inspect(shape, high_limit))
  }
}

test "rings that are nested deeply get the model's roles and areas" {
  var rng = random.new(3), deep_count = 0
  for _ in 0..300 {
    text = nested_shape(edit rng)
    shape = parse(text)[0]
    inspection = inspect(shape, high_limit)
    expect (text, judgment_of(inspection)) == (text, judge(shape))
    expect_same_faults(text, shape, inspection)
    expect_same_rings(text, shape, inspection)
    expect_safe_repair(text, shape)
    rings = model.ring_descriptions(shape)
    if rings.count(ring => ring.starts_with("hole")) > 1
        and rings.any(ring => ring.starts_with("shell in")) {
      deep_count += 1
    }
  }

  expect deep_count >= 10
}

test "polygons get the model's faults, with any holes that are in the wrong shell" {
  var rng = random.new(8), wrong_owner_count = 0
  for _ in 0..1_000 {
    shape = shape_of(random_polygons(edit rng))
    inspection = inspect(shape, high_limit)
    expect (shape, judgment_of(inspection)) == (shape, judge(shape))
    expect_same_faults("{shape}", shape, inspection)
    expect_same_rings("{shape}", shape, inspection)
    if judge(without_polygons(shape)) != judge(shape) { wrong_owner_count += 1 }
  }

  expect wrong_owner_count >= 10
}

test "nested rings get the model's faults, however they're labeled or sorted into polygons" {
  var rng = random.new(13), several_count = 0
  for _ in 0..150 {
    var labeled = copy parse(nested_shape(edit rng))[0]
    for _ in 0..3 {
      var polygons: List<Polygon> = [[], [], []]
      for edit ring in labeled.rings {
        ring.label = Role.from_name(["ring", "shell", "hole"][rng.below(3)])
        polygons[rng.below(3)].push(ring.points)
      }

      for shape in [labeled, shape_of(polygons)] {
        inspection = inspect(shape, high_limit)
        expect (shape, judgment_of(inspection)) == (shape, judge(shape))
        expect_same_faults("{shape}", shape, inspection)
        if inspection.faults.count(fault => not fault.kind.is_harmless) > 1 { several_count += 1 }
      }
    }
  }

  expect several_count >= 100
}

// `numbers` are those of the corners that should be kept, up to the closing one.
fn expect_repaired_to(written: [Point], ring: [Point], numbers: [Int]) {
  kept = repaired_outline(written)
  expect (written, kept.points) == (written, ring)
  expect (written, kept.numbers.map(number => Int(number))) == (written, numbers + numbers[..1])
}

// Tries a trip to the spot from each of the ring's corners.
fn expect_only_trip_goes(ring: [Point], spot: Point) {
  for from in 0..ring.size {
    // A trip to the next corner is that corner's first listing.
    last_unmoved = if ring.get(from + 1) == spot { from + 1 } else { from }
    numbers = List.filled_by(ring.size - 1, at => if at <= last_unmoved { at + 1 } else { at + 3 })
    expect_repaired_to(ring[..from + 1] + [spot] + ring[from..], ring, numbers)
  }

  // The ring may start at the tip. If that's the next corner or the one before, it's one of the
  // trips above, in a ring that starts there.
  if spot != ring[1] and spot != ring[ring.size - 2] {
    var numbers = List.filled_by(ring.size - 1, at => at + 2)
    if spot == ring[0] { numbers[0] = 1 }  // That's just a repeated corner.
    expect_repaired_to([spot] + ring + [spot], ring, numbers)
  }
}

test "a ring that's sound but for one trip is repaired to exactly the ring without it" {
  var rng = random.new(12)
  for _ in 0..100 {
    ring = sound_ring(edit rng, 6)
    for x in -1..=7 {
      for y in -1..=7 { expect_only_trip_goes(ring, Point { x, y }) }
    }
  }
}

// Stretching and turning changes the order of the sweep, and takes the corners to the range's ends.
fn stretched(point: Point) -> Point {
  Point { x: (point.y - 4) * (1 << 60), y: (4 - point.x) * (1 << 60) }
}

fn stretched_spot(spot: Crossing) -> Crossing {
  middle = spot.divisor.mul_int(4)
  Crossing { x: spot.y.sub(middle).shl(60), y: middle.sub(spot.x).shl(60), divisor: spot.divisor }
}

fn stretched_location(fault: Fault) -> Location {
  match fault.location {
    :point(point) => :point(stretched(point))
    :crossing(spot) => :crossing(stretched_spot(spot))
    :stretch(stretch) =>
      :stretch(Segment { from: stretched(stretch.from), to: stretched(stretch.to) })
    :whole_shape => :whole_shape
  }
}

// Leaves out what depends on which way is left: the spot of a fault in a ring's role or direction,
// and which end of an overlap comes first.
fn without_bearings(fault: Fault, location: Location) -> Text {
  if fault.kind is :wrong_direction | :stray_hole | :nested_shell {
    return "{fault.kind.title} in ring {fault.edges[0].ring}"
  }

  if fault.kind is :overlap and location is :stretch(stretch) {
    return fault_text(Fault { ..fault, location: :stretch(stretch.forward()) })
  }

  fault_text(Fault { ..fault, location })
}

test "a shape has the same faults, at the same spots, when it's turned and stretched" {
  var rng = random.new(9)
  for round in 0..1_200 {
    text = if round < 600 { random_shape(edit rng) } else { faulty_shape(edit rng, round % 2 == 0) }
    var shape = copy parse(text)[0]
    before = inspect(shape, high_limit).faults
      .map(fault => without_bearings(fault, stretched_location(fault)))
    for edit ring in shape.rings { ring.points = ring.points.map(point => stretched(point)) }
    after = inspect(shape, high_limit).faults.map(fault => without_bearings(fault, fault.location))
    expect (text, after.sorted()) == (text, before.sorted())
  }
}

test "a file that's cut within a ring gets no area, unless the ring had come back to its start" {
  var rng = random.new(5), rejected_count = 0
  for _ in 0..200 {
    var whole_lines = "shape a\n"
    for line in nested_shape(edit rng).lines()[1..] {
      for size in 1..line.size {
        text = whole_lines + line[..size]
        shapes = parse(text) catch _ { continue }
        corners =
          line[..size].split(',').map(corner => corner.words().list().last_items(2).join(" "))
        if corners[1..].last() == corners[0] { continue }

        expect (text, inspect(shapes[0], high_limit).verdict()) == (text, :rejected)
        rejected_count += 1
      }

      whole_lines += "{line}\n"
    }
  }

  expect rejected_count > 1_000
}

// Changes one byte of a file, or cuts the file short there.
test "a damaged file is refused, or else its repair settles" (position: u16, new_byte: u8?) {
  var bytes =
    copy "# map\r\nshape a\n shell 0 0, 9 0, 9 9, 0 9, 0 0\nhole 0 4, 4 6, 4 -0, 4 2, 0 4\n".bytes
  index = Int(position) % bytes.size
  if new_byte is some(byte) { bytes[index] = byte } else { bytes.truncate(index) }
  text = bytes.utf8() else return
  repaired = repair_lines(text) catch _ { return }
  expect repair_lines(repaired) == repaired
}
