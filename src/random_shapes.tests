// Draws shapes, each as the text of a file. The grid is small, so that rings often touch, overlap
// and share corners.
import random { Rng }
import ./geometry { Point }
import ./helpers { Polygon, corners_text, points, shape_of }
import ./line_format { parse }
import ./model { judge }

fn random_point(edit rng: Rng, size: Int) -> Point {
  Point { x: rng.below(size + 1), y: rng.below(size + 1) }
}

fn box(a: Point, b: Point) -> List<Point> {
  [a, Point { x: b.x, y: a.y }, b, Point { x: a.x, y: b.y }]
}

fn random_corners(edit rng: Rng, size: Int) -> List<Point> {
  match rng.below(4) {
    0 => box(random_point(edit rng, size), random_point(edit rng, size))
    1 => List.filled_by(1 + rng.below(7), _ => random_point(edit rng, size))
    else => List.filled_by(3, _ => random_point(edit rng, size))
  }
}

// Returns a line with a ring through these corners, which may have been damaged.
fn ring_line(edit rng: Rng, size: Int, take corners: List<Point>) -> Text {
  while rng.below(6) == 0 {
    at = rng.below(corners.size)
    way_out = [corners[at]][..] + List.filled_by(rng.below(3), _ => random_point(edit rng, size))
    corners =
      corners[..at] + way_out + way_out[..max(way_out.size - 1, 1)].reversed() + corners[at + 1..]
  }

  start = rng.below(corners.size)
  end = if rng.below(100) == 0 { start } else { start + 1 }
  keyword = match rng.below(24) {
    0 => "shell"
    1 => "hole"
    else => "ring"
  }

  "{keyword} {corners_text(corners[start..] + corners[..end])}\n"
}

// Most shapes begin with a ring around the whole grid, so that they have holes.
fn start_of_shape(edit rng: Rng, size: Int) -> Text {
  if rng.below(3) == 0 { return "shape a\n" }
  "shape a\n{ring_line(edit rng, size, box(Point { x: 0, y: 0 }, Point { x: size, y: size }))}"
}

// Random rings nearly always tangle, so most of those that do are thrown away.
pub fn random_shape(edit rng: Rng) -> Text {
  size = 2 + rng.below(7)
  var text = start_of_shape(edit rng, size)
  for _ in 0..rng.below(24) {
    longer = text + ring_line(edit rng, size, random_corners(edit rng, size))
    if judge(parse(longer)[0]) is :accepted(_, _) {
      text = longer
    } else if rng.below(12) == 0 {
      return longer
    }
  }

  text
}

// Returns a shape that goes on gaining rings after its first fatal fault. Unless `may_tangle`, its
// added rings are closed and never cross, so that roles and cuts are checked.
pub fn faulty_shape(edit rng: Rng, may_tangle: Bool) -> Text {
  size = 2 + rng.below(7)
  var text = start_of_shape(edit rng, size)
  for _ in 0..rng.below(if may_tangle { 5 } else { 60 }) {
    line = ring_line(edit rng, size, random_corners(edit rng, size))
    longer = text + if rng.below(10) == 0 { line.replace("\n", ", 1 1\n") } else { line }
    if may_tangle or judge(parse(longer)[0]) is not (:open | :tangled) { text = longer }
  }

  text
}

// Returns a shape whose rings keep coming back to one point, so that many tangles begin at a spot.
pub fn crowded_shape(edit rng: Rng) -> Text {
  size = 2 + rng.below(5)
  hub = random_point(edit rng, size)
  var text = "shape a\n"
  for _ in 0..=rng.below(4) {
    corners = List.filled_by(3 + rng.below(14), at => {
      if at % 3 == 0 and rng.below(4) > 0 { hub } else { random_point(edit rng, size) }
    })

    text += ring_line(edit rng, size, corners)
  }

  text
}

// Random rings seldom nest, so these are scaled copies of a few outlines, around nearby centers.
pub fn nested_shape(edit rng: Rng) -> Text {
  var text = "shape a\n"
  for _ in 0..16 {
    (center, radius) = (random_point(edit rng, 4), 1 + rng.below(12))
    outline =
      points(["-1 -1, 1 -1, 1 1, -1 1", "0 -1, -1 0, 0 1, 1 0", "-1 -1, 1 0, 0 1"][rng.below(3)])
    corners = outline.map(corner => {
      Point { x: center.x + corner.x * radius, y: center.y + corner.y * radius }
    })

    longer = text + ring_line(edit rng, 8, corners)
    if judge(parse(longer)[0]) is :accepted(_, _) { text = longer }
  }

  text
}

// Returns a ring that's sound by itself. It may have corners within its straight edges, and may
// start at one of those.
pub fn sound_ring(edit rng: Rng, size: Int) -> List<Point> {
  loop {
    turns = random_corners(edit rng, size)
    stops = model.walk(turns + turns[..1]).map(step => step.from)
    corners = stops.filter(stop => turns.has(stop) or rng.below(2) == 0)
    if corners.is_empty() { continue }

    start = rng.below(corners.size)
    ring = corners[start..] + corners[..start + 1]
    if judge(shape_of([[ring]])) is :accepted(true, _) { return ring }
  }
}

// Sorts a random shape's rings into polygons. Most holes go to the shell that they lie in.
pub fn random_polygons(edit rng: Rng) -> List<Polygon> {
  text = match rng.below(8) {
    0 => faulty_shape(edit rng, true)
    1 | 2 => nested_shape(edit rng)
    else => random_shape(edit rng)
  }

  shape = parse(text)[0]
  var by_shell = Map<Int, Polygon>()
  for index, around in model.shells_around(shape) {
    shell = if rng.below(8) == 0 { rng.below(shape.rings.size) } else { around else index }
    edit polygon = by_shell.get_or_insert(shell, [])
    polygon.insert(if shell == index { 0 } else { polygon.size }, shape.rings[index].points)
  }

  var polygons = by_shell.values()
  if rng.below(10) == 0 { polygons.insert(rng.below(polygons.size + 1), []) }
  polygons
}
