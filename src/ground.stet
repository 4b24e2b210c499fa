// What it means for a ring to enclose ground. Only claims use this module.
import ./geometry { Point, turn }

// The place (x / scale, y / scale), which may lie between the whole-number points.
pub spec data Spot { x: Int, y: Int, scale: Int } where scale > 0

pub spec fn Spot.is_at(self, point: Point) -> Bool {
  @x == point.x * @scale and @y == point.y * @scale
}

pub spec fn Spot.is_same_as(self, other: Spot) -> Bool {
  @x * other.scale == other.x * @scale and @y * other.scale == other.y * @scale
}

// Positive if the spot is to the left of the line from a to b, and negative if it's to the right.
pub spec fn turn_to(a: Point, b: Point, spot: Spot) -> Int {
  (b.x - a.x) * (spot.y - a.y * spot.scale) - (b.y - a.y) * (spot.x - a.x * spot.scale)
}

// Counts 1 if the edge rises across the ray that runs right from the spot, and -1 if it falls.
pub spec fn ray_crossing(a: Point, b: Point, spot: Spot) -> Int {
  if a.y * spot.scale <= spot.y < b.y * spot.scale and turn_to(a, b, spot) > 0 { return 1 }
  if b.y * spot.scale <= spot.y < a.y * spot.scale and turn_to(a, b, spot) < 0 { return -1 }
  0
}

// How many times a closed ring goes around the spot, counterclockwise. A shape encloses the spots
// that its rings go around an odd number of times in all.
pub spec fn winding(points: [Point], spot: Spot) -> Int {
  if points.size < 2 { return 0 }
  last = points.size - 1
  winding(points[..last], spot) + ray_crossing(points[last - 1], points[last], spot)
}

// The two rings go around every spot equally often, in one direction or the other.
pub spec fn same_ground(a: [Point], b: [Point]) -> Bool {
  every spot: Spot {
    winding(a, spot) == winding(b, spot) or winding(a, spot) == -winding(b, spot)
  }
}

// Going from a to c by way of any b on the same line is the same as going straight there.
pub proof fn detour_on_line(a: Point, b: Point, c: Point, spot: Spot) {
  require turn(a, b, c) == 0
  claim ray_crossing(a, b, spot) + ray_crossing(b, c, spot) == ray_crossing(a, c, spot)

  prove turn_to(a, b, spot) * (c.y - b.y) == turn_to(b, c, spot) * (b.y - a.y)
  prove turn_to(a, b, spot) + turn_to(b, c, spot) == turn_to(a, c, spot)
}

pub proof fn without_first(points: [Point], spot: Spot) {
  require points.size >= 2
  claim winding(points, spot)
    == ray_crossing(points[0], points[1], spot) + winding(points[1..], spot)
}

pub proof fn reversing_negates_winding(points: [Point]) {
  claim every spot: Spot { winding(points.reversed(), spot) == -winding(points, spot) } by {
    ring_reversed(points, spot)
  }
}

pub proof fn ring_reversed(points: [Point], spot: Spot) {
  claim winding(points.reversed(), spot) == -winding(points, spot)

  if points.size >= 2 {
    last = points.size - 1
    ring_reversed(points[..last], spot)
    without_first(points.reversed(), spot)
  }
}
