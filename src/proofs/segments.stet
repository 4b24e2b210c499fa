part of segments

// Along b, the distance from a's line is a weighted mean of the distances of b's ends.
proof fn stays_off_line(a: Segment, b: Segment, spot: Spot) {
  require b.from != b.to
  claim if a.clears(b) and b.has_spot(spot) { turn_to(a.from, a.to, spot) != 0 }

  if a.clears(b) and b.has_spot(spot) {
    from = turn(a.from, a.to, b.from)
    to = turn(a.from, a.to, b.to)
    distance = turn_to(a.from, a.to, spot)
    prove distance * (b.to.x - b.from.x)
      == from * (b.to.x * spot.scale - spot.x) + to * (spot.x - b.from.x * spot.scale)
    prove distance * (b.to.y - b.from.y)
      == from * (b.to.y * spot.scale - spot.y) + to * (spot.y - b.from.y * spot.scale)
    if b.from.x == b.to.x { prove b.from.y * spot.scale != b.to.y * spot.scale }
  }
}

// If b's line meets a at one spot, and an end of b is on a's line, then that end is on a.
proof fn end_on_line(a: Segment, b: Segment, end: Point) {
  require end == b.from or end == b.to
  claim if turn(a.from, a.to, end) == 0
      and not b.clears(a)
      and turn(b.from, b.to, a.from) != turn(b.from, b.to, a.to) {
    a.has_point(end)
  }

  from = turn(b.from, b.to, a.from)
  to = turn(b.from, b.to, a.to)
  if turn(a.from, a.to, end) == 0 and not b.clears(a) and from != to {
    prove from * (a.to.x - end.x) == to * (a.from.x - end.x)
    prove from * (a.to.y - end.y) == to * (a.from.y - end.y)
  }
}

// A vertical line's points all have the same x, and any other line's all have their own.
proof fn x_along_line(a: Segment, p: Point, q: Point) {
  require a.from != a.to and turn(a.from, a.to, p) == 0 and turn(a.from, a.to, q) == 0
  claim if a.from.x == a.to.x { p.x == q.x } else { p.x != q.x or p == q }
}

proof fn gap_on_line(a: Segment, b: Segment, spot: Spot) {
  require a.from != a.to and turn(a.from, a.to, b.from) == 0 and turn(a.from, a.to, b.to) == 0
  claim if later(a.from, a.to) < earlier(b.from, b.to)
      or later(b.from, b.to) < earlier(a.from, a.to) {
    not (a.has_spot(spot) and b.has_spot(spot))
  }

  x_along_line(a, a.from, b.from)
  x_along_line(a, a.from, b.to)
  x_along_line(a, a.to, b.from)
  x_along_line(a, a.to, b.to)
  if a.has_spot(spot) and b.has_spot(spot) {
    ranges_meet(a.from.x, a.to.x, b.from.x, b.to.x, spot.x, spot.scale)
  }
}

proof fn ranges_meet(a: Int, b: Int, c: Int, d: Int, scaled: Int, scale: Int) {
  require scale > 0
  require is_between(a * scale, scaled, b * scale) and is_between(c * scale, scaled, d * scale)
  claim min(a, b) <= max(c, d) and min(c, d) <= max(a, b)
}

// Two lines that aren't parallel meet at just one spot.
proof fn only_shared_point(a: Segment, b: Segment, point: Point) {
  require turn(a.from, a.to, b.from) != turn(a.from, a.to, b.to)
  claim if turn(a.from, a.to, point) == 0 and turn(b.from, b.to, point) == 0 {
    share_only(a, b, point)
  }

  if turn(a.from, a.to, point) == 0 and turn(b.from, b.to, point) == 0 {
    prove every spot: Spot {
      if a.has_spot(spot) and b.has_spot(spot) { spot.is_at(point) }
    } by {
      lines_meet_once(a, b, Spot { x: point.x, y: point.y, scale: 1 }, spot)
    }
  }
}

proof fn lines_meet_once(a: Segment, b: Segment, here: Spot, spot: Spot) {
  require turn(a.from, a.to, b.from) != turn(a.from, a.to, b.to)
  require turn_to(a.from, a.to, here) == 0 and turn_to(b.from, b.to, here) == 0
  require turn_to(a.from, a.to, spot) == 0 and turn_to(b.from, b.to, spot) == 0
  claim spot.is_same_as(here)

  slant = turn(a.from, a.to, b.to) - turn(a.from, a.to, b.from)
  from_a = turn_to(a.from, a.to, spot) * here.scale - turn_to(a.from, a.to, here) * spot.scale
  from_b = turn_to(b.from, b.to, spot) * here.scale - turn_to(b.from, b.to, here) * spot.scale
  prove slant * (spot.x * here.scale - here.x * spot.scale)
    == from_a * (b.to.x - b.from.x) - from_b * (a.to.x - a.from.x)
  prove slant * (spot.y * here.scale - here.y * spot.scale)
    == from_a * (b.to.y - b.from.y) - from_b * (a.to.y - a.from.y)
}

// If two segments cross, the spot that's on both of their lines is the one spot that they share.
pub proof fn where_lines_cross(a: Segment, b: Segment, place: Crossing) {
  require a.divides(b) and b.divides(a)
  require place.divisor.value() > 0 and place.is_on_line_of(a) and place.is_on_line_of(b)
  claim place.is_only_spot_of(a, b)

  here = Spot { x: place.x.value(), y: place.y.value(), scale: place.divisor.value() }
  crossing_is_inside(a, b, here)
  crossing_is_inside(b, a, here)  // The spot is on a for the same reason that it's on b.
  prove every spot: Spot {
    if a.has_spot(spot) and b.has_spot(spot) { spot.is_same_as(here) }
  } by {
    lines_meet_once(a, b, here, spot)
  }
}

proof fn crossing_is_inside(a: Segment, b: Segment, spot: Spot) {
  require a.divides(b) and turn_to(a.from, a.to, spot) == 0 and turn_to(b.from, b.to, spot) == 0
  claim b.has_spot(spot)

  from = turn(a.from, a.to, b.from)
  to = turn(a.from, a.to, b.to)
  prove from * (b.to.x * spot.scale - spot.x) + to * (spot.x - b.from.x * spot.scale) == 0
  prove from * (b.to.y * spot.scale - spot.y) + to * (spot.y - b.from.y * spot.scale) == 0
}

// How far along the line a point is, measured by x, or by y if the line is vertical.
spec fn Segment.along(self, point: Point, scale: Int) -> Int {
  if @from.x == @to.x { point.y * scale } else { point.x * scale }
}

spec fn Segment.spot_along(self, spot: Spot) -> Int {
  if @from.x == @to.x { spot.y } else { spot.x }
}

proof fn order_on_line(line: Segment, p: Point, q: Point, scale: Int) {
  require line.from != line.to and scale > 0
  require turn(line.from, line.to, p) == 0 and turn(line.from, line.to, q) == 0
  claim (p < q) == (line.along(p, scale) < line.along(q, scale))
  claim (p == q) == (line.along(p, scale) == line.along(q, scale))
}

// Once a spot is known to be on a segment's line, one coordinate says whether it's on the segment.
proof fn one_coordinate_decides(a: Segment, spot: Spot) {
  require a.from != a.to and turn_to(a.from, a.to, spot) == 0
  claim a.has_spot(spot)
    == is_between(a.along(a.from, spot.scale), a.spot_along(spot), a.along(a.to, spot.scale))

  (width, height) = (a.to.x - a.from.x, a.to.y - a.from.y)
  prove width * (spot.y - a.from.y * spot.scale) == height * (spot.x - a.from.x * spot.scale)
}

proof fn same_line(line: Segment, piece: Segment, spot: Spot) {
  require line.from != line.to and piece.from != piece.to
  require turn(line.from, line.to, piece.from) == 0 and turn(line.from, line.to, piece.to) == 0
  claim (turn_to(line.from, line.to, spot) == 0) == (turn_to(piece.from, piece.to, spot) == 0)

  x_along_line(line, piece.from, piece.to)
  prove turn_to(piece.from, piece.to, spot) * (line.to.x - line.from.x)
    == turn_to(line.from, line.to, spot) * (piece.to.x - piece.from.x)
  prove turn_to(piece.from, piece.to, spot) * (line.to.y - line.from.y)
    == turn_to(line.from, line.to, spot) * (piece.to.y - piece.from.y)
}

proof fn piece_of_line(line: Segment, piece: Segment, spot: Spot) {
  require line.from != line.to and piece.from != piece.to
  require turn(line.from, line.to, piece.from) == 0 and turn(line.from, line.to, piece.to) == 0
  claim piece.has_spot(spot)
    == (turn_to(line.from, line.to, spot) == 0
      and line.along(earlier(piece.from, piece.to), spot.scale) <= line.spot_along(spot)
      and line.spot_along(spot) <= line.along(later(piece.from, piece.to), spot.scale))

  same_line(line, piece, spot)
  x_along_line(line, piece.from, piece.to)
  if turn_to(piece.from, piece.to, spot) == 0 { one_coordinate_decides(piece, spot) }
}

proof fn overlap_on_line(a: Segment, b: Segment, stretch: Segment, spot: Spot) {
  require a.from != a.to and b.from != b.to and stretch.from < stretch.to
  require turn(a.from, a.to, b.from) == 0 and turn(a.from, a.to, b.to) == 0
  require stretch.from == later(earlier(a.from, a.to), earlier(b.from, b.to))
  require stretch.to == earlier(later(a.from, a.to), later(b.from, b.to))
  claim stretch.has_spot(spot) == (a.has_spot(spot) and b.has_spot(spot))

  piece_of_line(a, a, spot)
  piece_of_line(a, b, spot)
  piece_of_line(a, stretch, spot)
  order_on_line(a, earlier(a.from, a.to), earlier(b.from, b.to), spot.scale)
  order_on_line(a, later(a.from, a.to), later(b.from, b.to), spot.scale)
}

proof fn touch_on_line(a: Segment, b: Segment, point: Point, spot: Spot) {
  require a.from != a.to and b.from != b.to
  require turn(a.from, a.to, b.from) == 0 and turn(a.from, a.to, b.to) == 0
  require point == later(earlier(a.from, a.to), earlier(b.from, b.to))
  require point == earlier(later(a.from, a.to), later(b.from, b.to))
  claim if a.has_spot(spot) and b.has_spot(spot) { spot.is_at(point) }

  piece_of_line(a, a, spot)
  piece_of_line(a, b, spot)
  if a.has_spot(spot) and b.has_spot(spot) {
    prove a.spot_along(spot) == a.along(point, spot.scale)
    prove (a.to.x - a.from.x) * (spot.y - point.y * spot.scale)
      == (a.to.y - a.from.y) * (spot.x - point.x * spot.scale)
  }
}
