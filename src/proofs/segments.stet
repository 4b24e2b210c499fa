part of segments

// Along b, the distance from a's line is a weighted mean of the distances of b's ends.
proof fn stays_off_line(a: Segment, b: Segment, spot: Spot) {
  require b.from != b.to
  claim if a.clears(b) and b.has_spot(spot) { turn_to(a.from, a.to, spot) != 0 }

  if a.clears(b) and b.has_spot(spot) {
    from = turn(a.from, a.to, b.from)
    to = turn(a.from, a.to, b.to)
    distance = turn_to(a.from, a.to, spot)
    prove distance * (b.to.x - b.from.x)
      == from * (b.to.x * spot.scale - spot.x) + to * (spot.x - b.from.x * spot.scale)
    prove distance * (b.to.y - b.from.y)
      == from * (b.to.y * spot.scale - spot.y) + to * (spot.y - b.from.y * spot.scale)
    if b.from.x == b.to.x { prove b.from.y * spot.scale != b.to.y * spot.scale }
  }
}

// If b's line meets a at one spot, and an end of b is on a's line, then that end is on a.
proof fn end_on_line(a: Segment, b: Segment, end: Point) {
  require end == b.from or end == b.to
  claim if turn(a.from, a.to, end) == 0
      and not b.clears(a)
      and turn(b.from, b.to, a.from) != turn(b.from, b.to, a.to) {
    a.has_point(end)
  }

  from = turn(b.from, b.to, a.from)
  to = turn(b.from, b.to, a.to)
  if turn(a.from, a.to, end) == 0 and not b.clears(a) and from != to {
    prove from * (a.to.x - end.x) == to * (a.from.x - end.x)
    prove from * (a.to.y - end.y) == to * (a.from.y - end.y)
  }
}

// A vertical line's points all have the same x, and any other line's all have their own.
proof fn x_along_line(a: Segment, p: Point, q: Point) {
  require a.from != a.to and turn(a.from, a.to, p) == 0 and turn(a.from, a.to, q) == 0
  claim if a.from.x == a.to.x { p.x == q.x } else { p.x != q.x or p == q }
}

proof fn gap_on_line(a: Segment, b: Segment, spot: Spot) {
  require a.from != a.to and turn(a.from, a.to, b.from) == 0 and turn(a.from, a.to, b.to) == 0
  claim if later(a.from, a.to) < earlier(b.from, b.to)
      or later(b.from, b.to) < earlier(a.from, a.to) {
    not (a.has_spot(spot) and b.has_spot(spot))
  }

  x_along_line(a, a.from, b.from)
  x_along_line(a, a.from, b.to)
  x_along_line(a, a.to, b.from)
  x_along_line(a, a.to, b.to)
  if a.has_spot(spot) and b.has_spot(spot) {
    ranges_meet(a.from.x, a.to.x, b.from.x, b.to.x, spot.x, spot.scale)
  }
}

proof fn ranges_meet(a: Int, b: Int, c: Int, d: Int, scaled: Int, scale: Int) {
  require scale > 0
  require is_between(a * scale, scaled, b * scale) and is_between(c * scale, scaled, d * scale)
  claim min(a, b) <= max(c, d) and min(c, d) <= max(a, b)
}
