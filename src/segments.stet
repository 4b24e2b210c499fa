// How two straight segments meet, and exactly where.
import big { Integer }
import ./geometry { Point, Side, cross, side, turn }
import ./ground { Spot, turn_to }

part proofs/segments

pub data Segment { from: Point, to: Point }

pub type Meeting =
  | apart
  | crossing      // at one spot that's inside both
  | touch(Point)  // at one point, which is an end of at least one
  | overlap(Segment)

pub spec fn Segment.has_spot(self, spot: Spot) -> Bool {
  turn_to(@from, @to, spot) == 0
    and is_between(@from.x * spot.scale, spot.x, @to.x * spot.scale)
    and is_between(@from.y * spot.scale, spot.y, @to.y * spot.scale)
}

pub spec fn Segment.has_point(self, point: Point) -> Bool {
  turn(@from, @to, point) == 0
    and is_between(@from.x, point.x, @to.x)
    and is_between(@from.y, point.y, @to.y)
}

spec fn is_between(a: Int, middle: Int, b: Int) -> Bool { a <= middle <= b or b <= middle <= a }

// Whether the other segment's ends are on opposite sides of this one's line.
pub spec fn Segment.divides(self, other: Segment) -> Bool {
  from = turn(@from, @to, other.from)
  to = turn(@from, @to, other.to)
  from < 0 < to or to < 0 < from
}

// Whether the other segment's ends are both on one side of this one's line, and off it.
spec fn Segment.clears(self, other: Segment) -> Bool {
  from = turn(@from, @to, other.from)
  to = turn(@from, @to, other.to)
  (from > 0 and to > 0) or (from < 0 and to < 0)
}

// No spot but this point is on both segments.
pub spec fn share_only(a: Segment, b: Segment, point: Point) -> Bool {
  every spot: Spot {
    if a.has_spot(spot) and b.has_spot(spot) { spot.is_at(point) }
  }
}

// The spots that are on both segments are those of the stretch.
pub spec fn share_exactly(a: Segment, b: Segment, stretch: Segment) -> Bool {
  every spot: Spot {
    stretch.has_spot(spot) == (a.has_spot(spot) and b.has_spot(spot))
  }
}

pub fn meeting(a: Segment, b: Segment) -> Meeting {
  require a.from != a.to and b.from != b.to
  claim (result is :crossing) == (a.divides(b) and b.divides(a))
  claim if result is :touch(point) { a.has_point(point) and b.has_point(point) }
  claim if result is :touch(point) { share_only(a, b, point) }
  claim if result is :overlap(stretch) {
    stretch.from < stretch.to and share_exactly(a, b, stretch)
  }

  claim if result is :apart {
    every spot: Spot { not (a.has_spot(spot) and b.has_spot(spot)) }
  }

  prove every spot: Spot {
    if a.clears(b) or b.clears(a) { not (a.has_spot(spot) and b.has_spot(spot)) }
  } by {
    // Either one may be the one that stays off the other's line.
    stays_off_line(a, b, spot)
    stays_off_line(b, a, spot)
  }

  proof end_on_line(a, b, b.from)
  proof end_on_line(a, b, b.to)
  proof end_on_line(b, a, a.from)
  proof end_on_line(b, a, a.to)

  b_from = side(a.from, a.to, b.from)
  b_to = side(a.from, a.to, b.to)
  if b_from == b_to {
    return if b_from is :on_line { meeting_on_line(a, b) } else { :apart }
  }

  a_from = side(b.from, b.to, a.from)
  a_to = side(b.from, b.to, a.to)
  if a_from == a_to { return :apart }

  // The lines aren't parallel, so an end that's on both is all that the segments share.
  prove every end in [a.from, a.to, b.from, b.to] {
    if turn(a.from, a.to, end) == 0 and turn(b.from, b.to, end) == 0 { share_only(a, b, end) }
  } by {
    only_shared_point(a, b, end)
  }

  if b_from is :on_line { return :touch(b.from) }
  if b_to is :on_line { return :touch(b.to) }
  if a_from is :on_line { return :touch(a.from) }
  if a_to is :on_line { return :touch(a.to) }
  :crossing
}

fn meeting_on_line(a: Segment, b: Segment) -> Meeting {
  proved require a.from != a.to
    and b.from != b.to
    and turn(a.from, a.to, b.from) == 0
    and turn(a.from, a.to, b.to) == 0
  claim result is not :crossing
  claim if result is :touch(point) { a.has_point(point) and b.has_point(point) }
  claim if result is :touch(point) { share_only(a, b, point) }
  claim if result is :overlap(stretch) {
    stretch.from < stretch.to and share_exactly(a, b, stretch)
  }

  claim if result is :apart {
    every spot: Spot { not (a.has_spot(spot) and b.has_spot(spot)) }
  }

  prove every spot: Spot {
    if later(a.from, a.to) < earlier(b.from, b.to) or later(b.from, b.to) < earlier(a.from, a.to) {
      not (a.has_spot(spot) and b.has_spot(spot))
    }
  } by {
    gap_on_line(a, b, spot)
  }

  from = later(earlier(a.from, a.to), earlier(b.from, b.to))
  to = earlier(later(a.from, a.to), later(b.from, b.to))
  if from < to {
    prove every spot: Spot {
      Segment { from, to }.has_spot(spot) == (a.has_spot(spot) and b.has_spot(spot))
    } by {
      overlap_on_line(a, b, Segment { from, to }, spot)
    }

    :overlap(Segment { from, to })
  } else if from == to {
    prove every spot: Spot {
      if a.has_spot(spot) and b.has_spot(spot) { spot.is_at(from) }
    } by {
      touch_on_line(a, b, from, spot)
    }

    :touch(from)
  } else {
    :apart
  }
}

pub fn Segment.contains(self, point: Point) -> Bool {
  claim result == @has_point(point)

  side(@from, @to, point) is :on_line
    and min(@from.x, @to.x) <= point.x <= max(@from.x, @to.x)
    and min(@from.y, @to.y) <= point.y <= max(@from.y, @to.y)
}

// The same segment, running from its earlier end to its later one.
pub fn Segment.forward(self) -> Segment {
  Segment { from: earlier(@from, @to), to: later(@from, @to) }
}

fn earlier(a: Point, b: Point) -> Point {
  if a < b { a } else { b }
}

fn later(a: Point, b: Point) -> Point {
  if a < b { b } else { a }
}

// The place (x / divisor, y / divisor). The divisor is positive.
pub data Crossing { x: Integer, y: Integer, divisor: Integer }

pub spec fn Crossing.is_on_line_of(self, segment: Segment) -> Bool {
  (segment.to.x - segment.from.x) * (@y.value() - segment.from.y * @divisor.value())
    == (segment.to.y - segment.from.y) * (@x.value() - segment.from.x * @divisor.value())
}

// This is on both segments, and no other spot is.
pub spec fn Crossing.is_only_spot_of(self, a: Segment, b: Segment) -> Bool {
  if @divisor.value() <= 0 { return false }
  here = Spot { x: @x.value(), y: @y.value(), scale: @divisor.value() }
  a.has_spot(here) and b.has_spot(here) and every spot: Spot {
    if a.has_spot(spot) and b.has_spot(spot) { spot.is_same_as(here) }
  }
}

// Returns where two segments cross.
pub fn crossing(a: Segment, b: Segment) -> Crossing {
  claim result.is_on_line_of(a) and result.is_on_line_of(b)
  claim if b.divides(a) { result.divisor.value() > 0 }
  claim if a.divides(b) and b.divides(a) { result.is_only_spot_of(a, b) } by {
    where_lines_cross(a, b, result)
  }

  // The crossing divides a in the ratio of its ends' distances from b's line.
  from = exact_turn(b.from, b.to, a.from)
  to = exact_turn(b.from, b.to, a.to)
  x = from.mul_int(a.to.x).sub(to.mul_int(a.from.x))
  y = from.mul_int(a.to.y).sub(to.mul_int(a.from.y))
  divisor = from.sub(to)
  if divisor.negative {
    return Crossing { x: x.neg(), y: y.neg(), divisor: divisor.neg() }
  }

  Crossing { x, y, divisor }
}

pub fn Crossing.at(point: Point) -> Crossing {
  Crossing {
    x: Integer.from_int(point.x),
    y: Integer.from_int(point.y),
    divisor: Integer.from_int(1),
  }
}

// Negative, zero or positive, in the same order as Points have.
pub fn Crossing.compare(self, other: Crossing) -> Int {
  by_x = @x.mul(other.divisor).compare(other.x.mul(@divisor))
  if by_x != 0 { by_x } else { @y.mul(other.divisor).compare(other.y.mul(@divisor)) }
}

// Says where this is, as seen by someone who walks along the segment.
pub fn Crossing.side_of(self, segment: Segment) -> Side {
  claim (result is :on_line) == @is_on_line_of(segment)

  Segment { from, to } = segment
  width = Integer.from_i128(i128(to.x) - from.x)
  height = Integer.from_i128(i128(to.y) - from.y)
  ahead = width.mul(@y.sub(@divisor.mul_int(from.y)))
  order = ahead.compare(height.mul(@x.sub(@divisor.mul_int(from.x))))
  if order > 0 { :left } else if order < 0 { :right } else { :on_line }
}

fn exact_turn(a: Point, b: Point, c: Point) -> Integer {
  claim result.value() == turn(a, b, c)

  Integer.from_i128(cross(a, b))
    .add(Integer.from_i128(cross(b, c)))
    .add(Integer.from_i128(cross(c, a)))
}
