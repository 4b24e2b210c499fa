// Takes the repeated corners and the spikes out of a closed ring.
import ./faults { Edge, has_corner }
import ./geometry { Point, side, turn }
import ./ground { Spot, ray_crossing, reversing_negates_winding, winding }
import ./segments { Segment }

part proofs/tidy

// The corners of a ring that are left, each with its number in the file, counted from 1.
pub data Outline { points: List<Point>, numbers: List<Size> } where numbers.size == points.size

pub spec fn Outline.segment_to(self, at: Int) -> Segment {
  require 1 <= at < @points.size

  Segment { from: @points[at - 1], to: @points[at] }
}

pub spec fn Outline.has_edge(self, edge: Edge) -> Bool {
  any at in 1..@points.size {
    edge.segment == @segment_to(at)
      and edge.from_corner == @numbers[at - 1]
      and edge.to_corner == @numbers[at]
  }
}

pub fn Outline.edges(self, ring: Size) -> List<Edge> {
  claim result.size == max(@points.size - 1, 0)
  claim every at, edge in result {
    edge.ring == ring
      and edge.segment == Segment { from: @points[at], to: @points[at + 1] }
      and edge.from_corner == @numbers[at]
      and edge.to_corner == @numbers[at + 1]
  }

  var edges = List<Edge>()
  for at in 1..@points.size {
    segment = Segment { from: @points[at - 1], to: @points[at] }
    edges.push(Edge { ring, from_corner: @numbers[at - 1], to_corner: @numbers[at], segment })
  }

  edges
}

// Whether a path through a, b and c turns straight back at b.
pub fn is_spike(a: Point, b: Point, c: Point) -> Bool {
  // Seen from b, a and c lie in the same direction.
  claim result == (turn(a, b, c) == 0 and (a.x - b.x) * (c.x - b.x) + (a.y - b.y) * (c.y - b.y) > 0)

  side(a, b, c) is :on_line and ((a < b and c < b) or (b < a and b < c))
}

// This is true of a single corner too, which is all that tidying leaves of a ring with no area.
pub spec fn ends_at_start(points: [Point]) -> Bool {
  points.size > 0 and points[0] == points[points.size - 1]
}

// From `start` on, the path neither stands still nor turns straight back.
pub spec fn keeps_going(points: [Point], start: Size) -> Bool {
  (every i in start + 1..points.size { points[i - 1] != points[i] })
    and every i in start + 2..points.size { not is_spike(points[i - 2], points[i - 1], points[i]) }
}

// The ring has no repeated corner and no spike, even where it closes.
pub spec fn is_tidy(points: [Point]) -> Bool {
  keeps_going(points, 0)
    and (points.size < 3 or not is_spike(points[points.size - 2], points[0], points[1]))
}

// The ring goes from a corner to the one at `tip` and straight back, and is tidy but for that.
pub spec fn is_only_trip(points: [Point], tip: Int) -> Bool {
  1 <= tip < points.size - 1
    and points[tip - 1] == points[tip + 1]
    and is_tidy(without_trip(points, tip))
}

pub spec fn without_trip(points: [Point], tip: Int) -> [Point] {
  require 1 <= tip < points.size - 1

  points[..tip] + points[tip + 2..]
}

// If the ring is tidy but for one trip, this is the ring without it.
pub spec fn Outline.loses_only_the_trip_of(self, ring: [Point]) -> Bool {
  every tip in 0..ring.size {
    if is_only_trip(ring, tip) { @points == without_trip(ring, tip) }
  }
}

// This is the closed ring without its repeated corners and spikes, if it has any.
pub spec fn Outline.is_result_of_tidying(self, ring: [Point]) -> Bool {
  ends_at_start(ring)
    and ends_at_start(@points)
    and is_tidy(@points)
    and (not is_tidy(ring) or @points == ring)
    and @loses_only_the_trip_of(ring)
    and every spot: Spot { winding(@points, spot) == winding(ring, spot) }
}

pub spec fn Outline.is_numbered_as_in(self, ring: [Point]) -> Bool {
  every at, corner in @points { has_corner(ring, @numbers[at], corner) }
}

// Each corner is one of the other's, and has the same number.
spec fn Outline.is_picked_from(self, other: Outline) -> Bool {
  every at, corner in @points {
    any from, point in other.points { point == corner and other.numbers[from] == @numbers[at] }
  }
}

// A ring that has no area shrinks to a single corner.
pub fn tidy(points: [Point]) -> Outline {
  require points.size > 0 and points[0] == points[points.size - 1]
  claim ends_at_start(result.points) and is_tidy(result.points)
  claim if is_tidy(points) { result.points == points }
  claim result.loses_only_the_trip_of(points)
  claim result.is_numbered_as_in(points)
  claim terminates
  claim never panics
  claim every spot: Spot { winding(result.points, spot) == winding(points, spot) }

  // Trips go first. One that runs along the ring's own edge makes a good corner look like the tip
  // of a spike.
  without_spikes(without_trips(points))
}

// Takes out the repeated corners, and each trip from a corner to one spot and straight back.
fn without_trips(points: [Point]) -> Outline {
  proved require ends_at_start(points)
  claim ends_at_start(result.points) and result.points.size <= points.size
  claim result.is_numbered_as_in(points)
  claim if is_tidy(points) { result.points == points }
  claim result.loses_only_the_trip_of(points)
  claim every spot: Spot { winding(result.points, spot) == winding(points, spot) }

  kept = backward_without_trips(points)
  start = trip_count_at_start(kept.points)
  end = kept.points.size - start

  // The ring is turned around twice, so it ends up running the way that it did.
  proof reversing_negates_winding(points)
  proof reversing_negates_winding(kept.points[start..end])

  Outline {
    points: kept.points[start..end].reversed(),
    numbers: kept.numbers[start..end].reversed(),
  }
}

// Lists the ring from its end to its start, without the repeats and trips that lie between those.
// In "a, b, a, b", either corner could be the tip. Working backward keeps the first listing of
// both.
fn backward_without_trips(points: [Point]) -> Outline {
  proved require ends_at_start(points)
  claim result.has_worked_back_to(points, 0)

  var kept = Outline { points: [], numbers: [] }
  kept.points.reserve(points.size)
  kept.numbers.reserve(points.size)
  for at, corner in reverse points {
    invariant kept.has_worked_back_to(points, at)

    proof only_a_trip_is_dropped(points, kept.points, at)
    kept.push_dropping_trip(corner, at + 1)
  }

  kept
}

// A ring may start at the tip of a trip, and taking that out may uncover another. Each one has a
// corner at both ends of the list.
fn trip_count_at_start(points: [Point]) -> Size {
  proved require ends_at_start(points)
  claim can_trim(points, result)
  claim if is_tidy(points.reversed()) { result == 0 }

  var count: Size = 0
  while points.size - 2 * count >= 3 and points[count + 1] == points[points.size - count - 2] {
    decreases points.size - count

    proof trimming_a_trip(points, count)
    count += 1
  }

  count
}

// Adds a corner to a path that's listed backward. If the corner is repeated, or a trip leaves from
// it, this listing replaces the later one.
fn Outline.push_dropping_trip(edit self, corner: Point, number: Size) {
  claim every spot: Spot {
    winding(@points, spot) == winding(old @points + [corner], spot)
  }

  size = @points.size
  rest = if size >= 1 and @points[size - 1] == corner {
    size - 1
  } else if size >= 2 and @points[size - 2] == corner {
    size - 2
  } else {
    size
  }

  @points.truncate(rest)
  @numbers.truncate(rest)
  @points.push(corner)
  @numbers.push(number)
}

// Going around from the ring's start, drops each corner where it turns straight back.
fn without_spikes(ring: Outline) -> Outline {
  proved require ends_at_start(ring.points)
  claim ends_at_start(result.points) and is_tidy(result.points)
  claim if is_tidy(ring.points) { result.points == ring.points }
  claim result.is_picked_from(ring)
  claim every spot: Spot { winding(result.points, spot) == winding(ring.points, spot) }

  Outline { points, numbers } = ring
  var kept = Outline { points: [points[0]], numbers: [numbers[0]] }
  for at in 1..points.size {
    invariant kept.points.size > 0 and kept.points[0] == points[0]
    invariant kept.points[kept.points.size - 1] == points[at - 1]
    invariant kept.is_picked_from(ring) and kept.points.size <= at
    invariant if is_tidy(points) { kept.points == points[..at] }
    invariant every spot: Spot { winding(kept.points, spot) == winding(points[..at], spot) }

    kept.push_dropping_spikes(0, points[at], numbers[at])
  }

  // The ring may start at the tip of a spike. If so, start it one corner later, which puts the tip
  // at the end, where it's dropped like any other.
  var start: Size = 0
  while kept.starts_at_spike(start) {
    decreases kept.points.size - start
    invariant keeps_going(kept.points, start) and kept.is_picked_from(ring)

    invariant start < kept.points.size and ends_at_start(kept.points[start..])

    // Starting later leaves the ring around the same ground.
    invariant every spot: Spot { winding(kept.points[start..], spot) == winding(points, spot) }

    prove every spot: Spot {
      winding(kept.points[start..], spot)
        == ray_crossing(kept.points[start], kept.points[start + 1], spot)
          + winding(kept.points[start + 1..], spot)
    } by {
      ground.without_first(kept.points[start..], spot)
    }

    start += 1
    kept.push_dropping_spikes(start, kept.points[start], kept.numbers[start])
  }

  Outline { points: kept.points[start..], numbers: kept.numbers[start..] }
}

fn Outline.starts_at_spike(self, start: Size) -> Bool {
  @points.size - start >= 3
    and is_spike(@points[@points.size - 2], @points[start], @points[start + 1])
}

fn Outline.ends_at_spike(self, start: Size, next: Point) -> Bool {
  @points.size - start >= 2 and is_spike(@points[@points.size - 2], @points[@points.size - 1], next)
}

// Continues the path that begins at `start` to the next corner, and cuts off any spike that makes.
fn Outline.push_dropping_spikes(edit self, start: Size, next: Point, number: Size) {
  require start < @points.size
  claim start < @points.size and @points[start] == old @points[start]
  claim @points[@points.size - 1] == next
  claim @points.size
    <= (old @points).size + if (old self).ends_at_spike(start, next) { 0 } else { 1 }
  claim every at, corner in @points {
    (corner == next and @numbers[at] == number)
      or (at < (old @points).size
        and corner == (old @points)[at]
        and @numbers[at] == (old @numbers)[at])
  }

  claim if keeps_going(old @points, start) { keeps_going(@points, start) }
  claim if keeps_going(old @points + [next], start) { @points == old @points + [next] }
  claim every spot: Spot {
    winding(@points[start..], spot) == winding(old @points[start..] + [next], spot)
  }

  while @ends_at_spike(start, next) {
    decreases @points.size
    invariant start < @points.size and @points.is_prefix_of(old @points)
    invariant @numbers.is_prefix_of(old @numbers)
    invariant every spot: Spot {
      winding(@points[start..] + [next], spot) == winding(old @points[start..] + [next], spot)
    }

    prove every spot: Spot {
      winding(@points[start..@points.size - 1] + [next], spot)
        == winding(@points[start..] + [next], spot)
    } by {
      ground.detour_on_line(@points[@points.size - 2], @points[@points.size - 1], next, spot)
    }

    @points.truncate(@points.size - 1)
    @numbers.truncate(@numbers.size - 1)
  }

  if @points[@points.size - 1] != next {
    @points.push(next)
    @numbers.push(number)
  }
}

pub proof fn tidying_twice_changes_nothing(points: [Point]) {
  require ends_at_start(points)
  claim tidy(tidy(points).points).points == tidy(points).points
}

pub proof fn reversing_keeps_tidy(points: [Point]) {
  require ends_at_start(points) and is_tidy(points)
  claim ends_at_start(points.reversed()) and is_tidy(points.reversed())
}
