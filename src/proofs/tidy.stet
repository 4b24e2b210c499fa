// Steps in the proof that only a trip is taken from a ring.
part of tidy

// What holds of the corners that `backward_without_trips` has kept, once it has reached `at`.
spec fn Outline.has_worked_back_to(self, ring: [Point], at: Int) -> Bool {
  require 0 <= at <= ring.size

  done = ring.reversed()[..ring.size - at]
  @points.size <= ring.size - at
    and @is_numbered_as_in(ring)
    and (at == ring.size or (@points.first() == ring[0] and @points.last() == ring[at]))
    and (not is_tidy(ring) or @points == done)
    and is_left_from(ring, @points, at)
    and every spot: Spot { winding(@points, spot) == winding(done, spot) }
}

spec fn is_left_from(points: [Point], kept: [Point], at: Int) -> Bool {
  require 0 <= at <= points.size

  every tip in 0..points.size {
    if is_only_trip(points, tip) { kept == left_from(points, tip, at).reversed() }
  }
}

// What's kept of a ring with one trip, from `at` to its end.
spec fn left_from(points: [Point], tip: Int, at: Int) -> [Point] {
  require 1 <= tip < points.size - 1 and 0 <= at <= points.size

  if at < tip { return without_trip(points, tip)[at..] }
  if at == tip and points[tip] == points[tip + 1] { return points[tip + 1..] }
  if at == tip and points.get(tip + 2) == points[tip] { return points[tip + 2..] }
  points[at..]
}

// The path only seems to come straight back at the trip itself.
proof fn only_the_trip_returns(points: [Point], tip: Int, at: Int) {
  require 0 <= at < points.size
  claim if is_only_trip(points, tip) {
    later = left_from(points, tip, at + 1)
    if later.size >= 2 and later[1] == points[at] { left_from(points, tip, at) == later[1..] }
  }

  if is_only_trip(points, tip) {
    ring = without_trip(points, tip)
    prove every i in 2..ring.size { ring[i - 2] != ring[i] }
  }
}

// The same, wherever the trip is.
proof fn only_a_trip_is_dropped(points: [Point], kept: [Point], at: Int) {
  require 0 <= at < points.size and is_left_from(points, kept, at + 1)
  claim every tip in 0..points.size {
    if is_only_trip(points, tip) and kept.size >= 2 and kept[kept.size - 2] == points[at] {
      left_from(points, tip, at) == left_from(points, tip, at + 1)[1..]
    }
  } by {
    only_the_trip_returns(points, tip, at)
  }
}

// Without this many corners at each end, it's still a ring around the same ground.
spec fn can_trim(points: [Point], count: Int) -> Bool {
  if count < 0 or 2 * count >= points.size { return false }
  rest = points[count..points.size - count]
  ends_at_start(rest) and every spot: Spot { winding(rest, spot) == winding(points, spot) }
}

proof fn trimming_a_trip(points: [Point], count: Int) {
  require can_trim(points, count) and points.size - 2 * count >= 3
  require points[count + 1] == points[points.size - count - 2]
  claim can_trim(points, count + 1)

  end = points.size - count
  prove every spot: Spot {
    winding(points[count + 1..end - 1], spot) == winding(points[count..end], spot)
  } by {
    ground.without_first(points[count..end - 1], spot)

    // The two edges that go are one stretch, out and back, so they cancel.
    ground.detour_on_line(points[count + 1], points[count], points[count + 1], spot)
  }
}
