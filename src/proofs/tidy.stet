// Steps in the proof that only a trip is taken from a ring.
part of tidy

// What `without_trips` has kept of a ring with one trip, once it has worked back to `at`.
spec fn left_from(points: [Point], tip: Int, at: Int) -> [Point] {
  require 1 <= tip < points.size - 1 and 0 <= at <= points.size

  if at < tip { return without_trip(points, tip)[at..] }
  if at == tip and points[tip] == points[tip + 1] { return points[tip + 1..] }
  if at == tip and points.get(tip + 2) == points[tip] { return points[tip + 2..] }
  points[at..]
}

// The path only seems to come straight back at the trip itself.
proof fn only_the_trip_returns(points: [Point], tip: Int, at: Int) {
  require 0 <= at < points.size
  claim if is_only_trip(points, tip) {
    later = left_from(points, tip, at + 1)
    if later.size >= 2 and later[1] == points[at] { left_from(points, tip, at) == later[1..] }
  }

  if is_only_trip(points, tip) {
    ring = without_trip(points, tip)
    prove every i in 2..ring.size { ring[i - 2] != ring[i] }
  }
}
