// What it means for rings not to meet themselves or each other. Only claims use this module.
import big { Integer }
import ./faults { Edge }
import ./geometry { Point, turn }
import ./ground { Spot, turn_to }
import ./rings { TidiedRing }
import ./segments { Crossing, Segment, share_exactly }
import ./tidy { Outline }

// Edges of two rings share no spot, and edges of one ring meet only where one of them ends.
pub spec fn are_clear(a: Segment, b: Segment, is_one_ring: Bool) -> Bool {
  every spot: Spot {
    if a.has_spot(spot) and b.has_spot(spot) {
      is_one_ring and (spot.is_at(a.to) or spot.is_at(b.to))
    }
  }
}

// No ring meets itself or another. One that does so where an edge ends also does where the next
// starts.
pub spec fn rings_are_apart(tidied: [TidiedRing]) -> Bool {
  every r, first in tidied {
    every s, second in tidied {
      if first is :outlined(a, _) and second is :outlined(b, _) {
        every i in 1..a.points.size {
          every j in 1..b.points.size {
            (r == s and i == j) or are_clear(a.segment_to(i), b.segment_to(j), r == s)
          }
        }
      }
    }
  }
}

pub spec fn edges_are_apart(edges: [Edge]) -> Bool {
  every i, a in edges {
    every j, b in edges { i == j or are_clear(a.segment, b.segment, a.ring == b.ring) }
  }
}

pub proof fn crossing_is_not_clear(a: Segment, b: Segment, place: Crossing, is_one_ring: Bool) {
  require a.divides(b) and b.divides(a) and place.is_only_spot_of(a, b)
  claim not are_clear(a, b, is_one_ring)

  here = Spot { x: place.x.value(), y: place.y.value(), scale: place.divisor.value() }
  off_line(b, a.to, here)
  off_line(a, b.to, here)
}

proof fn off_line(line: Segment, point: Point, spot: Spot) {
  require turn(line.from, line.to, point) != 0 and turn_to(line.from, line.to, spot) == 0
  claim not spot.is_at(point)

  if spot.is_at(point) {
    prove turn_to(line.from, line.to, spot) == turn(line.from, line.to, point) * spot.scale
  }
}

// A stretch has at least three spots, and so one where neither edge ends.
pub proof fn overlap_is_not_clear(a: Segment, b: Segment, stretch: Segment, is_one_ring: Bool) {
  require stretch.from != stretch.to and share_exactly(a, b, stretch)
  claim not are_clear(a, b, is_one_ring)

  Segment { from, to } = stretch
  prove stretch.has_spot(Spot { x: from.x, y: from.y, scale: 1 })
  prove stretch.has_spot(Spot { x: to.x, y: to.y, scale: 1 })
  prove stretch.has_spot(Spot { x: from.x + to.x, y: from.y + to.y, scale: 2 })
}

pub proof fn at_shared_point(edges: [Edge], first: Size, second: Size, point: Point) {
  require first < edges.size and second < edges.size and first != second
  require edges[first].segment.has_point(point) and edges[second].segment.has_point(point)
  claim if edges_are_apart(edges) {
    edges[first].ring == edges[second].ring
      and (edges[first].segment.to == point or edges[second].segment.to == point)
  }

  spot = Spot { x: point.x, y: point.y, scale: 1 }
  prove edges[first].segment.has_spot(spot) and edges[second].segment.has_spot(spot)
}

// An ordinary shape, a square with a hole, meets the definition. So claims that assume it aren't
// empty.
pub proof fn a_field_with_a_pond_is_apart(
  field: Outline,
  pond: Outline,
  areas: (Integer, Integer),
) {
  require field.points == [corner(0, 0), corner(9, 0), corner(9, 9), corner(0, 9), corner(0, 0)]
  require pond.points == [corner(2, 2), corner(2, 5), corner(5, 2), corner(2, 2)]
  claim rings_are_apart([:outlined(field, areas.0), :outlined(pond, areas.1)])
}

fn corner(x: Int, y: Int) -> Point { Point { x, y } }
