// What can be wrong with a shape, and how a fault is pinned down.
import ./geometry { Point }
import ./segments { Crossing, Segment, share_exactly }
import ./shapes { Shape }

pub table Kind    | title: Str                    | is_harmless: Bool {
  repeated_corner | "repeated corner"             | true
  spike           | "spike"                       | true
  collapsed_ring  | "collapsed ring"              | true
  wrong_direction | "wrong direction"             | true
  open_ring       | "open ring"                   | false
  self_crossing   | "self-crossing"               | false
  self_touch      | "ring touches itself"         | false
  rings_cross     | "rings cross"                 | false
  overlap         | "edges overlap"               | false
  stray_hole      | "stray hole"                  | false
  nested_shell    | "shell inside a shell"        | false
  pinch           | "holes cut the shape apart"   | false
  empty_shape     | "no ring encloses any ground" | false
}

// The faults where edges meet. Only so many of a shape's are listed.
pub fn Kind.is_tangle(self) -> Bool {
  self is :self_crossing | :rings_cross | :self_touch | :overlap
}

// `ring` is an index in the shape's rings. The corners are numbered as in the file, from 1. They're
// neighbors there, unless a spike or a repeated corner between them has been taken out.
pub data Edge { ring: Size, from_corner: Size, to_corner: Size, segment: Segment }

pub type Location = point(Point) | crossing(Crossing) | stretch(Segment) | whole_shape

pub data Fault { kind: Kind, location: Location, edges: List<Edge> }

pub fn needs_guesswork(faults: [Fault]) -> Bool { faults.any(fault => not fault.kind.is_harmless) }

// While a shape has such a fault, `inspect` leaves out its later checks, and the report says so.
pub fn may_hide_others(faults: [Fault]) -> Bool {
  faults.any(fault => {
    fault.kind.is_tangle() or fault.kind is :open_ring | :stray_hole | :nested_shell
  })
}

pub spec fn tangle_count(faults: [Fault]) -> Int { faults.count(fault => fault.kind.is_tangle()) }

// The fault's edges are where it says that it is.
pub spec fn Fault.is_at_its_spot(self) -> Bool {
  if @edges.is_empty() { return @kind is :empty_shape }

  (first, last) = (@edges[0].segment, @edges[@edges.size - 1].segment)
  match @location {
    // A wrong label also names an edge of the ring around it, which is elsewhere.
    :point(point) => if @kind is :stray_hole | :nested_shell {
      first.has_point(point)
    } else {
      every edge in @edges { edge.segment.has_point(point) }
    }
    :crossing(spot) => @edges.size == 2 and spot.is_only_spot_of(first, last)
    :stretch(stretch) => stretch.from != stretch.to
      and if @kind is :open_ring {
        stretch.from == last.to and stretch.to == first.from
      } else {
        @edges.size == 2 and share_exactly(first, last, stretch)
      }
    :whole_shape => false
  }
}

// The fault is at its spot, and names no edges but these.
pub spec fn Fault.is_among(self, edges: [Edge]) -> Bool {
  @is_at_its_spot() and every edge in @edges { edges.has(edge) }
}

// The fault is at its spot, and its edges are named by their rings and corners in the file.
pub spec fn Fault.is_in(self, shape: Shape) -> Bool {
  @is_at_its_spot() and every edge in @edges { edge.is_in(shape) }
}

pub spec fn Edge.is_in(self, shape: Shape) -> Bool {
  @ring < shape.rings.size and @is_numbered_as_in(shape.rings[@ring].points)
}

// The same, for a fault in one ring.
pub spec fn Fault.is_in_ring(self, ring: Int, points: [Point]) -> Bool {
  @is_at_its_spot()
    and every edge in @edges { edge.ring == ring and edge.is_numbered_as_in(points) }
}

// The edge's ends are the corners that have its numbers.
pub spec fn Edge.is_numbered_as_in(self, points: [Point]) -> Bool {
  has_corner(points, @from_corner, @segment.from) and has_corner(points, @to_corner, @segment.to)
}

pub spec fn has_corner(points: [Point], number: Int, corner: Point) -> Bool {
  1 <= number <= points.size and points[number - 1] == corner
}

pub proof fn adding_tangles(others: [Fault], tangles: [Fault]) {
  require every fault in others { not fault.kind.is_tangle() }
  require every fault in tangles { fault.kind.is_tangle() }
  claim tangle_count(others + tangles) == tangles.size
  claim tangles.is_empty() or (others + tangles)[others.size].kind.is_tangle()
}
