// What can be wrong with a shape, and how a fault is pinned down.
import ./geometry { Point }
import ./segments { Crossing, Segment }

pub table Kind    | title: Str                    | is_harmless: Bool {
  repeated_corner | "repeated corner"             | true
  spike           | "spike"                       | true
  collapsed_ring  | "collapsed ring"              | true
  wrong_direction | "wrong direction"             | true
  open_ring       | "open ring"                   | false
  self_crossing   | "self-crossing"               | false
  self_touch      | "ring touches itself"         | false
  rings_cross     | "rings cross"                 | false
  overlap         | "edges overlap"               | false
  stray_hole      | "stray hole"                  | false
  nested_shell    | "shell inside a shell"        | false
  pinch           | "holes cut the shape apart"   | false
  empty_shape     | "no ring encloses any ground" | false
}

// `ring` is an index in the shape's rings. The corners are numbered as in the file, from 1. They're
// neighbors there, unless a spike or a repeated corner between them has been taken out.
pub data Edge { ring: Size, from_corner: Size, to_corner: Size, segment: Segment }

pub type Location = point(Point) | crossing(Crossing) | stretch(Segment) | whole_shape

pub data Fault { kind: Kind, location: Location, edges: List<Edge> }

pub fn needs_guesswork(faults: [Fault]) -> Bool { faults.any(fault => not fault.kind.is_harmless) }
