// Finds a shape's faults, and repairs it if they're all harmless.
import big { Integer }
import ./area { shoelace, twice_signed_area }
import ./contacts { contact_faults, is_lone_corner }
import ./faults { Edge, Fault, needs_guesswork }
import ./geometry { Point }
import ./ground { Spot, same_ground, winding }
import ./nesting { Nesting, Placement }
import ./pinches { Touch, pinch_faults }
import ./rings { check_ring }
import ./shapes { Shape }
import ./sweep { sweep }
import ./tidy { Outline, is_closed, is_tidy }

pub type Verdict = sound | repairable | rejected

// A collapsed ring has no placement and no area.
pub data RepairedRing { points: List<Point>, placement: Placement?, twice_area: Integer }

// There's a ring here for each of the shape's. A hole's area is negative.
pub data RepairedShape { rings: List<RepairedRing>, twice_area: Integer }

pub spec fn RepairedShape.has_exact_areas(self) -> Bool {
  @twice_area.value() == @rings.sum(ring => shoelace(ring.points))
    and every ring in @rings { ring.twice_area.value() == shoelace(ring.points) }
}

// A shape that's rejected has no repair. A sound one's repair is the shape as it was.
pub data Inspection { faults: List<Fault>, repaired: RepairedShape? }

pub fn Inspection.verdict(self) -> Verdict {
  if @repaired is none { return :rejected }
  if @faults.is_empty() { :sound } else { :repairable }
}

pub fn inspect(shape: Shape) -> Inspection {
  claim (result.repaired is none) == result.faults.any(fault => not fault.kind.is_harmless)
  claim if result.repaired is some(repaired) {
    repaired.rings.size == shape.rings.size
      and repaired.has_exact_areas()
      and every index, ring in shape.rings {
        is_closed(ring.points)
          and is_closed(repaired.rings[index].points)
          and is_tidy(repaired.rings[index].points)
          and same_ground(repaired.rings[index].points, ring.points)
      }
  }

  var faults = List<Fault>(), outlines = List<Outline>()
  for index, ring in shape.rings {
    invariant needs_guesswork(faults)
      or every at in 0..index { outlines[at].is_tidied(shape.rings[at].points) }

    // An open ring takes no part in the later checks.
    outlines.push(check_ring(index, ring.points, edit faults)
      else Outline { points: [], numbers: [] })
  }

  nesting = check_layout(shape, outlines, edit faults)
  if needs_guesswork(faults) { return Inspection { faults, repaired: none } }
  Inspection { faults, repaired: repair(outlines, nesting) }
}

// Adds the faults in how the tidied rings lie.
fn check_layout(shape: Shape, outlines: [Outline], edit faults: List<Fault>) -> Nesting {
  claim if needs_guesswork(old faults) { needs_guesswork(faults) }

  var edges = List<Edge>(), nesting = Nesting.new(outlines.size), touches = List<Touch>()
  for index, outline in outlines { edges.append(outline.edges(index)) }
  sweep(edges.map(edge => edge.segment), stop => {
    faults.append(contact_faults(edges, stop))
    nesting.visit(edges, stop)
    if stop.place is :corner(point) and not is_lone_corner(stop) {
      touches.push(Touch { point, edges: stop.through.map(id => edges[id]) })
    }
  })

  // While a ring is open or edges cross, there's no telling what's inside what.
  if needs_guesswork(faults) { return nesting }

  if edges.is_empty() {
    faults.push(Fault { kind: :empty_shape, location: :whole_shape, edges: [] })
  }

  for index, ring in shape.rings {
    if nesting.role_fault(index, ring.label) is some(fault) { faults.push(fault) }
  }

  faults.append(pinch_faults(touches, nesting))
  nesting
}

fn repair(outlines: [Outline], nesting: Nesting) -> RepairedShape {
  proved require every outline in outlines { is_closed(outline.points) and is_tidy(outline.points) }
  claim result.rings.size == outlines.size and result.has_exact_areas()
  claim every index, outline in outlines {
    same_ground(result.rings[index].points, outline.points)
      and is_closed(result.rings[index].points)
      and is_tidy(result.rings[index].points)
  }

  var rings = List<RepairedRing>(), total = Integer.from_int(0)
  for index, outline in outlines {
    invariant rings.size == index and total.value() == rings.sum(ring => shoelace(ring.points))
    invariant every at, ring in rings {
      ring.twice_area.value() == shoelace(ring.points)
        and same_ground(ring.points, outlines[at].points)
        and is_closed(ring.points)
        and is_tidy(ring.points)
    }

    prove every spot: Spot {
      winding(outline.points.reversed(), spot) == -winding(outline.points, spot)
    } by {
      ground.ring_reversed(outline.points, spot)
    }

    proof tidy.reversing_keeps_tidy(outline.points)

    placement = nesting.placements[index]
    is_backward = placement is some(found) and found.is_backward()
    points = if is_backward { outline.points.reversed() } else { outline.points }
    twice_area = twice_signed_area(points)
    total = total.add(twice_area)
    rings.push(RepairedRing { points, placement, twice_area })
  }

  RepairedShape { rings, twice_area: total }
}
