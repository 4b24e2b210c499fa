// Finds a shape's faults, and repairs it if they're all harmless.
import big { Integer }
import ./area { twice_signed_area }
import ./contacts { contact_faults, is_lone_corner }
import ./faults { Edge, Fault }
import ./geometry { Point }
import ./nesting { Nesting, Placement }
import ./pinches { Touch, pinch_faults }
import ./rings { check_ring }
import ./shapes { Shape }
import ./sweep { sweep }
import ./tidy { Outline }

pub type Verdict = sound | repairable | rejected

// A collapsed ring has no placement and no area.
pub data RepairedRing { points: List<Point>, placement: Placement?, twice_area: Integer }

// There's a ring here for each of the shape's. A hole's area is negative.
pub data RepairedShape { rings: List<RepairedRing>, twice_area: Integer }

// A shape that's rejected has no repair. A sound one's repair is the shape as it was.
pub data Inspection { faults: List<Fault>, repaired: RepairedShape? }

pub fn Inspection.verdict(self) -> Verdict {
  if @repaired is none { return :rejected }
  if @faults.is_empty() { :sound } else { :repairable }
}

fn needs_guesswork(faults: [Fault]) -> Bool { faults.any(fault => not fault.kind.is_harmless) }

pub fn inspect(shape: Shape) -> Inspection {
  var faults = List<Fault>(), outlines = List<Outline>()
  for index, ring in shape.rings {
    // An open ring takes no part in the later checks.
    outlines.push(check_ring(index, ring.points, edit faults)
      else Outline { points: [], numbers: [] })
  }

  nesting = check_layout(shape, outlines, edit faults)
  if needs_guesswork(faults) { return Inspection { faults, repaired: none } }
  Inspection { faults, repaired: repair(outlines, nesting) }
}

// Adds the faults in how the tidied rings lie.
fn check_layout(shape: Shape, outlines: [Outline], edit faults: List<Fault>) -> Nesting {
  var edges = List<Edge>(), nesting = Nesting.new(outlines.size), touches = List<Touch>()
  for index, outline in outlines { edges.append(outline.edges(index)) }
  sweep(edges.map(edge => edge.segment), stop => {
    faults.append(contact_faults(edges, stop))
    nesting.visit(edges, stop)
    if stop.place is :corner(point) and not is_lone_corner(stop) {
      touches.push(Touch { point, edges: stop.through.map(id => edges[id]) })
    }
  })

  // While a ring is open or edges cross, there's no telling what's inside what.
  if needs_guesswork(faults) { return nesting }

  if edges.is_empty() {
    faults.push(Fault { kind: :empty_shape, location: :whole_shape, edges: [] })
  }

  for index, ring in shape.rings {
    if nesting.role_fault(index, ring.label) is some(fault) { faults.push(fault) }
  }

  faults.append(pinch_faults(touches, nesting))
  nesting
}

fn repair(outlines: [Outline], nesting: Nesting) -> RepairedShape {
  var rings = List<RepairedRing>(), total = Integer.from_int(0)
  for index, outline in outlines {
    placement = nesting.placements[index]
    is_backward = placement is some(found) and found.is_backward()
    points = if is_backward { outline.points.reversed() } else { outline.points }
    twice_area = twice_signed_area(points)
    total = total.add(twice_area)
    rings.push(RepairedRing { points, placement, twice_area })
  }

  RepairedShape { rings, twice_area: total }
}
