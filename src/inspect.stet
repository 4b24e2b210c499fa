// Finds a shape's faults, and repairs it if they're all harmless.
import big { Integer }
import ./apart { rings_are_apart }
import ./area { twice_signed_area }
import ./faults { Fault, needs_guesswork, tangle_count }
import ./ground { same_ground }
import ./nesting { Nesting, is_as_labeled, roles_alternate, runs_right_way }
import ./pinches { pinch_faults }
import ./repair { RepairedShape, repair }
import ./rings { check_ring, is_closed, is_closed_and_tidy }
import ./shapes { Shape }
import ./survey { Survey, all_edges, survey }
import ./tidy { Outline, tidy }

pub type Verdict = sound | repairable | rejected

// A shape that's rejected has no repair. A sound one's repair is the shape as it was.
pub data Inspection {
  faults: List<Fault>,
  has_more_tangles: Bool,  // than `faults` lists
  repaired: RepairedShape?,
}

pub fn Inspection.verdict(self) -> Verdict {
  if @repaired is none { return :rejected }
  if @faults.is_empty() { :sound } else { :repairable }
}

// How many tangles to list for a shape.
pub type TangleLimit = Int where it >= 1

pub fn inspect(shape: Shape, max_tangles: TangleLimit) -> Inspection {
  claim (result.repaired is none) == result.faults.any(fault => not fault.kind.is_harmless)

  // Each ring keeps its ground, so one that's dropped had none.
  claim if result.repaired is some(repaired) {
    repaired.rings.size == shape.rings.size and every index, ring in repaired.rings {
      same_ground(ring.points(), shape.rings[index].points)
        and (ring is :dropped or is_closed_and_tidy(ring.points()))
    }
  }

  // The areas are exact, and the rings are shells and holes by turns, from outside in.
  claim if result.repaired is some(repaired) {
    repaired.has_exact_areas() and roles_alternate(repaired.rings.map(ring => ring.placement()))
  }

  // A repair only picks among a ring's own corners, so none is moved or rounded.
  claim if result.repaired is some(repaired) {
    every index, ring in repaired.rings { ring.is_made_of(shape.rings[index].points) }
  }

  // A shape gets an area only if each ring lists its first corner again, as its last.
  claim if result.repaired is not none {
    every ring in shape.rings { ring.points[1..].last() == ring.points[0] }
  }

  // The limit is kept, and only a rejected shape that has reached it is said to have more tangles.
  claim tangle_count(result.faults) <= max_tangles
  claim if result.has_more_tangles {
    result.repaired is none and tangle_count(result.faults) == max_tangles
  }

  // A fault names edges of this shape, and they're at its spot.
  claim every fault in result.faults { fault.is_in(shape) }

  // It's never rejected if, without their spikes, its rings enclose something and don't meet.
  claim if every ring in shape.rings { is_closed(ring.points) and ring.label is none } {
    tidied = shape.rings.map(ring => tidy(ring.points))
    if rings_are_apart(tidied) and any outline in tidied { not outline.is_collapsed() } {
      result.repaired is not none
    }
  }

  // A ring is changed only if it needs repair, and then needs no more.
  claim if result.repaired is some(repaired) {
    every index, ring in repaired.rings {
      ring.is_changed_only_if_faulty(shape.rings[index].points)
        and is_as_labeled(ring.placement(), shape.rings[index].label)
    }
  }

  // A ring that would need no repair without one trip loses just that trip.
  claim if result.repaired is some(repaired) {
    every index, ring in repaired.rings { ring.loses_only_the_trip_of(shape.rings[index].points) }
  }

  // If every ring is a polygon's shell or hole, then each hole that stays is directly inside its
  // own polygon's shell, which stays too. So dropping collapsed rings never makes a hole a shell.
  claim if result.repaired is some(repaired)
      and every ring in shape.rings { ring.origin.unit is :polygon and ring.label is not none } {
    every index, ring in shape.rings {
      if ring.label == :hole and repaired.rings[index].placement() is some(placement) {
        placement.parent is some(parent)
          and shape.rings[parent].origin == ring.origin
          and shape.rings[parent].label == :shell
          and repaired.rings[parent] is not :dropped
      }
    }
  }

  // A shape that isn't rejected is called sound exactly when every ring is kept as it was.
  claim if result.repaired is some(repaired) {
    result.faults.is_empty() == every ring in repaired.rings { ring is :kept(_) }
  }

  var faults = List<Fault>(), outlines = List<Outline>()
  for index, ring in shape.rings {
    invariant needs_guesswork(faults) or every at in 0..index {
      is_closed(shape.rings[at].points)
        and outlines[at].is_result_of_tidying(shape.rings[at].points)
    }

    invariant faults.is_empty()
      == every at in 0..index { is_closed_and_tidy(shape.rings[at].points) }
    invariant every fault in faults { fault.is_in(shape) }
    invariant tangle_count(faults) == 0
    invariant every at in 0..index { outlines[at].is_numbered_as_in(shape.rings[at].points) }
    invariant if every at in 0..index { is_closed(shape.rings[at].points) } {
      not needs_guesswork(faults)
        and every at in 0..index { outlines[at] == tidy(shape.rings[at].points) }
    }

    // An open ring takes no part in the later checks.
    outlines.push(check_ring(index, ring.points, edit faults)
      else Outline { points: [], numbers: [] })
  }

  twice_areas = outlines.map(outline => twice_signed_area(outline.points))
  Layout { nesting, has_more_tangles } =
    take check_layout(shape, outlines, twice_areas, max_tangles, edit faults)
  if needs_guesswork(faults) {
    return Inspection { faults, has_more_tangles, repaired: none }
  }

  repaired = repair(shape, outlines, twice_areas, nesting.placements)
  Inspection { faults, has_more_tangles, repaired }
}

data Layout { nesting: Nesting, has_more_tangles: Bool }

// Adds the faults in how the tidied rings lie.
fn check_layout(
  shape: Shape,
  outlines: [Outline],
  twice_areas: [Integer],
  max_tangles: TangleLimit,
  edit faults: List<Fault>,
) -> Layout {
  proved require outlines.size == shape.rings.size and twice_areas.size == shape.rings.size
  proved require every index, ring in shape.rings { outlines[index].is_numbered_as_in(ring.points) }
  proved require every fault in faults { fault.is_in(shape) }
  proved require tangle_count(faults) == 0
  claim tangle_count(faults) <= max_tangles
  claim if result.has_more_tangles {
    needs_guesswork(faults) and tangle_count(faults) == max_tangles
  }

  claim every fault in faults { fault.is_in(shape) }
  claim if needs_guesswork(old faults) { needs_guesswork(faults) }
  claim result.nesting.labels == shape.rings.map(ring => ring.label)
  claim if rings_are_apart(outlines) and not needs_guesswork(old faults) {
    needs_guesswork(faults)
      == ((every outline in outlines { outline.is_collapsed() })
        or any index in 0..shape.rings.size { not result.nesting.is_as_stated(index, shape.rings) })
  }

  claim if not needs_guesswork(faults) {
    (every index in 0..shape.rings.size { result.nesting.is_as_stated(index, shape.rings) })
      and faults.is_empty()
        == ((old faults).is_empty() and every index in 0..shape.rings.size {
          runs_right_way(result.nesting.placements[index], twice_areas[index].value())
        })
  }

  edges = all_edges(outlines)
  prove every edge in edges { edge.is_in(shape) }
  Survey { tangles, has_more_tangles, nesting, touches } =
    take survey(edges, shape.rings.map(ring => ring.label), max_tangles)
  faults.append(tangles)

  // While a ring is open or edges cross, there's no telling what's inside what.
  if needs_guesswork(faults) { return Layout { nesting, has_more_tangles } }

  if edges.is_empty() {
    faults.push(Fault { kind: :empty_shape, location: :whole_shape, edges: [] })
  }

  for index in 0..shape.rings.size {
    invariant needs_guesswork(faults)
      or (faults == old faults and every at in 0..index { nesting.is_as_stated(at, shape.rings) })
    invariant every fault in faults { fault.is_in(shape) }
    invariant tangle_count(faults) == 0

    if nesting.label_fault(index, shape.rings) is some(fault) { faults.push(fault) }
  }

  // While a label is wrong, there's no telling which way a ring should run, or what's ground.
  if needs_guesswork(faults) { return Layout { nesting, has_more_tangles } }

  for index in 0..shape.rings.size {
    invariant faults.is_empty()
      == ((old faults).is_empty() and every at in 0..index {
        runs_right_way(nesting.placements[at], twice_areas[at].value())
      })

    invariant every fault in faults { fault.is_in(shape) }
    invariant tangle_count(faults) == 0 and not needs_guesswork(faults)

    if nesting.direction_fault(index, twice_areas[index]) is some(fault) { faults.push(fault) }
  }

  faults.append(pinch_faults(touches, nesting))
  Layout { nesting, has_more_tangles }
}
