// Judges a shape: runs the checks in order, and has it repaired if its faults are all harmless.
import ./apart { rings_are_apart }
import ./area
import ./faults { Fault, adding_tangles, may_hide_others, needs_guesswork, tangle_count }
import ./ground { same_ground }
import ./nesting { Nesting, is_as_labeled, roles_alternate }
import ./pinches { Touch, pinch_faults }
import ./repair { RepairedShape, repair }
import ./rings { TidiedRing, are_rings_of, is_closed, is_closed_and_tidy, ring_faults, tidy_ring }
import ./shapes { Shape }
import ./survey { Survey, TangleLimit, survey }

pub type Verdict = sound | repairable | rejected

// A shape that's rejected has no repair. A sound one's repair is the shape as it was.
pub data Inspection {
  faults: List<Fault>,
  has_more_tangles: Bool,  // than `faults` lists
  repaired: RepairedShape?,
}

pub fn Inspection.verdict(self) -> Verdict {
  if @repaired is none { return :rejected }
  if @faults.is_empty() { :sound } else { :repairable }
}

pub fn inspect(shape: Shape, max_tangles: TangleLimit) -> Inspection {
  claim (result.repaired is none) == result.faults.any(fault => not fault.kind.is_harmless)

  // Each ring keeps its ground, so one that's dropped had none.
  claim if result.repaired is some(repaired) {
    repaired.rings.size == shape.rings.size and every index, ring in repaired.rings {
      same_ground(ring.points(), shape.rings[index].points)
        and (ring is :dropped or is_closed_and_tidy(ring.points()))
    }
  }

  // The areas are exact, and the rings are shells and holes by turns, from outside in.
  claim if result.repaired is some(repaired) {
    repaired.has_exact_areas() and roles_alternate(repaired.rings.map(ring => ring.placement()))
  }

  // A repair only picks among a ring's own corners, so none is moved or rounded.
  claim if result.repaired is some(repaired) {
    every index, ring in repaired.rings { ring.is_made_of(shape.rings[index].points) }
  }

  // A shape gets an area only if each ring lists its first corner again, as its last.
  claim if result.repaired is not none {
    every ring in shape.rings { ring.points[1..].last() == ring.points[0] }
  }

  // The limit is kept, and only a rejected shape that has reached it is said to have more tangles.
  claim tangle_count(result.faults) <= max_tangles
  claim if result.has_more_tangles {
    result.repaired is none and tangle_count(result.faults) == max_tangles
  }

  // A fault names edges of this shape, and they're at its spot.
  claim every fault in result.faults { fault.is_in(shape) }

  // It's never rejected if, without their spikes, its rings enclose something and don't meet.
  claim if every ring in shape.rings { is_closed(ring.points) and ring.label is none } {
    tidied = shape.rings.map(ring => tidy_ring(ring.points))
    if rings_are_apart(tidied) and any ring in tidied { ring is not :collapsed } {
      result.repaired is not none
    }
  }

  // A ring is changed only if it needs repair, and then needs no more.
  claim if result.repaired is some(repaired) {
    every index, ring in repaired.rings {
      ring.is_changed_only_if_faulty(shape.rings[index].points)
        and is_as_labeled(ring.placement(), shape.rings[index].label)
    }
  }

  // A ring that would need no repair without one trip loses just that trip.
  claim if result.repaired is some(repaired) {
    every index, ring in repaired.rings { ring.loses_only_the_trip_of(shape.rings[index].points) }
  }

  // If every ring is a polygon's shell or hole, then each hole that stays is directly inside its
  // own polygon's shell, which stays too. So dropping collapsed rings never makes a hole a shell.
  claim if result.repaired is some(repaired)
      and every ring in shape.rings { ring.origin.unit is :polygon and ring.label is not none } {
    every index, ring in shape.rings {
      if ring.label == :hole and repaired.rings[index].placement() is some(placement) {
        placement.parent is some(parent)
          and shape.rings[parent].origin == ring.origin
          and shape.rings[parent].label == :shell
          and repaired.rings[parent] is not :dropped
      }
    }
  }

  // A shape that isn't rejected is called sound exactly when every ring is kept as it was.
  claim if result.repaired is some(repaired) {
    result.faults.is_empty() == every ring in repaired.rings { ring is :kept(_) }
  }

  tidied = shape.rings.map(ring => tidy_ring(ring.points))
  var faults = written_faults(shape, tidied)
  Survey { tangles, has_more_tangles, nesting, touches } = take survey(shape, tidied, max_tangles)
  proof adding_tangles(faults, tangles)
  faults.append(tangles)

  // While a ring is open or edges cross, there's no telling what's inside what.
  if not may_hide_others(faults) {
    faults.append(nesting_faults(shape, tidied, nesting, touches))
  }

  if needs_guesswork(faults) {
    return Inspection { faults, has_more_tangles, repaired: none }
  }

  prove nesting.is_all_as_stated(shape.rings)
  prove roles_alternate(nesting.placements)
  prove faults.is_empty() == every index, ring in shape.rings {
    is_closed_and_tidy(ring.points) and nesting.needs_no_reversing(index, tidied[index])
  }

  repaired = repair(shape, tidied, nesting.placements)
  prove every index, ring in shape.rings {
    (repaired.rings[index] is :kept(_))
      == (is_closed_and_tidy(ring.points) and nesting.needs_no_reversing(index, tidied[index]))
  }

  Inspection { faults, has_more_tangles, repaired }
}

// The faults that show without comparing any edges.
fn written_faults(shape: Shape, tidied: [TidiedRing]) -> List<Fault> {
  proved require are_rings_of(shape, tidied)
  claim every fault in result { fault.is_in(shape) and not fault.kind.is_tangle() }
  claim needs_guesswork(result)
    == ((any ring in tidied { ring is :open }) or every ring in tidied { ring is :collapsed })
  claim result.is_empty()
    == (shape.rings.size > 0 and every ring in shape.rings { is_closed_and_tidy(ring.points) })

  var faults = List<Fault>()
  for index, ring in shape.rings {
    invariant needs_guesswork(faults) == any at in 0..index { tidied[at] is :open }
    invariant faults.is_empty()
      == every at in 0..index { is_closed_and_tidy(shape.rings[at].points) }

    faults.append(ring_faults(index, ring.points, tidied[index]))
  }

  if tidied.all(ring => ring is :collapsed) {
    faults.push(Fault { kind: :empty_shape, location: :whole_shape, edges: [] })
  }

  faults
}

// The faults that depend on which ring is around which.
fn nesting_faults(
  shape: Shape,
  tidied: [TidiedRing],
  nesting: Nesting,
  touches: [Touch],
) -> List<Fault> {
  proved require tidied.size == shape.rings.size and nesting.is_in(shape)
  proved require every touch in touches { touch.is_in(shape) }
  claim every fault in result { fault.is_in(shape) and not fault.kind.is_tangle() }
  claim needs_guesswork(result) or nesting.is_all_as_stated(shape.rings)
  claim if touches.is_empty() and nesting.is_all_as_stated(shape.rings) {
    not needs_guesswork(result)
  }

  claim if not needs_guesswork(result) {
    result.is_empty() == every index, ring in tidied { nesting.needs_no_reversing(index, ring) }
  }

  // While a label is wrong, there's no telling which way a ring should run, or what's ground.
  wrong_labels = label_faults(shape, nesting)
  if may_hide_others(wrong_labels) { return wrong_labels }

  direction_faults(tidied, nesting) + pinch_faults(touches, nesting)
}

fn label_faults(shape: Shape, nesting: Nesting) -> List<Fault> {
  proved require nesting.placements.size == shape.rings.size
  claim every fault in result {
    fault.kind is :stray_hole | :nested_shell and nesting.has_edges_of(fault)
  }

  claim result.is_empty() == nesting.is_all_as_stated(shape.rings)

  var faults = List<Fault>()
  for index in 0..shape.rings.size {
    if nesting.label_fault(index, shape.rings) is some(fault) { faults.push(fault) }
  }

  faults
}

fn direction_faults(tidied: [TidiedRing], nesting: Nesting) -> List<Fault> {
  proved require nesting.placements.size == tidied.size
  claim every fault in result {
    fault.kind is :wrong_direction and nesting.has_edges_of(fault)
  }

  claim result.is_empty() == every index, ring in tidied { nesting.needs_no_reversing(index, ring) }

  var faults = List<Fault>()
  for index, ring in tidied {
    if nesting.direction_fault(index, ring) is some(fault) { faults.push(fault) }
  }

  faults
}
