// Builds the repair of a shape whose faults are all harmless.
import big { Integer }
import ./area { shoelace }
import ./geometry { Point }
import ./ground { same_ground }
import ./nesting { Placement, runs_right_way }
import ./rings { TidiedRing, are_rings_of, is_closed_and_tidy }
import ./shapes { Shape }
import ./tidy { Outline, is_only_trip, is_tidy, reversing_keeps_tidy, without_trip }

// There's a ring here for each of the shape's.
pub data RepairedShape { rings: List<RepairedRing>, twice_area: Integer }

// What becomes of a ring in the copy. It's dropped if it has collapsed.
pub type RepairedRing = kept(SoundRing) | rewritten(SoundRing) | dropped

// A hole's area is negative.
pub data SoundRing { outline: Outline, placement: Placement, twice_area: Integer }

pub fn repair(shape: Shape, tidied: [TidiedRing], placements: [Placement?]) -> RepairedShape {
  proved require are_rings_of(shape, tidied) and placements.size == shape.rings.size
  proved require every ring in tidied { ring is not :open }
  claim result.rings.size == shape.rings.size and result.has_exact_areas()
  claim every index, ring in result.rings {
    ring.is_repair_of(shape.rings[index].points) and ring.placement() == placements[index]
  }

  var repaired = List<RepairedRing>(), total = Integer.from_int(0)
  for index, written in shape.rings {
    // The total is the signed area of the rings so far.
    invariant repaired.size == index
      and total.value() == repaired.sum(ring => shoelace(ring.points()))

    ring = repair_ring(written.points, tidied[index], placements[index])
    if ring is :kept(sound) | :rewritten(sound) { total = total.add(sound.twice_area) }
    repaired.push(ring)
  }

  RepairedShape { rings: repaired, twice_area: total }
}

// Turns a tidied ring around, if it runs the wrong way for its role.
fn repair_ring(written: [Point], tidied: TidiedRing, found: Placement?) -> RepairedRing {
  // The sweep is only tested, so check that it has met just the rings that have edges.
  require (found is none) == (tidied is :collapsed)
  proved require tidied is not :open and tidied.comes_from(written)
  claim result.is_repair_of(written) and result.has_exact_area() and result.placement() == found

  :outlined(corners, twice_area) = tidied else return :dropped
  placement = found else panic("the sweep has met this ring")

  // The file's last position may differ from its first in its spelling or its height.
  var outline = copy corners
  outline.numbers[outline.numbers.size - 1] = outline.numbers[0]

  if placement.is_backward(twice_area) {
    proof ground.reversing_negates_winding(outline.points)
    proof reversing_keeps_tidy(outline.points)
    proof area.shoelace_reversed(outline.points)

    // Without its trip the ring still runs the wrong way, so the trip wasn't its only fault.
    prove every tip in 0..written.size {
      if is_only_trip(written, tip) {
        not runs_right_way(placement, shoelace(without_trip(written, tip)))
      }
    }

    turned = Outline { points: outline.points.reversed(), numbers: outline.numbers.reversed() }
    return :rewritten(SoundRing { outline: turned, placement, twice_area: twice_area.neg() })
  }

  sound = SoundRing { outline, placement, twice_area }
  if sound.outline.points == written { :kept(sound) } else { :rewritten(sound) }
}

pub spec fn RepairedRing.points(self) -> [Point] {
  if self is :kept(sound) | :rewritten(sound) { sound.outline.points } else { [] }
}

pub spec fn RepairedRing.placement(self) -> Placement? {
  if self is :kept(sound) | :rewritten(sound) { sound.placement } else { none }
}

// All that a repair promises of one ring's corners.
pub spec fn RepairedRing.is_repair_of(self, written: [Point]) -> Bool {
  same_ground(@points(), written)
    and (self is :dropped or is_closed_and_tidy(@points()))
    and @is_made_of(written)
    and @is_changed_only_if_faulty(written)
    and @loses_only_the_trip_of(written)
}

// Each corner is the one that has its number in the written ring, and the last is the first again.
pub spec fn RepairedRing.is_made_of(self, written: [Point]) -> Bool {
  match self {
    :kept(sound) | :rewritten(sound) => sound.outline.is_numbered_as_in(written)
      and sound.outline.numbers.last() == sound.outline.numbers.first()
    :dropped => true
  }
}

// The ring is kept just when it needs no repair, and otherwise it needs no more.
pub spec fn RepairedRing.is_changed_only_if_faulty(self, written: [Point]) -> Bool {
  @could_keep(@points())
    and (self is :kept(_)) == @could_keep(written)
    and (self is :kept(_)) == (@points() == written)
}

// A ring that would need no repair without one trip loses just that trip. It's dropped only if the
// trip was all of it.
pub spec fn RepairedRing.loses_only_the_trip_of(self, written: [Point]) -> Bool {
  every tip in 0..written.size {
    if is_only_trip(written, tip) and @could_keep(without_trip(written, tip)) {
      if self is :dropped { written.size == 3 } else { @points() == without_trip(written, tip) }
    }
  }
}

// Whether these corners would need no repair, in this ring's role.
spec fn RepairedRing.could_keep(self, points: [Point]) -> Bool {
  is_tidy(points) and runs_right_way(@placement(), shoelace(points))
}

pub spec fn RepairedShape.has_exact_areas(self) -> Bool {
  @twice_area.value() == @rings.sum(ring => shoelace(ring.points()))
    and @twice_area.value() == @rings.sum(ring => ring.twice_area_by_role())
    and every ring in @rings { ring.has_exact_area() }
}

spec fn RepairedRing.has_exact_area(self) -> Bool {
  match self {
    :kept(sound) | :rewritten(sound) => sound.twice_area.value() == shoelace(@points())
      and sound.twice_area.value() == @twice_area_by_role()
    :dropped => true
  }
}

// The ring's area, added for a shell and taken away for a hole, whichever way it runs.
spec fn RepairedRing.twice_area_by_role(self) -> Int {
  placement = @placement() else return 0
  if placement.role is :shell { shoelace(@points()).abs() } else { -shoelace(@points()).abs() }
}
