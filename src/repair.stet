// Builds the repair of a shape whose faults are all harmless.
import big { Integer }
import ./area { shoelace }
import ./faults { has_corner }
import ./geometry { Point }
import ./ground { same_ground }
import ./nesting { Nesting, Placement, roles_alternate, runs_right_way }
import ./tidy { Outline, ends_at_start, is_tidy, reversing_keeps_tidy }

// A collapsed ring has no placement and no area.
pub data RepairedRing {
  points: List<Point>,
  numbers: List<Size>,  // of those corners in the file, counted from 1
  placement: Placement?,
  twice_area: Integer,
}

// Each corner is the one that has its number in the written ring, and the last is the first again.
pub spec fn RepairedRing.is_made_of(self, written: [Point]) -> Bool {
  @numbers.size == @points.size
    and @numbers.last() == @numbers.first()
    and every at, corner in @points { has_corner(written, @numbers[at], corner) }
}

// The same, for a ring that was repaired from this outline.
spec fn RepairedRing.is_picked_from(self, outline: Outline) -> Bool {
  @numbers.size == @points.size
    and @numbers.last() == @numbers.first()
    and every at, corner in @points {
      any from, other in outline.points {
        other == corner and outline.numbers[from] == @numbers[at]
      }
    }
}

// The ring's area, added for a shell and taken away for a hole, whichever way it runs.
pub spec fn RepairedRing.twice_area_by_role(self) -> Int {
  placement = @placement else return 0
  if placement.role is :shell { shoelace(@points).abs() } else { -shoelace(@points).abs() }
}

// Whether these corners would need no repair, in this ring's role.
pub spec fn RepairedRing.could_keep(self, points: [Point]) -> Bool {
  is_tidy(points) and runs_right_way(@placement, shoelace(points))
}

// There's a ring here for each of the shape's. A hole's area is negative.
pub data RepairedShape { rings: List<RepairedRing>, twice_area: Integer }

pub spec fn RepairedShape.has_exact_areas(self) -> Bool {
  @twice_area.value() == @rings.sum(ring => shoelace(ring.points))
    and @twice_area.value() == @rings.sum(ring => ring.twice_area_by_role())
    and every ring in @rings { ring.has_exact_area() }
}

pub spec fn RepairedRing.has_exact_area(self) -> Bool {
  @twice_area.value() == shoelace(@points) and @twice_area.value() == @twice_area_by_role()
}

// Only a collapsed ring has no role, and the others are shells and holes by turns, from outside in.
pub spec fn RepairedShape.has_roles(self) -> Bool {
  roles_alternate(@rings.map(ring => ring.placement))
    and every ring in @rings { (ring.placement is none) == (ring.points.size < 2) }
}

pub fn repair(outlines: [Outline], twice_areas: [Integer], nesting: Nesting) -> RepairedShape {
  proved require twice_areas.size == outlines.size and nesting.placements.size == outlines.size
  proved require roles_alternate(nesting.placements)
  proved require every index, outline in outlines {
    ends_at_start(outline.points)
      and is_tidy(outline.points)
      and twice_areas[index].value() == shoelace(outline.points)
  }

  claim result.rings.size == outlines.size and result.has_exact_areas() and result.has_roles()
  claim every index, ring in result.rings {
    same_ground(ring.points, outlines[index].points)
      and ends_at_start(ring.points)
      and is_tidy(ring.points)
      and ring.placement == nesting.placements[index]
      and ring.is_picked_from(outlines[index])
      and ring.could_keep(ring.points)
      and (ring.points == outlines[index].points) == ring.could_keep(outlines[index].points)
  }

  var rings = List<RepairedRing>(), total = Integer.from_int(0)
  for index, outline in outlines {
    // The total is the signed area of the rings so far.
    invariant rings.size == index and total.value() == rings.sum(ring => shoelace(ring.points))
    invariant every at, ring in rings {
      ring.has_exact_area()
        and ring.placement == nesting.placements[at]
        and ring.is_picked_from(outlines[at])
        and (ring.placement is none) == (ring.points.size < 2)
        and same_ground(ring.points, outlines[at].points)
        and ends_at_start(ring.points)
        and is_tidy(ring.points)
        and (ring.points == outlines[at].points) == ring.could_keep(outlines[at].points)
    }

    ring = repair_ring(outline, twice_areas[index], nesting.placements[index])
    total = total.add(ring.twice_area)
    rings.push(ring)
  }

  RepairedShape { rings, twice_area: total }
}

// Turns a tidied ring around, if it runs the wrong way for its role.
fn repair_ring(outline: Outline, twice_area: Integer, placement: Placement?) -> RepairedRing {
  // The copy leaves out a ring that has no placement, so the sweep must have met all the others.
  require (placement is none) == (outline.points.size < 2)
  proved require ends_at_start(outline.points)
    and is_tidy(outline.points)
    and twice_area.value() == shoelace(outline.points)
  claim result.is_picked_from(outline)
  claim result.has_exact_area()
    and result.placement == placement
    and result.points.size == outline.points.size
  claim same_ground(result.points, outline.points)
    and ends_at_start(result.points)
    and is_tidy(result.points)
  claim (result.points == outline.points) == result.could_keep(outline.points)

  points = outline.points

  // The file's last position may differ from its first in its spelling or its height.
  var numbers = copy outline.numbers
  numbers[numbers.size - 1] = numbers[0]

  if not (placement is some(found) and found.is_backward(twice_area)) {
    return RepairedRing { points, numbers, placement, twice_area }
  }

  proof ground.reversing_negates_winding(points)
  proof reversing_keeps_tidy(points)
  proof area.shoelace_reversed(points)

  RepairedRing {
    points: points.reversed(),
    numbers: numbers.reversed(),
    placement,
    twice_area: twice_area.neg(),
  }
}
