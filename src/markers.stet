// Where a map marks a fault. Nothing else in the program is rounded.
import big { Integer }
import ./faults { Location }
import ./geometry { Point }
import ./ground { Spot }
import ./segments { Segment }

// Returns the grid's point that's nearest to the spot, or the first of its two ends.
pub fn marker(location: Location) -> Point? {
  claim match location {
    :point(point) => result == point
    :crossing(spot) => result is some(point)
      and if spot.divisor.value() > 0 {
        is_nearest(point.x, spot.x.value(), spot.divisor.value())
          and is_nearest(point.y, spot.y.value(), spot.divisor.value())
      }
    :stretch(stretch) => result == stretch.from
    :whole_shape => result is none
  }

  // Rounding never takes a marker beyond the ends of an edge that the crossing is on.
  claim if location is :crossing(spot) and result is some(point) and spot.divisor.value() > 0 {
    here = Spot { x: spot.x.value(), y: spot.y.value(), scale: spot.divisor.value() }
    every edge: Segment {
      if edge.has_spot(here) {
        min(edge.from.x, edge.to.x) <= point.x <= max(edge.from.x, edge.to.x)
          and min(edge.from.y, edge.to.y) <= point.y <= max(edge.from.y, edge.to.y)
      }
    }
  }

  match location {
    :point(point) => point
    :crossing(spot) => Point { x: nearest(spot.x, spot.divisor), y: nearest(spot.y, spot.divisor) }
    :stretch(stretch) => stretch.from
    :whole_shape => none
  }
}

// The step is within a half of steps / divisor, and is the greater if two are.
spec fn is_nearest(step: Int, steps: Int, divisor: Int) -> Bool {
  -divisor < 2 * (step * divisor - steps) <= divisor
}

// Adds a half to the quotient and rounds down, so that a tie goes to the greater number. None of
// the library's ways of rounding does that on both sides of 0.
fn nearest(steps: Integer, divisor: Integer) -> Int {
  division = steps.mul_int(2).add(divisor).div_rem_floor(divisor.mul_int(2))
  division?.quotient.to_int() else panic("a crossing is between corners")
}
