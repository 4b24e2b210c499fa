// Where a map marks a fault. Nothing else in the program is rounded.
import big { Integer }
import ./faults { Location }
import ./geometry { Point }

// Returns the grid's point that's nearest to the spot, or the first of its two ends.
pub fn marker(location: Location) -> Point? {
  match location {
    :point(point) => point
    :crossing(spot) => Point { x: nearest(spot.x, spot.divisor), y: nearest(spot.y, spot.divisor) }
    :stretch(stretch) => stretch.from
    :whole_shape => none
  }
}

// Adds a half to the quotient and rounds down, so that a tie goes to the greater number. None of
// the library's ways of rounding does that on both sides of 0.
fn nearest(steps: Integer, divisor: Integer) -> Int {
  division = steps.mul_int(2).add(divisor).div_rem_floor(divisor.mul_int(2))
  division?.quotient.to_int() else panic("a crossing is between corners")
}
