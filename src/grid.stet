// Converts between a file's numbers and the whole grid steps that the checks work in.
import big { Integer }
import json
import ./geometry { Point }
import ./segments { Crossing }

pub type Decimals = Int where 0 <= it <= 18

// A step is 10 to the power of minus `decimals`, in the file's units.
pub data Grid { decimals: Decimals = 0 }

// Returns none unless the JSON number is a whole number of steps that fits in an Int.
pub fn Grid.steps(self, number: [u8]) -> Int? {
  claim if result is some(steps) {
    spelled = json.without_bom(number)
    json.decimal_at(spelled, json.top_value_offset(spelled), @decimals) == steps
  }

  json.parse(number).root().decimal(Int.min_value(), Int.max_value(), @decimals) catch _ { none }
}

pub fn Grid.point_text(self, point: Point) -> Text {
  if @decimals == 0 { return "{point}" }
  "{@decimal_text(point.x)} {@decimal_text(point.y)}"
}

pub fn Grid.crossing_text(self, spot: Crossing) -> Text {
  "{@quotient_text(spot.x, spot.divisor)} {@quotient_text(spot.y, spot.divisor)}"
}

// Writes a plain decimal with no needless zeros, as in "-0.05" or "20".
pub fn Grid.decimal_text(self, steps: Int) -> Text {
  sign = if steps < 0 { "-" } else { "" }
  digits = "{steps}".trim_prefix("-").pad_start(@decimals + 1, '0')
  whole = digits[..digits.size - @decimals]
  fraction = digits[whole.size..].trim_end_chars("0")
  if fraction.is_empty() { "{sign}{whole}" } else { "{sign}{whole}.{fraction}" }
}

// Writes a decimal if the quotient is a whole number of steps, or else a fraction in its lowest
// terms, as in "-5/2".
fn Grid.quotient_text(self, steps: Integer, divisor: Integer) -> Text {
  steps_per_unit = Int(10).pow(@decimals)
  in_units = divisor.mul_int(steps_per_unit).magnitude
  common = steps.magnitude.gcd(in_units)
  top = steps.magnitude.div_rem(common) else panic("a crossing's divisor isn't 0")
  bottom = in_units.div_rem(common) else panic("a crossing's divisor isn't 0")
  if bottom.quotient.to_u64() is some(small) and u64(steps_per_unit) % small == 0 {
    whole = steps.div_rem_floor(divisor)?.quotient.to_int()
    return @decimal_text(whole else panic("a crossing is between corners"))
  }

  "{if steps.negative { "-" } else { "" }}{top.quotient}/{bottom.quotient}"
}
