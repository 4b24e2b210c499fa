// Exact areas. A ring with whole-number corners has an area that's a multiple of a half, so the
// program holds twice the area, and halves it only to print it.
import big { Integer }
import ./geometry { Point, cross }

// The shoelace formula: twice the area of a closed ring, positive if it runs counterclockwise.
pub spec fn shoelace(points: [Point]) -> Int {
  if points.size < 2 { return 0 }
  a = points[points.size - 2]
  b = points[points.size - 1]
  shoelace(points[..points.size - 1]) + a.x * b.y - b.x * a.y
}

pub proof fn shoelace_reversed(points: [Point]) {
  claim shoelace(points.reversed()) == -shoelace(points)

  if points.size >= 2 {
    last = points.size - 1
    shoelace_reversed(points[..last])
    shoelace_without_first(points.reversed())
    prove points.reversed()[1..] == points[..last].reversed()
  }
}

proof fn shoelace_without_first(points: [Point]) {
  require points.size >= 2
  claim shoelace(points)
    == points[0].x * points[1].y - points[1].x * points[0].y + shoelace(points[1..])
}

pub fn twice_signed_area(points: [Point]) -> Integer {
  claim result.value() == shoelace(points)

  var total = Integer.from_int(0)
  for at, point in points {
    if at > 0 {
      total = total.add(Integer.from_i128(cross(points[at - 1], point)))
    }
  }

  total
}

// Writes half of a number in decimal, as in "12" or "-12.5".
pub fn area_text(twice_area: Integer) -> Text {
  sign = if twice_area.negative { "-" } else { "" }
  half = if twice_area.magnitude.is_odd() { ".5" } else { "" }
  "{sign}{twice_area.magnitude.shr(1)}{half}"
}
