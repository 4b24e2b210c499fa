// Exact geometry on whole-number points. x grows to the right, and y grows upward.

pub data Point { x: Int, y: Int }

// Points are ordered by x and then by y, so those on one line are in order along it.
pub Point is Ordered

pub Point is Shown {
  fn text(self) -> Text { "{@x} {@y}" }
}

// The cross product, which fits in an i128 for any two points.
pub fn cross(a: Point, b: Point) -> i128 {
  claim result == a.x * b.y - b.x * a.y
  claim result > i128.min_value()
  claim never panics

  i128(a.x) * b.y - i128(b.x) * a.y
}

// Twice the area of the triangle a, b, c, positive if it runs counterclockwise.
pub spec fn turn(a: Point, b: Point, c: Point) -> Int {
  (b.x - a.x) * (c.y - a.y) - (b.y - a.y) * (c.x - a.x)
}

pub type Side = left | on_line | right

// Says where c is, as seen by someone who walks from a to b.
pub fn side(a: Point, b: Point, c: Point) -> Side {
  claim (result is :left) == (turn(a, b, c) > 0)
  claim (result is :right) == (turn(a, b, c) < 0)
  claim never panics

  // The turn is the sum of three cross products, and may not fit in an i128. But if the first two
  // overflow, they have the same sign, and together they outweigh the third.
  first = cross(a, b)
  two = first.checked_add(cross(b, c)) else return if first > 0 { :left } else { :right }
  balance = cross(a, c)
  if two > balance { :left } else if two < balance { :right } else { :on_line }
}
