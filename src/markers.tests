import ./helpers { point, segment }
import ./segments { crossing }

fn marker_of(a: Str, b: Str) -> Point? { marker(:crossing(crossing(segment(a), segment(b)))) }

expect marker(:point(point("9 -1"))) == point("9 -1")
expect marker(:stretch(segment("0 3, 0 0"))) == point("0 3")
expect marker(:whole_shape) is none

test "a crossing is marked at the nearest step" {
  expect marker_of("0 0, 1 2", "0 1, 1 0") == point("0 1")
  expect marker_of("0 0, -1 -2", "0 -1, -1 0") == point("0 -1")
  expect marker_of("0 0, -4 4", "0 4, -4 0") == point("-2 2")
}

test "a tie goes to the greater number" {
  expect marker_of("0 0, -5 5", "-5 0, 0 5") == point("-2 3")
  expect marker_of("0 0, 3 -3", "3 0, 0 -3") == point("2 -1")
}

test "a crossing at the end of the range is marked inside it" {
  (low, high) = (Int.min_value(), Int.max_value())
  expect marker_of("{low} {high}, {low + 1} {high - 1}", "{low} {high - 1}, {low + 1} {high}")
    == Point { x: low + 1, y: high }
  expect marker_of("{low} {low}, {high} {high}", "{low} {high}, {high} {low}") == point("0 0")
}
