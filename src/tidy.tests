import ./helpers { points }

table Case        | ring: Str                                     | tidied: Str {
  sound           | "0 0, 4 0, 0 4, 0 0"                          | "0 0, 4 0, 0 4, 0 0"
  straight_corner | "2 0, 4 0, 0 4, 0 0, 2 0"                     | "2 0, 4 0, 0 4, 0 0, 2 0"
  repeats         | "0 0, 0 0, 4 0, 0 4, 0 0, 0 0"                | "0 0, 4 0, 0 4, 0 0"
  spike           | "0 0, 4 0, 9 9, 4 0, 0 4, 0 0"                | "0 0, 4 0, 0 4, 0 0"
  overshoot       | "0 0, 9 0, 4 0, 0 4, 0 0"                     | "0 0, 4 0, 0 4, 0 0"
  backward_start  | "0 0, -3 0, 4 0, 0 4, 0 0"                    | "0 0, 4 0, 0 4, 0 0"
  bent_spike      | "0 0, 4 0, 6 0, 6 6, 6 3, 6 0, 4 0, 0 4, 0 0" | "0 0, 4 0, 0 4, 0 0"
  tip_first       | "9 0, 4 0, 0 4, 0 0, 9 0"                     | "4 0, 0 4, 0 0, 4 0"
  bent_tip_first  | "6 6, 6 1, 4 0, 0 4, 0 0, 4 0, 6 1, 6 6"      | "4 0, 0 4, 0 0, 4 0"
  two_trips       | "0 0, 4 0, 9 0, 1 0, 9 0, 2 0, 9 0, 0 4, 0 0" | "0 0, 4 0, 9 0, 0 4, 0 0"
  trip_on_trip    | "0 0, 4 0, 9 0, 2 0, 1 0, 2 0, 9 0, 0 4, 0 0" | "0 0, 4 0, 9 0, 0 4, 0 0"
  repeated_tip    | "0 0, 4 0, 9 0, 1 0, 1 0, 9 0, 0 4, 0 0"      | "0 0, 4 0, 9 0, 0 4, 0 0"
  zigzag          | "0 0, 4 0, 7 0, 1 0, 9 0, 0 4, 0 0"           | "0 0, 1 0, 9 0, 0 4, 0 0"
  flat            | "0 0, 2 2, 5 5, 0 0"                          | "0 0"
  one_corner      | "3 3"                                         | "3 3"
}

test "tidies each kind of ring" {
  case = each(Case.all)
  expect tidy(points(case.ring)).points == points(case.tidied)
}

expect tidy(points("0 0, 0 0, 9 0, 4 0, 0 4, 0 0")).numbers == [1, 4, 5, 6]
