import ./grid { Grid }
import ./helpers { point, segment }

fn meeting_of(a: Str, b: Str) -> Meeting { meeting(segment(a), segment(b)) }
fn crossing_of(a: Str, b: Str) -> Text { Grid {}.crossing_text(crossing(segment(a), segment(b))) }

expect meeting_of("0 0, 4 4", "0 4, 4 0") == :crossing
expect meeting_of("0 0, 4 4", "0 1, 4 5") == :apart
expect meeting_of("0 0, 4 4", "5 5, 9 0") == :apart
expect meeting_of("0 0, 4 4", "5 5, 9 9") == :apart
expect meeting_of("0 0, 4 4", "9 9, 4 4") == :touch(point("4 4"))
expect meeting_of("0 0, 4 4", "9 0, 2 2") == :touch(point("2 2"))
expect meeting_of("9 0, 2 2", "0 0, 4 4") == :touch(point("2 2"))
expect meeting_of("0 9, 0 0", "0 3, 0 12") == :overlap(segment("0 3, 0 9"))

expect crossing_of("0 0, 4 4", "0 4, 4 0") == "2 2"
expect crossing_of("0 0, -5 5", "-5 0, 0 5") == "-5/2 5/2"
expect crossing_of("0 -1, 1 2", "9 0, -9 0") == "1/3 0"

test "the diagonals of the largest square cross just off the origin" {
  (low, high) = (Int.min_value(), Int.max_value())
  (a, b) = ("{low} {low}, {high} {high}", "{low} {high}, {high} {low}")
  expect meeting_of(a, b) == :crossing
  expect crossing_of(a, b) == "-1/2 -1/2"
}
