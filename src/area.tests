import ./helpers { points }

fn area_of(ring: Str) -> Text { area_text(twice_signed_area(points(ring))) }

expect area_of("0 0, 4 0, 4 3, 0 3, 0 0") == "12"
expect area_of("0 0, 5 0, 0 5, 0 0") == "12.5"
expect area_of("7 7, 8 7, 7 8, 7 7") == "0.5"
expect area_of("0 0, 0 5, 5 0, 0 0") == "-12.5"

test "the largest triangle's area is half of (2^64 - 1) squared" {
  (low, high) = (Int.min_value(), Int.max_value())
  expect area_of("{low} {low}, {high} {low}, {low} {high}, {low} {low}")
    == "170141183460469231713240559642174554112.5"
}
