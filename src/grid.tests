fn steps_of(number: Str, decimals: Decimals) -> Int? { Grid { decimals }.steps(number) }

test "a number is the same however it's spelled" {
  expect steps_of(each("1.5", "1.50", "15e-1", "0.015E+2", "1500000000000000000000e-21"), 2) == 150
  expect steps_of(each("0", "-0.0", "0e99999999999999999999", "0e-99999999999999999999"), 18) == 0
}

test "a number that's off the grid is never rounded" {
  number = each("0.305", "-1e-3", "1.00000000000000000000000000001", "1e-99999999999999999999")
  expect steps_of(number, 2) is none
}

test "the steps have to fit in 64 bits with a sign" {
  expect steps_of("-9.223372036854775808", 18) == Int.min_value()
  expect steps_of("9.223372036854775807", 18) == Int.max_value()
  number = each("9.223372036854775808", "-9.223372036854775809", "10", "1e18446744073709551616")
  expect steps_of(number, 18) is none
}

expect Grid { decimals: 2 }.point_text(Point { x: -5, y: 2000 }) == "-0.05 20"
expect Grid { decimals: 2 }.point_text(Point { x: 0, y: -1050 }) == "0 -10.5"

expect Grid { decimals: 18 }.point_text(Point { x: Int.min_value(), y: 1 })
  == "-9.223372036854775808 0.000000000000000001"

test "any corner reads back as it's reported" (point: Point, decimals: Decimals) {
  grid = Grid { decimals }
  expect grid.point_text(point).words().map(word => grid.steps(word)) == [point.x, point.y]
}

fn spot_text(x: Int, y: Int, divisor: Int, decimals: Decimals) -> Text {
  Grid { decimals }.crossing_text(Crossing {
    x: Integer.from_int(x),
    y: Integer.from_int(y),
    divisor: Integer.from_int(divisor),
  })
}

test "a spot that's off the grid is a fraction, even if a longer decimal would do" {
  expect spot_text(20, 10, 4, 2) == "0.05 1/40"
  expect spot_text(-400, -10, 4, 2) == "-1 -1/40"
  expect spot_text(0, 1, 30, 18) == "0 1/30000000000000000000"
}
