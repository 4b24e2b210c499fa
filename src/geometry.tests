import big { Integer }

fn big_difference(a: Int, b: Int) -> Integer { Integer.from_int(a).sub_int(b) }

test "the side is exact, even at the ends of the range" {
  values = [Int.min_value(), Int.min_value() + 1, 0, Int.max_value() - 1, Int.max_value()]
  points = values.flat_map(x => values.map(y => Point { x, y }))
  for a in points {
    for b in points {
      for c in points {
        ahead = big_difference(b.x, a.x).mul(big_difference(c.y, a.y))
        behind = big_difference(b.y, a.y).mul(big_difference(c.x, a.x))
        expect side(a, b, c) == [Side.right, :on_line, :left][ahead.sub(behind).sign() + 1]
      }
    }
  }
}
