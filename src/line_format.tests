fn line(number: Size) -> Origin { Origin { unit: :line, number } }

test "reads names, labels and corners, and skips comments and blank lines" {
  text = "\u{feff}# map\r\nshape Low Field \r\n\r\n  ring 0 0,-1\t+2\r\n  hole\t3  4\nshape b"
  expect parse(text) == [
    Shape {
      name: "Low Field",
      origin: line(2),
      rings: [
        Ring {
          origin: line(4),
          label: none,
          points: [Point { x: 0, y: 0 }, Point { x: -1, y: 2 }],
        },
        Ring { origin: line(5), label: :hole, points: [Point { x: 3, y: 4 }] },
      ],
    },
    Shape { name: "b", origin: line(6), rings: [] },
  ]
}

expect parse("").is_empty()
expect parse("\nshape ") fails SyntaxError { line: 2, problem: :missing_name }
expect parse("ring 0 0") fails SyntaxError { line: 1, problem: :ring_before_shape }
expect parse("shape a\nrings 0 0") fails SyntaxError { line: 2, problem: :unknown_keyword }

test "a comment that only looks like a rejected shape's line is skipped" {
  comment = each("# rejected:", "# rejected: shapes b and c", "# not rejected: shape b")
  expect parse("shape a\n{comment}\nring 0 0")[0].rings.size == 1
}

test "a corner that isn't two whole numbers is refused, and never rounded" {
  corner = each("", "1", "1 2 3", "1.5 2", "1 2e3", "x y", "9223372036854775808 0")
  expect parse("shape a\nring 0 0, {corner}") fails SyntaxError { line: 2, problem: :bad_corner(2) }
}

test "any corners read back as they were written" (first: Point, others: List<Point>) {
  points = [first] + others
  written = points.map(point => "{point}").join(", ")
  expect parse("shape a\nshell {written}")[0].rings[0].points == points
}
