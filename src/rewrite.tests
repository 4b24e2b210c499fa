import ./helpers { high_limit }
import ./inspect { inspect }
import ./shapes { parse }

fn repair(text: Str) -> Text {
  shapes = parse(text)
  repaired_copy(text, shapes, shapes.map(shape => inspect(shape, high_limit)))
}

test "a sound file is copied byte for byte" {
  text =
    each("", "\u{feff}# map\r\n\r\nshape a\r\n\tring +0  0,4 0 , 0 4,0 0\r\n", "# no line break")
  expect repair(text) == text
}

test "faulty rings are rewritten, and what's left out stays as a comment" {
  text = """
    shape a
      shell 0 0, 0 9, 0 9, 9 0, 0 0\r
      hole 1 1,1 2,2 1,1 1
      ring 5 5, 6 6, 5 5
    shape bow tie
      # from the survey
      ring 0 0, 5 5, 5 0, 0 5, 0 0
    shape c
    ring 9 0, 4 0, 0 4, 0 0, 9 0
    """
  expected = """
    shape a
      shell 0 0, 9 0, 0 9, 0 0\r
      hole 1 1,1 2,2 1,1 1
    # collapsed:   ring 5 5, 6 6, 5 5
    # rejected: shape bow tie
      # from the survey
    # rejected:   ring 0 0, 5 5, 5 0, 0 5, 0 0
    shape c
    ring 4 0, 0 4, 0 0, 4 0
    """
  expect repair(text) == expected
  expect repair(expected) == expected
}
