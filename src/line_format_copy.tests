import random { Rng }
import ./helpers { repair_lines }
import ./line_format { parse }
import ./mixed_files { MixedFile, mixed_file }

test "a sound file is copied byte for byte" {
  text =
    each("", "\u{feff}# map\r\n\r\nshape a\r\n\tring +0  0,4 0 , 0 4,0 0\r\n", "# no line break")
  expect repair_lines(text) == text
}

test "faulty rings are rewritten, and what's left out stays as a comment" {
  text = """
    shape a
      shell 0 0, 0 9, 0 9, 9 0, 0 0\r
      hole 1 1,1 2,2 1,1 1
      ring 5 5, 6 6, 5 5
    shape bow tie
      # from the survey
      ring 0 0, 5 5, 5 0, 0 5, 0 0
    shape c
    ring 9 0, 4 0, 0 4, 0 0, 9 0
    """
  expected = """
    shape a
      shell 0 0, 9 0, 0 9, 0 0\r
      hole 1 1,1 2,2 1,1 1
    # collapsed:   ring 5 5, 6 6, 5 5
    # rejected: shape bow tie
      # from the survey
    # rejected:   ring 0 0, 5 5, 5 0, 0 5, 0 0
    shape c
    ring 4 0, 0 4, 0 0, 4 0
    """
  expect repair_lines(text) == expected
  expect repair_lines(expected) == expected
}

// Returns the lines of a file's copy, with some put back as they were, and all indented anew.
fn half_mended(edit rng: Rng, file: MixedFile) -> List<Text> {
  (original, copied) = (line_format.lines_of(file.text), line_format.lines_of(file.repaired))
  blanks = ["", " ", "\t  "]
  List.filled_by(original.size, at => {
    line = if rng.below(2) == 0 { original[at] } else { copied[at] }
    blanks[rng.below(3)] + line.replace("rejected: ", "rejected:{blanks[rng.below(3)]}")
  })
}

// The line of each ring's shape, and its own.
fn owners(shapes: [Shape]) -> List<(Size, Size)> {
  shapes.flat_map(shape => shape.rings.map(ring => (shape.origin.number, ring.origin.number)))
}

test "whichever lines are brought back in a copy, a ring is in its own shape or is refused" {
  var rng = random.new(11), read_count = 0, refused_count = 0
  for _ in 0..50 {
    file = mixed_file(edit rng)
    for _ in 0..20 {
      lines = half_mended(edit rng, file)
      text = lines.join("")
      is_comment = lines.map(line => line.trim().starts_with("#"))
      rings = owners(parse(file.text)).filter(((_, ring)) => not is_comment[ring - 1])
      if rings.first_where(((shape, _)) => is_comment[shape - 1]) is some((_, line)) {
        outcome = ("read as {owners(parse(text))}") catch e { "{e}" }
        expect outcome == "line {line}: this ring's shape is still marked rejected"
        refused_count += 1
      } else {
        expect owners(parse(text)) == rings
        read_count += 1
      }
    }
  }

  expect read_count > 100 and refused_count > 100
}
