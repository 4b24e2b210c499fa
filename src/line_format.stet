// Reads the shapes in a file of `shape` and `ring` lines, as README.md describes it.
import ./encoding { byte_order_mark }
import ./geometry { Point }
import ./shapes { Origin, Ring, Role, Shape }

pub data SyntaxError { line: Size, problem: Problem }

pub type Problem =
  | unknown_keyword
  | missing_name
  | ring_before_shape
  | shape_still_rejected
  | bad_corner(number: Int)

pub SyntaxError is Shown {
  fn text(self) -> Text {
    reason = match @problem {
      :unknown_keyword => "expected shape, ring, shell, hole or a # comment"
      :missing_name => "a shape needs a name"
      :ring_before_shape => "a ring needs a shape line above it"
      :shape_still_rejected => "this ring's shape is still marked rejected"
      :bad_corner(number) => "corner {number} isn't two whole numbers that fit in 64 bits"
    }

    "line {@line}: {reason}"
  }
}

const blanks = ascii_set(" \t")
const line_breaks = ascii_set("\r\n")

// The repaired copy has this before each line of a rejected shape.
pub const rejected_mark = "# rejected:"

// Returns the lines that origins and errors count. Each keeps its ending, which is LF, CR LF or CR.
pub fn lines_of(text: Str) -> List<Str> {
  var lines = List<Str>(), rest: Str = text.trim_prefix(byte_order_mark)
  while rest.find_in(line_breaks) is some(at) {
    end = if rest[at..].starts_with("\r\n") { at + 2 } else { at + 1 }
    lines.push(rest[..end])
    rest = rest[end..]
  }

  lines.push(rest)
  lines
}

pub fn parse(text: Str) -> List<Shape> {
  var shapes = List<Shape>(), is_under_rejected_shape = false
  for index, written in lines_of(text) {
    line = index + 1
    content = written.trim()
    if content.strip_prefix(rejected_mark) is some(marked)
        and first_word(marked.trim()) == "shape" {
      is_under_rejected_shape = true
    }

    if content.is_empty() or content.starts_with("#") { continue }

    origin = Origin { unit: :line, number: line }
    keyword = first_word(content)
    rest = content[keyword.size..].trim()
    if keyword == "shape" {
      if rest.is_empty() { fail SyntaxError { line, problem: :missing_name } }
      shapes.push(Shape { name: rest, origin, rings: [] })
      is_under_rejected_shape = false
      continue
    }

    label = Role.from_name(keyword)
    if label is none and keyword != "ring" { fail SyntaxError { line, problem: :unknown_keyword } }
    if is_under_rejected_shape { fail SyntaxError { line, problem: :shape_still_rejected } }
    edit shape = shapes.last() else fail SyntaxError { line, problem: :ring_before_shape }
    shape.rings.push(Ring { origin, label, points: parse_points(rest, line) })
  }

  shapes
}

fn first_word(text: Str) -> Str { text[..text.find_in(blanks) else text.size] }

fn parse_points(text: Str, line: Size) -> List<Point> {
  var points = List<Point>()
  for corner in text.split(',') {
    problem = Problem.bad_corner(points.size + 1)
    points.push(parse_point(corner.trim()) else fail SyntaxError { line, problem })
  }

  points
}

fn parse_point(text: Str) -> Point? {
  gap = try text.find_in(blanks)
  Point { x: try text[..gap].to_int(), y: try text[gap..].trim().to_int() }
}
