// Makes the repaired copy of a file in the line format. It has the same lines, and only those of
// faulty shapes differ.
import ./encoding { byte_order_mark }
import ./geometry { Point }
import ./inspect { Inspection }
import ./line_format { lines_of, rejected_mark }
import ./shapes { Ring, Shape }

// `shapes` are the ones in `text`, and each has its inspection.
pub fn repaired_copy(text: Str, shapes: [Shape], inspections: [Inspection]) -> Text {
  require inspections.size == shapes.size

  var lines: List<Text> = lines_of(text).map(line => Text(line))
  for index, shape in shapes {
    repaired = inspections[index].repaired else {
      lines[shape.origin.number - 1].insert(0, "{rejected_mark} ")
      for ring in shape.rings { lines[ring.origin.number - 1].insert(0, "{rejected_mark} ") }
      continue
    }

    for at, ring in shape.rings {
      edit line = lines[ring.origin.number - 1]
      match repaired.rings[at] {
        :kept(_) => {}
        :rewritten(sound) => line = with_points(line, ring, sound.outline.points)
        :dropped => line.insert(0, "# collapsed: ")
      }
    }
  }

  "{if text.starts_with(byte_order_mark) { byte_order_mark } else { "" }}{lines.join("")}"
}

// Keeps the line's indent, its keyword and its ending.
fn with_points(line: Str, ring: Ring, points: [Point]) -> Text {
  indent = line[..line.size - line.trim_start().size]
  keyword = ring.label?.name else "ring"
  ending = line[line.trim_end().size..]
  "{indent}{keyword} {points.map(point => "{point}").join(", ")}{ending}"
}
