// Draws a GeoJSON file with any spacing, spelling and order of members. It works out the copy, and
// writes the same shapes in the line format, whose report says what the file's should be.
import random { Rng }
import ./geometry { Point }
import ./helpers { Polygon, corners_text, high_limit, shape_of, without_polygons }
import ./inspect { inspect }
import ./model
import ./random_shapes { random_polygons }
import ./repair { RepairedRing }

// Some JSON, as it's written in the file and in the copy. It's empty there if it's removed.
pub data Piece { text: Text, repaired: Text }

pub data MixedFeatures {
  decimals: Int,
  json: Piece = unchanged(""),
  as_lines: Text = "",
  origins: List<Text> = [],  // the feature or polygon that each of those lines stands for
  skipped_count: Size = 0,
}

fn unchanged(text: Str) -> Piece { Piece { text, repaired: text } }

fn blank(edit rng: Rng) -> Text { ["", "", " ", "\r\n\t"][rng.below(4)] }

fn enclosed(edit rng: Rng, open: Str, items: [Piece], close: Str) -> Piece {
  var piece = unchanged("{open}{blank(edit rng)}")
  for at, item in items {
    comma = if at == 0 { "" } else { "{blank(edit rng)},{blank(edit rng)}" }
    piece.text += comma + item.text
    if item.repaired.is_empty() { continue }
    if items[..at].any(earlier => not earlier.repaired.is_empty()) { piece.repaired += comma }
    piece.repaired += item.repaired
  }

  ending = "{blank(edit rng)}{close}"
  is_emptied = not items.is_empty() and items.all(item => item.repaired.is_empty())
  Piece {
    text: piece.text + ending,
    repaired: if is_emptied { "" } else { piece.repaired + ending },
  }
}

fn array(edit rng: Rng, items: [Piece]) -> Piece { enclosed(edit rng, "[", items, "]") }

fn object(edit rng: Rng, members: [(Str, Piece)]) -> Piece {
  var items = members.map(((name, value)) => {
    start = "\"{name}\"{blank(edit rng)}:{blank(edit rng)}"
    Piece { text: start + value.text, repaired: start + value.repaired }
  })

  rng.shuffle(edit items)
  enclosed(edit rng, "\{", items, "}")
}

// The drawn numbers are small enough for a float to print them exactly.
fn MixedFeatures.decimal(self, steps: Int) -> Text { "{F64(steps) / F64(Int(10).pow(@decimals))}" }

fn MixedFeatures.number(self, edit rng: Rng, steps: Int) -> Piece {
  unchanged(match rng.below(3) {
    0 => "{steps}e-{@decimals}"
    1 => "{steps * 100}.0E-0{@decimals + 2}"
    else => @decimal(steps)
  })
}

// A ring's repaired corners are those that it gets when its shape is alone. Heights tell apart the
// positions at one corner.
fn MixedFeatures.ring(self, edit rng: Rng, corners: [Point], repaired: RepairedRing?) -> Piece {
  var positions = List<Piece>()
  for corner in corners {
    var numbers: List<Piece> = [@number(edit rng, corner.x), @number(edit rng, corner.y)]
    if rng.below(2) == 0 { numbers.push(unchanged("{positions.size}.12345")) }
    positions.push(array(edit rng, numbers))
  }

  if repaired is some(:dropped) {
    for edit position in positions { position.repaired = "" }
  } else if repaired is some(:kept(ring) | :rewritten(ring)) and ring.outline.points != corners {
    kept = ring.outline.numbers.map(at => positions[at - 1].text)
    for at, edit position in positions { position.repaired = kept.get(at) else "" }
  }

  array(edit rng, positions)
}

fn MixedFeatures.geometry(self, edit rng: Rng, polygons: [Polygon]) -> Piece {
  repaired = inspect(shape_of(polygons), high_limit).repaired
  var pieces = List<Piece>(), index = 0
  for polygon in polygons {
    var rings = List<Piece>()
    for corners in polygon {
      rings.push(@ring(edit rng, corners, repaired.map(shape => shape.rings[index])))
      index += 1
    }

    pieces.push(array(edit rng, rings))
  }

  is_single = pieces.size == 1 and rng.below(3) > 0
  coordinates = if is_single { pieces[0] } else { array(edit rng, pieces) }
  kind = unchanged(if is_single { `"Polygon"` } else { `"MultiPolygon"` })
  object(edit rng, [("type", kind), ("coordinates", coordinates), ("bbox", unchanged("[0,0,8,8]"))])
}

// Leaves out shapes with a hole in another polygon's shell, which the line format doesn't notice.
fn comparable_polygons(edit rng: Rng) -> List<Polygon> {
  loop {
    polygons = random_polygons(edit rng)
    shape = shape_of(polygons)
    if model.findings(without_polygons(shape)) == model.findings(shape) { return polygons }
  }
}

const decoys = `{"name": "a", "geometry": {"type": "Polygon", "coordinates": [[]]}, "é\"]}": 1.10}`

fn MixedFeatures.add_feature(edit self, edit rng: Rng, number: Int) -> Piece {
  var members: List<(Str, Piece)> = [
    ("type", unchanged(`"Feature"`)),
    ("properties", unchanged(decoys)),
  ]
  if rng.below(5) == 0 {
    @skipped_count += 1
    other = ["null", `{"type": "LineString", "coordinates": [[0.12345, 0], [1, 1]]}`][rng.below(2)]
    return object(edit rng, members + [("geometry", unchanged(other))])
  }

  polygons = comparable_polygons(edit rng)
  shape = shape_of(polygons)
  @as_lines += "shape a\n"
  @origins.push("feature {number}")
  for ring in shape.rings {
    @as_lines += "{ring.label?.name else "ring"} {corners_text(ring.points)}\n"
    @origins.push("polygon {ring.origin.number}")
  }

  var geometry = @geometry(edit rng, polygons)
  is_rejected = model.judge(shape) is not :accepted(_, _)
  if is_rejected { geometry.repaired = "null" }
  if rng.below(3) == 0 {
    repaired = if is_rejected { geometry.text } else { "[1]" }
    members.push(("rejected_geometry", Piece { text: "[1]", repaired }))
  } else if is_rejected {
    geometry.repaired += `, "rejected_geometry": ` + geometry.text
  }

  object(edit rng, members + [("geometry", geometry)])
}

pub fn mixed_features(edit rng: Rng) -> MixedFeatures {
  var file = MixedFeatures { decimals: rng.below(4) }, features = List<Piece>()
  for number in 1..=rng.below(7) { features.push(file.add_feature(edit rng, number)) }
  list = array(edit rng, features)
  file.json = object(edit rng, [("type", unchanged(`"FeatureCollection"`)), ("features", list)])
  file
}

// Puts the line format's report in this file's terms. All that differs is in parentheses, or at the
// end.
pub fn MixedFeatures.report(self, line_report: Str) -> Text {
  parts = line_report.trim_end().split_in(ascii_set("()"))
  var report = ""
  for at, part in parts {
    report += if at % 2 == 0 {
      part
    } else if part.strip_prefix("line ") is some(line) {
      "({@origins[whole(line) - 1]})"
    } else {
      "({part.words().map(steps => @in_units(steps)).join(" ")})"
    }
  }

  if @skipped_count == 0 { "{report}\n" } else { "{report}; {@skipped_count} skipped\n" }
}

fn whole(digits: Str) -> Int { digits.to_int() else panic("it's a number") }

fn MixedFeatures.in_units(self, steps: Str) -> Text {
  (top, some(bottom)) = steps.cut('/') else return @decimal(whole(steps))
  model.fraction(whole(top), whole(bottom) * Int(10).pow(@decimals))
}
