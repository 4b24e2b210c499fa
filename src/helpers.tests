// Helpers that several test files share.
import ./geometry { Point }
import ./inspect { inspect }
import ./line_format { parse }
import ./line_format_copy { repaired_copy }
import ./segments { Segment }
import ./shapes { Origin, Ring, Shape }
import ./tidy { Outline }

// Reads corners that are written as in a file.
pub fn points(text: Str) -> List<Point> { parse("shape a\nring {text}")[0].rings[0].points }

pub fn point(text: Str) -> Point { points(text)[0] }

pub fn segment(text: Str) -> Segment { Segment { from: points(text)[0], to: points(text)[1] } }

// Writes corners as in a file.
pub fn corners_text(corners: [Point], separator: Str = ", ") -> Text {
  corners.map(corner => "{corner.x} {corner.y}").join(separator)
}

// A polygon's rings, with its shell first.
pub type Polygon = List<List<Point>>

pub fn shape_of(polygons: [Polygon]) -> Shape {
  var rings = List<Ring>()
  for index, polygon in polygons {
    origin = Origin { unit: :polygon, number: index + 1 }
    for at, corners in polygon {
      rings.push(Ring { origin, label: if at == 0 { :shell } else { :hole }, points: corners })
    }
  }

  Shape { name: "a", origin: Origin { unit: :feature, number: 1 }, rings }
}

// The same labeled rings as the line format has them, where they belong to no polygon.
pub fn without_polygons(take shape: Shape) -> Shape {
  for edit ring in shape.rings { ring.origin.unit = :line }
  shape
}

// No shape has this many tangles, so all of them are listed.
pub const high_limit = Int.max_value()

// Returns what's left of a lone shell whose faults are harmless.
pub fn repaired_outline(written: [Point]) -> Outline {
  repaired = inspect(shape_of([[written]]), high_limit).repaired else panic("it's harmless")
  match repaired.rings[0] {
    :kept(sound) | :rewritten(sound) => sound.outline
    :dropped => panic("an accepted shape keeps a ring")
  }
}

// Returns the repaired copy of a file in the line format.
pub fn repair_lines(text: Str) -> Text {
  parsed = parse(text)
  repaired_copy(text, parsed, parsed.map(shape => inspect(shape, high_limit)))
}

// A FeatureCollection with a line for each feature.
pub fn collection(features: [Str]) -> Text {
  `{"type": "FeatureCollection", "features": [` + "\n{features.join(",\n")}\n]}\n"
}

// A feature that has these other members before its geometry.
pub fn feature(members: Str, geometry: Str) -> Text {
  `{"type": "Feature", ` + members + `, "geometry": ` + geometry + "}"
}

pub fn named(name: Str, geometry: Str) -> Text {
  feature(`"properties": {"name": "` + name + `"}`, geometry)
}

pub fn polygon(coordinates: Str) -> Text {
  `{"type": "Polygon", "coordinates": ` + coordinates + "}"
}

pub fn multi_polygon(coordinates: Str) -> Text {
  `{"type": "MultiPolygon", "coordinates": ` + coordinates + "}"
}
