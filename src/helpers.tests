import ./geometry { Point }
import ./shapes { Origin, Ring, Shape }

// Reads corners that are written as in a file.
pub fn points(text: Str) -> List<Point> { shapes.parse("shape a\nring {text}")[0].rings[0].points }

pub fn point(text: Str) -> Point { points(text)[0] }

// A polygon's rings, with its shell first.
pub type Polygon = List<List<Point>>

pub fn shape_of(polygons: [Polygon]) -> Shape {
  var rings = List<Ring>()
  for index, polygon in polygons {
    origin = Origin { unit: :polygon, number: index + 1 }
    for at, corners in polygon {
      rings.push(Ring { origin, label: if at == 0 { :shell } else { :hole }, points: corners })
    }
  }

  Shape { name: "a", origin: Origin { unit: :feature, number: 1 }, rings }
}

// No shape has this many tangles, so all of them are listed.
pub const high_limit = Int.max_value()

// A FeatureCollection with a line for each feature.
pub fn collection(features: [Str]) -> Text {
  `{"type": "FeatureCollection", "features": [` + "\n{features.join(",\n")}\n]}\n"
}

// A feature that has these other members before its geometry.
pub fn feature(members: Str, geometry: Str) -> Text {
  `{"type": "Feature", ` + members + `, "geometry": ` + geometry + "}"
}

pub fn polygon(coordinates: Str) -> Text {
  `{"type": "Polygon", "coordinates": ` + coordinates + "}"
}

pub fn multi_polygon(coordinates: Str) -> Text {
  `{"type": "MultiPolygon", "coordinates": ` + coordinates + "}"
}
