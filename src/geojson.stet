// Reads the shapes in a GeoJSON FeatureCollection, and notes where their parts are in its text.
import json
import scan
import ./geometry { Point }
import ./grid { Grid }
import ./shapes { Origin, Ring, Shape }
import ./spans { Broken, Member, Span, Value }

// Each shape has its spans.
pub data Collection { shapes: List<Shape>, spans: List<ShapeSpans>, skipped_count: Size }
  where spans.size == shapes.size

pub data ShapeSpans { geometry: Span, rejected_geometry: Span?, polygons: List<PolygonSpans> }
pub data PolygonSpans { whole: Span, rings: List<RingSpans> }
pub data RingSpans { whole: Span, positions: List<Span> }

// Features, rings and corners are counted from 1.
pub data ReadError { feature: Size?, problem: Problem }

pub type Problem =
  | broken_json(scan.Position)
  | not_a_collection
  | not_a_feature
  | given_twice(name: Text)
  | not_a_geometry
  | unsupported_type(name: Text)
  | wrong_nesting
  | empty_ring(ring: Size)
  | bad_position(ring: Size, corner: Size)
  | off_grid(ring: Size, corner: Size)

pub ReadError is Shown {
  fn text(self) -> Text {
    reason = match @problem {
      :broken_json(at) => "broken JSON at line {at.line}, column {at.column}"
      :not_a_collection => "expected a FeatureCollection with a list of features"
      :not_a_feature => "expected a Feature with a geometry"
      :given_twice(name) => "{json.quote(name)} is given twice"
      :not_a_geometry => "expected a geometry with a type, or null"
      :unsupported_type(name) => "can't check a geometry of type {json.quote(name)}"
      :wrong_nesting => "the coordinates are missing, or are nested wrongly"
      :empty_ring(ring) => "ring {ring} has no positions"
      :bad_position(ring, corner) =>
        "ring {ring}, corner {corner} isn't a list of two or more numbers"
      :off_grid(ring, corner) =>
        "ring {ring}, corner {corner} is off the grid or out of its range (see --decimals)"
    }

    if @feature is some(number) { "feature {number}: {reason}" } else { reason }
  }
}

pub fn parse(text: [u8], grid: Grid) -> Collection {
  root = spans.parse(text) catch broken { fail syntax_error(text, broken) }
  features = features_of(root) catch problem { fail ReadError { feature: none, problem } }

  var shapes = List<Shape>(), all_spans = List<ShapeSpans>(), skipped_count: Size = 0
  for index, feature in features {
    found = read_feature(feature, index + 1, grid) catch problem {
      fail ReadError { feature: index + 1, problem }
    }

    if take found is some((shape, shape_spans)) {
      shapes.push(shape)
      all_spans.push(shape_spans)
    } else {
      skipped_count += 1
    }
  }

  Collection { shapes, spans: all_spans, skipped_count }
}

fn syntax_error(text: [u8], broken: Broken) -> ReadError {
  feature: Size? = match broken.path {
    [:member(name), :item(index), _, ..] if name.string_in(text) == "features" => index + 1
    else => none
  }

  before = text[..broken.at].utf8_lossy()
  ReadError { feature, problem: :broken_json(scan.position(before, before.size)) }
}

// Finds a member that the program needs. If there were two, it would be a guess which was meant.
fn member(members: [Member], name: Str) -> Value? {
  from members

  found = members.filter(each => each.name.string() == name)
  if found.size > 1 { fail Problem.given_twice(name) }
  found.first()?.value
}

fn type_of(members: [Member]) -> Text? { member(members, "type")?.string() }

fn features_of(root: Value) -> List<Value> {
  members = root.members() else fail Problem.not_a_collection
  if type_of(members) != "FeatureCollection" { fail Problem.not_a_collection }
  member(members, "features")?.items() else fail Problem.not_a_collection
}

// Returns none for a feature that's skipped.
fn read_feature(feature: Value, number: Size, grid: Grid) -> (Shape, ShapeSpans)? {
  members = feature.members() else fail Problem.not_a_feature
  if type_of(members) != "Feature" { fail Problem.not_a_feature }
  geometry = member(members, "geometry") else fail Problem.not_a_feature

  var rings = List<Ring>(), polygons = List<PolygonSpans>()
  for index, polygon in try polygons_of(geometry) {
    polygons.push(read_polygon(polygon, index + 1, grid, edit rings))
  }

  shape = Shape { name: name_of(members), origin: Origin { unit: :feature, number }, rings }
  rejected_geometry = member(members, "rejected_geometry")?.span
  (shape, ShapeSpans { geometry: geometry.span, rejected_geometry, polygons })
}

fn name_of(feature: [Member]) -> Text {
  id = member(feature, "id")
  if member(feature, "properties")?.members() is some(properties)
      and member(properties, "name")?.string() is some(name)
      and not name.is_empty() {
    return name
  }

  id?.string() else id?.number() else "unnamed"
}

// Returns each polygon's coordinates, or none if the geometry is null, points or lines.
fn polygons_of(geometry: Value) -> List<Value>? {
  if geometry.is_null() { return none }
  members = geometry.members() else fail Problem.not_a_geometry
  name = type_of(members) else fail Problem.not_a_geometry
  match name {
    "Point" | "MultiPoint" | "LineString" | "MultiLineString" => none
    "Polygon" => [member(members, "coordinates") else fail Problem.wrong_nesting]
    "MultiPolygon" => member(members, "coordinates")?.items() else fail Problem.wrong_nesting
    else => fail Problem.unsupported_type(name)
  }
}

// Adds the polygon's rings to those of its shape.
fn read_polygon(polygon: Value, number: Size, grid: Grid, edit rings: List<Ring>) -> PolygonSpans {
  origin = Origin { unit: :polygon, number }
  var ring_spans = List<RingSpans>()
  for index, ring in polygon.items() else fail Problem.wrong_nesting {
    positions = ring.items() else fail Problem.wrong_nesting
    points = read_points(positions, rings.size + 1, grid)
    if points.is_empty() { fail Problem.empty_ring(rings.size + 1) }
    rings.push(Ring { origin, label: if index == 0 { :shell } else { :hole }, points })
    ring_spans.push(RingSpans { whole: ring.span, positions: positions.map(each => each.span) })
  }

  PolygonSpans { whole: polygon.span, rings: ring_spans }
}

fn read_points(positions: [Value], ring: Size, grid: Grid) -> List<Point> {
  var points = List<Point>()
  for index, position in positions {
    (x, y) = x_and_y(position) else fail Problem.bad_position(ring, index + 1)
    points.push(Point {
      x: grid.steps(x) else fail Problem.off_grid(ring, index + 1),
      y: grid.steps(y) else fail Problem.off_grid(ring, index + 1),
    })
  }

  points
}

fn x_and_y(position: Value) -> (Str, Str)? {
  items = try position.items()
  if items.size < 2 or items[2..].any(item => item.number() is none) { return none }
  (try items[0].number(), try items[1].number())
}
