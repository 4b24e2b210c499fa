import ./helpers { collection, feature, multi_polygon, points, polygon, shape_of }

const yard = polygon("[[[0, 0], [4, 0], [0, 3], [0, 0]]]")
const no_properties = `"properties": null`

fn read_features(features: [Str]) -> Collection {
  parse(collection(features), Grid { decimals: 1 })
}

test "rings are labeled and numbered by their polygons, and heights play no part" {
  geometry = multi_polygon("[[[[0, 0.1, 1e999], [2, -3, 0.123, 4]], [[5, 6]]], [], [[[7e-1, 8]]]]")
  expect read_features([feature(`"id": "a"`, geometry)]).shapes
    == [shape_of([[points("0 1, 20 -30"), points("50 60")], [], [points("7 80")]])]
}

test "members may come in any order, be spelled with escapes, and repeat if they aren't needed" {
  text = `{"features": [{"geometry": {"coordinates": [[[1, 2]]], "bbox": 0, "bbox": 1, `
    + `"typ\u0065": "\u0050olygon"}, "properties": {"id": 1, "id": 2, "name": "a"}, `
    + `"type": "Feature"}], "x": {"features": 1, "features": 2}, "type": "FeatureCollection"}`
  expect parse(text, Grid {}).shapes == [shape_of([[points("1 2")]])]
}

fn name_with(members: Str) -> Text { read_features([feature(members, yard)]).shapes[0].name }

test "a shape's name is its name property, or else its id" {
  expect name_with(`"id": 1, "properties": {"name": "caf\u00e9 \ud83d\ude00\n"}`) == "café 😀\n"
  expect name_with(`"id": "b", "properties": {"name": ""}`) == "b"
  expect name_with(`"id": 1.50e30, "properties": {"name": 5}`) == "1.50e30"
  expect name_with(`"id": ""`) == ""
  expect name_with(`"id": null, "name": "a", "properties": {"x": {"name": "b"}}`) == "unnamed"
}

test "null, points and lines are skipped, but keep their numbers" {
  kind = each("Point", "MultiPoint", "LineString", "MultiLineString")
  other = feature(`"id": 1, "id": 2`, `{"type": "` + kind + `", "coordinates": [0.123, 1e99]}`)
  found = read_features([feature(no_properties, "null"), other, feature(no_properties, yard)])
  expect found.shapes.map(shape => shape.origin.number) == [3] and found.skipped_count == 2
}

fn message(text: [u8]) -> Text {
  _ = parse(text, Grid { decimals: 1 }) catch e { return "{e}" }
  "accepted"
}

test "anything but a FeatureCollection is refused" {
  text = each("[]", yard, `{"features": []}`, `{"type": "FeatureCollection", "features": {}}`)
  expect message(text) == "expected a FeatureCollection with a list of features"
}

expect message(`{"type": "FeatureCollection", "features": [], "features": []}`)
  == `"features" is given twice`

// Says what's wrong with a feature. The message has to name it.
fn complaint(second: Str) -> Text {
  text = message(collection([feature(no_properties, yard), second]))
  text.strip_prefix("feature 2: ") else panic("the feature isn't named in: {text}")
}

fn geometry_complaint(geometry: Str) -> Text { complaint(feature(no_properties, geometry)) }

test "anything but a Feature is refused" {
  second = each("null", yard, `{"geometry": null}`, `{"type": "Feature", "Geometry": null}`)
  expect complaint(second) == "expected a Feature with a geometry"
}

test "a member that's needed can't be given twice" {
  name = each("type", "geometry", "properties", "id", "rejected_geometry")
  twice = "\"{name}\": null, \"{name}\": null"
  expect complaint(feature(twice, yard)) == "\"{name}\" is given twice"
}

expect complaint(feature(`"properties": {"name": "a", "n\u0061me": "a"}`, yard))
  == `"name" is given twice`

expect geometry_complaint(polygon(`[], "coordinates": []`)) == `"coordinates" is given twice`
expect geometry_complaint(`{"type": "Point", "type": "Polygon"}`) == `"type" is given twice`

test "a geometry that can't be checked is refused" {
  name = each(`"GeometryCollection"`, `"polygon"`)
  expect geometry_complaint(`{"type": ` + name + "}") == "can't check a geometry of type {name}"
  expect geometry_complaint(each("[]", "false", `{"coordinates": []}`, `{"type": 1}`))
    == "expected a geometry with a type, or null"
}

test "coordinates that are nested wrongly are refused" {
  geometry =
    each(`{"type": "Polygon"}`, polygon("[0]"), multi_polygon("null"), multi_polygon("[0]"))
  expect geometry_complaint(geometry) == "the coordinates are missing, or are nested wrongly"
}

test "a position is two or more numbers" {
  position = each("0", "[]", "[0]", "[[0, 0], [1, 1]]", `[0, "1234567890123456"]`, "[0, 0, null]")
  expect geometry_complaint(multi_polygon("[[[[0, 0]]], [[[0, 0], [1, 1], {position}]]]"))
    == "ring 2, corner 3 isn't a list of two or more numbers"
}

expect geometry_complaint(polygon("[[[0, 0]], []]")) == "ring 2 has no positions"

test "a corner that's off the grid or out of range is refused" {
  position = each("[0.05, 0]", "[0, 1e-2]", "[922337203685477580.8, 0]")
  expect geometry_complaint(polygon("[[[0, 0], {position}]]"))
    == "ring 1, corner 2 is off the grid or out of its range (see --decimals)"
}

test "broken JSON names the feature that it's inside, if there is one" {
  expect complaint(`{"é": [1,]}`) == "broken JSON at line 3, column 10"
  start = `{"features": [{}, {"a": "caf`
  expect message(concat([start, [0xe9], `"}]}`])) == "feature 2: broken JSON at line 1, column 29"
  expect message(start) == "feature 2: broken JSON at line 1, column 29"
  expect message(`{"features": [{} {}]}`) == "broken JSON at line 1, column 18"
  expect message(`{"others": [{"a": ?}]}`) == "broken JSON at line 1, column 19"
}
