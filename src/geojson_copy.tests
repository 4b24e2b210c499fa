import json
import ./geojson
import ./grid { Grid }
import ./helpers { collection, feature, high_limit, multi_polygon, polygon }
import ./inspect { inspect }

fn repair(text: Str) -> Text {
  found = geojson.parse(text, Grid { decimals: 1 })
  inspections = found.shapes.map(shape => inspect(shape, high_limit))
  repaired_copy(text, found, inspections).utf8_lossy()
}

// A second repair has to change nothing.
fn expect_feature(before: Str, after: Str) {
  expect repair(collection([before])) == collection([after])
  expect repair(collection([after])) == collection([after])
}

fn expect_geometry(before: Str, after: Str) {
  members =
    `"properties": {"rate":1.10, "n":"\u00e9"}, "rejected_geometry": 1, "bbox": [0, 0, 9, 9]`
  expect_feature(feature(members, before), feature(members, after))
}

test "a sound file is copied byte for byte" {
  sound = feature(`"id" :1e0`, polygon("[ [[0,0,1],\r\n\t[4.0,0], [0,30e-1], [-0,0.0,2]] ]"))
  text = "\u{feff} {collection([sound, feature(`"id": 2`, "null")])}\t"
  expect repair(text) == text
}

test "a rewritten ring has its own positions as they were spelled, and ends with its first" {
  expect_geometry(
    polygon("[[ [0,0,1],\n[0.0, 4, 2.50],\t[0, 4, 3], [40e-1,0] ,[9, 0], [-0, 0, 4] ]]"),
    polygon("[[ [0,0,1],\n[40e-1,0],\t[0.0, 4, 2.50], [0,0,1] ]]"),
  )
}

const yard = "[[0, 0], [9, 0], [0, 9], [0, 0]]"
const pond = "[[1, 1], [1, 2], [2, 1], [1, 1]]"
const flat = "[[1, 1], [5, 5], [1, 1]]"

test "collapsed rings are removed, with the polygons that they leave empty" {
  expect_geometry(polygon("[ {yard},{flat},\n{pond} , {flat} ]"), polygon("[ {yard},\n{pond} ]"))
  expect_geometry(
    multi_polygon("[ [{flat}], [{flat}, {flat}],\n[{yard}, {flat}], [{flat}] ]"),
    multi_polygon("[ [{yard}] ]"),
  )
}

test "a polygon that was empty already stays" {
  expect_geometry(multi_polygon("[[{flat}], [ ], [{yard}]]"), multi_polygon("[[ ], [{yard}]]"))
}

const open = polygon("[ [[0, 0.0, 1],\n[1e0, 0]] ]")

test "a rejected feature's geometry moves to rejected_geometry" {
  geometry = each(open, polygon("[{flat}]"), polygon("[{flat}, {pond}]"), multi_polygon("[]"))
  expect_feature(
    feature(`"properties": {"rejected_geometry": 1}`, geometry),
    feature(`"properties": {"rejected_geometry": 1}`, `null, "rejected_geometry": ` + geometry),
  )
}

test "an earlier rejected_geometry is replaced where it is" {
  name = `"rejected\u005fgeometry" : `
  expect_feature(feature(name + "null", open), feature(name + open, "null"))
  expect_feature(feature(`"id": 1`, "{open} ,{name}[1]"), feature(`"id": 1`, "null ,{name}{open}"))
}

test "a damaged file is refused, or else its repair is JSON and settles" {
  faulty = multi_polygon("[[{flat}], [[[0, 0], [0, 9], [0, 9], [9, 0], [0, 0]], {flat}, {pond}]]")
  whole = collection([feature(`"id": 1`, faulty), feature(`"rejected_geometry": 2`, open)])
  replacement = each("", "0", "7", "-", "[", "]", ",", "\"", "}", "[]", "0.1")
  for at in 0..whole.size {
    once = repair(whole[..at] + replacement + whole[at + 1..]) catch _ { continue }
    expect json.find_error(once, false) is none and repair(once) == once
  }
}
