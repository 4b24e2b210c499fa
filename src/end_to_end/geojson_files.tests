// The report and the copy of a GeoJSON file.
import json
import random
import server/scenarios { CommandResult, read_file, run_command, write_file }
import ../fault_table_model { table_from_report }
import ../helpers { collection, feature, high_limit, multi_polygon, named, polygon }
import ../main { with_input }
import ../mixed_features { MixedFeatures, mixed_features }

// Returns the file's report.
fn expect_geojson_run(file: MixedFeatures) -> Text {
  write_file("in", file.json.text)
  write_file("lines", file.as_lines)
  options = "--geojson --decimals {file.decimals}"
  expected = run_command("lines --repaired fixed_lines --max-tangles {high_limit}")
  stdout = file.report(expected.stdout)
  outputs = "--repaired once --areas areas --faults faults"
  expect run_command("in {options} {outputs} --max-tangles {high_limit}")
    == CommandResult { ..expected, stdout }
  expect read_file("faults") == table_from_report(stdout, "feature", file.decimals)
  expect read_file("once") == file.json.repaired and read_file("in") == file.json.text
  expect json.find_error(file.json.repaired, false) is none

  // The copy's shapes are all sound, and keep their names, their numbers and their areas.
  expect run_command("once {options} --areas areas_again").exit_code == 0
  expect read_file("areas_again") == read_file("areas")
  expect run_command("once {options} --repaired twice").exit_code == 0
  expect read_file("twice") == file.json.repaired
  expected.stdout
}

test "GeoJSON is reported in its own units, and its copy has only sound shapes" with scenarios {
  farm = feature(
    `"id": 17, "properties": {"name": "farm", "rate": 1.10}`,
    polygon(
      "[[[0, 0], [1, 0], [1, 1], [0, 1], [0, 0]], "
        + "[[0.2, 0.2], [0.2, 0.5], [0.5, 0.2], [0.2, 0.2]]]"
    ),
  )
  well = named("well", `{"type": "Point", "coordinates": [0.12345, 0.5]}`)
  barn = `"id": "barn-2", "properties": null`
  start = "[-0.05, 0, 12.125]"
  spiked = polygon("[[{start}, [-0.05, 0.40, 12.5], [0.35, 0, 13], [20, 0, 13], {start}]]")
  mended = polygon("[[{start}, [0.35, 0, 13], [-0.05, 0.40, 12.5], {start}]]")
  bow_tie = polygon("[[[0, 0], [0.1, 0.05], [0.1, 0], [0, 0.05], [0, 0]]]")
  with_input(collection([farm, well, feature(barn, spiked), named("bow tie", bow_tie)]), () => {
    stdout = """
      farm (feature 1): sound, area 9550
        ring 1: shell, area 10000
        ring 2: hole in ring 1, area 450
      barn-2 (feature 3): repairable, area 800
        ring 1: shell, area 800
        harmless: spike at (20 0)
          ring 1 (polygon 1), corners 3-4: (0.35 0) to (20 0)
          ring 1 (polygon 1), corners 4-5: (20 0) to (-0.05 0)
        harmless: wrong direction at (-0.05 0)
          ring 1 (polygon 1), corners 3-5: (0.35 0) to (-0.05 0)
      bow tie (feature 4): rejected
        fatal: self-crossing at (0.05 1/40)
          ring 1 (polygon 1), corners 1-2: (0 0) to (0.1 0.05)
          ring 1 (polygon 1), corners 3-4: (0.1 0) to (0 0.05)
        other faults may show once these are mended
      3 shapes: 1 sound, 1 repairable, 1 rejected; 1 skipped

      """
    expect run_command("in --geojson --decimals 2 --repaired fixed --areas areas")
      == CommandResult { exit_code: 1, stdout }
    expect read_file("areas")
      == "shape,feature,area,twice_area\nfarm,1,9550,19100\nbarn-2,3,800,1600\n"

    set_aside = named("bow tie", `null, "rejected_geometry": ` + bow_tie)
    expect read_file("fixed") == collection([farm, well, feature(barn, mended), set_aside])
    again = """
      farm (feature 1): sound, area 9550
        ring 1: shell, area 10000
        ring 2: hole in ring 1, area 450
      barn-2 (feature 3): sound, area 800
        ring 1: shell, area 800
      2 shapes: 2 sound, 0 repairable, 0 rejected; 2 skipped

      """
    expect run_command("fixed --geojson --decimals 2") == CommandResult { stdout: again }
  })
}

test "a hole has to lie in its own polygon's shell" with scenarios {
  field = "[[0, 0], [10, 0], [10, 10], [0, 10], [0, 0]]"
  far_field = "[[20, 0], [30, 0], [30, 10], [20, 10], [20, 0]]"
  pond = "[[2, 2], [2, 8], [8, 8], [8, 2], [2, 2]]"
  island = "[[4, 4], [6, 4], [6, 6], [4, 6], [4, 4]]"
  input = collection([
    `{"geometry": {"coordinates": `
      + "[[{island}], [{field}, {pond}]], "
      + `"type": "MultiPolygon"}, "properties": {"name": 5}, "id": 41, "type": "Feature"}`,
    named("wrong owner", multi_polygon("[[{field}], [{far_field}, {pond}]]")),
    named("hole first", polygon("[{pond}, {field}]")),
    named("", polygon("[]")),
  ])
  with_input(input, () => {
    stdout = """
      41 (feature 1): sound, area 68
        ring 1: shell in ring 3, area 4
        ring 2: shell, area 100
        ring 3: hole in ring 2, area 36
      wrong owner (feature 2): rejected
        fatal: stray hole at (2 2)
          ring 3 (polygon 2), corners 4-5: (8 2) to (2 2)
          ring 1 (polygon 1), corners 1-2: (0 0) to (10 0)
        other faults may show once these are mended
      hole first (feature 3): rejected
        fatal: stray hole at (0 0)
          ring 2 (polygon 1), corners 1-2: (0 0) to (10 0)
        other faults may show once these are mended
      unnamed (feature 4): rejected
        fatal: no ring encloses any ground
      4 shapes: 1 sound, 0 repairable, 3 rejected

      """
    expect run_command("in --geojson") == CommandResult { exit_code: 1, stdout }
  })
}

test "a feature's collapsed rings are reported, and are gone from the copy" with scenarios {
  geometry = multi_polygon(
    "[[[[20, 0], [25, 0], [20, 0]]], "
      + "[[[0, 0], [10, 0], [10, 10], [0, 10], [0, 0]], [[1, 1], [1, 1], [1, 1], [1, 1]], "
      + "[[2, 2], [2, 8], [8, 8], [8, 2], [2, 2]]]]"
  )
  with_input(collection([named(`caf\u00e9`, geometry)]), () => {
    stdout = """
      café (feature 1): repairable, area 64
        ring 1: collapsed
        ring 2: shell, area 100
        ring 3: collapsed
        ring 4: hole in ring 2, area 36
        harmless: collapsed ring at (20 0)
          ring 1 (polygon 1), corners 1-2: (20 0) to (25 0)
        harmless: collapsed ring at (1 1)
          ring 3 (polygon 2), corners 1-2: (1 1) to (1 1)
      1 shape: 0 sound, 1 repairable, 0 rejected

      """
    expect run_command("in --geojson --repaired fixed") == CommandResult { stdout }
    again = """
      café (feature 1): sound, area 64
        ring 1: shell, area 100
        ring 2: hole in ring 1, area 36
      1 shape: 1 sound, 0 repairable, 0 rejected

      """
    expect run_command("fixed --geojson") == CommandResult { stdout: again }
  })
}

test "a trip back along a ring's own edge takes no corner or height with it" with scenarios {
  given = polygon("[[[0,0,1],[4,0,50],[9,0,2],[1,0,3],[9,0,4],[0,5,5],[0,0,1]]]")
  wanted = polygon("[[[0,0,1],[4,0,50],[9,0,2],[0,5,5],[0,0,1]]]")
  with_input(collection([named("slope", given)]), () => {
    stdout = """
      slope (feature 1): repairable, area 22.5
        ring 1: shell, area 22.5
        harmless: spike at (9 0)
          ring 1 (polygon 1), corners 2-3: (4 0) to (9 0)
          ring 1 (polygon 1), corners 3-4: (9 0) to (1 0)
        harmless: spike at (1 0)
          ring 1 (polygon 1), corners 3-4: (9 0) to (1 0)
          ring 1 (polygon 1), corners 4-5: (1 0) to (9 0)
      1 shape: 0 sound, 1 repairable, 0 rejected

      """
    expect run_command("in --geojson --repaired fixed") == CommandResult { stdout }
    expect read_file("fixed") == collection([named("slope", wanted)])

    write_file("lines", "shape a\nring 0 0, 2 0, 4 0, 6 0, 9 0, 1 0, 9 0, 0 5, 0 0\n")
    expect run_command("lines --repaired fixed").exit_code == 0
    expect read_file("fixed") == "shape a\nring 0 0, 2 0, 4 0, 6 0, 9 0, 0 5, 0 0\n"
  })
}

test "corners that a float would round are told apart" with scenarios {
  hair = polygon(
    "[[[-122.419415500000001, 37.5], [-122.4194155, 37.5], "
      + "[-122.4194155, 37.500000000000003], [-1224194155.000000010e-7, 375E-1]]]"
  )
  gap = polygon("[[[100, 0], [101, 0], [101, 1], [100.000000000000001, -0.0]]]")
  with_input(collection([named("hair", hair), named("gap", gap)]), () => {
    stdout = """
      hair (feature 1): sound, area 1.5
        ring 1: shell, area 1.5
      gap (feature 2): rejected
        fatal: open ring from (100.000000000000001 0) to (100 0)
          ring 1 (polygon 1), corners 1-2: (100 0) to (101 0)
          ring 1 (polygon 1), corners 3-4: (101 1) to (100.000000000000001 0)
        other faults may show once these are mended
      2 shapes: 1 sound, 0 repairable, 1 rejected

      """
    expect run_command("in --geojson --decimals 15") == CommandResult { exit_code: 1, stdout }
  })
}

test "random features are judged as their rings are in the line format, and get their exact copy"
    with scenarios {
  with_input("", () => {
    var rng = random.new(10), reports = ""
    for _ in 0..200 { reports += expect_geojson_run(mixed_features(edit rng)) }
    expect ["sound", "repairable", "rejected"].all(verdict => reports.count("): {verdict}") > 20)
    expect reports.count(": collapsed\n") > 20 and reports.contains("/")
  })
}
