// What the table of areas and the table of faults hold.
import server/scenarios { CommandResult, read_file, run_command, write_file }
import ../helpers { collection, feature, named, polygon }
import ../main { with_input }
import ./samples { fault_heading, sound_yard, spiky, yard_and_barn }

const barn_row = "barn,3,harmless,spike,9,0,at (9 0)\n"

const yard_and_barn_entries = """
  yard (line 1): sound, area 6
    ring 1: shell, area 6
  barn (line 3): repairable, area 8
    ring 1: shell, area 8
    harmless: spike at (9 0)
      ring 1 (line 4), corners 1-2: (0 0) to (9 0)
      ring 1 (line 4), corners 2-3: (9 0) to (4 0)

  """

test "the table has the area of each shape that wasn't rejected" with scenarios {
  with_input("{spiky}shape b\nshape \"c\", east\nring 0 0, 5 0, 0 5, 0 0\n", () => {
    expect run_command("in --areas out").exit_code == 1
    expect read_file("out")
      == "shape,line,area,twice_area\na,1,8,16\n\"\"\"c\"\", east\",4,12.5,25\n"
  })
}

test "the table of faults has a marker and the exact spot for each" with scenarios {
  rejected = """
    shape bow tie
      ring 0 0, 5 5, 5 0, 0 5, 0 0
    shape gap, north
      ring 0 0, 4 0, 4 3, 0 3

    """
  with_input(yard_and_barn + rejected, () => {
    stdout = yard_and_barn_entries + """
      bow tie (line 5): rejected
        fatal: self-crossing at (5/2 5/2)
          ring 1 (line 6), corners 1-2: (0 0) to (5 5)
          ring 1 (line 6), corners 3-4: (5 0) to (0 5)
        other faults may show once these are mended
      gap, north (line 7): rejected
        fatal: open ring from (0 3) to (0 0)
          ring 1 (line 8), corners 1-2: (0 0) to (4 0)
          ring 1 (line 8), corners 3-4: (4 3) to (0 3)
        other faults may show once these are mended
      4 shapes: 1 sound, 1 repairable, 2 rejected

      """
    expect run_command("in --faults faults") == CommandResult { exit_code: 1, stdout }
    expect read_file("faults") == """
      shape,line,severity,fault,x,y,spot
      barn,3,harmless,spike,9,0,at (9 0)
      bow tie,5,fatal,self-crossing,3,3,at (5/2 5/2)
      bow tie,5,,other faults may show once these are mended,,,
      "gap, north",7,fatal,open ring,0,3,from (0 3) to (0 0)
      "gap, north",7,,other faults may show once these are mended,,,

      """
  })
}

test "a feature's marker is in the file's units, and a fault with no spot has none" with scenarios {
  input = collection([
    named("well", `{"type": "Point", "coordinates": [0.5, 0.5]}`),
    named("bow tie", polygon("[[[0, 0], [-0.1, -0.05], [-0.1, 0], [0, -0.05], [0, 0]]]")),
    feature(`"properties": null`, polygon("[]")),
  ])
  with_input(input, () => {
    stdout = """
      bow tie (feature 2): rejected
        fatal: self-crossing at (-0.05 -1/40)
          ring 1 (polygon 1), corners 1-2: (0 0) to (-0.1 -0.05)
          ring 1 (polygon 1), corners 3-4: (-0.1 0) to (0 -0.05)
        other faults may show once these are mended
      unnamed (feature 3): rejected
        fatal: no ring encloses any ground
      2 shapes: 0 sound, 0 repairable, 2 rejected; 1 skipped

      """
    expect run_command("in --geojson --decimals 2 --faults faults")
      == CommandResult { exit_code: 1, stdout }
    expect read_file("faults") == """
      shape,feature,severity,fault,x,y,spot
      bow tie,2,fatal,self-crossing,-0.05,-0.02,at (-0.05 -1/40)
      bow tie,2,,other faults may show once these are mended,,,
      unnamed,3,fatal,no ring encloses any ground,,,

      """
  })
}

test "with no faults, an earlier table is replaced by just the heading" with scenarios {
  with_input(sound_yard, () => {
    write_file("faults", "left from an earlier run\n")
    stdout = """
      yard (line 1): sound, area 6
        ring 1: shell, area 6
      1 shape: 1 sound, 0 repairable, 0 rejected

      """
    expect run_command("in --faults faults") == CommandResult { stdout }
    expect read_file("faults") == fault_heading
  })
}

test "a harmless fault is in the table, whether or not it's repaired" with scenarios {
  with_input(yard_and_barn, () => {
    stdout = "{yard_and_barn_entries}2 shapes: 1 sound, 1 repairable, 0 rejected\n"
    expect run_command("in --faults alone") == CommandResult { exit_code: 1, stdout }
    expect read_file("alone") == fault_heading + barn_row

    expect run_command("in --repaired fixed --areas areas --faults faults")
      == CommandResult { stdout }
    expect read_file("faults") == fault_heading + barn_row
    expect read_file("fixed") == yard_and_barn.replace("9 0, ", "")
    expect read_file("areas") == "shape,line,area,twice_area\nyard,1,6,12\nbarn,3,8,16\n"
  })
}
