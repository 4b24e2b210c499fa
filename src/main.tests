// These tests run the real main on a simulated machine.
import random
import server/scenarios { CommandResult, check_all_or_nothing, read_file, run_command, write_file }
import ./end_to_end/samples { sound_yard, spiky, star, yard_and_barn }
import ./fault_table_model { table_from_report }
import ./helpers { collection, feature, high_limit, multi_polygon, named, polygon }
import ./mixed_files { MixedFile, mixed_file }

// Runs a test's commands on a machine where the file "in" holds this text.
pub fn with_input(text: Str, scene: fn()) {
  scenarios.run(main, autostart: false, files: [("in", text)], scene)
}

test "reports each shape, and ends with 1 if any has a fault" with scenarios {
  with_input("shape a\nring 0 0, 4 0, 0 4, 0 0\nshape b\u{1b}\nring 0 0, 4 0, 0 4\n", () => {
    stdout = """
      a (line 1): sound, area 8
        ring 1: shell, area 8
      b\u{fffd} (line 3): rejected
        fatal: open ring from (0 4) to (0 0)
          ring 1 (line 4), corners 1-2: (0 0) to (4 0)
          ring 1 (line 4), corners 2-3: (4 0) to (0 4)
        other faults may show once these are mended
      2 shapes: 1 sound, 0 repairable, 1 rejected

      """
    expect run_command("in") == CommandResult { exit_code: 1, stdout }
  })
}

test "a file with no shapes has no faults" with scenarios {
  with_input("", () => {
    expect run_command("in")
      == CommandResult { stdout: "0 shapes: 0 sound, 0 repairable, 0 rejected\n" }
  })
}

test "the summary's counts are in plain digits" with scenarios {
  with_input("shape a\nring 0 0, 4 0, 0 4, 0 0\nshape b\n{spiky}".repeat(1000), () => {
    expect run_command("in").stdout.lines().last()
      == "3000 shapes: 1000 sound, 1000 repairable, 1000 rejected"
  })
}

test "a comment ends at a CR, and hides no shapes" with scenarios {
  with_input("# export\rshape bow tie\rring 0 0, 5 5, 5 0, 0 5, 0 0\r", () => {
    run = run_command("in --repaired out")
    expect run.stdout.lines().last() == "1 shape: 0 sound, 0 repairable, 1 rejected"
    expect run.exit_code == 1
    expect read_file("out")
      == "# export\r# rejected: shape bow tie\r# rejected: ring 0 0, 5 5, 5 0, 0 5, 0 0\r"
  })
}

test "input that can't be read ends with 2" with scenarios {
  with_input("shape a\nring 0 0, 1.5 0\n", () => {
    expect run_command("in") == CommandResult {
      exit_code: 2,
      stderr: "polycheck: line 2: corner 2 isn't two whole numbers that fit in 64 bits\n",
    }

    expect run_command("x")
      == CommandResult { exit_code: 2, stderr: "polycheck: \"x\": no such file or folder\n" }
    expect run_command("").exit_code == 2
  })
}

test "harmless faults end with 1, unless they're repaired" with scenarios {
  with_input(spiky, () => {
    expect run_command("in").exit_code == 1
    expect run_command("in --repaired out") == CommandResult { stdout: run_command("in").stdout }
    expect read_file("out") == "shape a\nring 0 0, 4 0, 0 4, 0 0\n"
    expect run_command("out").exit_code == 0
  })
}

test "a rejected shape ends with 1, and the copy is still written" with scenarios {
  with_input("shape a\n", () => {
    expect run_command("in --repaired out").exit_code == 1
    expect read_file("out") == "# rejected: shape a\n"
  })
}

const park = "shape park\nshell 0 0, 100 0, 100 100, 0 100, 0 0\n"

test "a hole that's cut off after its first corner rejects its shape" with scenarios {
  with_input("shape yard\nring 0 0, 4 0, 0 3, 0 0\n{park}hole 20 2", () => {
    yard = "yard (line 1): sound, area 6\n  ring 1: shell, area 6\n"
    stdout = yard + """
      park (line 3): rejected
        fatal: open ring at (20 2)
          ring 2 (line 5), corners 1-1: (20 2) to (20 2)
        other faults may show once these are mended
      2 shapes: 1 sound, 0 repairable, 1 rejected

      """
    expect run_command("in --repaired fixed") == CommandResult { exit_code: 1, stdout }
    expect run_command("fixed")
      == CommandResult { stdout: "{yard}1 shape: 1 sound, 0 repairable, 0 rejected\n" }
  })
}

test "a ring that lists one spot twice is collapsed, and harmless" with scenarios {
  with_input("{park}hole 20 2, 20 2\n", () => {
    stdout = """
      park (line 1): repairable, area 10000
        ring 1: shell, area 10000
        ring 2: collapsed
        harmless: collapsed ring at (20 2)
          ring 2 (line 3), corners 1-2: (20 2) to (20 2)
      1 shape: 0 sound, 1 repairable, 0 rejected

      """
    expect run_command("in --repaired fixed") == CommandResult { stdout }
  })
}

test "a bad limit ends with 2, names the option and writes nothing" with scenarios {
  limit = each("0", "-1", "1.5", "1e3", "0x10", "1,000", "1_000", "all", "9223372036854775808", "")
  with_input(star, () => {
    run = run_command("in --repaired out --areas out.csv --max-tangles {limit}")
    expect run.exit_code == 2 and run.stdout == "" and run.stderr.contains("--max-tangles")
    expect read_file("out") is none and read_file("out.csv") is none
  })
}

test "the input is never written over" with scenarios {
  with_input(spiky, () => {
    expect run_command("in --repaired ./in")
      == CommandResult { exit_code: 2, stderr: "polycheck: --repaired names the input file\n" }
    expect run_command("in --repaired out --areas in")
      == CommandResult { exit_code: 2, stderr: "polycheck: --areas names the input file\n" }
    expect read_file("in") == spiky
    expect read_file("out") is none
  })
}

test "bad input leaves an earlier copy alone" with scenarios {
  with_input("oops", () => {
    write_file("out", "earlier")
    expect run_command("in --repaired out").exit_code == 2
    expect read_file("out") == "earlier"
  })
}

test "a copy that can't be written ends with 3" with scenarios {
  with_input(spiky, () => {
    expect run_command("in --repaired nowhere/out").exit_code == 3
  })
}

test "whatever fails, the copy is the old one or the new one" with scenarios {
  with_input(spiky, () => {
    write_file("out", "shape earlier\n")
    check_all_or_nothing("in --repaired out", reads: ["in", "out"])
  })
}

test "the table is never written over the copy" with scenarios {
  with_input(spiky, () => {
    expect run_command("in --repaired out --areas ./out") == CommandResult {
      exit_code: 2,
      stderr: "polycheck: --areas and --repaired name the same file\n",
    }

    expect read_file("out") == "shape a\nring 0 0, 4 0, 0 4, 0 0\n"
  })
}

fn expect_whole_run(file: MixedFile) {
  write_file("in", file.text)
  exit_code: u8 = if file.verdicts.has("rejected") { 1 } else { 0 }
  expect run_command("in --repaired once --areas areas --faults faults --max-tangles {high_limit}")
    == CommandResult { exit_code, stdout: file.report() }
  expect read_file("once") == file.repaired
  expect read_file("areas") == file.areas
  expect read_file("faults") == table_from_report(file.report(), "line", 0)
  expect read_file("in") == file.text

  is_all_sound = file.verdicts.all(verdict => verdict == "sound")
  expect run_command("in --max-tangles {high_limit}")
    == CommandResult { exit_code: if is_all_sound { 0 } else { 1 }, stdout: file.report() }

  // The copy's shapes are all sound, and keep their names, their lines and their areas.
  expect run_command("once --areas areas_again").exit_code == 0
  expect read_file("areas_again") == file.areas
  expect run_command("once --repaired twice").exit_code == 0
  expect read_file("twice") == file.repaired
}

test "a file of sound, repairable and rejected shapes gets its exact report, copy and tables"
    with scenarios {
  with_input("", () => {
    var rng = random.new(4), neighbors = Set<Text>()
    for _ in 0..150 {
      file = mixed_file(edit rng)
      expect_whole_run(file)
      for at in 1..file.verdicts.size { neighbors.add(file.verdicts[at - 1..at + 1].join(" ")) }
    }

    expect neighbors.size == 9  // Each verdict has come after each.
  })
}

test "a corner that's off the grid ends with 2, and nothing is written" with scenarios {
  yard = named("yard", polygon("[[[0, 0], [0.4, 0], [0, 0.3], [0, 0]]]"))
  fine = named("fine", polygon("[[[0, 0], [0.4, 0], [0, 0.305], [0, 0]]]"))
  with_input(collection([yard, fine]), () => {
    reason = "ring 1, corner 3 is off the grid or out of its range (see --decimals)"
    expect run_command("in --geojson --decimals 2 --repaired fixed --areas areas")
      == CommandResult { exit_code: 2, stderr: "polycheck: feature 2: {reason}\n" }
    expect read_file("fixed") is none and read_file("areas") is none
  })
}

test "a GeometryCollection ends with 2" with scenarios {
  yard = named("yard", polygon("[[[0, 0], [4, 0], [0, 3], [0, 0]]]"))
  bow_tie = polygon("[[[0, 0], [5, 5], [5, 0], [0, 5], [0, 0]]]")
  group = `{"type": "GeometryCollection", "geometries": [` + bow_tie + "]}"
  with_input(collection([yard, feature(`"properties": {}`, group)]), () => {
    expect run_command("in --geojson") == CommandResult {
      exit_code: 2,
      stderr: "polycheck: feature 2: can't check a geometry of type \"GeometryCollection\"\n",
    }
  })
}

test "--decimals is from 0 to 18, and only 0 without --geojson" with scenarios {
  with_input(collection([]), () => {
    write_file("lines", spiky)
    expect run_command("lines --decimals 0") == run_command("lines")
    expect run_command("in --geojson --decimals 18 --areas areas")
      == CommandResult { stdout: "0 shapes: 0 sound, 0 repairable, 0 rejected\n" }
    expect read_file("areas") == "shape,feature,area,twice_area\n"

    bad = ["19", "-1", "1.5", "two", ""].map(count => "in --geojson --decimals {count}")
    for command in bad + ["lines --decimals 1"] {
      run = run_command(command)
      expect run.exit_code == 2 and run.stdout == "" and run.stderr.contains("--decimals")
    }
  })
}

test "a table of faults that can't be written ends with 3, before the report" with scenarios {
  with_input(yard_and_barn, () => {
    run = run_command("in --faults missing/faults.csv")
    expect run.exit_code == 3 and run.stdout == "" and run.stderr.contains("missing/faults.csv")
  })
}

test "input that can't be read writes no table of faults" with scenarios {
  command = each("in --faults faults", "in --geojson --faults faults", "x --faults faults")
  with_input("{spiky}oops", () => {
    expect run_command(command).exit_code == 2
    expect read_file("faults") is none
  })
}

test "the table of faults is never written over the input or another output" with scenarios {
  with_input(spiky, () => {
    expect run_command("in --repaired fixed --faults ./in")
      == CommandResult { exit_code: 2, stderr: "polycheck: --faults names the input file\n" }
    expect read_file("in") == spiky and read_file("fixed") is none

    for option in ["repaired", "areas"] {
      expect run_command("in --{option} {option} --faults ./{option}") == CommandResult {
        exit_code: 2,
        stderr: "polycheck: --faults and --{option} name the same file\n",
      }
    }

    expect read_file("repaired") == "shape a\nring 0 0, 4 0, 0 4, 0 0\n"
    expect read_file("areas") == "shape,line,area,twice_area\na,1,8,16\n"
  })
}

test "whatever fails, the table of faults is the old one or the new one" with scenarios {
  with_input(sound_yard, () => {
    write_file("faults", "earlier\n")
    check_all_or_nothing("in --faults faults", reads: ["in", "faults"])
  })
}

test "a ring whose shape is still marked rejected ends with 2, and nothing is written"
    with scenarios {
  (input, line) = each(
    (
      "shape a\nring 0 0, 20 0, 20 20, 0 20, 0 0\n# rejected: shape b\nring 1 1, 5 1, 1 5, 1 1\n",
      4,
    ),
    (
      "  shape a\n    shell 0 0, 20 0, 20 20, 0 20, 0 0\n# rejected:   shape b\n"
        + "# rejected:     shell 0 0, 9 0, 0 9\n\n    hole 1 1, 1 5, 5 1, 1 1\n",
      6,
    ),
  )
  with_input(input, () => {
    stderr = "polycheck: line {line}: this ring's shape is still marked rejected\n"
    expect run_command("in --repaired fixed --areas areas --faults faults")
      == CommandResult { exit_code: 2, stderr }
    expect read_file("fixed") is none and read_file("areas") is none and read_file("faults") is none
  })
}

test "marked rings and other comments don't end a shape" with scenarios {
  input = """
    # rejected: shape a
    # rejected: ring 0 0, 4 0, 4 3
    shape b
    shell 0 0, 20 0, 20 20, 0 20, 0 0
    # rejected: hole 30 30, 30 35, 35 30, 30 30
    # shape of the pond, surveyed again
    hole 1 1, 1 5, 5 1, 1 1
    """
  with_input(input, () => {
    stdout = """
      b (line 3): sound, area 392
        ring 1: shell, area 400
        ring 2: hole in ring 1, area 8
      1 shape: 1 sound, 0 repairable, 0 rejected

      """
    expect run_command("in") == CommandResult { stdout }
  })
}
