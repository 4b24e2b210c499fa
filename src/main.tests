// The exit codes and the options. These tests, and those in end_to_end/, run the real main on a
// simulated machine.
import server/scenarios { CommandResult, read_file, run_command, write_file }
import ./end_to_end/samples { spiky, star }
import ./helpers { collection, feature, named, polygon }

// Runs a test's commands on a machine where the file "in" holds this text.
pub fn with_input(text: Str, scene: fn()) {
  scenarios.run(main, autostart: false, files: [("in", text)], scene)
}

test "reports each shape, and ends with 1 if any has a fault" with scenarios {
  with_input("shape a\nring 0 0, 4 0, 0 4, 0 0\nshape b\u{1b}\nring 0 0, 4 0, 0 4\n", () => {
    stdout = """
      a (line 1): sound, area 8
        ring 1: shell, area 8
      b\u{fffd} (line 3): rejected
        fatal: open ring from (0 4) to (0 0)
          ring 1 (line 4), corners 1-2: (0 0) to (4 0)
          ring 1 (line 4), corners 2-3: (4 0) to (0 4)
        other faults may show once these are mended
      2 shapes: 1 sound, 0 repairable, 1 rejected

      """
    expect run_command("in") == CommandResult { exit_code: 1, stdout }
  })
}

test "harmless faults end with 1, unless they're repaired" with scenarios {
  with_input(spiky, () => {
    expect run_command("in").exit_code == 1
    expect run_command("in --repaired out") == CommandResult { stdout: run_command("in").stdout }
    expect read_file("out") == "shape a\nring 0 0, 4 0, 0 4, 0 0\n"
    expect run_command("out").exit_code == 0
  })
}

test "a rejected shape ends with 1, and the copy is still written" with scenarios {
  with_input("shape a\n", () => {
    expect run_command("in --repaired out").exit_code == 1
    expect read_file("out") == "# rejected: shape a\n"
  })
}

test "input that can't be read ends with 2" with scenarios {
  with_input("shape a\nring 0 0, 1.5 0\n", () => {
    expect run_command("in") == CommandResult {
      exit_code: 2,
      stderr: "polycheck: line 2: corner 2 isn't two whole numbers that fit in 64 bits\n",
    }

    expect run_command("x")
      == CommandResult { exit_code: 2, stderr: "polycheck: \"x\": no such file or folder\n" }
    expect run_command("").exit_code == 2
  })
}

test "a GeometryCollection ends with 2" with scenarios {
  yard = named("yard", polygon("[[[0, 0], [4, 0], [0, 3], [0, 0]]]"))
  bow_tie = polygon("[[[0, 0], [5, 5], [5, 0], [0, 5], [0, 0]]]")
  group = `{"type": "GeometryCollection", "geometries": [` + bow_tie + "]}"
  with_input(collection([yard, feature(`"properties": {}`, group)]), () => {
    expect run_command("in --geojson") == CommandResult {
      exit_code: 2,
      stderr: "polycheck: feature 2: can't check a geometry of type \"GeometryCollection\"\n",
    }
  })
}

test "a bad limit ends with 2, names the option and writes nothing" with scenarios {
  limit = each("0", "-1", "1.5", "1e3", "0x10", "1,000", "1_000", "all", "9223372036854775808", "")
  with_input(star, () => {
    run = run_command("in --repaired out --areas out.csv --max-tangles {limit}")
    expect run.exit_code == 2 and run.stdout == "" and run.stderr.contains("--max-tangles")
    expect read_file("out") is none and read_file("out.csv") is none
  })
}

test "--decimals is from 0 to 18, and only 0 without --geojson" with scenarios {
  with_input(collection([]), () => {
    write_file("lines", spiky)
    expect run_command("lines --decimals 0") == run_command("lines")
    expect run_command("in --geojson --decimals 18 --areas areas")
      == CommandResult { stdout: "0 shapes: 0 sound, 0 repairable, 0 rejected\n" }
    expect read_file("areas") == "shape,feature,area,twice_area\n"

    bad = ["19", "-1", "1.5", "two", ""].map(count => "in --geojson --decimals {count}")
    for command in bad + ["lines --decimals 1"] {
      run = run_command(command)
      expect run.exit_code == 2 and run.stdout == "" and run.stderr.contains("--decimals")
    }
  })
}
