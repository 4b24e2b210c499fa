// No output is written over the input or over another, and a run that fails harms no file.
import server/scenarios { CommandResult, check_all_or_nothing, read_file, run_command, write_file }
import ../helpers { collection, named, polygon }
import ../main { with_input }
import ./samples { sound_yard, spiky, yard_and_barn }

test "the input is never written over" with scenarios {
  with_input(spiky, () => {
    expect run_command("in --repaired ./in")
      == CommandResult { exit_code: 2, stderr: "polycheck: --repaired names the input file\n" }
    expect run_command("in --repaired out --areas in")
      == CommandResult { exit_code: 2, stderr: "polycheck: --areas names the input file\n" }
    expect read_file("in") == spiky
    expect read_file("out") is none
  })
}

test "the table of faults is never written over the input or another output" with scenarios {
  with_input(spiky, () => {
    expect run_command("in --repaired fixed --faults ./in")
      == CommandResult { exit_code: 2, stderr: "polycheck: --faults names the input file\n" }
    expect read_file("in") == spiky and read_file("fixed") is none

    for option in ["repaired", "areas"] {
      expect run_command("in --{option} {option} --faults ./{option}") == CommandResult {
        exit_code: 2,
        stderr: "polycheck: --faults and --{option} name the same file\n",
      }
    }

    expect read_file("repaired") == "shape a\nring 0 0, 4 0, 0 4, 0 0\n"
    expect read_file("areas") == "shape,line,area,twice_area\na,1,8,16\n"
  })
}

test "the table is never written over the copy" with scenarios {
  with_input(spiky, () => {
    expect run_command("in --repaired out --areas ./out") == CommandResult {
      exit_code: 2,
      stderr: "polycheck: --areas and --repaired name the same file\n",
    }

    expect read_file("out") == "shape a\nring 0 0, 4 0, 0 4, 0 0\n"
  })
}

test "bad input leaves an earlier copy alone" with scenarios {
  with_input("oops", () => {
    write_file("out", "earlier")
    expect run_command("in --repaired out").exit_code == 2
    expect read_file("out") == "earlier"
  })
}

test "input that can't be read writes no table of faults" with scenarios {
  command = each("in --faults faults", "in --geojson --faults faults", "x --faults faults")
  with_input("{spiky}oops", () => {
    expect run_command(command).exit_code == 2
    expect read_file("faults") is none
  })
}

test "a fractional corner ends with 2, and not even the shapes above it are copied" with scenarios {
  with_input("{sound_yard}shape fine\nring 0 0, 4.5 0, 0 3, 0 0\n", () => {
    stderr = "polycheck: line 4: corner 2 isn't two whole numbers that fit in 64 bits\n"
    expect run_command("in --repaired fixed") == CommandResult { exit_code: 2, stderr }
    expect read_file("fixed") is none
  })
}

test "a corner that's off the grid ends with 2, and nothing is written" with scenarios {
  yard = named("yard", polygon("[[[0, 0], [0.4, 0], [0, 0.3], [0, 0]]]"))
  fine = named("fine", polygon("[[[0, 0], [0.4, 0], [0, 0.305], [0, 0]]]"))
  with_input(collection([yard, fine]), () => {
    reason = "ring 1, corner 3 is off the grid or out of its range (see --decimals)"
    expect run_command("in --geojson --decimals 2 --repaired fixed --areas areas")
      == CommandResult { exit_code: 2, stderr: "polycheck: feature 2: {reason}\n" }
    expect read_file("fixed") is none and read_file("areas") is none
  })
}

test "a copy that can't be written ends with 3" with scenarios {
  with_input(spiky, () => {
    expect run_command("in --repaired nowhere/out").exit_code == 3
  })
}

test "a table of faults that can't be written ends with 3, before the report" with scenarios {
  with_input(yard_and_barn, () => {
    run = run_command("in --faults missing/faults.csv")
    expect run.exit_code == 3 and run.stdout == "" and run.stderr.contains("missing/faults.csv")
  })
}

test "whatever fails, the copy is the old one or the new one" with scenarios {
  with_input(spiky, () => {
    write_file("out", "shape earlier\n")
    check_all_or_nothing("in --repaired out", reads: ["in", "out"])
  })
}

test "whatever fails, the table of faults is the old one or the new one" with scenarios {
  with_input(sound_yard, () => {
    write_file("faults", "earlier\n")
    check_all_or_nothing("in --faults faults", reads: ["in", "faults"])
  })
}
