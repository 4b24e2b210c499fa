// These tests run the real main on a simulated machine.
import server/scenarios { CommandResult, run_command }

// Runs a test's commands on a machine where the file "in" holds this text.
fn with_input(text: Str, scene: fn()) {
  scenarios.run(main, autostart: false, files: [("in", text)], scene)
}

test "reports each shape, and ends with 1 if any has a fault" with scenarios {
  with_input("shape a\nring 0 0, 4 0, 0 4, 0 0\nshape b\u{1b}\nring 0 0, 4 0, 0 4\n", () => {
    stdout = """
      a (line 1): sound, area 8
        ring 1: shell, area 8
      b\u{fffd} (line 3): rejected
        fatal: open ring from (0 4) to (0 0)
          ring 1 (line 4), corners 1-2: (0 0) to (4 0)
          ring 1 (line 4), corners 2-3: (4 0) to (0 4)
      2 shapes: 1 sound, 0 repairable, 1 rejected

      """
    expect run_command("in") == CommandResult { exit_code: 1, stdout }
  })
}

test "a file with no shapes has no faults" with scenarios {
  with_input("", () => {
    expect run_command("in")
      == CommandResult { stdout: "0 shapes: 0 sound, 0 repairable, 0 rejected\n" }
  })
}

test "input that can't be read ends with 2" with scenarios {
  with_input("shape a\nring 0 0, 1.5 0\n", () => {
    expect run_command("in") == CommandResult {
      exit_code: 2,
      stderr: "polycheck: line 2: corner 2 isn't two whole numbers that fit in 64 bits\n",
    }

    expect run_command("x")
      == CommandResult { exit_code: 2, stderr: "polycheck: \"x\": no such file or folder\n" }
    expect run_command("").exit_code == 2
  })
}
