// These tests run the real main on a simulated machine.
import server/scenarios { CommandResult, run_command }

// Runs a test's commands on a machine where the file "in" holds this text.
fn with_input(text: Str, scene: fn()) {
  scenarios.run(main, autostart: false, files: [("in", text)], scene)
}

test "counts the shapes" with scenarios {
  with_input("shape a\nshape b\n", () => {
    expect run_command("in") == CommandResult { stdout: "2 shapes\n" }
  })
}

test "input that can't be read ends with 2" with scenarios {
  with_input("shape a\nring 0 0, 1.5 0\n", () => {
    expect run_command("in") == CommandResult {
      exit_code: 2,
      stderr: "polycheck: line 2: corner 2 isn't two whole numbers that fit in 64 bits\n",
    }

    expect run_command("x")
      == CommandResult { exit_code: 2, stderr: "polycheck: \"x\": no such file or folder\n" }
    expect run_command("").exit_code == 2
  })
}
