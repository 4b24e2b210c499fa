// The report and the copy of a file in the line format.
import random
import server/scenarios { CommandResult, read_file, run_command, write_file }
import ../fault_table_model { table_from_report }
import ../helpers { high_limit }
import ../main { with_input }
import ../mixed_files { MixedFile, mixed_file }
import ./samples { spiky }

const park = "shape park\nshell 0 0, 100 0, 100 100, 0 100, 0 0\n"

fn expect_whole_run(file: MixedFile) {
  write_file("in", file.text)
  exit_code: u8 = if file.verdicts.has("rejected") { 1 } else { 0 }
  expect run_command("in --repaired once --areas areas --faults faults --max-tangles {high_limit}")
    == CommandResult { exit_code, stdout: file.report() }
  expect read_file("once") == file.repaired
  expect read_file("areas") == file.areas
  expect read_file("faults") == table_from_report(file.report(), "line", 0)
  expect read_file("in") == file.text

  is_all_sound = file.verdicts.all(verdict => verdict == "sound")
  expect run_command("in --max-tangles {high_limit}")
    == CommandResult { exit_code: if is_all_sound { 0 } else { 1 }, stdout: file.report() }

  // The copy's shapes are all sound, and keep their names, their lines and their areas.
  expect run_command("once --areas areas_again").exit_code == 0
  expect read_file("areas_again") == file.areas
  expect run_command("once --repaired twice").exit_code == 0
  expect read_file("twice") == file.repaired
}

test "a file with no shapes has no faults" with scenarios {
  with_input(each("", "# nothing was exported\n\n"), () => {
    expect run_command("in")
      == CommandResult { stdout: "0 shapes: 0 sound, 0 repairable, 0 rejected\n" }
  })
}

test "the summary's counts are in plain digits" with scenarios {
  with_input("shape a\nring 0 0, 4 0, 0 4, 0 0\nshape b\n{spiky}".repeat(1000), () => {
    expect run_command("in").stdout.lines().last()
      == "3000 shapes: 1000 sound, 1000 repairable, 1000 rejected"
  })
}

test "a comment ends at a CR, and hides no shapes" with scenarios {
  with_input("# export\rshape bow tie\rring 0 0, 5 5, 5 0, 0 5, 0 0\r", () => {
    run = run_command("in --repaired out")
    expect run.stdout.lines().last() == "1 shape: 0 sound, 0 repairable, 1 rejected"
    expect run.exit_code == 1
    expect read_file("out")
      == "# export\r# rejected: shape bow tie\r# rejected: ring 0 0, 5 5, 5 0, 0 5, 0 0\r"
  })
}

test "the copy keeps a byte-order mark, an indent and each line's ending" with scenarios {
  start = "\u{feff}# export\rshape barn\r\n\tshell"
  with_input("{start} 0 0, 0 4, 4 0, 0 0\rshape gap\nring 0 0, 4 0, 0 3\r", () => {
    stdout = """
      barn (line 2): repairable, area 8
        ring 1: shell, area 8
        harmless: wrong direction at (0 0)
          ring 1 (line 3), corners 3-4: (4 0) to (0 0)
      gap (line 4): rejected
        fatal: open ring from (0 3) to (0 0)
          ring 1 (line 5), corners 1-2: (0 0) to (4 0)
          ring 1 (line 5), corners 2-3: (4 0) to (0 3)
        other faults may show once these are mended
      2 shapes: 0 sound, 1 repairable, 1 rejected

      """
    expect run_command("in --repaired fixed") == CommandResult { exit_code: 1, stdout }
    expect read_file("fixed")
      == "{start} 0 0, 4 0, 0 4, 0 0\r# rejected: shape gap\n# rejected: ring 0 0, 4 0, 0 3\r"

    again = """
      barn (line 2): sound, area 8
        ring 1: shell, area 8
      1 shape: 1 sound, 0 repairable, 0 rejected

      """
    expect run_command("fixed") == CommandResult { stdout: again }
  })
}

test "a repeated corner is harmless, and a ring that touches itself is fatal" with scenarios {
  input = """
    shape doubled
    ring 0 0, 6 0, 6 0, 0 3, 0 0
    shape notch
    ring 0 0, 8 0, 8 6, 4 0, 0 6, 0 0

    """
  with_input(input, () => {
    stdout = """
      doubled (line 1): repairable, area 9
        ring 1: shell, area 9
        harmless: repeated corner at (6 0)
          ring 1 (line 2), corners 2-3: (6 0) to (6 0)
      notch (line 3): rejected
        fatal: ring touches itself at (4 0)
          ring 1 (line 4), corners 1-2: (0 0) to (8 0)
          ring 1 (line 4), corners 3-4: (8 6) to (4 0)
          ring 1 (line 4), corners 4-5: (4 0) to (0 6)
        other faults may show once these are mended
      2 shapes: 0 sound, 1 repairable, 1 rejected

      """
    expect run_command("in") == CommandResult { exit_code: 1, stdout }
  })
}

test "a hole or another shell may touch a shell at a point" with scenarios {
  input = """
    shape leaning
    ring 0 0, 10 0, 10 10, 0 10, 0 0
    ring 0 5, 5 8, 5 3, 0 5
    ring 10 10, 13 10, 10 12, 10 10

    """
  with_input(input, () => {
    stdout = """
      leaning (line 1): sound, area 90.5
        ring 1: shell, area 100
        ring 2: hole in ring 1, area 12.5
        ring 3: shell, area 3
      1 shape: 1 sound, 0 repairable, 0 rejected

      """
    expect run_command("in") == CommandResult { stdout }
  })
}

test "areas and crossings are exact at the ends of the range" with scenarios {
  (low, high) = (Int.min_value(), Int.max_value())
  input = """
    shape all
    ring {low} {low}, {high} {low}, {high} {high}, {low} {high}, {low} {low}
    shape crossed
    ring {low} {low}, {high} {high}, {high} {low}, {low} {high}, {low} {low}

    """
  with_input(input, () => {
    stdout = """
      all (line 1): sound, area 340282366920938463426481119284349108225
        ring 1: shell, area 340282366920938463426481119284349108225
      crossed (line 3): rejected
        fatal: self-crossing at (-1/2 -1/2)
          ring 1 (line 4), corners 1-2: ({low} {low}) to ({high} {high})
          ring 1 (line 4), corners 3-4: ({high} {low}) to ({low} {high})
        other faults may show once these are mended
      2 shapes: 1 sound, 0 repairable, 1 rejected

      """
    expect run_command("in") == CommandResult { exit_code: 1, stdout }
  })
}

test "a hole that's cut off after its first corner rejects its shape" with scenarios {
  with_input("shape yard\nring 0 0, 4 0, 0 3, 0 0\n{park}hole 20 2", () => {
    yard = "yard (line 1): sound, area 6\n  ring 1: shell, area 6\n"
    stdout = yard + """
      park (line 3): rejected
        fatal: open ring at (20 2)
          ring 2 (line 5), corners 1-1: (20 2) to (20 2)
        other faults may show once these are mended
      2 shapes: 1 sound, 0 repairable, 1 rejected

      """
    expect run_command("in --repaired fixed") == CommandResult { exit_code: 1, stdout }
    expect run_command("fixed")
      == CommandResult { stdout: "{yard}1 shape: 1 sound, 0 repairable, 0 rejected\n" }
  })
}

test "a ring that lists one spot twice is collapsed, and harmless" with scenarios {
  with_input("{park}hole 20 2, 20 2\n", () => {
    stdout = """
      park (line 1): repairable, area 10000
        ring 1: shell, area 10000
        ring 2: collapsed
        harmless: collapsed ring at (20 2)
          ring 2 (line 3), corners 1-2: (20 2) to (20 2)
      1 shape: 0 sound, 1 repairable, 0 rejected

      """
    expect run_command("in --repaired fixed") == CommandResult { stdout }
  })
}

test "a ring whose shape is still marked rejected ends with 2, and nothing is written"
    with scenarios {
  (input, line) = each(
    (
      "shape a\nring 0 0, 20 0, 20 20, 0 20, 0 0\n# rejected: shape b\nring 1 1, 5 1, 1 5, 1 1\n",
      4,
    ),
    (
      "  shape a\n    shell 0 0, 20 0, 20 20, 0 20, 0 0\n# rejected:   shape b\n"
        + "# rejected:     shell 0 0, 9 0, 0 9\n\n    hole 1 1, 1 5, 5 1, 1 1\n",
      6,
    ),
  )
  with_input(input, () => {
    stderr = "polycheck: line {line}: this ring's shape is still marked rejected\n"
    expect run_command("in --repaired fixed --areas areas --faults faults")
      == CommandResult { exit_code: 2, stderr }
    expect read_file("fixed") is none and read_file("areas") is none and read_file("faults") is none
  })
}

test "marked rings and other comments don't end a shape" with scenarios {
  input = """
    # rejected: shape a
    # rejected: ring 0 0, 4 0, 4 3
    shape b
    shell 0 0, 20 0, 20 20, 0 20, 0 0
    # rejected: hole 30 30, 30 35, 35 30, 30 30
    # shape of the pond, surveyed again
    hole 1 1, 1 5, 5 1, 1 1
    """
  with_input(input, () => {
    stdout = """
      b (line 3): sound, area 392
        ring 1: shell, area 400
        ring 2: hole in ring 1, area 8
      1 shape: 1 sound, 0 repairable, 0 rejected

      """
    expect run_command("in") == CommandResult { stdout }
  })
}

test "a file of sound, repairable and rejected shapes gets its exact report, copy and tables"
    with scenarios {
  with_input("", () => {
    var rng = random.new(4), neighbors = Set<Text>()
    for _ in 0..150 {
      file = mixed_file(edit rng)
      expect_whole_run(file)
      for at in 1..file.verdicts.size { neighbors.add(file.verdicts[at - 1..at + 1].join(" ")) }
    }

    expect neighbors.size == 9  // Each verdict has come after each.
  })
}
