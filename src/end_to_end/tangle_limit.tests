// Only a shape's first tangles are listed, and the limit changes nothing else.
import random
import server/scenarios { CommandResult, read_file, run_command, write_file }
import ../fault_table_model { table_from_report }
import ../helpers { high_limit }
import ../main { with_input }
import ../random_shapes { crowded_shape, faulty_shape, random_shape }
import ./samples { entries, fault_heading, more_tangles, other_faults, star }

fn is_tangle(item: Str) -> Bool {
  titles = ["self-crossing", "rings cross", "ring touches itself", "edges overlap"]
  titles.any(title => item.starts_with("fatal: {title}"))
}

fn first_spot(tangle: Str) -> Text { tangle.cut(')').0.cut('(').1 else panic("it has a spot") }

// Compares a shape's entry with the one that lists all of its tangles.
fn expect_limited(entry: [Text], full: [Text], limit: Size) {
  tangles = full.filter(item => is_tangle(item))
  if tangles.size <= limit {
    expect entry == full
    return
  }

  listed = entry.filter(item => is_tangle(item))
  expect full.last() == other_faults.trim()
  others = full[..full.size - 1].filter(item => not is_tangle(item))
  expect entry == others + listed + [more_tangles.trim()]
  expect listed == tangles.filter(tangle => listed.has(tangle))
  expect listed.map(tangle => first_spot(tangle))
    == tangles[..limit].map(tangle => first_spot(tangle))
}

test "only the first 100 tangles are listed" with scenarios {
  zigzag = List.filled_by(102, at => "{2 * at} {at % 2 * 2 - 1}")
  with_input("shape zigzag\nring {zigzag.join(", ")}, 204 0, 0 0, 0 -1\n", () => {
    var stdout = "zigzag (line 1): rejected\n"
    for at in 0..100 {
      stdout += "  fatal: self-crossing at ({2 * at + 1} 0)\n"
      stdout += "    ring 1 (line 2), corners {at + 1}-{at + 2}: "
      stdout += "({zigzag[at]}) to ({zigzag[at + 1]})\n"
      stdout += "    ring 1 (line 2), corners 103-104: (204 0) to (0 0)\n"
    }

    stdout += "{more_tangles}1 shape: 0 sound, 0 repairable, 1 rejected\n"
    expect run_command("in") == CommandResult { exit_code: 1, stdout }
  })
}

test "a spike doesn't count toward the limit, and a list that just fits is complete"
    with scenarios {
  with_input(star, () => {
    first_two = """
      star (line 1): rejected
        harmless: spike at (14 6)
          ring 1 (line 2), corners 2-3: (10 6) to (14 6)
          ring 1 (line 2), corners 3-4: (14 6) to (10 6)
        fatal: self-crossing at (152/49 180/49)
          ring 1 (line 2), corners 5-6: (2 0) to (5 10)
          ring 1 (line 2), corners 7-8: (8 0) to (0 6)
        fatal: self-crossing at (19/5 6)
          ring 1 (line 2), corners 1-2: (0 6) to (10 6)
          ring 1 (line 2), corners 5-6: (2 0) to (5 10)

      """
    rest = """
        fatal: self-crossing at (5 9/4)
          ring 1 (line 2), corners 2-5: (10 6) to (2 0)
          ring 1 (line 2), corners 7-8: (8 0) to (0 6)
        fatal: self-crossing at (31/5 6)
          ring 1 (line 2), corners 1-2: (0 6) to (10 6)
          ring 1 (line 2), corners 6-7: (5 10) to (8 0)
        fatal: self-crossing at (338/49 180/49)
          ring 1 (line 2), corners 2-5: (10 6) to (2 0)
          ring 1 (line 2), corners 6-7: (5 10) to (8 0)

      """
    ending = """
      yard (line 3): sound, area 6
        ring 1: shell, area 6
      2 shapes: 1 sound, 0 repairable, 1 rejected

      """
    expect run_command("in --max-tangles 2")
      == CommandResult { exit_code: 1, stdout: first_two + more_tangles + ending }
    expect run_command("in --max-tangles 5")
      == CommandResult { exit_code: 1, stdout: first_two + rest + other_faults + ending }
  })
}

test "each shape's tangles are counted separately, and cuts aren't tangles" with scenarios {
  input = """
    shape plots
    ring 0 0, 4 0, 4 4, 0 4, 0 0
    ring 4 1, 8 1, 8 3, 4 3, 4 1
    ring 7 2, 10 2, 10 5, 7 2
    shape bow tie
    ring 0 0, 5 5, 5 0, 0 5, 0 0
    shape split
    ring 0 0, 4 0, 4 4, 0 4, 0 0
    ring 0 2, 2 3, 4 2, 2 1, 0 2
    """
  with_input(input, () => {
    stdout = """
      plots (line 1): rejected
        fatal: edges overlap from (4 1) to (4 3)
          ring 1 (line 2), corners 2-3: (4 0) to (4 4)
          ring 2 (line 3), corners 4-5: (4 3) to (4 1)
        more tangles not listed (see --max-tangles)
      bow tie (line 5): rejected
        fatal: self-crossing at (5/2 5/2)
          ring 1 (line 6), corners 1-2: (0 0) to (5 5)
          ring 1 (line 6), corners 3-4: (5 0) to (0 5)
        other faults may show once these are mended
      split (line 7): rejected
        fatal: holes cut the shape apart at (0 2)
          ring 1 (line 8), corners 4-5: (0 4) to (0 0)
          ring 2 (line 9), corners 1-2: (0 2) to (2 3)
          ring 2 (line 9), corners 4-5: (2 1) to (0 2)
        fatal: holes cut the shape apart at (4 2)
          ring 1 (line 8), corners 2-3: (4 0) to (4 4)
          ring 2 (line 9), corners 2-3: (2 3) to (4 2)
          ring 2 (line 9), corners 3-4: (4 2) to (2 1)
      3 shapes: 0 sound, 0 repairable, 3 rejected

      """
    expect run_command("in --max-tangles 1") == CommandResult { exit_code: 1, stdout }
  })
}

test "the table of faults says when a shape has more tangles, and only then" with scenarios {
  with_input("{star}\nshape empty\n", () => {
    start = fault_heading + """
      star,1,harmless,spike,14,6,at (14 6)
      star,1,fatal,self-crossing,3,4,at (152/49 180/49)
      star,1,fatal,self-crossing,4,6,at (19/5 6)
      star,1,fatal,self-crossing,5,2,at (5 9/4)
      star,1,fatal,self-crossing,6,6,at (31/5 6)

      """
    ending = "empty,5,fatal,no ring encloses any ground,,,\n"
    expect run_command("in --faults cut --max-tangles 4").exit_code == 1
    expect read_file("cut")
      == "{start}star,1,,more tangles not listed (see --max-tangles),,,\n{ending}"
    expect run_command("in --faults full --max-tangles 5").exit_code == 1
    expect read_file("full")
      == "{start}star,1,fatal,self-crossing,7,4,at (338/49 180/49)\n"
        + "star,1,,other faults may show once these are mended,,,\n{ending}"
  })
}

test "a limit leaves out only the later tangles, says so, and changes nothing else" with scenarios {
  with_input("", () => {
    var rng = random.new(6), text = ""
    for _ in 0..100 {
      text += crowded_shape(edit rng) + faulty_shape(edit rng, true) + random_shape(edit rng)
    }

    write_file("in", text)
    full = run_command("in --repaired full --areas full.csv --max-tangles {high_limit}")
    expect full.exit_code == 1 and not full.stdout.contains(more_tangles)

    full_entries = entries(full.stdout)
    expect (full_entries.map(entry => entry.count(item => is_tangle(item))).max() else 0) > 100
    for limit in [1, 2, 3, 4, 5, 6, 8, 11, 15, 20, 30, 50, 100] {
      command = "in --repaired out --areas out.csv --faults faults --max-tangles {limit}"
      run = run_command(command)
      expect run.exit_code == 1 and run.stdout.contains(more_tangles)
      expect read_file("out") == read_file("full") and read_file("out.csv") == read_file("full.csv")
      expect read_file("faults") == table_from_report(run.stdout, "line", 0)
      expect run_command(command) == run

      limited = entries(run.stdout)
      expect limited.size == full_entries.size
      for at, entry in limited { expect_limited(entry, full_entries[at], limit) }
    }
  })
}
