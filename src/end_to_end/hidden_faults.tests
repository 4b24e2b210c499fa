// A list of faults says when some of them may be hiding others.
import random
import server/scenarios { CommandResult, read_file, run_command }
import ../helpers { collection, multi_polygon, named, polygon }
import ../main { with_input }
import ../random_shapes { faulty_shape }
import ./samples { entries, fault_heading, more_tangles, other_faults }

// A fault of each kind that can be added to a shape, far from the rings that are drawn.
table Planted | ring: Str                           | fault: Str {
  repeat      | "ring 50 0, 50 0, 54 0, 50 4, 50 0" | "repeated corner at (50 0)"
  spike       | "ring 50 0, 59 0, 54 0, 50 4, 50 0" | "spike at (59 0)"
  collapsed   | "ring 50 0, 50 0"                   | "collapsed ring at (50 0)"
  backward    | "ring 50 0, 50 4, 54 0, 50 0"       | "wrong direction at (50 0)"
  open        | "ring 50 0"                         | "open ring at (50 0)"
  tangle      | "ring 50 0, 54 4, 54 0, 50 4, 50 0" | "self-crossing at (52 2)"
  stray       | "hole 50 0, 50 4, 54 0, 50 0"       | "stray hole at (50 0)"
  nested      | "shell 61 1, 62 1, 61 2, 61 1"      | "shell inside a shell at (61 1)"
  cut         | "hole 60 2, 62 2, 62 0, 60 2"       | "holes cut the shape apart at (60 2)"
}

test "the report and the table say that a tangle may hide other faults" with scenarios {
  input = """
    shape a
    shell 0 0, 5 5, 5 0, 0 5, 0 0
    hole 20 20, 20 25, 25 20, 20 20
    """
  with_input(input, () => {
    stdout = """
      a (line 1): rejected
        fatal: self-crossing at (5/2 5/2)
          ring 1 (line 2), corners 1-2: (0 0) to (5 5)
          ring 1 (line 2), corners 3-4: (5 0) to (0 5)
        other faults may show once these are mended
      1 shape: 0 sound, 0 repairable, 1 rejected

      """
    expect run_command("in --faults faults") == CommandResult { exit_code: 1, stdout }
    expect read_file("faults") == fault_heading + """
      a,1,fatal,self-crossing,3,3,at (5/2 5/2)
      a,1,,other faults may show once these are mended,,,

      """
  })
}

test "a tangled ring's edges are named without its trip, and other faults may show" with scenarios {
  input = """
    shape slope
    ring 0 0, 4 0, 9 0, 1 0, 9 0, 0 5, 0 0
    ring 2 -1, 6 -1, 6 1, 2 1, 2 -1
    """
  with_input(input, () => {
    stdout = """
      slope (line 1): rejected
        harmless: spike at (9 0)
          ring 1 (line 2), corners 2-3: (4 0) to (9 0)
          ring 1 (line 2), corners 3-4: (9 0) to (1 0)
        harmless: spike at (1 0)
          ring 1 (line 2), corners 3-4: (9 0) to (1 0)
          ring 1 (line 2), corners 4-5: (1 0) to (9 0)
        fatal: rings cross at (2 0)
          ring 1 (line 2), corners 1-2: (0 0) to (4 0)
          ring 2 (line 3), corners 4-5: (2 1) to (2 -1)
        fatal: rings cross at (6 0)
          ring 1 (line 2), corners 2-3: (4 0) to (9 0)
          ring 2 (line 3), corners 2-3: (6 -1) to (6 1)
        other faults may show once these are mended
      1 shape: 0 sound, 0 repairable, 1 rejected

      """
    expect run_command("in") == CommandResult { exit_code: 1, stdout }
  })
}

test "only the wrong labels are listed, and other faults may show" with scenarios {
  input = """
    shape island
    shell 0 0, 5 0, 0 5, 0 0
    hole 10 10, 10 30, 30 10, 10 10
    shell 12 12, 15 12, 12 15, 12 12
    shape second hole
    shell 0 0, 0 5, 5 0, 0 0
    hole 10 10, 10 30, 30 10, 10 10
    hole 12 12, 12 15, 15 12, 12 12
    shape pond on an island
    hole 10 10, 10 30, 30 10, 10 10
    ring 11 11, 20 11, 11 20, 11 11
    hole 12 12, 12 15, 15 12, 12 12
    shape no cut
    shell 0 0, 4 0, 4 4, 0 4, 0 0
    shell 0 2, 2 1, 4 2, 2 3, 0 2
    """
  with_input(input, () => {
    stdout = """
      island (line 1): rejected
        fatal: stray hole at (10 10)
          ring 2 (line 3), corners 3-4: (30 10) to (10 10)
        other faults may show once these are mended
      second hole (line 5): rejected
        fatal: stray hole at (10 10)
          ring 2 (line 7), corners 3-4: (30 10) to (10 10)
        fatal: stray hole at (12 12)
          ring 3 (line 8), corners 3-4: (15 12) to (12 12)
          ring 2 (line 7), corners 3-4: (30 10) to (10 10)
        other faults may show once these are mended
      pond on an island (line 9): rejected
        fatal: stray hole at (10 10)
          ring 1 (line 10), corners 3-4: (30 10) to (10 10)
        other faults may show once these are mended
      no cut (line 13): rejected
        fatal: shell inside a shell at (0 2)
          ring 2 (line 15), corners 1-2: (0 2) to (2 1)
          ring 1 (line 14), corners 1-2: (0 0) to (4 0)
        other faults may show once these are mended
      4 shapes: 0 sound, 0 repairable, 4 rejected

      """
    expect run_command("in") == CommandResult { exit_code: 1, stdout }
  })
}

test "a feature with a wrong label says that other faults may show" with scenarios {
  plots = multi_polygon(
    "[[[[0,0],[40,0],[40,40],[0,40],[0,0]]], "
      + "[[[10,10],[30,10],[30,30],[10,30],[10,10]], [[15,15],[15,20],[20,15],[15,15]]]]"
  )
  lost =
    polygon("[[[0,0],[0,0]], [[10,10],[10,30],[30,10],[10,10]], [[12,12],[12,15],[15,12],[12,12]]]")
  with_input(collection([named("plot in a plot", plots), named("lost shell", lost)]), () => {
    stdout = """
      plot in a plot (feature 1): rejected
        fatal: shell inside a shell at (10 10)
          ring 2 (polygon 2), corners 1-2: (10 10) to (30 10)
          ring 1 (polygon 1), corners 1-2: (0 0) to (40 0)
        other faults may show once these are mended
      lost shell (feature 2): rejected
        harmless: collapsed ring at (0 0)
          ring 1 (polygon 1), corners 1-2: (0 0) to (0 0)
        fatal: stray hole at (10 10)
          ring 2 (polygon 1), corners 3-4: (30 10) to (10 10)
        fatal: stray hole at (12 12)
          ring 3 (polygon 1), corners 3-4: (15 12) to (12 12)
          ring 2 (polygon 1), corners 3-4: (30 10) to (10 10)
        other faults may show once these are mended
      2 shapes: 0 sound, 0 repairable, 2 rejected

      """
    expect run_command("in --geojson") == CommandResult { exit_code: 1, stdout }
  })
}

test "whatever else is wrong with a shape, its entry has a planted fault or says that it may not"
    with scenarios {
  planted = each(Planted.all)
  var rng = random.new(14), text = ""
  for round in 0..100 {
    text += faulty_shape(edit rng, round % 2 == 0)
    text += "shell 60 0, 69 0, 60 9, 60 0\n{planted.ring}\n"
  }

  with_input(text, () => {
    for entry in entries(run_command("in --max-tangles 3").stdout)[..100] {
      expect entry.any(item => item.contains(planted.fault))
        or entry.last() == more_tangles.trim()
        or entry.last() == other_faults.trim()
    }
  })
}
