// Draws a file of many shapes, and works out all that a run should print and write. It keeps its
// own count of the lines, and takes verdicts, roles and areas from the model.
import random { Rng }
import ./geometry { Point }
import ./helpers { corners_text, high_limit }
import ./inspect { inspect }
import ./line_format { parse }
import ./model { half, judge }
import ./random_shapes { faulty_shape, random_shape }
import ./report { fault_text }
import ./shapes { Shape }

pub data MixedFile {
  text: Text = "",
  line_count: Size = 0,
  verdicts: List<Text> = [],
  shape_reports: Text = "",
  repaired: Text = "",
  areas: Text = "shape,line,area,twice_area\n",
}

table Name | written: Str  | in_report: Str | in_table: Str {
  plain    | "a"           | "a"            | "a"
  keyword  | "ring 0 0"    | "ring 0 0"     | "ring 0 0"
  comment  | "# rejected:" | "# rejected:"  | "# rejected:"
  quoted   | `"é", east`   | `"é", east`    | `"""é"", east"`
  control  | "a\u{1b}b"    | "a\u{fffd}b"   | "a\u{1b}b"
}

fn one_of<T: Copy>(edit rng: Rng, choices: [T]) -> T { choices[rng.below(choices.size)] }

// Each line may end in any of the usual ways, whatever the others do.
fn line_ending(edit rng: Rng) -> Text {
  space = if rng.below(3) == 0 { " " } else { "" }
  "{space}{one_of(edit rng, ["\n", "\r\n", "\r"])}"
}

pub fn mixed_file(edit rng: Rng) -> MixedFile {
  var file = MixedFile {}
  if rng.below(4) == 0 {
    file.text = "\u{feff}"
    file.repaired = "\u{feff}"
  }

  for _ in 0..rng.below(9) {
    drawn = if rng.below(8) == 0 { faulty_shape(edit rng, true) } else { random_shape(edit rng) }
    file.add_shape(edit rng, parse(drawn)[0])
  }

  file.add_filler(edit rng)
  if rng.below(2) == 0 {
    file.text = file.text.trim_suffix("\n")
    file.repaired = file.repaired.trim_suffix("\n")
  }

  file
}

pub fn MixedFile.report(self) -> Text {
  counts = ["sound", "repairable", "rejected"].map(verdict => {
    "{@verdicts.count(each => each == verdict)} {verdict}"
  })

  noun = if @verdicts.size == 1 { "shape" } else { "shapes" }
  "{@shape_reports}{@verdicts.size} {noun}: {counts.join(", ")}\n"
}

// Returns the line's number.
fn MixedFile.add_line(edit self, line: Str, in_copy: Str) -> Size {
  @text += line
  @repaired += in_copy
  @line_count += 1
  @line_count
}

fn MixedFile.add_filler(edit self, edit rng: Rng) {
  while rng.below(4) == 0 {
    content = one_of(edit rng, ["", " \t", "# shape b", "  # rejected: ring 0 0"])
    line = "{content}{line_ending(edit rng)}"

    // That would be no new line, but a CR LF.
    if line == "\n" and @text.ends_with("\r") { continue }
    _ = @add_line(line, line)
  }
}

fn MixedFile.add_shape(edit self, edit rng: Rng, drawn: Shape) {
  name = one_of(edit rng, Name.all)
  is_rejected = judge(drawn) is not :accepted(_, _)
  @add_filler(edit rng)
  heading = "shape {name.written}{line_ending(edit rng)}"
  line = @add_line(heading, if is_rejected { "# rejected: {heading}" } else { heading })

  var ring_lines = List<Size>()
  for index in 0..drawn.rings.size {
    @add_filler(edit rng)
    ring_lines.push(@add_ring(edit rng, drawn, index))
  }

  @shape_reports += "{name.in_report} (line {line}): "
  if judge(drawn) is :accepted(is_sound, twice_area) {
    verdict = if is_sound { "sound" } else { "repairable" }
    @verdicts.push(verdict)
    @areas += "{name.in_table},{line},{half(twice_area)},{twice_area}\n"
    @shape_reports += "{verdict}, area {half(twice_area)}\n"
    for index, ring in model.ring_descriptions(drawn) {
      @shape_reports += "  ring {index + 1}: {ring}\n"
    }
  } else {
    @verdicts.push("rejected")
    @shape_reports += "rejected\n"
  }

  @shape_reports += fault_lines(drawn, ring_lines)
  if judge(drawn) is :open | :tangled | :mislabeled {
    @shape_reports += "  other faults may show once these are mended\n"
  }
}

// A ring's repaired corners are those that it gets when its shape is alone, which rules.tests
// checks. The file has no space after a comma, so it shows if a ring is rewritten for no reason.
fn MixedFile.add_ring(edit self, edit rng: Rng, drawn: Shape, index: Size) -> Size {
  ring = drawn.rings[index]
  start = "{one_of(edit rng, ["", "  ", "\t"])}{ring.label?.name else "ring"} "
  ending = line_ending(edit rng)
  line = "{start}{corners_text(ring.points, ",")}{ending}"
  repaired = inspect(drawn, high_limit).repaired else return @add_line(line, "# rejected: {line}")
  corners: List<Point> = match repaired.rings[index] {
    :kept(sound) | :rewritten(sound) => sound.outline.points
    :dropped => []
  }

  in_copy = if model.ring_descriptions(drawn)[index] == "collapsed" {
    "# collapsed: {line}"
  } else if corners == ring.points {
    line
  } else {
    "{start}{corners_text(corners)}{ending}"
  }

  @add_line(line, in_copy)
}

const harmless_titles = ["repeated corner", "spike", "collapsed ring", "wrong direction"]

// The faults are those that the shape has when it's alone, which rules.tests checks.
fn fault_lines(drawn: Shape, ring_lines: [Size]) -> Text {
  var lines = ""
  for fault in inspect(drawn, high_limit).faults {
    severity = if harmless_titles.has(fault.kind.title) { "harmless" } else { "fatal" }
    lines += "  {severity}: {fault_text(fault)}\n"
    for edge in fault.edges {
      corners = drawn.rings[edge.ring].points
      lines += "    ring {edge.ring + 1} (line {ring_lines[edge.ring]}), "
      lines += "corners {edge.from_corner}-{edge.to_corner}: "
      lines += "({corners[edge.from_corner - 1]}) to ({corners[edge.to_corner - 1]})\n"
    }
  }

  lines
}
