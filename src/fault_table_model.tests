// Works out the table of faults from the words of a report, with none of the program's code.

// `unit` is "line" or "feature". The only control character in a name has to be an escape.
pub fn table_from_report(report: Str, unit: Str, decimals: Int) -> Text {
  var rows = "shape,{unit},severity,fault,x,y,spot\n", shape = ""
  for line in report.lines() {
    if line.starts_with("  harmless: ") or line.starts_with("  fatal: ") {
      rows += "{shape},{fault_cells(line.trim().replace(": ", ","), decimals)}\n"
    } else if line.starts_with("  more tangles") or line.starts_with("  other faults") {
      rows += "{shape},,{line.trim()},,,\n"
    } else if not line.starts_with(" ") and line.cut_text(" ({unit} ") is (name, some(rest)) {
      shape = "{name_cell(name)},{rest.cut(')').0}"
    }
  }

  rows
}

fn name_cell(in_report: Str) -> Text {
  name = in_report.replace("\u{fffd}", "\u{1b}")
  if name.has(',') or name.has('"') { `"` + name.replace(`"`, `""`) + `"` } else { name }
}

fn fault_cells(fault: Str, decimals: Int) -> Text {
  (start, some(rest)) = fault.cut_text(" (") else return "{fault},,,"
  (title, some(preposition)) = start.cut_last(' ') else panic("a spot follows a title")
  marker = rest.cut(')').0.words().map(number => nearest_step(number, decimals))
  "{title},{marker.join(",")},{preposition} ({rest}"
}

// Tries the steps around a fraction. The drawn numbers are small enough for a float to print them
// exactly.
fn nearest_step(number: Str, decimals: Int) -> Text {
  [some(top), some(bottom)] = number.split('/').map(part => part.to_int()) else return number
  scale = Int(10).pow(decimals)
  near = top * scale / bottom
  ranked =
    [near - 1, near, near + 1].sorted_by(step => ((step * bottom - top * scale).abs(), -step))
  "{F64(ranked[0]) / F64(scale)}"
}
