// The inputs, and the pieces of output, that several files of end-to-end tests use.

// A triangle with a spike.
pub const spiky = "shape a\nring 0 0, 9 0, 4 0, 0 4, 0 0\n"

pub const sound_yard = "shape yard\n  ring 0 0, 4 0, 0 3, 0 0\n"
pub const yard_and_barn = "{sound_yard}shape barn\n  ring 0 0, 9 0, 4 0, 0 4, 0 0\n"

// A star with a spike and five crossings, and then a sound shape.
pub const star = """
  shape star
  ring 0 6, 10 6, 14 6, 10 6, 2 0, 5 10, 8 0, 0 6
  shape yard
  ring 0 0, 4 0, 0 3, 0 0
  """

pub const more_tangles = "  more tangles not listed (see --max-tangles)\n"
pub const other_faults = "  other faults may show once these are mended\n"
pub const fault_heading = "shape,line,severity,fault,x,y,spot\n"

// Splits a report into entries, and each of those into its heading, its rings and its faults.
pub fn entries(report: Str) -> List<List<Text>> {
  one_per_line = report.replace("\n    ", "; ").replace("\n  ", "|")
  one_per_line.lines().map(line => line.split('|').map(item => Text(item)))
}
