// The command line and the files. No other module touches either.
import cli
import io
import system
import ./inspect { inspect }
import ./report
import ./shapes

// Checks the shapes in FILE.
data Options { file: cli.File }

Options is cli.Cli { file as "FILE" }

const exit_faults: u8 = 1
const exit_bad_input: u8 = 2
const exit_output_lost: u8 = 3

// Prints the message on standard error, with any control characters escaped, and returns the code.
fn report_error(exit_code: u8, message: Str) -> u8 {
  io.report(exit_code, "polycheck: {system.unquoted_line(message)}")
}

fn main() -> u8 {
  options = cli.read<Options>("polycheck") catch e { return cli.report(e) }
  text = io.read_text(options.file.path()) catch e { return report_error(exit_bad_input, "{e}") }
  parsed = shapes.parse(text) catch e { return report_error(exit_bad_input, "{e}") }
  inspections = parsed.map(shape => inspect(shape))
  io.with_stdout(add => {
    for index, shape in parsed { add(report.shape_report(shape, inspections[index])) }
    add(report.summary(inspections))
  }) catch e {
    return report_error(exit_output_lost, "{e}")
  }

  if inspections.all(each => each.verdict() is :sound) { 0 } else { exit_faults }
}
