// The command line and the files. No other module touches either.
import cli
import io
import system
import ./inspect { inspect }
import ./report
import ./rewrite { repaired_copy }
import ./shapes

// Checks the shapes in FILE, and prints their faults and areas.
data Options {
  file: cli.File,
  repaired: cli.File?,  // write a copy with the harmless faults repaired
}

Options is cli.Cli { file as "FILE", repaired as "--repaired COPY" }

// The ways that a run can fail. Each one holds the message for the user.
type Failure = bad_input(Text) | write_failed(Text)

// Returns whether the shapes are fit to use: all are sound, or will be in the repaired copy.
fn run(options: Options) -> Bool {
  text = io.read_text(options.file.path()) catch e { fail Failure.bad_input("{e}") }
  parsed = shapes.parse(text) catch e { fail Failure.bad_input("{e}") }
  inspections = parsed.map(shape => inspect(shape))

  // Files come first, so that they're written even if the report's reader goes away.
  if options.repaired is some(out) {
    refuse_same_file(out, options.file, "--repaired names the input file")
    save(out, repaired_copy(text, parsed, inspections))
  }

  io.with_stdout(add => {
    for index, shape in parsed { add(report.shape_report(shape, inspections[index])) }
    add(report.summary(inspections))
  }) catch e {
    fail Failure.write_failed("the report is incomplete: {e}")
  }

  inspections.all(each => match each.verdict() {
    :sound => true
    :repairable => options.repaired is not none
    :rejected => false
  })
}

fn refuse_same_file(out: cli.File, other: cli.File, message: Str) {
  is_same = io.is_same_file(out.path(), other.path()) catch e { fail Failure.write_failed("{e}") }
  if is_same { fail Failure.bad_input(message) }
}

fn save(out: cli.File, text: Str) {
  io.save_or_print(out.path(), add => add(text)) catch e { fail Failure.write_failed("{e}") }
}

// Prints the message on standard error, with any control characters escaped, and returns the code.
fn report_error(exit_code: u8, message: Str) -> u8 {
  io.report(exit_code, "polycheck: {system.unquoted_line(message)}")
}

fn main() -> u8 {
  options = cli.read<Options>("polycheck") catch e { return cli.report(e) }
  is_fit = run(options) catch failure {
    return match failure {
      :bad_input(message) => report_error(2, message)
      :write_failed(message) => report_error(3, message)
    }
  }

  if is_fit { 0 } else { 1 }
}
