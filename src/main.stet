// The command line and the files. No other module touches either.
import cli
import io
import system
import ./geojson { Collection }
import ./geojson_copy
import ./grid { Decimals, Grid }
import ./inspect { Inspection, inspect }
import ./line_format
import ./line_format_copy
import ./report
import ./shapes { Shape, Unit }
import ./survey { TangleLimit }

claim never uses files except [io.read, io.read_text, io.is_same_file, io.save_or_print]
claim never uses io.save_or_print except [run]

// Checks the shapes in FILE, and prints their faults and areas.
data Options {
  file: cli.File,
  repaired: cli.File?,             // write a copy with the harmless faults repaired
  areas: cli.File?,                // write the areas as a table
  faults: cli.File?,               // write the faults as a table that a map can plot
  max_tangles: TangleLimit = 100,  // list at most N crossings, self-touches and overlaps in a shape
  geojson: Bool,                   // read and write a GeoJSON FeatureCollection
  decimals: Decimals = 0,          // put GeoJSON's corners on a grid of N decimal places
} where geojson or decimals == 0, "--decimals needs --geojson"

Options is cli.Cli {
  file as "FILE",
  repaired as "--repaired COPY",
  areas as "--areas CSV",
  faults as "--faults CSV",
  max_tangles as "--max-tangles N",
  decimals as "--decimals N"
}

// The files that a run can save, in the order that it saves them. Each is named as its option is.
type Output = repaired | areas | faults

fn Options.file_for(self, output: Output) -> cli.File? {
  match output {
    :repaired => @repaired
    :areas => @areas
    :faults => @faults
  }
}

// The ways that a run can fail. Each one holds the message for the user.
type Failure = bad_input(Text) | write_failed(Text)

// A file's text, and what was read from it.
type Input = lines(Text, List<Shape>) | geojson(List<u8>, Collection)

fn read_input(options: Options, grid: Grid) -> Input {
  if options.geojson {
    // It's read as bytes, so that an error in its UTF-8 can name the feature.
    text = io.read(options.file.path())
    collection = geojson.parse(text, grid)
    return :geojson(text, collection)
  }

  text = io.read_text(options.file.path())
  parsed = line_format.parse(text)
  :lines(text, parsed)
}

fn Input.shapes(self) -> [Shape] {
  match self {
    :lines(_, parsed) => parsed
    :geojson(_, collection) => collection.shapes
  }
}

// What the shapes' origins count.
fn Input.unit(self) -> Unit {
  if self is :lines(_, _) { :line } else { :feature }
}

fn Input.skipped_count(self) -> Size {
  if self is :geojson(_, collection) { collection.skipped_count } else { 0 }
}

fn Input.repaired_copy(self, inspections: [Inspection]) -> List<u8> {
  match self {
    :lines(text, parsed) => line_format_copy.repaired_copy(text, parsed, inspections).into_bytes()
    :geojson(text, collection) => geojson_copy.repaired_copy(text, collection, inspections)
  }
}

fn Output.contents(self, input: Input, inspections: [Inspection], grid: Grid) -> List<u8> {
  match self {
    :repaired => input.repaired_copy(inspections)
    :areas => report.area_table(input.shapes(), inspections, input.unit()).into_bytes()
    :faults => report.fault_table(input.shapes(), inspections, input.unit(), grid).into_bytes()
  }
}

// Returns whether the shapes are fit to use: all are sound, or will be in the repaired copy.
fn run(options: Options) -> Bool {
  // Nothing is saved until it has been found not to be the input.
  claim before io.save_or_print(out, _) {
    out is some(path) and io.is_same_file(path, options.file.path()) returned false
  }

  grid = Grid { decimals: options.decimals }
  input = read_input(options, grid) catch e { fail Failure.bad_input("{e}") }
  parsed = input.shapes()
  inspections = parsed.map(shape => inspect(shape, options.max_tangles))

  // Files come first, so that they're written even if the report's reader goes away.
  for output in Output.all {
    out = options.file_for(output) else continue
    save(options, out, output.contents(input, inspections, grid))
  }

  io.with_stdout(add => {
    for index, shape in parsed { add(report.shape_report(shape, inspections[index], grid)) }
    add(report.summary(inspections, input.skipped_count()))
  }) catch e {
    fail Failure.write_failed("the report is incomplete: {e}")
  }

  inspections.all(each => match each.verdict() {
    :sound => true
    :repairable => options.repaired is not none
    :rejected => false
  })
}

// The names are compared before each save, since two names for a new file only show as the same
// once it exists.
fn save(options: Options, out: cli.File, text: [u8]) {
  for output in Output.all {
    refuse_same_file(options.file_for(output), options.file, "--{output.name} names the input file")
  }

  for at, output in Output.all {
    for earlier in Output.all[..at] {
      message = "--{output.name} and --{earlier.name} name the same file"
      refuse_same_file(options.file_for(output), options.file_for(earlier), message)
    }
  }

  io.save_or_print(out.path(), add => add(text)) catch e { fail Failure.write_failed("{e}") }
}

fn refuse_same_file(first: cli.File?, second: cli.File?, message: Str) {
  (some(a), some(b)) = (first, second) else return
  is_same = io.is_same_file(a.path(), b.path()) catch e { fail Failure.write_failed("{e}") }
  if is_same { fail Failure.bad_input(message) }
}

// Prints the message on standard error, with any control characters escaped, and returns the code.
fn report_error(exit_code: u8, message: Str) -> u8 {
  io.report(exit_code, "polycheck: {system.unquoted_line(message)}")
}

fn main() -> u8 {
  options = cli.read<Options>("polycheck") catch e { return cli.report(e) }
  is_fit = run(options) catch failure {
    return match failure {
      :bad_input(message) => report_error(2, message)
      :write_failed(message) => report_error(3, message)
    }
  }

  if is_fit { 0 } else { 1 }
}
