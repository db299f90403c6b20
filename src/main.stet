// strands [FILE] [-o OUT] [--check] [--only NETWORKS]... [--trim]
import cli
import io
import system
import ./only { asks_for }
import ./page
import ./parse { parse }
import ./report { Report, is_met }

// Draws each virtual network in a lab as a colored strand along the cables, as SVG.
data Options {
  file: cli.FileOrDash?,  // the lab's description (default: standard input)
  out: cli.FileOrDash?,  // where to save the SVG or the report (default: standard output)
  check: Bool,  // report the needs that fail in place of drawing, and exit with 4 if any do
  only: List<Text>,  // show just these: all, failing, or IDs and ranges such as 10,20-29
  trim: Bool,  // leave out of the picture any device with no shown strand or failing need
}

Options is cli.Cli {
  file as "FILE", out as "-o --out OUT", only as "--only NETWORKS"
}

// Each case holds the message for the user.
type Failure = bad_lab(Text) | bad_input(Text) | write_failed(Text)

// Only a regular file can be lost. A terminal may well be both the input and the output.
fn would_overwrite(input: Path, output: Path) -> Bool {
  target = io.stat(output) catch e { fail Failure.write_failed("{e}") }
  target?.kind == :file and io.is_same_file(input, output)
}

fn read_input(file: Path?, out: Path?) -> List<u8> {
  if out is some(output) and would_overwrite(file else "/dev/stdin", output) {
    fail Failure.bad_input("--out would overwrite the lab's description")
  }

  io.reader_or_stdin(file).read_all()
}

// Returns the exit code.
fn run(options: Options) -> u8 {
  // A check never passes with nothing to check, or while a need that was asked for fails.
  claim if succeeds and options.check and result == 0 {
    last parse(_) returned described
      and not described.needs.is_empty()
      and every need in described.needs {
        if options.only.is_empty() or asks_for(described.lab, options.only, need) {
          is_met(described.lab, need)
        }
      }
  }

  out = options.out?.path()
  source = read_input(options.file?.path(), out) catch io.Error(e) { fail Failure.bad_input("{e}") }
  description = parse(source) catch mistake {
    fail Failure.bad_lab("line {mistake.line_number}: {mistake.message}")
  }

  if options.check and description.needs.is_empty() { fail Failure.bad_input("no needs to check") }

  view = only.view_for(description, options.only) catch bad {
    fail Failure.bad_input("--only: {bad.message}")
  }

  report = Report(view)
  output = if options.check {
    report.text(description.lab)
  } else {
    page.svg(view, report, options.trim)
  }

  io.save_or_print(out, add => add(output)) catch e { fail Failure.write_failed("{e}") }

  if options.check and not report.is_all_met() { 4 } else { 0 }
}

// Prints the message on standard error, with any control characters escaped, and returns the code.
fn report_error(exit_code: u8, message: Str) -> u8 {
  io.report(exit_code, "strands: {system.unquoted_line(message)}")
}

fn main() -> u8 {
  options = cli.read<Options>("strands") catch e { return cli.report(e) }
  run(options) catch failure {
    match failure {
      :bad_lab(message) => report_error(1, message)
      :bad_input(message) => report_error(2, message)
      :write_failed(message) => report_error(3, message)
    }
  }
}
