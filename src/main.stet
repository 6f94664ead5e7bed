// tiers [FILE] [-o SVG] [--columns N] [--text]
import cli
import io
import system
import ./analysis { BadLine }
import ./output { Format }
import ./overwrite { Refusal, begins_like_analysis }
import ./sheet { Columns }

// Draws each step of a tone analysis as an SVG sheet. Reads standard input if there's no FILE.
data Options {
  file: cli.FileOrDash?,
  out: cli.File?,     // save the sheet here, and don't print it
  columns: Columns?,  // put N panels in a row
  text: Bool,         // give each word's surface tones as text, in place of the SVG
}

Options is cli.Cli {
  file as "FILE", out as "-o --out SVG", columns as "--columns N"
}

type Failure =
  | bad_analysis(BadLine)
  | read_failed(Text)
  | write_failed(Text)
  | would_overwrite(Refusal)

// Nothing is saved to a file until it's been found not to begin like an analysis.
claim before io.save_or_print(output, _) {
  if output is some(file) { last begins_like_analysis(file) returned false }
}

claim never uses files except [files.read, io.save_or_print]

fn read_source(input: Path?) -> Text {
  bytes = io.reader_or_stdin(input).read_all()
  analysis.decode(bytes) catch line { fail Failure.bad_analysis(line) }
}

fn write_output(contents: Str, out: Path?, input: Path?, source: Str) {
  if out is some(file) and overwrite.refusal(file, input, source) is some(refusal) {
    fail Failure.would_overwrite(refusal)
  }

  io.save_or_print(out, add => add(contents))
}

fn warn(message: Str) { io.print_error("tiers: warning: {message}") }

fn run(options: Options) {
  input = options.file?.path()
  source = read_source(input) catch io.Error(e) { fail Failure.read_failed("{e}") }

  parsed = analysis.parse(source) catch line { fail Failure.bad_analysis(line) }
  format: Format = if options.text { :listing } else { :sheet(options.columns) }
  contents = output.render(parsed, format, warn)
  write_output(contents, options.out?.path(), input, source) catch io.Error(e) {
    fail Failure.write_failed("{e}")
  }
}

fn report(exit_code: u8, message: Str) -> u8 {
  io.report(exit_code, "tiers: {system.unquoted_line(message)}")
}

fn main() -> u8 {
  options = cli.read<Options>("tiers") catch e { return cli.report(e) }
  run(options) catch failure {
    return match failure {
      :bad_analysis(line) => report(1, "line {line.number}: {line.message}")
      :read_failed(message) => report(2, message)
      :would_overwrite(refusal) => report(2, refusal.message)
      :write_failed(message) => report(3, message)
    }
  }

  0
}
