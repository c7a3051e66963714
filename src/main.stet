// The command: reads a page from a file or standard input, and prints its reading order.
import cli
import io
import system
import ./input
import ./report { Report }
import ./skew

// Puts the blocks of a scanned newspaper page in reading order, article by article.
data Options {
  file: cli.FileOrDash?,  // the page, as JSON (default: standard input)
  json: Bool,             // print JSON instead of text
}

Options is cli.Cli { file as "FILE" }

fn report_error(exit_code: u8, message: Str) -> u8 {
  io.report(exit_code, "reading-order: {system.unquoted_line(message)}")
}

fn main() -> u8 {
  options = cli.read<Options>("reading-order") catch e { return cli.report(e) }
  source = io.reader_or_stdin(options.file?.path()).read_all() catch e {
    return report_error(2, "{e}")
  }

  scan = input.parse(source) catch e { return report_error(1, e.message) }

  page = skew.straightened(scan)
  report = Report.on(page)
  output = if options.json { report.as_json() } else { report.as_text() }
  io.with_stdout(add => add(output)) catch e {
    return report_error(3, "the output is incomplete: {e}")
  }

  0
}
