// Reads the command line and the listing, and prints the report. No other module uses a port.
import cli
import io
import system
import ./listing
import ./report
import ./series

// Finds the lost issues, missing pages and doubtful dates in a scanned newspaper.
data Options {
  file: cli.FileOrDash?,  // a CSV listing with the columns date, volume, issue and page
  all: Bool,              // also list what needs no action, such as skipped dates
  csv: Bool,              // print only the findings, as CSV
  sunday: Bool,           // put a Sunday's rows that name no edition in the edition sunday
}

Options is cli.Cli { file as "FILE" }

fn report_error(exit_code: u8, message: Str) -> u8 {
  io.report(exit_code, "missing-issues: {system.unquoted_line(message)}")
}

fn main() -> u8 {
  options = cli.read<Options>("missing-issues") catch e { return cli.report(e) }
  input = io.reader_or_stdin(options.file?.path()).read_all() catch e {
    return report_error(2, "{e}")
  }

  text = input.utf8() else return report_error(2, "the listing isn't UTF-8 text")
  scanned = listing.read(text, options.sunday) catch e {
    return report_error(2, "line {e.line}: {e.reason}")
  }

  found = series.check(scanned)
  output = if options.csv {
    report.as_csv(found, options.all, scanned.has_editions)
  } else {
    report.as_text(found, options.all)
  }

  io.with_stdout(add => add(output)) catch e {
    return report_error(3, "the report is incomplete: {e}")
  }

  0
}
