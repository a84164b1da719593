// legs [FILE]
//
// Reads a phone system's log of legs, and prints what each caller experienced.
import cli
import io
import system
import ./calls
import ./legs
import ./log { BadRow }
import ./report
import ./switchboard { Switchboard }

// Joins a phone system's legs into whole calls, and tells what each caller experienced.
data Options {
  file: cli.FileOrDash?,  // the log, as CSV (standard input if there's none)
}

Options is cli.Cli { file as "FILE" }

fn read_input(file: cli.FileOrDash?) -> List<u8> {
  path = if file is some(named) { named.path() } else { none }
  io.reader_or_stdin(path).read_all()
}

fn print_report(board: Switchboard) {
  all = calls.follow(board)
  io.with_stdout(add => {
    add(report.summary(board.records, all))
    add(report.strandings(board.records, all))
    for call in all { add("\n{report.story(board.records, call)}") }
  })
}

fn report_error(exit_code: u8, message: Str) -> u8 {
  io.report(exit_code, "legs: {system.unquoted_line(message)}")
}

fn main() -> u8 {
  options = cli.read<Options>("legs") catch e { return cli.report(e) }
  input = read_input(options.file) catch e { return report_error(2, "{e}") }
  text = input.utf8() else return report_error(1, "the log isn't UTF-8 text")
  records = legs.read(text) catch BadRow { line, message } {
    return report_error(1, "line {line}: {message}")
  }

  print_report(Switchboard(records)) catch e {
    return report_error(3, "the output is incomplete: {e}")
  }

  0
}
