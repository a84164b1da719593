// legs [FILE] [--only WHICH | --callbacks] [--misdial N] [--format FORMAT]
//
// Reads a phone system's log of legs, and prints what each caller experienced.
import cli
import io
import system
import ./callbacks
import ./calls { Call, MisdialLimit }
import ./legs
import ./log { BadRow }
import ./report
import ./ring_list
import ./sheet
import ./switchboard { Switchboard }

type Only = missed | voicemail | misdial | stranded
type Format = full | summary | csv

// Joins a phone system's legs into whole calls, and tells what each caller experienced.
data Options {
  file: cli.FileOrDash?,   // the log, as CSV (standard input if there's none)
  only: Only?,             // list just these calls
  callbacks: Bool,         // list the callers who are still owed a call
  misdial: MisdialLimit?,  // count a call with no talk that's under N seconds as a misdial
  format: Format = :full,  // what to print
}
  // Only the first rule that's broken is reported. `--only misdial --callbacks` breaks both, so the
  // first message names both, and nobody adds --misdial only to be refused again.
  where only != :misdial or misdial is not none,
    "--only misdial needs --misdial, and can't be used with --callbacks",
    only is none or not callbacks, "--only can't be used with --callbacks"

Options is cli.Cli { file as "FILE", only as "--only", format as "--format" }

fn read_input(file: cli.FileOrDash?) -> List<u8> {
  path = if file is some(named) { named.path() } else { none }
  io.reader_or_stdin(path).read_all()
}

fn is_shown(call: Call, only: Only?) -> Bool {
  match only {
    none => true
    some(:missed) => call.outcome() == :missed
    some(:voicemail) => call.outcome() == :voicemail
    some(:misdial) => call.outcome() == :misdial
    some(:stranded) => call.stranding() is not none
  }
}

fn print_report(board: Switchboard, take all: List<Call>, options: Options) {
  io.with_stdout(add => {
    // The summary is of the whole log, whichever calls are listed.
    if options.format != :csv {
      add(report.summary(board.records, all))
      add(report.strandings(board.records, all))
    }

    all.retain(call => is_shown(call, options.only))
    match options.format {
      :summary => {}
      :full => for call in all { add("\n{report.story(board.records, call)}") }
      :csv => add(sheet.write(board.records, all))
    }
  })
}

fn print_callbacks(board: Switchboard, all: [Call], options: Options) {
  proved require every call in all { calls.is_answer_right(board.records, call) }

  letdowns = callbacks.find(board, all)
  io.with_stdout(add => {
    if options.format != :csv { add(ring_list.summary(board.records, all, letdowns)) }
    match options.format {
      :summary => {}
      :full => add(ring_list.uncleared(board.records, letdowns))
      :csv => add(sheet.write_letdowns(board.records, letdowns))
    }
  })
}

fn report_error(exit_code: u8, message: Str) -> u8 {
  io.report(exit_code, "legs: {system.unquoted_line(message)}")
}

fn main() -> u8 {
  options = cli.read<Options>("legs") catch e { return cli.report(e) }
  input = read_input(options.file) catch e { return report_error(2, "{e}") }
  records = legs.read(input) catch BadRow { line, message } {
    return report_error(1, "line {line}: {message}")
  }

  board = Switchboard(records)
  all = calls.follow(board, options.misdial)
  {
    if options.callbacks {
      print_callbacks(board, all, options)
    } else {
      print_report(board, all, options)
    }
  } catch e {
    return report_error(3, "the output is incomplete: {e}")
  }

  0
}
