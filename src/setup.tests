// Runs the program for tests: as far as its calls, or as the whole command on a simulated machine.
import server/scenarios { run_command }
import ./calls { Call }
import ./legs
import ./main
import ./scripts { log_of }
import ./switchboard { Switchboard }

pub fn board_of(script: Str) -> Switchboard { Switchboard(legs.read(log_of(script))) }

pub fn calls_in(script: Str) -> (Switchboard, List<Call>) {
  board = board_of(script)
  all = calls.follow(board, none)
  (board, all)
}

// Starts a machine, on which `scene` can run the command any number of times.
pub fn with_command(scene: fn()) { scenarios.run(main.main, autostart: false, scene) }

// Runs the command on such a machine, and expects it to succeed.
pub fn printed(log: Str, options: Str, misdial: Int? = none) -> Text {
  arguments = if misdial is some(limit) { "{options} --misdial {limit}" } else { options }
  run = run_command(arguments, input: log)
  expect run.exit_code == 0 and run.stderr == ""
  run.stdout
}

// Runs it once on a machine of its own. The last line break is left out, as a `"""` string does.
pub fn output_of_log(log: Str, options: Str) -> Text {
  var output = ""
  with_command(() => { output = printed(log, options).trim_suffix("\n") })
  output
}

pub fn output_of(script: Str, options: Str) -> Text { output_of_log(log_of(script), options) }
