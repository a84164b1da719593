// Puts one senseless row anywhere in a generated log, and runs the real main on it.
import server/scenarios { run_command }
import ./scripts { log_of }
import ./setup { with_command }
import ./models/worlds { Plan, World, played }

type Fault =
  | second_start
  | before_start
  | after_hangup
  | rings_for_nobody
  | transfers_nobody
  | rings_for_itself
  | joins_nothing

// Returns the row, and how the message that it earns on `line` begins. `line_of` finds the line of
// the first row that starts with some text.
fn senseless(
  world: World,
  fault: Fault,
  leg: Int,
  line: Int,
  line_of: fn(Str) -> Int,
) -> (Text, Text) {
  began = world.lines[leg].began
  after_all = world.past.size + 1
  start = line_of("{began} {leg} ")
  match fault {
    :second_start => ("{began + 1} {leg} incoming", "line {line}: leg {leg} already ")
    :before_start => (
      "{began - 1} {leg} hold",
      "line {line}: leg {leg} has a row before it begins on line {start}\n",
    )
    :after_hangup => ("{after_all} 0 answer", "line {line}: leg 0 already hung up on line ")
    :rings_for_nobody => ("{began} new ring 9 lost", "line {line}: the log has no leg lost\n")
    :transfers_nobody => ("{began} {leg} transfer 9 lost", "line {line}: the log has no leg lost\n")
    :rings_for_itself => ("{began} new ring 9 new", "line {line}: a ring row needs another leg")
    :joins_nothing => ("{began} {leg} join", "line {line}: a join row needs a name\n")
  }
}

test "one senseless row is refused with its line, and nothing is printed" (
  plan: Plan,
  fault: Fault,
  which_leg: u8,
  position: u8,
  as_csv: Bool,
) with scenarios {
  // The first caller hangs up, so that there's a hangup to come after.
  world = played(Plan { ..plan, stays_on: [false, plan.stays_on[1]] })
  var rows = world.script.lines().map(row => "{row}")
  at = Int(position) % (rows.size + 1)
  rows.insert(at, "")

  // The header is line 1.
  (row, message) = senseless(
    world,
    fault,
    Int(which_leg) % world.lines.size,
    at + 2,
    start => 2 + (rows.find_where(other => other.starts_with(start)) else panic("the leg began")),
  )
  rows[at] = row

  with_command(() => {
    run = run_command(if as_csv { "--format csv" } else { "" }, input: log_of(rows.join("\n")))
    expect run.exit_code == 1 and run.stdout == ""
    expect run.stderr.starts_with("legs: {message}")
  })
}
