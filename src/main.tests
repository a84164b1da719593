// These tests run the real main on a simulated machine.
import server/scenarios { CommandResult, run_command, start_command, write_file }
import ./scripts { log_of }

const one_call = """
  time,leg,event,name,other_leg
  2027-01-05T09:00:00+01:00,a,incoming,555-0100,
  2027-01-05T09:00:20+01:00,a,hangup,,
  """

const one_report = """
  1 call in 1 leg: 0 answered, 0 voicemail, 1 missed
  Legs that rang unanswered: 0, of which 0 in answered calls
  Callers' time: 20s = ringing 20s + menu 0s + hold 0s + talk 0s
  Transfers: 0, of which 0 stranded the caller

  Call a from 555-0100 at 2027-01-05T09:00:00+01:00: missed
    0:00  ringing  20s
    Time: 20s = ringing 20s + menu 0s + hold 0s + talk 0s
    Legs: a
  """

const morning: [u8] = embed "../examples/morning.csv"

fn with_tool(scene: fn()) {
  scenarios.run(main, autostart: false, files: [("one.csv", one_call)], scene)
}

test "the log comes from a file or from standard input" with scenarios {
  with_tool(() => {
    from_file = run_command("one.csv")
    expect from_file == CommandResult { stdout: one_report + "\n" }
    expect run_command("", input: one_call) == from_file
    expect run_command("-", input: one_call) == from_file
  })
}

test "--only picks the calls to list, and leaves the summary whole" with scenarios {
  with_tool(() => {
    write_file("morning.csv", morning)
    summary = run_command("morning.csv --format summary").stdout
    expect summary.starts_with("6 calls in 41 legs: 5 answered, 0 voicemail, 1 missed\n")
    expect run_command("morning.csv --only voicemail").stdout == summary

    for (only, expected) in [("missed", "L22"), ("stranded", "L15 L35")] {
      printed = run_command("morning.csv --only {only}").stdout
      listed = printed.lines().filter_map(line => (try line.strip_prefix("Call ")).cut(' ').0)
      expect printed.starts_with(summary) and listed.join(" ") == expected
    }

    expect run_command("morning.csv --only lost").exit_code == 2
  })
}

test "--format csv gives a row for each call" with scenarios {
  with_tool(() => {
    write_file("morning.csv", morning)
    expect run_command("morning.csv --format csv --only stranded").stdout.lines() == [
      "call,from,start,outcome,is_over,seconds,ringing,menu,hold,talk,legs,transfers,stranded_by,in_doubt",
      "L15,555-0103,2027-01-05T09:12:00+01:00,answered,true,67,37,6,0,24,7,1,202,false",
      "L35,555-0106,2027-01-05T09:44:00+01:00,answered,true,290,5,0,270,15,7,1,201,false",
    ]
    expect run_command("--format csv", input: one_call.replace("555-0100", "=A1")).stdout
      .contains("'=A1")
  })
}

test "a bad log exits with 1, and a missing one with 2" with scenarios {
  with_tool(() => {
    expect run_command("", input: one_call.replace("a,hangup", ",hangup"))
      == CommandResult { exit_code: 1, stderr: "legs: line 3: the leg is empty\n" }

    write_file("latin.csv", concat([one_call, [u8(0xe9)]]))
    expect run_command("latin.csv")
      == CommandResult { exit_code: 1, stderr: "legs: line 3: the text isn't UTF-8\n" }
    expect run_command("x")
      == CommandResult { exit_code: 2, stderr: "legs: \"x\": no such file or folder\n" }
  })
}

test "a damaged log is refused with a line, or reported in full" (position: u16, new_byte: u8?)
    with scenarios {
  var input = copy morning
  at = Int(position) % input.size
  if new_byte is some(byte) { input[at] = byte } else { input.truncate(at) }

  with_tool(() => {
    write_file("damaged.csv", input)
    run = run_command("damaged.csv")
    if run.exit_code == 0 {
      expect run.stderr == "" and run.stdout.contains("Callers' time")
    } else {
      expect run.exit_code == 1 and run.stdout == "" and run.stderr.starts_with("legs: line ")
    }
  })
}

test "a reader that goes away ends the tool with 141" with scenarios {
  with_tool(() => {
    process = start_command("one.csv")
    process.close_output()
    expect process.wait_for_exit(1m) == 141
  })
}

test "--only with --callbacks is refused, naming both" with scenarios {
  with_tool(() => {
    run = run_command(
      each("--callbacks --only missed", "x --only stranded --callbacks"),
      input: one_call,
    )
    expect run.exit_code == 2 and run.stdout == ""
    expect run.stderr.contains("--only can't be used with --callbacks")
  })
}

test "--callbacks refuses a bad log as the report does" with scenarios {
  with_tool(() => {
    bad = one_call.replace("a,hangup", ",hangup")
    expect run_command("--callbacks", input: bad) == run_command("", input: bad)
  })
}

test "--callbacks prints its counts or its header for a log with no calls" with scenarios {
  with_tool(() => {
    empty = "time,leg,event,name,other_leg\n"
    expect run_command("--callbacks", input: empty).stdout
      == "0 calls let down: 0 owed, 0 got through, 0 rung back, 0 with no number\n"
    expect run_command("--callbacks --format csv", input: empty).stdout
      == "call,from,start,reason,status,cleared_by,waited,tries\n"
  })
}

test "--callbacks makes names safe for terminals and spreadsheets" with scenarios {
  with_tool(() => {
    name = each("=A1", "+1 555", "\u{1b}[2J")
    log = one_call.replace("555-0100", name)
    today = run_command("--format csv", input: log).stdout
    sheet = run_command("--callbacks --format csv", input: log).stdout
    expect sheet.lines()[1].split(',').list()[..4] == today.lines()[1].split(',').list()[..4]

    tried = log + "\n2027-01-05T09:01:00Z,b,dial,\u{1b}[2J,\n2027-01-05T09:01:00Z,c,ring,1555,b"
    expect not run_command("--callbacks", input: tried).stdout.contains("\u{1b}")
  })
}

test "--misdial takes a whole number from 1 to 60" with scenarios {
  with_tool(() => {
    expect run_command("one.csv --misdial 1") == run_command("one.csv")
    expect run_command("one.csv --misdial 60").stdout
      .starts_with("1 call in 1 leg: 0 answered, 0 voicemail, 0 missed, 1 misdial\n")

    run = run_command("one.csv --misdial {each("0", "61", "-1", "2.5", "5s", "")}")
    expect run.exit_code == 2 and run.stdout == "" and run.stderr.contains("--misdial")
  })
}

test "--only misdial needs --misdial" with scenarios {
  with_tool(() => {
    run = run_command("one.csv --only misdial {each("", "--callbacks")}")
    expect run.exit_code == 2 and run.stdout == ""
    expect run.stderr.contains("--only misdial needs --misdial, and can't be used with --callbacks")
  })
}

test "a short call with talk stays answered, and may clear a call or be let down" with scenarios {
  log = log_of("""
    0 a incoming 555; 20 a hangup
    30 b incoming 555; 30 c ring 201 b; 31 b join x; 31 c join x; 33 b hangup; 33 c hangup
    40 d incoming 556; 40 e ring 201 d; 41 d join x; 41 e join x; 42 d hold; 43 d hangup; 43 e hangup
    """)
  with_tool(() => {
    expect run_command("--misdial 5", input: log) == run_command("", input: log)
    expect run_command("--misdial 5 --callbacks --format csv", input: log).stdout.lines()[1..] == [
      "a,555,1970-01-01T00:00:00.000Z,missed,got_through,b,10,0",
      "d,556,1970-01-01T00:00:40.000Z,on_hold,owed,,,0",
    ]
  })
}

test "a short call that was stranded is no misdial, and is reported and let down" with scenarios {
  log = log_of("0 a incoming 555; 0 b ring 201 a; 1 b transfer 9 a; 1 b hangup; 3 a hangup")
  with_tool(() => {
    listed = run_command("--misdial 5 --only {each("missed", "stranded")}", input: log).stdout
    expect listed.contains("Stranded callers") and listed.contains(": missed, then stranded\n")
    expect not run_command("--misdial 5 --only misdial", input: log).stdout.contains("misdial")
    expect run_command("--misdial 5 --callbacks", input: log).stdout
      .ends_with("Ring 555\n  Call a from 555 at 1970-01-01T00:00:00.000Z: stranded by 201\n")
  })
}

test "a misdial that ended on hold or in a queue isn't let down" with scenarios {
  log = log_of("0 a incoming 555; 1 a {each("hold", "queue")}; 3 a hangup")
  with_tool(() => {
    expect run_command("--misdial 5 --callbacks", input: log).stdout
      == "0 calls let down: 0 owed, 0 got through, 0 rung back, 0 with no number\n"
  })
}
