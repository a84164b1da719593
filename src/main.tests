// These tests run the real main on a simulated machine.
import server/scenarios { CommandResult, run_command, start_command, write_file }

const one_call = """
  time,leg,event,name,other_leg
  2027-01-05T09:00:00+01:00,a,incoming,555-0100,
  2027-01-05T09:00:20+01:00,a,hangup,,
  """

const one_report = """
  1 call in 1 leg: 0 answered, 0 voicemail, 1 missed
  Legs that rang unanswered: 0, of which 0 in answered calls
  Callers' time: 20s = ringing 20s + menu 0s + hold 0s + talk 0s
  Transfers: 0, of which 0 stranded the caller

  Call a from 555-0100 at 2027-01-05T09:00:00+01:00: missed
    0:00  ringing  20s
    Time: 20s = ringing 20s + menu 0s + hold 0s + talk 0s
    Legs: a
  """

fn with_tool(scene: fn()) {
  scenarios.run(main, autostart: false, files: [("one.csv", one_call)], scene)
}

test "the log comes from a file or from standard input" with scenarios {
  with_tool(() => {
    from_file = run_command("one.csv")
    expect from_file == CommandResult { stdout: one_report + "\n" }
    expect run_command("", input: one_call) == from_file
    expect run_command("-", input: one_call) == from_file
  })
}

test "a bad log exits with 1, and a missing one with 2" with scenarios {
  with_tool(() => {
    expect run_command("", input: one_call.replace("a,hangup", ",hangup"))
      == CommandResult { exit_code: 1, stderr: "legs: line 3: the leg is empty\n" }

    write_file("latin.csv", [u8(0xe9)])
    expect run_command("latin.csv")
      == CommandResult { exit_code: 1, stderr: "legs: the log isn't UTF-8 text\n" }
    expect run_command("x")
      == CommandResult { exit_code: 2, stderr: "legs: \"x\": no such file or folder\n" }
  })
}

test "a reader that goes away ends the tool with 141" with scenarios {
  with_tool(() => {
    process = start_command("one.csv")
    process.close_output()
    expect process.wait_for_exit(1m) == 141
  })
}
