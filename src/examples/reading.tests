// The owner's examples of reading a log, with all that the command prints.
import server/scenarios { run_command, write_file }
import ../scripts { log_of }
import ../setup { output_of, printed, with_command }

test "a queue's late leave doesn't end a mailbox or a talk of the same name" with scenarios {
  script = """
    0 L1 incoming 555-0101; 0 L1 queue sales; 60 L1 voicemail sales; 60 L1 leave sales
    90 L1 hangup
    100 L2 incoming 555-0102; 100 L2 queue sales; 115 L3 ring 201 L2
    120 L2 join sales; 120 L3 join sales; 122 L2 leave sales; 200 L2 hangup; 200 L3 hangup
    300 L4 incoming 555-0103; 300 L4 queue sales; 360 L4 voicemail sales; 363 L4 leave sales
    390 L4 hangup
    400 L5 incoming 555-0104; 400 L5 queue sales; 460 L5 voicemail sales; 460 L5 leave sales
    462 L5 leave sales; 490 L5 hangup
    """
  expect output_of(script, "--format csv") == """
    call,from,start,outcome,is_over,seconds,ringing,menu,hold,talk,legs,transfers,stranded_by,in_doubt
    L1,555-0101,1970-01-01T00:00:00.000Z,voicemail,true,90,0,30,60,0,1,0,,false
    L2,555-0102,1970-01-01T00:01:40.000Z,answered,true,100,0,0,20,80,2,0,,false
    L4,555-0103,1970-01-01T00:05:00.000Z,voicemail,true,90,0,3,87,0,1,0,,false
    L5,555-0104,1970-01-01T00:06:40.000Z,voicemail,true,90,0,2,88,0,1,0,,false
    """
}

test "a row that's dated before its leg's start is the one that's refused" with scenarios {
  with_command(() => {
    run = run_command("", input: log_of("0 L1 hold; 5 L1 incoming 555-0101; 9 L1 hangup"))
    expect run.exit_code == 1 and run.stdout == ""
    expect run.stderr == "legs: line 2: leg L1 has a row before it begins on line 3\n"
  })
}

test "a leg that begins twice is refused" with scenarios {
  with_command(() => {
    log = log_of("0 L1 incoming 555-0101; 5 L1 incoming 555-0101; 9 L1 hangup")
    run = run_command("", input: log)
    expect run.exit_code == 1 and run.stdout == ""
    expect run.stderr == "legs: line 3: leg L1 already began on line 2\n"
  })
}

test "a log may be cut at both ends, with legs that have no start or no hangup" with scenarios {
  script = """
    0 L1 join C1; 5 L2 incoming 555-0101; 5 L2 join C1; 20 L3 incoming 555-0102; 20 L3 join C1
    30 L1 hangup; 40 L2 hangup; 40 L3 hangup
    50 L4 incoming 555-0103; 50 L5 ring 201 L4; 54 L4 join C2; 54 L5 join C2
    70 L5 transfer 305 L4; 70 L6 ring 305 L4; 80 L5 hangup
    """
  expect output_of(script, "") == """
    3 calls in 6 legs: 3 answered, 0 voicemail, 0 missed
    Legs that rang unanswered: 0, of which 0 in answered calls
    Callers' time: 55s = ringing 0s + menu 0s + hold 0s + talk 55s
    Transfers: 1, of which 0 stranded the caller
    Note: 1 leg has no start, so any caller there isn't counted
    Note: 2 legs have no hangup, so any caller there isn't in the callers' time

    Call L2 from 555-0101 at 1970-01-01T00:00:05.000Z: answered
      0:00  talk  15s  with leg L1
      0:15  talk  10s  with leg L1 and another caller
      0:25  talk  10s  with another caller
      Time: 35s = ringing 0s + menu 0s + hold 0s + talk 35s
      Legs: L1, L2

    Call L3 from 555-0102 at 1970-01-01T00:00:20.000Z: answered
      0:00  talk  10s  with leg L1 and another caller
      0:10  talk  10s  with another caller
      Time: 20s = ringing 0s + menu 0s + hold 0s + talk 20s
      Legs: L1, L3

    Call L4 from 555-0103 at 1970-01-01T00:00:50.000Z: answered (no hangup in the log)
      0:00  ringing   4s  201
      0:04  talk     16s  with 201
      0:20                > 201 transferred to 305 without consulting: still waiting when the log ends
      0:20  ringing  10s  305
      Time: 30s = ringing 14s + menu 0s + hold 0s + talk 16s
      Legs: L4, L5, L6
    """
}

test "a file's rows and columns may be in any order, in any zone, and a week apart" with scenarios {
  log = """
    leg,trunk,event,time,other_leg,name
    L3,T2,incoming,2027-01-12T10:00:00+01:00,,555-0102
    L3,T2,join,2027-01-12T10:00:00+01:00,,C1
    L3,T2,hangup,2027-01-12T10:00:30+01:00,,
    L2,,ring,2027-01-05T09:00:00Z,L1,201
    L2,,join,2027-01-05T09:00:04Z,,C1
    L1,T1,incoming,2027-01-05T10:00:00+01:00,,555-0101
    L1,T1,join,2027-01-05T10:00:04+01:00,,C1
    L1,T1,hangup,2027-01-05T10:01:00+01:00,,
    """
  with_command(() => {
    write_file("week.csv", log)
    expect printed("", "week.csv --callbacks").trim_suffix("\n") == """
      1 call let down: 1 owed, 0 got through, 0 rung back, 0 with no number
      Note: 1 leg has no hangup, so any caller there isn't in the callers' time
      Note: 1 leg with no hangup is taken to have ended after a day with no row
      Note: 1 call is in doubt, since a lost hangup can hide a missed or stranded caller

      Ring 555-0102
        Call L3 from 555-0102 at 2027-01-12T10:00:00+01:00: missed
      """
  })
}
