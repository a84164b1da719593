// Runs the real main on logs that the owner gave, and compares all that it prints.
import server/scenarios { run_command }
import ./main
import ./scripts { log_of }

// Returns the output without its last line break.
fn printed(script: Str, options: Str) -> Text {
  var output = ""
  scenarios.run(main.main, autostart: false, () => {
    run = run_command(options, input: log_of(script))
    expect run.exit_code == 0 and run.stderr == ""
    output = run.stdout.trim_suffix("\n")
  })

  output
}

test "a queue's late leave doesn't end a mailbox or a talk of the same name" with scenarios {
  script = """
    0 L1 incoming 555-0101; 0 L1 queue sales; 60 L1 voicemail sales; 60 L1 leave sales
    90 L1 hangup
    100 L2 incoming 555-0102; 100 L2 queue sales; 115 L3 ring 201 L2
    120 L2 join sales; 120 L3 join sales; 122 L2 leave sales; 200 L2 hangup; 200 L3 hangup
    300 L4 incoming 555-0103; 300 L4 queue sales; 360 L4 voicemail sales; 363 L4 leave sales
    390 L4 hangup
    400 L5 incoming 555-0104; 400 L5 queue sales; 460 L5 voicemail sales; 460 L5 leave sales
    462 L5 leave sales; 490 L5 hangup
    """
  expect printed(script, "--format csv") == """
    call,from,start,outcome,is_over,seconds,ringing,menu,hold,talk,legs,transfers,stranded_by,in_doubt
    L1,555-0101,1970-01-01T00:00:00.000Z,voicemail,true,90,0,30,60,0,1,0,,false
    L2,555-0102,1970-01-01T00:01:40.000Z,answered,true,100,0,0,20,80,2,0,,false
    L4,555-0103,1970-01-01T00:05:00.000Z,voicemail,true,90,0,3,87,0,1,0,,false
    L5,555-0104,1970-01-01T00:06:40.000Z,voicemail,true,90,0,2,88,0,1,0,,false
    """
}

test "phones ring on for the caller if the line that rang them has only just hung up"
    with scenarios {
  script = """
    0 L1 incoming 555-0101; 0 L2 ring 201 L1; 5 L1 join C1; 5 L2 join C1; 30 L1 hold
    32 L3 dial 201; 32 L4 ring 305 L3; 38 L3 hangup
    40 L2 transfer 305 L1; 40 L2 hangup; 40 L1 resume; 70 L4 hangup; 70 L1 hangup
    100 L5 incoming 555-0102; 100 L6 ring 202 L5; 105 L5 join C2; 105 L6 join C2; 130 L5 hold
    132 L7 dial 202; 132 L8 ring 305 L7; 137 L7 hangup
    140 L6 transfer 305 L5; 140 L6 hangup; 140 L5 resume; 170 L8 hangup; 170 L5 hangup
    """
  expect printed(script, "--format summary") == """
    2 calls in 8 legs: 2 answered, 0 voicemail, 0 missed
    Legs that rang unanswered: 2, of which 2 in answered calls
    Callers' time: 140s = ringing 40s + menu 0s + hold 50s + talk 50s
    Transfers: 2, of which 2 stranded the caller

    Stranded callers
      Call L1 from 555-0101 at 1970-01-01T00:00:00.000Z
        201 transferred to 305 without consulting: 30s ringing, then the call ended
      Call L5 from 555-0102 at 1970-01-01T00:01:40.000Z
        202 transferred to 305 without consulting: 30s in silence, then the call ended
    """
}

test "a consultation is the transferred caller's, though the phone took another in between"
    with scenarios {
  script = """
    0 L1 incoming 555-0101; 0 L2 ring 201 L1; 5 L1 join C1; 5 L2 join C1
    18 L3 incoming 555-0102; 18 L4 ring 201 L3; 20 L1 hold; 22 L3 join C2; 22 L4 join C2
    40 L3 hangup; 40 L4 hangup; 42 L5 dial 201; 42 L6 ring 305 L5; 47 L5 join C3; 47 L6 join C3
    67 L2 transfer 305 L1; 67 L2 hangup; 67 L5 hangup; 67 L6 join C1; 67 L1 resume
    200 L1 hangup; 200 L6 hangup
    """
  expect printed(script, "") == """
    2 calls in 6 legs: 2 answered, 0 voicemail, 0 missed
    Legs that rang unanswered: 0, of which 0 in answered calls
    Callers' time: 222s = ringing 9s + menu 0s + hold 47s + talk 166s
    Transfers: 1, of which 0 stranded the caller

    Call L1 from 555-0101 at 1970-01-01T00:00:00.000Z: answered
      0:00  ringing    5s  201
      0:05  talk      15s  with 201
      0:20  hold      47s  on hold
      0:42                 (201 rang 305 for 5s)
      0:47                 (201 spoke privately with 305 for 20s)
      1:07                 > 201 transferred to 305 after consulting 305: reached 305 at once
      1:07  talk     133s  with 305
      Time: 200s = ringing 5s + menu 0s + hold 47s + talk 148s
      Legs: L1, L2, L5, L6

    Call L3 from 555-0102 at 1970-01-01T00:00:18.000Z: answered
      0:00  ringing   4s  201
      0:04  talk     18s  with 201
      Time: 22s = ringing 4s + menu 0s + hold 0s + talk 18s
      Legs: L3, L4
    """
}

test "and it isn't that other caller's, who is still holding" with scenarios {
  script = """
    0 L1 incoming 555-0101; 0 L2 ring 201 L1; 5 L1 join C1; 5 L2 join C1
    18 L3 incoming 555-0102; 18 L4 ring 201 L3; 20 L1 hold; 22 L3 join C2; 22 L4 join C2
    30 L3 hold; 42 L5 dial 201; 42 L6 ring 305 L5; 47 L5 join C3; 47 L6 join C3
    67 L2 transfer 305 L1; 67 L2 hangup; 67 L5 hangup; 67 L6 join C1; 67 L1 resume
    70 L3 resume; 80 L4 transfer 410 L3; 80 L4 hangup; 80 L7 ring 410 L3
    110 L7 hangup; 110 L3 hangup; 200 L1 hangup; 200 L6 hangup
    """
  expect printed(script, "") == """
    2 calls in 7 legs: 2 answered, 0 voicemail, 0 missed
    Legs that rang unanswered: 1, of which 1 in answered calls
    Callers' time: 292s = ringing 39s + menu 0s + hold 87s + talk 166s
    Transfers: 2, of which 1 stranded the caller

    Stranded callers
      Call L3 from 555-0102 at 1970-01-01T00:00:18.000Z
        201 transferred to 410 without consulting: 30s ringing, then the call ended

    Call L1 from 555-0101 at 1970-01-01T00:00:00.000Z: answered
      0:00  ringing    5s  201
      0:05  talk      15s  with 201
      0:20  hold      47s  on hold
      0:42                 (201 rang 305 for 5s)
      0:47                 (201 spoke privately with 305 for 20s)
      1:07                 > 201 transferred to 305 after consulting 305: reached 305 at once
      1:07  talk     133s  with 305
      Time: 200s = ringing 5s + menu 0s + hold 47s + talk 148s
      Legs: L1, L2, L5, L6

    Call L3 from 555-0102 at 1970-01-01T00:00:18.000Z: answered, then stranded
      0:00  ringing   4s  201
      0:04  talk      8s  with 201
      0:12  hold     40s  on hold
      0:52  talk     10s  with 201
      1:02                > 201 transferred to 410 without consulting: STRANDED
      1:02  ringing  30s  410
      Time: 92s = ringing 34s + menu 0s + hold 40s + talk 18s
      Legs: L3, L4, L7
    """
}

test "staff may step out of a conference to consult" with scenarios {
  script = """
    0 L1 incoming 555-0101; 0 L2 ring 201 L1; 5 L1 join C1; 5 L2 join C1; 10 L3 ring 202 L1
    12 L3 join C1; 30 L2 hold; 32 L4 dial 201; 32 L5 ring 305 L4; 37 L4 join C2; 37 L5 join C2
    57 L2 transfer 305 L1; 57 L2 hangup; 57 L3 hangup; 57 L4 hangup; 57 L5 join C1
    200 L1 hangup; 200 L5 hangup
    """
  expect printed(script, "") == """
    1 call in 5 legs: 1 answered, 0 voicemail, 0 missed
    Legs that rang unanswered: 0, of which 0 in answered calls
    Callers' time: 200s = ringing 5s + menu 0s + hold 0s + talk 195s
    Transfers: 1, of which 0 stranded the caller

    Call L1 from 555-0101 at 1970-01-01T00:00:00.000Z: answered
      0:00  ringing    5s  201
      0:05  talk       7s  with 201
      0:12  talk      18s  with 201, 202
      0:30  talk      27s  with 202
      0:32                 (201 rang 305 for 5s)
      0:37                 (201 spoke privately with 305 for 20s)
      0:57                 > 201 transferred to 305 after consulting 305: reached 305 at once
      0:57  talk     143s  with 305
      Time: 200s = ringing 5s + menu 0s + hold 0s + talk 195s
      Legs: L1, L2, L3, L4, L5
    """
}

test "or hold the caller in the second of picking up" with scenarios {
  script = """
    0 L1 incoming 555-0101; 0 L2 ring 201 L1; 5 L1 join C1; 5 L2 join C1; 5 L1 hold
    7 L3 dial 201; 7 L4 ring 305 L3; 12 L3 join C2; 12 L4 join C2
    32 L2 transfer 300 L1; 32 L2 hangup; 32 L3 hangup; 32 L4 join C1; 32 L1 resume
    200 L1 hangup; 200 L4 hangup
    """
  expect printed(script, "") == """
    1 call in 4 legs: 1 answered, 0 voicemail, 0 missed
    Legs that rang unanswered: 0, of which 0 in answered calls
    Callers' time: 200s = ringing 5s + menu 0s + hold 27s + talk 168s
    Transfers: 1, of which 0 stranded the caller

    Call L1 from 555-0101 at 1970-01-01T00:00:00.000Z: answered
      0:00  ringing    5s  201
      0:05  hold      27s  on hold
      0:07                 (201 rang 305 for 5s)
      0:12                 (201 spoke privately with 305 for 20s)
      0:32                 > 201 transferred to 300 after consulting 305: reached 305 at once
      0:32  talk     168s  with 305
      Time: 200s = ringing 5s + menu 0s + hold 27s + talk 168s
      Legs: L1, L2, L3, L4
    """
}

test "but not talk with another caller between the consultation and the transfer" with scenarios {
  script = """
    0 L1 incoming 555-0101; 0 L2 ring 201 L1; 5 L1 join C1; 5 L2 join C1
    18 L3 incoming 555-0102; 18 L4 ring 201 L3; 20 L1 hold; 22 L3 join C2; 22 L4 join C2
    30 L3 hold; 42 L5 dial 201; 42 L6 ring 305 L5; 47 L5 join C3; 47 L6 join C3
    60 L5 hangup; 60 L6 hangup; 62 L3 resume; 75 L3 hangup; 75 L4 hangup; 77 L1 resume
    80 L2 transfer 305 L1; 80 L2 hangup; 80 L7 ring 305 L1; 110 L7 hangup; 110 L1 hangup
    """
  expect printed(script, "--format summary") == """
    2 calls in 7 legs: 2 answered, 0 voicemail, 0 missed
    Legs that rang unanswered: 1, of which 1 in answered calls
    Callers' time: 167s = ringing 39s + menu 0s + hold 89s + talk 39s
    Transfers: 1, of which 1 stranded the caller

    Stranded callers
      Call L1 from 555-0101 at 1970-01-01T00:00:00.000Z
        201 transferred to 305 without consulting: 30s ringing, then the call ended
    """
}
