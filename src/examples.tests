// Runs the real main on logs that the owner gave, and compares all that it prints.
import server/scenarios { run_command }
import ./main
import ./scripts { log_of }

// Returns the output without its last line break.
fn printed(script: Str, options: Str) -> Text {
  var output = ""
  scenarios.run(main.main, autostart: false, () => {
    run = run_command(options, input: log_of(script))
    expect run.exit_code == 0 and run.stderr == ""
    output = run.stdout.trim_suffix("\n")
  })

  output
}

test "a queue's late leave doesn't end a mailbox or a talk of the same name" with scenarios {
  script = """
    0 L1 incoming 555-0101; 0 L1 queue sales; 60 L1 voicemail sales; 60 L1 leave sales
    90 L1 hangup
    100 L2 incoming 555-0102; 100 L2 queue sales; 115 L3 ring 201 L2
    120 L2 join sales; 120 L3 join sales; 122 L2 leave sales; 200 L2 hangup; 200 L3 hangup
    300 L4 incoming 555-0103; 300 L4 queue sales; 360 L4 voicemail sales; 363 L4 leave sales
    390 L4 hangup
    400 L5 incoming 555-0104; 400 L5 queue sales; 460 L5 voicemail sales; 460 L5 leave sales
    462 L5 leave sales; 490 L5 hangup
    """
  expect printed(script, "--format csv") == """
    call,from,start,outcome,is_over,seconds,ringing,menu,hold,talk,legs,transfers,stranded_by,in_doubt
    L1,555-0101,1970-01-01T00:00:00.000Z,voicemail,true,90,0,30,60,0,1,0,,false
    L2,555-0102,1970-01-01T00:01:40.000Z,answered,true,100,0,0,20,80,2,0,,false
    L4,555-0103,1970-01-01T00:05:00.000Z,voicemail,true,90,0,3,87,0,1,0,,false
    L5,555-0104,1970-01-01T00:06:40.000Z,voicemail,true,90,0,2,88,0,1,0,,false
    """
}

test "phones ring on for the caller if the line that rang them has only just hung up"
    with scenarios {
  script = """
    0 L1 incoming 555-0101; 0 L2 ring 201 L1; 5 L1 join C1; 5 L2 join C1; 30 L1 hold
    32 L3 dial 201; 32 L4 ring 305 L3; 38 L3 hangup
    40 L2 transfer 305 L1; 40 L2 hangup; 40 L1 resume; 70 L4 hangup; 70 L1 hangup
    100 L5 incoming 555-0102; 100 L6 ring 202 L5; 105 L5 join C2; 105 L6 join C2; 130 L5 hold
    132 L7 dial 202; 132 L8 ring 305 L7; 137 L7 hangup
    140 L6 transfer 305 L5; 140 L6 hangup; 140 L5 resume; 170 L8 hangup; 170 L5 hangup
    """
  expect printed(script, "--format summary") == """
    2 calls in 8 legs: 2 answered, 0 voicemail, 0 missed
    Legs that rang unanswered: 2, of which 2 in answered calls
    Callers' time: 140s = ringing 40s + menu 0s + hold 50s + talk 50s
    Transfers: 2, of which 2 stranded the caller

    Stranded callers
      Call L1 from 555-0101 at 1970-01-01T00:00:00.000Z
        201 transferred to 305 without consulting: 30s ringing, then the call ended
      Call L5 from 555-0102 at 1970-01-01T00:01:40.000Z
        202 transferred to 305 without consulting: 30s in silence, then the call ended
    """
}
