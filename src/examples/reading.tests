// The owner's examples of reading a log, with all that the command prints.
import server/scenarios { run_command }
import ../scripts { log_of }
import ../setup { output_of, with_command }

test "a queue's late leave doesn't end a mailbox or a talk of the same name" with scenarios {
  script = """
    0 L1 incoming 555-0101; 0 L1 queue sales; 60 L1 voicemail sales; 60 L1 leave sales
    90 L1 hangup
    100 L2 incoming 555-0102; 100 L2 queue sales; 115 L3 ring 201 L2
    120 L2 join sales; 120 L3 join sales; 122 L2 leave sales; 200 L2 hangup; 200 L3 hangup
    300 L4 incoming 555-0103; 300 L4 queue sales; 360 L4 voicemail sales; 363 L4 leave sales
    390 L4 hangup
    400 L5 incoming 555-0104; 400 L5 queue sales; 460 L5 voicemail sales; 460 L5 leave sales
    462 L5 leave sales; 490 L5 hangup
    """
  expect output_of(script, "--format csv") == """
    call,from,start,outcome,is_over,seconds,ringing,menu,hold,talk,legs,transfers,stranded_by,in_doubt
    L1,555-0101,1970-01-01T00:00:00.000Z,voicemail,true,90,0,30,60,0,1,0,,false
    L2,555-0102,1970-01-01T00:01:40.000Z,answered,true,100,0,0,20,80,2,0,,false
    L4,555-0103,1970-01-01T00:05:00.000Z,voicemail,true,90,0,3,87,0,1,0,,false
    L5,555-0104,1970-01-01T00:06:40.000Z,voicemail,true,90,0,2,88,0,1,0,,false
    """
}

test "a row that's dated before its leg's start is the one that's refused" with scenarios {
  with_command(() => {
    run = run_command("", input: log_of("0 L1 hold; 5 L1 incoming 555-0101; 9 L1 hangup"))
    expect run.exit_code == 1 and run.stdout == ""
    expect run.stderr == "legs: line 2: leg L1 has a row before it begins on line 3\n"
  })
}
