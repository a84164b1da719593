// The owner's examples of --misdial, with all that the command prints.
import server/scenarios
import ../setup { output_of, output_of_log }

const short_calls = """
  0 L1 incoming 555-0101; 0 L2 ring 201 L1; 0 L3 ring 202 L1; 2 L1 hangup; 2 L2 hangup; 2 L3 hangup
  60 L4 incoming 555-0102; 60 L5 ring 201 L4; 65 L4 hangup; 65 L5 hangup
  120 L6 incoming 555-0103; 120 L7 ring 201 L6; 123 L6 join CL6; 123 L7 join CL6; 180 L6 hangup
  180 L7 hangup
  240 L8 incoming 555-0104; 241 L8 voicemail main; 244 L8 hangup
  300 L9 incoming 555-0105; 301 L9 voicemail main; 330 L9 hangup
  """

test "--misdial changes the outcome of a call that's under its limit" with scenarios {
  expect output_of(short_calls, "--misdial 5 --format csv") == """
    call,from,start,outcome,is_over,seconds,ringing,menu,hold,talk,legs,transfers,stranded_by,in_doubt
    L1,555-0101,1970-01-01T00:00:00.000Z,misdial,true,2,2,0,0,0,3,0,,false
    L4,555-0102,1970-01-01T00:01:00.000Z,missed,true,5,5,0,0,0,2,0,,false
    L6,555-0103,1970-01-01T00:02:00.000Z,answered,true,60,3,0,0,57,2,0,,false
    L8,555-0104,1970-01-01T00:04:00.000Z,misdial,true,4,1,3,0,0,1,0,,false
    L9,555-0105,1970-01-01T00:05:00.000Z,voicemail,true,30,1,29,0,0,1,0,,false
    """
}

test "--only misdial lists the misdials" with scenarios {
  expect output_of(short_calls, "--misdial 5 --only misdial") == """
    5 calls in 9 legs: 1 answered, 1 voicemail, 1 missed, 2 misdial
    Legs that rang unanswered: 3, of which 0 in answered calls
    Callers' time: 101s = ringing 12s + menu 32s + hold 0s + talk 57s
    Transfers: 0, of which 0 stranded the caller

    Call L1 from 555-0101 at 1970-01-01T00:00:00.000Z: misdial
      0:00  ringing  2s  201, 202
      Time: 2s = ringing 2s + menu 0s + hold 0s + talk 0s
      Legs: L1, L2, L3

    Call L8 from 555-0104 at 1970-01-01T00:04:00.000Z: misdial
      0:00  ringing  1s
      0:01  menu     3s  in voicemail main
      Time: 4s = ringing 1s + menu 3s + hold 0s + talk 0s
      Legs: L8
    """
}

test "a call of exactly the limit is no misdial, and a count of 0 is left out" with scenarios {
  expect output_of(short_calls, "--misdial 2 --only missed") == """
    5 calls in 9 legs: 1 answered, 2 voicemail, 2 missed
    Legs that rang unanswered: 3, of which 0 in answered calls
    Callers' time: 101s = ringing 12s + menu 32s + hold 0s + talk 57s
    Transfers: 0, of which 0 stranded the caller

    Call L1 from 555-0101 at 1970-01-01T00:00:00.000Z: missed
      0:00  ringing  2s  201, 202
      Time: 2s = ringing 2s + menu 0s + hold 0s + talk 0s
      Legs: L1, L2, L3

    Call L4 from 555-0102 at 1970-01-01T00:01:00.000Z: missed
      0:00  ringing  5s  201
      Time: 5s = ringing 5s + menu 0s + hold 0s + talk 0s
      Legs: L4, L5
    """
}

test "a misdial goes by whole seconds, and needs a hangup" with scenarios {
  log = """
    time,leg,event,name,other_leg
    2027-01-05T09:00:00.900000Z,L1,incoming,555-0101,
    2027-01-05T09:00:05.100000Z,L1,hangup,,
    2027-01-05T09:00:10Z,L2,incoming,555-0102,
    2027-01-05T09:00:14.900000Z,L2,hangup,,
    2027-01-05T09:00:18Z,L3,incoming,555-0103,
    2027-01-05T09:00:20Z,L4,incoming,555-0104,
    2027-01-05T09:00:20Z,L4,hangup,,
    """
  expect output_of_log(log, "--misdial 5 --only missed") == """
    4 calls in 4 legs: 0 answered, 0 voicemail, 1 missed, 2 misdial, 1 unfinished
    Legs that rang unanswered: 0, of which 0 in answered calls
    Callers' time: 9s = ringing 9s + menu 0s + hold 0s + talk 0s
    Transfers: 0, of which 0 stranded the caller
    Note: 1 leg has no hangup, so any caller there isn't in the callers' time

    Call L1 from 555-0101 at 2027-01-05T09:00:00.900000Z: missed
      0:00  ringing  5s
      Time: 5s = ringing 5s + menu 0s + hold 0s + talk 0s
      Legs: L1
    """
}

test "a short call is no misdial if it had talk or was stranded" with scenarios {
  script = """
    0 L1 incoming 555-0101; 0 L2 ring 201 L1; 1 L2 transfer 410 L1; 1 L2 hangup; 4 L1 hangup
    60 L3 incoming 555-0102; 60 L4 ring 201 L3; 64 L3 join C3; 64 L4 join C3; 66 L3 hangup
    66 L4 hangup; 120 L5 incoming 555-0103; 124 L5 hangup
    """
  expect output_of(script, "--misdial 10 --format csv") == """
    call,from,start,outcome,is_over,seconds,ringing,menu,hold,talk,legs,transfers,stranded_by,in_doubt
    L1,555-0101,1970-01-01T00:00:00.000Z,missed,true,4,4,0,0,0,2,1,201,false
    L3,555-0102,1970-01-01T00:01:00.000Z,answered,true,6,4,0,0,2,2,0,,false
    L5,555-0103,1970-01-01T00:02:00.000Z,misdial,true,4,4,0,0,0,1,0,,false
    """
}

test "a misdial isn't let down, and clears no call" with scenarios {
  script = """
    0 L1 incoming 555-0101; 20 L1 hangup
    60 L2 incoming 555-0101; 62 L2 hangup
    120 L3 incoming 555-0102; 123 L3 hangup
    180 L4 incoming anonymous; 181 L4 hangup
    240 L5 incoming 555-0103; 241 L5 voicemail main; 243 L5 hangup
    300 L6 incoming 555-0104; 305 L6 hangup
    360 L7 incoming 555-0104; 360 L8 ring 201 L7; 363 L7 join CL7; 363 L8 join CL7; 400 L7 hangup
    400 L8 hangup
    """
  expect output_of(script, "--misdial 5 --callbacks") == """
    2 calls let down: 1 owed, 1 got through, 0 rung back, 0 with no number

    Ring 555-0101
      Call L1 from 555-0101 at 1970-01-01T00:00:00.000Z: missed
    """
}
