// Runs the real main on logs that the owner gave, and compares all that it prints.
import server/scenarios { run_command }
import ./scripts { log_of }
import ./setup { output_of, output_of_log, with_command }

test "a queue's late leave doesn't end a mailbox or a talk of the same name" with scenarios {
  script = """
    0 L1 incoming 555-0101; 0 L1 queue sales; 60 L1 voicemail sales; 60 L1 leave sales
    90 L1 hangup
    100 L2 incoming 555-0102; 100 L2 queue sales; 115 L3 ring 201 L2
    120 L2 join sales; 120 L3 join sales; 122 L2 leave sales; 200 L2 hangup; 200 L3 hangup
    300 L4 incoming 555-0103; 300 L4 queue sales; 360 L4 voicemail sales; 363 L4 leave sales
    390 L4 hangup
    400 L5 incoming 555-0104; 400 L5 queue sales; 460 L5 voicemail sales; 460 L5 leave sales
    462 L5 leave sales; 490 L5 hangup
    """
  expect output_of(script, "--format csv") == """
    call,from,start,outcome,is_over,seconds,ringing,menu,hold,talk,legs,transfers,stranded_by,in_doubt
    L1,555-0101,1970-01-01T00:00:00.000Z,voicemail,true,90,0,30,60,0,1,0,,false
    L2,555-0102,1970-01-01T00:01:40.000Z,answered,true,100,0,0,20,80,2,0,,false
    L4,555-0103,1970-01-01T00:05:00.000Z,voicemail,true,90,0,3,87,0,1,0,,false
    L5,555-0104,1970-01-01T00:06:40.000Z,voicemail,true,90,0,2,88,0,1,0,,false
    """
}

test "phones ring on for the caller if the line that rang them has only just hung up"
    with scenarios {
  script = """
    0 L1 incoming 555-0101; 0 L2 ring 201 L1; 5 L1 join C1; 5 L2 join C1; 30 L1 hold
    32 L3 dial 201; 32 L4 ring 305 L3; 38 L3 hangup
    40 L2 transfer 305 L1; 40 L2 hangup; 40 L1 resume; 70 L4 hangup; 70 L1 hangup
    100 L5 incoming 555-0102; 100 L6 ring 202 L5; 105 L5 join C2; 105 L6 join C2; 130 L5 hold
    132 L7 dial 202; 132 L8 ring 305 L7; 137 L7 hangup
    140 L6 transfer 305 L5; 140 L6 hangup; 140 L5 resume; 170 L8 hangup; 170 L5 hangup
    """
  expect output_of(script, "--format summary") == """
    2 calls in 8 legs: 2 answered, 0 voicemail, 0 missed
    Legs that rang unanswered: 2, of which 2 in answered calls
    Callers' time: 140s = ringing 40s + menu 0s + hold 50s + talk 50s
    Transfers: 2, of which 2 stranded the caller

    Stranded callers
      Call L1 from 555-0101 at 1970-01-01T00:00:00.000Z
        201 transferred to 305 without consulting: 30s ringing, then the call ended
      Call L5 from 555-0102 at 1970-01-01T00:01:40.000Z
        202 transferred to 305 without consulting: 30s in silence, then the call ended
    """
}

test "a consultation is the transferred caller's, though the phone took another in between"
    with scenarios {
  script = """
    0 L1 incoming 555-0101; 0 L2 ring 201 L1; 5 L1 join C1; 5 L2 join C1
    18 L3 incoming 555-0102; 18 L4 ring 201 L3; 20 L1 hold; 22 L3 join C2; 22 L4 join C2
    40 L3 hangup; 40 L4 hangup; 42 L5 dial 201; 42 L6 ring 305 L5; 47 L5 join C3; 47 L6 join C3
    67 L2 transfer 305 L1; 67 L2 hangup; 67 L5 hangup; 67 L6 join C1; 67 L1 resume
    200 L1 hangup; 200 L6 hangup
    """
  expect output_of(script, "") == """
    2 calls in 6 legs: 2 answered, 0 voicemail, 0 missed
    Legs that rang unanswered: 0, of which 0 in answered calls
    Callers' time: 222s = ringing 9s + menu 0s + hold 47s + talk 166s
    Transfers: 1, of which 0 stranded the caller

    Call L1 from 555-0101 at 1970-01-01T00:00:00.000Z: answered
      0:00  ringing    5s  201
      0:05  talk      15s  with 201
      0:20  hold      47s  on hold
      0:42                 (201 rang 305 for 5s)
      0:47                 (201 spoke privately with 305 for 20s)
      1:07                 > 201 transferred to 305 after consulting 305: reached 305 at once
      1:07  talk     133s  with 305
      Time: 200s = ringing 5s + menu 0s + hold 47s + talk 148s
      Legs: L1, L2, L5, L6

    Call L3 from 555-0102 at 1970-01-01T00:00:18.000Z: answered
      0:00  ringing   4s  201
      0:04  talk     18s  with 201
      Time: 22s = ringing 4s + menu 0s + hold 0s + talk 18s
      Legs: L3, L4
    """
}

test "a transferred caller's consultation isn't shown to another who is still holding"
    with scenarios {
  script = """
    0 L1 incoming 555-0101; 0 L2 ring 201 L1; 5 L1 join C1; 5 L2 join C1
    18 L3 incoming 555-0102; 18 L4 ring 201 L3; 20 L1 hold; 22 L3 join C2; 22 L4 join C2
    30 L3 hold; 42 L5 dial 201; 42 L6 ring 305 L5; 47 L5 join C3; 47 L6 join C3
    67 L2 transfer 305 L1; 67 L2 hangup; 67 L5 hangup; 67 L6 join C1; 67 L1 resume
    70 L3 resume; 80 L4 transfer 410 L3; 80 L4 hangup; 80 L7 ring 410 L3
    110 L7 hangup; 110 L3 hangup; 200 L1 hangup; 200 L6 hangup
    """
  expect output_of(script, "") == """
    2 calls in 7 legs: 2 answered, 0 voicemail, 0 missed
    Legs that rang unanswered: 1, of which 1 in answered calls
    Callers' time: 292s = ringing 39s + menu 0s + hold 87s + talk 166s
    Transfers: 2, of which 1 stranded the caller

    Stranded callers
      Call L3 from 555-0102 at 1970-01-01T00:00:18.000Z
        201 transferred to 410 without consulting: 30s ringing, then the call ended

    Call L1 from 555-0101 at 1970-01-01T00:00:00.000Z: answered
      0:00  ringing    5s  201
      0:05  talk      15s  with 201
      0:20  hold      47s  on hold
      0:42                 (201 rang 305 for 5s)
      0:47                 (201 spoke privately with 305 for 20s)
      1:07                 > 201 transferred to 305 after consulting 305: reached 305 at once
      1:07  talk     133s  with 305
      Time: 200s = ringing 5s + menu 0s + hold 47s + talk 148s
      Legs: L1, L2, L5, L6

    Call L3 from 555-0102 at 1970-01-01T00:00:18.000Z: answered, then stranded
      0:00  ringing   4s  201
      0:04  talk      8s  with 201
      0:12  hold     40s  on hold
      0:52  talk     10s  with 201
      1:02                > 201 transferred to 410 without consulting: STRANDED
      1:02  ringing  30s  410
      Time: 92s = ringing 34s + menu 0s + hold 40s + talk 18s
      Legs: L3, L4, L7
    """
}

test "a consultation counts for a transfer if its sender stepped out of a conference for it"
    with scenarios {
  script = """
    0 L1 incoming 555-0101; 0 L2 ring 201 L1; 5 L1 join C1; 5 L2 join C1; 10 L3 ring 202 L1
    12 L3 join C1; 30 L2 hold; 32 L4 dial 201; 32 L5 ring 305 L4; 37 L4 join C2; 37 L5 join C2
    57 L2 transfer 305 L1; 57 L2 hangup; 57 L3 hangup; 57 L4 hangup; 57 L5 join C1
    200 L1 hangup; 200 L5 hangup
    """
  expect output_of(script, "") == """
    1 call in 5 legs: 1 answered, 0 voicemail, 0 missed
    Legs that rang unanswered: 0, of which 0 in answered calls
    Callers' time: 200s = ringing 5s + menu 0s + hold 0s + talk 195s
    Transfers: 1, of which 0 stranded the caller

    Call L1 from 555-0101 at 1970-01-01T00:00:00.000Z: answered
      0:00  ringing    5s  201
      0:05  talk       7s  with 201
      0:12  talk      18s  with 201, 202
      0:30  talk      27s  with 202
      0:32                 (201 rang 305 for 5s)
      0:37                 (201 spoke privately with 305 for 20s)
      0:57                 > 201 transferred to 305 after consulting 305: reached 305 at once
      0:57  talk     143s  with 305
      Time: 200s = ringing 5s + menu 0s + hold 0s + talk 195s
      Legs: L1, L2, L3, L4, L5
    """
}

test "a consultation counts for a transfer if the caller was held in the second of picking up"
    with scenarios {
  script = """
    0 L1 incoming 555-0101; 0 L2 ring 201 L1; 5 L1 join C1; 5 L2 join C1; 5 L1 hold
    7 L3 dial 201; 7 L4 ring 305 L3; 12 L3 join C2; 12 L4 join C2
    32 L2 transfer 300 L1; 32 L2 hangup; 32 L3 hangup; 32 L4 join C1; 32 L1 resume
    200 L1 hangup; 200 L4 hangup
    """
  expect output_of(script, "") == """
    1 call in 4 legs: 1 answered, 0 voicemail, 0 missed
    Legs that rang unanswered: 0, of which 0 in answered calls
    Callers' time: 200s = ringing 5s + menu 0s + hold 27s + talk 168s
    Transfers: 1, of which 0 stranded the caller

    Call L1 from 555-0101 at 1970-01-01T00:00:00.000Z: answered
      0:00  ringing    5s  201
      0:05  hold      27s  on hold
      0:07                 (201 rang 305 for 5s)
      0:12                 (201 spoke privately with 305 for 20s)
      0:32                 > 201 transferred to 300 after consulting 305: reached 305 at once
      0:32  talk     168s  with 305
      Time: 200s = ringing 5s + menu 0s + hold 27s + talk 168s
      Legs: L1, L2, L3, L4
    """
}

test "a consultation doesn't count for a transfer if another caller was spoken to in between"
    with scenarios {
  script = """
    0 L1 incoming 555-0101; 0 L2 ring 201 L1; 5 L1 join C1; 5 L2 join C1
    18 L3 incoming 555-0102; 18 L4 ring 201 L3; 20 L1 hold; 22 L3 join C2; 22 L4 join C2
    30 L3 hold; 42 L5 dial 201; 42 L6 ring 305 L5; 47 L5 join C3; 47 L6 join C3
    60 L5 hangup; 60 L6 hangup; 62 L3 resume; 75 L3 hangup; 75 L4 hangup; 77 L1 resume
    80 L2 transfer 305 L1; 80 L2 hangup; 80 L7 ring 305 L1; 110 L7 hangup; 110 L1 hangup
    """
  expect output_of(script, "--format summary") == """
    2 calls in 7 legs: 2 answered, 0 voicemail, 0 missed
    Legs that rang unanswered: 1, of which 1 in answered calls
    Callers' time: 167s = ringing 39s + menu 0s + hold 89s + talk 39s
    Transfers: 1, of which 1 stranded the caller

    Stranded callers
      Call L1 from 555-0101 at 1970-01-01T00:00:00.000Z
        201 transferred to 305 without consulting: 30s ringing, then the call ended
    """
}

test "--callbacks lists who is still owed a call" with scenarios {
  script = """
    0 L1 incoming 555-0101; 20 L1 hangup
    60 L2 incoming 555-0102; 60 L3 ring 202 L2; 65 L2 join CL2; 65 L3 join CL2
    90 L3 transfer 410 L2; 90 L3 hangup; 90 L4 ring 410 L2; 120 L4 hangup; 120 L2 hangup
    180 L5 incoming 555-0103; 185 L5 voicemail main; 210 L5 hangup
    240 L6 incoming 555-0104; 240 L7 ring 201 L6; 245 L6 join CL6; 245 L7 join CL6; 260 L6 hold
    400 L6 hangup; 400 L7 hangup
    420 L8 incoming anonymous; 430 L8 hangup
    600 L9 incoming 555-0101; 600 L10 ring 201 L9; 605 L9 join CL9; 605 L10 join CL9; 700 L9 hangup
    700 L10 hangup
    720 L11 dial 203; 720 L12 ring 5550103 L11; 728 L11 join C1; 728 L12 join C1; 800 L11 hangup
    800 L12 hangup
    840 L13 dial 203; 840 L14 ring 555-0102 L13; 870 L13 hangup; 870 L14 hangup
    900 L15 incoming 555.0102; 915 L15 hangup
    960 L16 dial 204; 960 L17 ring 555-0102 L16; 990 L16 hangup; 990 L17 hangup
    """
  expect output_of(script, "--callbacks") == """
    6 calls let down: 3 owed, 1 got through, 1 rung back, 1 with no number

    Ring 555-0102
      Call L2 from 555-0102 at 1970-01-01T00:01:00.000Z: stranded by 202
      Call L15 from 555.0102 at 1970-01-01T00:15:00.000Z: missed
      Tries: 2, the last by 204 at 1970-01-01T00:16:00.000Z

    Ring 555-0104
      Call L6 from 555-0104 at 1970-01-01T00:04:00.000Z: ended on hold

    No number
      Call L8 from anonymous at 1970-01-01T00:07:00.000Z: missed
    """
  expect output_of(script, "--callbacks --format csv") == """
    call,from,start,reason,status,cleared_by,waited,tries
    L1,555-0101,1970-01-01T00:00:00.000Z,missed,got_through,L9,580,0
    L2,555-0102,1970-01-01T00:01:00.000Z,stranded,owed,,,2
    L5,555-0103,1970-01-01T00:03:00.000Z,voicemail,rung_back,L12,510,0
    L6,555-0104,1970-01-01T00:04:00.000Z,on_hold,owed,,,0
    L8,anonymous,1970-01-01T00:07:00.000Z,missed,no_number,,,0
    L15,555.0102,1970-01-01T00:15:00.000Z,missed,owed,,,1
    """
}

test "only a later call that went well gets a caller through" with scenarios {
  script = """
    0 L1 incoming 555-0101; 0 L2 ring 201 L1; 5 L1 join CL1; 5 L2 join CL1
    60 L3 incoming 555-0101; 80 L3 hangup; 300 L1 hangup; 300 L2 hangup
    360 L4 incoming 555-0101; 360 L5 ring 201 L4; 365 L4 join CL4; 365 L5 join CL4; 380 L4 hold
    420 L4 hangup; 420 L5 hangup
    480 L6 incoming 555-0102; 500 L6 hangup
    540 L7 incoming 555-01-02; 600 L7 hangup
    600 L8 incoming 5550102; 600 L9 ring 201 L8; 605 L8 join CL8; 605 L9 join CL8; 650 L9 hangup
    660 L8 hangup
    720 L10 incoming 555-0103; 720 L11 ring 202 L10; 725 L10 join CL10; 725 L11 join CL10
    725 L10 hold; 730 L11 transfer 410 L10; 730 L11 hangup; 760 L10 hangup
    780 L12 incoming 1-555-0103; 780 L13 ring 201 L12; 785 L12 join CL12; 785 L13 join CL12
    800 L12 hangup; 800 L13 hangup
    """
  expect output_of(script, "--callbacks --format csv") == """
    call,from,start,reason,status,cleared_by,waited,tries
    L3,555-0101,1970-01-01T00:01:00.000Z,missed,owed,,,0
    L4,555-0101,1970-01-01T00:06:00.000Z,on_hold,owed,,,0
    L6,555-0102,1970-01-01T00:08:00.000Z,missed,got_through,L8,100,0
    L7,555-01-02,1970-01-01T00:09:00.000Z,missed,got_through,L8,0,0
    L10,555-0103,1970-01-01T00:12:00.000Z,stranded,owed,,,0
    """
}

test "a caller is rung back by staff who talk with them, even through a forward" with scenarios {
  script = """
    0 L1 incoming 555-0101; 20 L1 hangup
    30 L2 incoming 555-0102; 40 L2 hangup
    45 L3 incoming 555-0103; 50 L3 hangup
    60 L4 dial 201; 60 L5 ring 555-0101 L4; 65 L4 join C1; 65 L5 join C1; 65 L5 hold; 90 L4 hangup
    90 L5 hangup
    120 L6 dial 202; 120 L7 ring trunk L6; 121 L8 ring 555-0101 L7; 130 L6 join C2; 130 L8 join C2
    130 L7 hangup; 200 L6 hangup; 200 L8 hangup
    240 L9 incoming 555-0199; 240 L10 ring 555-0102 L9; 245 L9 join CL9; 245 L10 join CL9
    280 L9 hangup; 280 L10 hangup
    300 L11 dial 203; 300 L12 ring 555-0103 L11
    300 L13 incoming 555-0103; 300 L14 ring 201 L13; 304 L11 join C3; 304 L12 join C3
    305 L13 join CL13; 305 L14 join CL13; 330 L11 hangup; 330 L12 hangup; 340 L13 hangup
    340 L14 hangup
    """
  expect output_of(script, "--callbacks --format csv") == """
    call,from,start,reason,status,cleared_by,waited,tries
    L1,555-0101,1970-01-01T00:00:00.000Z,missed,rung_back,L8,101,1
    L2,555-0102,1970-01-01T00:00:30.000Z,missed,owed,,,0
    L3,555-0103,1970-01-01T00:00:45.000Z,missed,got_through,L13,250,0
    """
}

test "a leg with no hangup clears no call" with scenarios {
  script = """
    0 L1 incoming 555-0101; 20 L1 hangup
    30 L2 incoming 555-0102; 40 L2 hangup
    45 L3 incoming 555-0103; 50 L3 hangup
    60 L4 incoming 555-0101; 60 L5 ring 201 L4; 65 L4 join CL4; 65 L5 join CL4; 100 L4 hangup
    120 L6 incoming 555-0102; 120 L7 ring 202 L6; 125 L6 join CL6; 125 L7 join CL6; 160 L7 hangup
    180 L8 dial 203; 180 L9 ring 555-0103 L8; 185 L8 join C1; 185 L9 join C1; 220 L8 hangup
    """
  expect output_of(script, "--callbacks") == """
    3 calls let down: 3 owed, 0 got through, 0 rung back, 0 with no number
    Note: 3 legs have no hangup, so any caller there isn't in the callers' time
    Note: 1 call is in doubt, since a lost hangup can hide a missed or stranded caller

    Ring 555-0101
      Call L1 from 555-0101 at 1970-01-01T00:00:00.000Z: missed

    Ring 555-0102
      Call L2 from 555-0102 at 1970-01-01T00:00:30.000Z: missed

    Ring 555-0103
      Call L3 from 555-0103 at 1970-01-01T00:00:45.000Z: missed
      Tries: 1, the last by 203 at 1970-01-01T00:03:00.000Z
    """
}

test "callers with no number never clear each other" with scenarios {
  script = """
    0 L1 incoming; 20 L1 hangup
    60 L2 incoming; 60 L3 ring 201 L2; 65 L2 join CL2; 65 L3 join CL2; 90 L2 hangup; 90 L3 hangup
    120 L4 incoming anonymous@10.0.0.1; 125 L4 voicemail main; 150 L4 hangup
    180 L5 incoming anonymous@10.0.0.1; 180 L6 ring 201 L5; 185 L5 join CL5; 185 L6 join CL5
    200 L5 hangup; 200 L6 hangup
    """
  expect output_of(script, "--callbacks") == """
    2 calls let down: 0 owed, 0 got through, 0 rung back, 2 with no number

    No number
      Call L1 from unknown at 1970-01-01T00:00:00.000Z: missed
      Call L4 from anonymous@10.0.0.1 at 1970-01-01T00:02:00.000Z: voicemail
    """
}

test "the summary of callbacks is one line" with scenarios {
  script = """
    0 L1 incoming 555-0101; 0 L2 ring 201 L1; 5 L1 join CL1; 5 L2 join CL1; 50 L1 hangup
    50 L2 hangup
    60 L3 incoming 555-0101; 80 L3 hangup
    """
  expect output_of(script, "--callbacks --format summary") == """
    1 call let down: 1 owed, 0 got through, 0 rung back, 0 with no number
    """
}

const short_calls = """
  0 L1 incoming 555-0101; 0 L2 ring 201 L1; 0 L3 ring 202 L1; 2 L1 hangup; 2 L2 hangup; 2 L3 hangup
  60 L4 incoming 555-0102; 60 L5 ring 201 L4; 65 L4 hangup; 65 L5 hangup
  120 L6 incoming 555-0103; 120 L7 ring 201 L6; 123 L6 join CL6; 123 L7 join CL6; 180 L6 hangup
  180 L7 hangup
  240 L8 incoming 555-0104; 241 L8 voicemail main; 244 L8 hangup
  300 L9 incoming 555-0105; 301 L9 voicemail main; 330 L9 hangup
  """

test "--misdial changes the outcome of a call that's under its limit" with scenarios {
  expect output_of(short_calls, "--misdial 5 --format csv") == """
    call,from,start,outcome,is_over,seconds,ringing,menu,hold,talk,legs,transfers,stranded_by,in_doubt
    L1,555-0101,1970-01-01T00:00:00.000Z,misdial,true,2,2,0,0,0,3,0,,false
    L4,555-0102,1970-01-01T00:01:00.000Z,missed,true,5,5,0,0,0,2,0,,false
    L6,555-0103,1970-01-01T00:02:00.000Z,answered,true,60,3,0,0,57,2,0,,false
    L8,555-0104,1970-01-01T00:04:00.000Z,misdial,true,4,1,3,0,0,1,0,,false
    L9,555-0105,1970-01-01T00:05:00.000Z,voicemail,true,30,1,29,0,0,1,0,,false
    """
}

test "--only misdial lists the misdials" with scenarios {
  expect output_of(short_calls, "--misdial 5 --only misdial") == """
    5 calls in 9 legs: 1 answered, 1 voicemail, 1 missed, 2 misdial
    Legs that rang unanswered: 3, of which 0 in answered calls
    Callers' time: 101s = ringing 12s + menu 32s + hold 0s + talk 57s
    Transfers: 0, of which 0 stranded the caller

    Call L1 from 555-0101 at 1970-01-01T00:00:00.000Z: misdial
      0:00  ringing  2s  201, 202
      Time: 2s = ringing 2s + menu 0s + hold 0s + talk 0s
      Legs: L1, L2, L3

    Call L8 from 555-0104 at 1970-01-01T00:04:00.000Z: misdial
      0:00  ringing  1s
      0:01  menu     3s  in voicemail main
      Time: 4s = ringing 1s + menu 3s + hold 0s + talk 0s
      Legs: L8
    """
}

test "a call of exactly the limit is no misdial, and a count of 0 is left out" with scenarios {
  expect output_of(short_calls, "--misdial 2 --only missed") == """
    5 calls in 9 legs: 1 answered, 2 voicemail, 2 missed
    Legs that rang unanswered: 3, of which 0 in answered calls
    Callers' time: 101s = ringing 12s + menu 32s + hold 0s + talk 57s
    Transfers: 0, of which 0 stranded the caller

    Call L1 from 555-0101 at 1970-01-01T00:00:00.000Z: missed
      0:00  ringing  2s  201, 202
      Time: 2s = ringing 2s + menu 0s + hold 0s + talk 0s
      Legs: L1, L2, L3

    Call L4 from 555-0102 at 1970-01-01T00:01:00.000Z: missed
      0:00  ringing  5s  201
      Time: 5s = ringing 5s + menu 0s + hold 0s + talk 0s
      Legs: L4, L5
    """
}

test "a misdial goes by whole seconds, and needs a hangup" with scenarios {
  log = """
    time,leg,event,name,other_leg
    2027-01-05T09:00:00.900000Z,L1,incoming,555-0101,
    2027-01-05T09:00:05.100000Z,L1,hangup,,
    2027-01-05T09:00:10Z,L2,incoming,555-0102,
    2027-01-05T09:00:14.900000Z,L2,hangup,,
    2027-01-05T09:00:18Z,L3,incoming,555-0103,
    2027-01-05T09:00:20Z,L4,incoming,555-0104,
    2027-01-05T09:00:20Z,L4,hangup,,
    """
  expect output_of_log(log, "--misdial 5 --only missed") == """
    4 calls in 4 legs: 0 answered, 0 voicemail, 1 missed, 2 misdial, 1 unfinished
    Legs that rang unanswered: 0, of which 0 in answered calls
    Callers' time: 9s = ringing 9s + menu 0s + hold 0s + talk 0s
    Transfers: 0, of which 0 stranded the caller
    Note: 1 leg has no hangup, so any caller there isn't in the callers' time

    Call L1 from 555-0101 at 2027-01-05T09:00:00.900000Z: missed
      0:00  ringing  5s
      Time: 5s = ringing 5s + menu 0s + hold 0s + talk 0s
      Legs: L1
    """
}

test "a misdial isn't let down, and clears no call" with scenarios {
  script = """
    0 L1 incoming 555-0101; 20 L1 hangup
    60 L2 incoming 555-0101; 62 L2 hangup
    120 L3 incoming 555-0102; 123 L3 hangup
    180 L4 incoming anonymous; 181 L4 hangup
    240 L5 incoming 555-0103; 241 L5 voicemail main; 243 L5 hangup
    300 L6 incoming 555-0104; 305 L6 hangup
    360 L7 incoming 555-0104; 360 L8 ring 201 L7; 363 L7 join CL7; 363 L8 join CL7; 400 L7 hangup
    400 L8 hangup
    """
  expect output_of(script, "--misdial 5 --callbacks") == """
    2 calls let down: 1 owed, 1 got through, 0 rung back, 0 with no number

    Ring 555-0101
      Call L1 from 555-0101 at 1970-01-01T00:00:00.000Z: missed
    """
}

test "a row that's dated before its leg's start is the one that's refused" with scenarios {
  with_command(() => {
    run = run_command("", input: log_of("0 L1 hold; 5 L1 incoming 555-0101; 9 L1 hangup"))
    expect run.exit_code == 1 and run.stdout == ""
    expect run.stderr == "legs: line 2: leg L1 has a row before it begins on line 3\n"
  })
}

test "a short call is no misdial if it had talk or was stranded" with scenarios {
  script = """
    0 L1 incoming 555-0101; 0 L2 ring 201 L1; 1 L2 transfer 410 L1; 1 L2 hangup; 4 L1 hangup
    60 L3 incoming 555-0102; 60 L4 ring 201 L3; 64 L3 join C3; 64 L4 join C3; 66 L3 hangup
    66 L4 hangup; 120 L5 incoming 555-0103; 124 L5 hangup
    """
  expect output_of(script, "--misdial 10 --format csv") == """
    call,from,start,outcome,is_over,seconds,ringing,menu,hold,talk,legs,transfers,stranded_by,in_doubt
    L1,555-0101,1970-01-01T00:00:00.000Z,missed,true,4,4,0,0,0,2,1,201,false
    L3,555-0102,1970-01-01T00:01:00.000Z,answered,true,6,4,0,0,2,2,0,,false
    L5,555-0103,1970-01-01T00:02:00.000Z,misdial,true,4,4,0,0,0,1,0,,false
    """
}

test "what a phone does after handing the caller on isn't in their call" with scenarios {
  script = """
    0 L1 incoming 555-0101; 0 L2 ring 201 L1; 4 L1 join C1; 4 L2 join C1; 20 L1 queue sales
    60 L3 ring 305 L2; 65 L2 join C2; 65 L3 join C2; 120 L2 hangup; 120 L3 hangup; 200 L1 hangup
    300 L11 incoming 555-0102; 300 L12 ring 201 L11; 304 L11 join C11; 304 L12 join C11
    319 L13 dial 201; 320 L13 transfer sales L11; 320 L13 hangup; 321 L11 queue sales
    360 L14 ring 555-0999 L12; 380 L14 hangup; 420 L12 hangup; 500 L11 hangup
    """
  expect output_of(script, "") == """
    2 calls in 7 legs: 2 answered, 0 voicemail, 0 missed
    Legs that rang unanswered: 1, of which 0 in answered calls
    Callers' time: 400s = ringing 8s + menu 0s + hold 359s + talk 33s
    Transfers: 2, of which 2 stranded the caller

    Stranded callers
      Call L1 from 555-0101 at 1970-01-01T00:00:00.000Z
        201 let go of the caller without consulting (no transfer was logged): 180s in queue sales, then the call ended
      Call L11 from 555-0102 at 1970-01-01T00:05:00.000Z
        201 transferred to sales without consulting: 179s in queue sales, then the call ended

    Call L1 from 555-0101 at 1970-01-01T00:00:00.000Z: answered, then stranded
      0:00  ringing    4s  201
      0:04  talk      16s  with 201
      0:20                 > 201 let go of the caller without consulting (no transfer was logged): STRANDED
      0:20  hold     180s  in queue sales
      Time: 200s = ringing 4s + menu 0s + hold 180s + talk 16s
      Legs: L1, L2

    Call L11 from 555-0102 at 1970-01-01T00:05:00.000Z: answered, then stranded
      0:00  ringing    4s  201
      0:04  talk      17s  with 201
      0:21                 > 201 transferred to sales without consulting: STRANDED
      0:21  hold     179s  in queue sales
      Time: 200s = ringing 4s + menu 0s + hold 179s + talk 17s
      Legs: L11, L12, L13
    """
}

test "a caller who holds for someone who stepped out isn't stranded" with scenarios {
  script = """
    0 L1 incoming 555-0101; 0 L2 ring 201 L1; 4 L1 join C1; 4 L2 join C1; 10 L3 ring 202 L2
    12 L3 join C1; 30 L2 join C2; 31 L1 hold; 31 L3 hangup; 32 L4 ring 305 L2; 35 L4 join C2
    120 L1 hangup; 130 L2 hangup; 130 L4 hangup
    """
  expect output_of(script, "") == """
    1 call in 4 legs: 1 answered, 0 voicemail, 0 missed
    Legs that rang unanswered: 0, of which 0 in answered calls
    Callers' time: 120s = ringing 4s + menu 0s + hold 89s + talk 27s
    Transfers: 0, of which 0 stranded the caller

    Call L1 from 555-0101 at 1970-01-01T00:00:00.000Z: answered
      0:00  ringing   4s  201
      0:04  talk      8s  with 201
      0:12  talk     18s  with 201, 202
      0:30  talk      1s  with 202
      0:31  hold     89s  on hold
      0:32                (201 rang 305 for 3s)
      0:35                (201 spoke privately with 305 for 85s)
      Time: 120s = ringing 4s + menu 0s + hold 89s + talk 27s
      Legs: L1, L2, L3, L4
    """
  expect output_of(script, "--callbacks") == """
    1 call let down: 1 owed, 0 got through, 0 rung back, 0 with no number

    Ring 555-0101
      Call L1 from 555-0101 at 1970-01-01T00:00:00.000Z: ended on hold
    """
}

test "whoever steps out has the caller until a hangup, another caller or a transfer"
    with scenarios {
  script = """
    0 L1 incoming 555-0101; 0 L2 ring 201 L1; 4 L1 join C1; 4 L2 join C1; 10 L3 ring 202 L2
    12 L3 join C1; 30 L2 join C2; 31 L1 hold; 31 L3 hangup; 32 L4 ring 305 L2; 35 L4 join C2
    60 L4 hangup; 60 L2 join C1; 60 L1 resume; 120 L1 hangup; 120 L2 hangup
    300 L11 incoming 555-0102; 300 L12 ring 201 L11; 304 L11 join C11; 304 L12 join C11
    310 L13 ring 202 L12; 312 L13 join C11; 330 L12 join C12; 331 L11 hold; 331 L13 hangup
    332 L14 ring 305 L12; 335 L14 join C12; 400 L12 hangup; 400 L14 hangup; 420 L11 hangup
    600 L21 incoming 555-0103; 600 L22 ring 201 L21; 604 L21 join C21; 604 L22 join C21
    610 L23 ring 202 L22; 612 L23 join C21; 630 L22 leave C21; 635 L24 incoming 555-0104
    635 L24 queue sales; 640 L24 join C22; 640 L22 join C22; 660 L21 hold; 660 L23 hangup
    720 L21 hangup; 730 L24 hangup; 730 L22 hangup
    900 L31 incoming 555-0105; 900 L32 ring 201 L31; 904 L31 join C31; 904 L32 join C31
    910 L33 ring 202 L32; 912 L33 join C31; 930 L32 transfer 202 L31; 960 L31 hold
    960 L33 hangup; 1020 L31 hangup; 1030 L32 hangup
    """
  expect output_of(script, "--format csv") == """
    call,from,start,outcome,is_over,seconds,ringing,menu,hold,talk,legs,transfers,stranded_by,in_doubt
    L1,555-0101,1970-01-01T00:00:00.000Z,answered,true,120,4,0,29,87,4,0,,false
    L11,555-0102,1970-01-01T00:05:00.000Z,answered,true,120,4,0,89,27,4,1,201,false
    L21,555-0103,1970-01-01T00:10:00.000Z,answered,true,120,4,0,60,56,3,1,202,false
    L24,555-0104,1970-01-01T00:10:35.000Z,answered,true,95,0,0,5,90,2,0,,false
    L31,555-0105,1970-01-01T00:15:00.000Z,answered,true,120,4,0,60,56,3,2,202,false
    """
}

test "a phone rings on only for the caller whose transfer names it" with scenarios {
  script = """
    0 L1 incoming 555-0101; 0 L2 ring 201 L1; 2 L1 join C1; 2 L2 join C1; 10 L1 hold
    11 L3 incoming 555-0102; 11 L4 ring 201 L3; 13 L3 join C2; 13 L4 join C2; 20 L3 hold
    22 L5 dial 201; 22 L6 ring 305 L5; 25 L2 transfer 305 L1; 25 L1 resume; 25 L2 hangup
    25 L5 hangup; 27 L4 transfer 410 L3; 27 L3 resume; 27 L4 hangup; 55 L6 hangup; 55 L1 hangup
    55 L3 hangup
    300 L11 incoming 555-0103; 300 L12 ring 201 L11; 302 L11 join C11; 302 L12 join C11
    310 L11 hold; 311 L13 incoming 555-0104; 311 L14 ring 201 L13; 313 L13 join C12
    313 L14 join C12; 320 L13 hold; 322 L15 dial 201; 322 L16 ring 305 L15
    325 L14 transfer 410 L13; 325 L13 resume; 325 L14 hangup; 327 L12 transfer 305 L11
    327 L11 resume; 327 L12 hangup; 327 L15 hangup; 355 L16 hangup; 355 L11 hangup
    355 L13 hangup
    """
  expect output_of(script, "--format summary") == """
    4 calls in 12 legs: 4 answered, 0 voicemail, 0 missed
    Legs that rang unanswered: 2, of which 2 in answered calls
    Callers' time: 198s = ringing 66s + menu 0s + hold 102s + talk 30s
    Transfers: 4, of which 4 stranded the caller

    Stranded callers
      Call L1 from 555-0101 at 1970-01-01T00:00:00.000Z
        201 transferred to 305 without consulting: 30s ringing, then the call ended
      Call L3 from 555-0102 at 1970-01-01T00:00:11.000Z
        201 transferred to 410 without consulting: 28s in silence, then the call ended
      Call L11 from 555-0103 at 1970-01-01T00:05:00.000Z
        201 transferred to 305 without consulting: 28s ringing, then the call ended
      Call L13 from 555-0104 at 1970-01-01T00:05:11.000Z
        201 transferred to 410 without consulting: 30s in silence, then the call ended
    """
}
