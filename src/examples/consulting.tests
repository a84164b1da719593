// The owner's examples of consultations, with all that the command prints.
import server/scenarios
import ../setup { output_of }

test "a consultation is the transferred caller's, though the phone took another in between"
    with scenarios {
  script = """
    0 L1 incoming 555-0101; 0 L2 ring 201 L1; 5 L1 join C1; 5 L2 join C1
    18 L3 incoming 555-0102; 18 L4 ring 201 L3; 20 L1 hold; 22 L3 join C2; 22 L4 join C2
    40 L3 hangup; 40 L4 hangup; 42 L5 dial 201; 42 L6 ring 305 L5; 47 L5 join C3; 47 L6 join C3
    67 L2 transfer 305 L1; 67 L2 hangup; 67 L5 hangup; 67 L6 join C1; 67 L1 resume
    200 L1 hangup; 200 L6 hangup
    """
  expect output_of(script, "") == """
    2 calls in 6 legs: 2 answered, 0 voicemail, 0 missed
    Legs that rang unanswered: 0, of which 0 in answered calls
    Callers' time: 222s = ringing 9s + menu 0s + hold 47s + talk 166s
    Transfers: 1, of which 0 stranded the caller

    Call L1 from 555-0101 at 1970-01-01T00:00:00.000Z: answered
      0:00  ringing    5s  201
      0:05  talk      15s  with 201
      0:20  hold      47s  on hold
      0:42                 (201 rang 305 for 5s)
      0:47                 (201 spoke privately with 305 for 20s)
      1:07                 > 201 transferred to 305 after consulting 305: reached 305 at once
      1:07  talk     133s  with 305
      Time: 200s = ringing 5s + menu 0s + hold 47s + talk 148s
      Legs: L1, L2, L5, L6

    Call L3 from 555-0102 at 1970-01-01T00:00:18.000Z: answered
      0:00  ringing   4s  201
      0:04  talk     18s  with 201
      Time: 22s = ringing 4s + menu 0s + hold 0s + talk 18s
      Legs: L3, L4
    """
}

test "a transferred caller's consultation isn't shown to another who is still holding"
    with scenarios {
  script = """
    0 L1 incoming 555-0101; 0 L2 ring 201 L1; 5 L1 join C1; 5 L2 join C1
    18 L3 incoming 555-0102; 18 L4 ring 201 L3; 20 L1 hold; 22 L3 join C2; 22 L4 join C2
    30 L3 hold; 42 L5 dial 201; 42 L6 ring 305 L5; 47 L5 join C3; 47 L6 join C3
    67 L2 transfer 305 L1; 67 L2 hangup; 67 L5 hangup; 67 L6 join C1; 67 L1 resume
    70 L3 resume; 80 L4 transfer 410 L3; 80 L4 hangup; 80 L7 ring 410 L3
    110 L7 hangup; 110 L3 hangup; 200 L1 hangup; 200 L6 hangup
    """
  expect output_of(script, "") == """
    2 calls in 7 legs: 2 answered, 0 voicemail, 0 missed
    Legs that rang unanswered: 1, of which 1 in answered calls
    Callers' time: 292s = ringing 39s + menu 0s + hold 87s + talk 166s
    Transfers: 2, of which 1 stranded the caller

    Stranded callers
      Call L3 from 555-0102 at 1970-01-01T00:00:18.000Z
        201 transferred to 410 without consulting: 30s ringing, then the call ended

    Call L1 from 555-0101 at 1970-01-01T00:00:00.000Z: answered
      0:00  ringing    5s  201
      0:05  talk      15s  with 201
      0:20  hold      47s  on hold
      0:42                 (201 rang 305 for 5s)
      0:47                 (201 spoke privately with 305 for 20s)
      1:07                 > 201 transferred to 305 after consulting 305: reached 305 at once
      1:07  talk     133s  with 305
      Time: 200s = ringing 5s + menu 0s + hold 47s + talk 148s
      Legs: L1, L2, L5, L6

    Call L3 from 555-0102 at 1970-01-01T00:00:18.000Z: answered, then stranded
      0:00  ringing   4s  201
      0:04  talk      8s  with 201
      0:12  hold     40s  on hold
      0:52  talk     10s  with 201
      1:02                > 201 transferred to 410 without consulting: STRANDED
      1:02  ringing  30s  410
      Time: 92s = ringing 34s + menu 0s + hold 40s + talk 18s
      Legs: L3, L4, L7
    """
}

test "a consultation counts for a transfer if its sender stepped out of a conference for it"
    with scenarios {
  script = """
    0 L1 incoming 555-0101; 0 L2 ring 201 L1; 5 L1 join C1; 5 L2 join C1; 10 L3 ring 202 L1
    12 L3 join C1; 30 L2 hold; 32 L4 dial 201; 32 L5 ring 305 L4; 37 L4 join C2; 37 L5 join C2
    57 L2 transfer 305 L1; 57 L2 hangup; 57 L3 hangup; 57 L4 hangup; 57 L5 join C1
    200 L1 hangup; 200 L5 hangup
    """
  expect output_of(script, "") == """
    1 call in 5 legs: 1 answered, 0 voicemail, 0 missed
    Legs that rang unanswered: 0, of which 0 in answered calls
    Callers' time: 200s = ringing 5s + menu 0s + hold 0s + talk 195s
    Transfers: 1, of which 0 stranded the caller

    Call L1 from 555-0101 at 1970-01-01T00:00:00.000Z: answered
      0:00  ringing    5s  201
      0:05  talk       7s  with 201
      0:12  talk      18s  with 201, 202
      0:30  talk      27s  with 202
      0:32                 (201 rang 305 for 5s)
      0:37                 (201 spoke privately with 305 for 20s)
      0:57                 > 201 transferred to 305 after consulting 305: reached 305 at once
      0:57  talk     143s  with 305
      Time: 200s = ringing 5s + menu 0s + hold 0s + talk 195s
      Legs: L1, L2, L3, L4, L5
    """
}

test "a consultation counts for a transfer if the caller was held in the second of picking up"
    with scenarios {
  script = """
    0 L1 incoming 555-0101; 0 L2 ring 201 L1; 5 L1 join C1; 5 L2 join C1; 5 L1 hold
    7 L3 dial 201; 7 L4 ring 305 L3; 12 L3 join C2; 12 L4 join C2
    32 L2 transfer 300 L1; 32 L2 hangup; 32 L3 hangup; 32 L4 join C1; 32 L1 resume
    200 L1 hangup; 200 L4 hangup
    """
  expect output_of(script, "") == """
    1 call in 4 legs: 1 answered, 0 voicemail, 0 missed
    Legs that rang unanswered: 0, of which 0 in answered calls
    Callers' time: 200s = ringing 5s + menu 0s + hold 27s + talk 168s
    Transfers: 1, of which 0 stranded the caller

    Call L1 from 555-0101 at 1970-01-01T00:00:00.000Z: answered
      0:00  ringing    5s  201
      0:05  hold      27s  on hold
      0:07                 (201 rang 305 for 5s)
      0:12                 (201 spoke privately with 305 for 20s)
      0:32                 > 201 transferred to 300 after consulting 305: reached 305 at once
      0:32  talk     168s  with 305
      Time: 200s = ringing 5s + menu 0s + hold 27s + talk 168s
      Legs: L1, L2, L3, L4
    """
}

test "a consultation doesn't count for a transfer if another caller was spoken to in between"
    with scenarios {
  script = """
    0 L1 incoming 555-0101; 0 L2 ring 201 L1; 5 L1 join C1; 5 L2 join C1
    18 L3 incoming 555-0102; 18 L4 ring 201 L3; 20 L1 hold; 22 L3 join C2; 22 L4 join C2
    30 L3 hold; 42 L5 dial 201; 42 L6 ring 305 L5; 47 L5 join C3; 47 L6 join C3
    60 L5 hangup; 60 L6 hangup; 62 L3 resume; 75 L3 hangup; 75 L4 hangup; 77 L1 resume
    80 L2 transfer 305 L1; 80 L2 hangup; 80 L7 ring 305 L1; 110 L7 hangup; 110 L1 hangup
    """
  expect output_of(script, "--format summary") == """
    2 calls in 7 legs: 2 answered, 0 voicemail, 0 missed
    Legs that rang unanswered: 1, of which 1 in answered calls
    Callers' time: 167s = ringing 39s + menu 0s + hold 89s + talk 39s
    Transfers: 1, of which 1 stranded the caller

    Stranded callers
      Call L1 from 555-0101 at 1970-01-01T00:00:00.000Z
        201 transferred to 305 without consulting: 30s ringing, then the call ended
    """
}

test "what a phone does after handing the caller on isn't in their call" with scenarios {
  script = """
    0 L1 incoming 555-0101; 0 L2 ring 201 L1; 4 L1 join C1; 4 L2 join C1; 20 L1 queue sales
    60 L3 ring 305 L2; 65 L2 join C2; 65 L3 join C2; 120 L2 hangup; 120 L3 hangup; 200 L1 hangup
    300 L11 incoming 555-0102; 300 L12 ring 201 L11; 304 L11 join C11; 304 L12 join C11
    319 L13 dial 201; 320 L13 transfer sales L11; 320 L13 hangup; 321 L11 queue sales
    360 L14 ring 555-0999 L12; 380 L14 hangup; 420 L12 hangup; 500 L11 hangup
    """
  expect output_of(script, "") == """
    2 calls in 7 legs: 2 answered, 0 voicemail, 0 missed
    Legs that rang unanswered: 1, of which 0 in answered calls
    Callers' time: 400s = ringing 8s + menu 0s + hold 359s + talk 33s
    Transfers: 2, of which 2 stranded the caller

    Stranded callers
      Call L1 from 555-0101 at 1970-01-01T00:00:00.000Z
        201 let go of the caller without consulting (no transfer was logged): 180s in queue sales, then the call ended
      Call L11 from 555-0102 at 1970-01-01T00:05:00.000Z
        201 transferred to sales without consulting: 179s in queue sales, then the call ended

    Call L1 from 555-0101 at 1970-01-01T00:00:00.000Z: answered, then stranded
      0:00  ringing    4s  201
      0:04  talk      16s  with 201
      0:20                 > 201 let go of the caller without consulting (no transfer was logged): STRANDED
      0:20  hold     180s  in queue sales
      Time: 200s = ringing 4s + menu 0s + hold 180s + talk 16s
      Legs: L1, L2

    Call L11 from 555-0102 at 1970-01-01T00:05:00.000Z: answered, then stranded
      0:00  ringing    4s  201
      0:04  talk      17s  with 201
      0:21                 > 201 transferred to sales without consulting: STRANDED
      0:21  hold     179s  in queue sales
      Time: 200s = ringing 4s + menu 0s + hold 179s + talk 17s
      Legs: L11, L12, L13
    """
}

test "a transfer names each colleague who was consulted, even one from the conference"
    with scenarios {
  script = """
    0 L1 incoming 555-0101; 0 L2 ring 201 L1; 4 L1 join C1; 4 L2 join C1; 10 L3 ring 202 L2
    12 L3 join C1; 30 L1 hold; 50 L3 hangup; 52 L4 ring 305 L2; 52 L5 ring 306 L2; 56 L4 join C1
    56 L5 hangup; 70 L2 transfer 305 L1; 70 L2 hangup; 70 L1 resume; 100 L1 hangup; 100 L4 hangup
    """
  expect output_of(script, "") == """
    1 call in 5 legs: 1 answered, 0 voicemail, 0 missed
    Legs that rang unanswered: 1, of which 1 in answered calls
    Callers' time: 100s = ringing 4s + menu 0s + hold 40s + talk 56s
    Transfers: 1, of which 0 stranded the caller

    Call L1 from 555-0101 at 1970-01-01T00:00:00.000Z: answered
      0:00  ringing   4s  201
      0:04  talk      8s  with 201
      0:12  talk     18s  with 201, 202
      0:30  hold     40s  on hold
      0:30                (201 spoke privately with 202 for 20s)
      0:52                (201 rang 305, 306 for 4s)
      0:56                (201 spoke privately with 305 for 14s)
      1:10                > 201 transferred to 305 after consulting 202, 305: reached 305 at once
      1:10  talk     30s  with 305
      Time: 100s = ringing 4s + menu 0s + hold 40s + talk 56s
      Legs: L1, L2, L3, L4, L5
    """
}
