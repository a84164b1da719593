// The owner's examples of ringing that a transfer passes on, with all that the command prints.
import server/scenarios
import ../setup { output_of }

test "phones ring on for the caller if the line that rang them has only just hung up"
    with scenarios {
  script = """
    0 L1 incoming 555-0101; 0 L2 ring 201 L1; 5 L1 join C1; 5 L2 join C1; 30 L1 hold
    32 L3 dial 201; 32 L4 ring 305 L3; 38 L3 hangup
    40 L2 transfer 305 L1; 40 L2 hangup; 40 L1 resume; 70 L4 hangup; 70 L1 hangup
    100 L5 incoming 555-0102; 100 L6 ring 202 L5; 105 L5 join C2; 105 L6 join C2; 130 L5 hold
    132 L7 dial 202; 132 L8 ring 305 L7; 137 L7 hangup
    140 L6 transfer 305 L5; 140 L6 hangup; 140 L5 resume; 170 L8 hangup; 170 L5 hangup
    """
  expect output_of(script, "--format summary") == """
    2 calls in 8 legs: 2 answered, 0 voicemail, 0 missed
    Legs that rang unanswered: 2, of which 2 in answered calls
    Callers' time: 140s = ringing 40s + menu 0s + hold 50s + talk 50s
    Transfers: 2, of which 2 stranded the caller

    Stranded callers
      Call L1 from 555-0101 at 1970-01-01T00:00:00.000Z
        201 transferred to 305 without consulting: 30s ringing, then the call ended
      Call L5 from 555-0102 at 1970-01-01T00:01:40.000Z
        202 transferred to 305 without consulting: 30s in silence, then the call ended
    """
}

test "a phone rings on only for the caller whose transfer names it" with scenarios {
  script = """
    0 L1 incoming 555-0101; 0 L2 ring 201 L1; 2 L1 join C1; 2 L2 join C1; 10 L1 hold
    11 L3 incoming 555-0102; 11 L4 ring 201 L3; 13 L3 join C2; 13 L4 join C2; 20 L3 hold
    22 L5 dial 201; 22 L6 ring 305 L5; 25 L2 transfer 305 L1; 25 L1 resume; 25 L2 hangup
    25 L5 hangup; 27 L4 transfer 410 L3; 27 L3 resume; 27 L4 hangup; 55 L6 hangup; 55 L1 hangup
    55 L3 hangup
    300 L11 incoming 555-0103; 300 L12 ring 201 L11; 302 L11 join C11; 302 L12 join C11
    310 L11 hold; 311 L13 incoming 555-0104; 311 L14 ring 201 L13; 313 L13 join C12
    313 L14 join C12; 320 L13 hold; 322 L15 dial 201; 322 L16 ring 305 L15
    325 L14 transfer 410 L13; 325 L13 resume; 325 L14 hangup; 327 L12 transfer 305 L11
    327 L11 resume; 327 L12 hangup; 327 L15 hangup; 355 L16 hangup; 355 L11 hangup
    355 L13 hangup
    """
  expect output_of(script, "--format summary") == """
    4 calls in 12 legs: 4 answered, 0 voicemail, 0 missed
    Legs that rang unanswered: 2, of which 2 in answered calls
    Callers' time: 198s = ringing 66s + menu 0s + hold 102s + talk 30s
    Transfers: 4, of which 4 stranded the caller

    Stranded callers
      Call L1 from 555-0101 at 1970-01-01T00:00:00.000Z
        201 transferred to 305 without consulting: 30s ringing, then the call ended
      Call L3 from 555-0102 at 1970-01-01T00:00:11.000Z
        201 transferred to 410 without consulting: 28s in silence, then the call ended
      Call L11 from 555-0103 at 1970-01-01T00:05:00.000Z
        201 transferred to 305 without consulting: 28s ringing, then the call ended
      Call L13 from 555-0104 at 1970-01-01T00:05:11.000Z
        201 transferred to 410 without consulting: 30s in silence, then the call ended
    """
}

test "a phone rings on for the caller whose transfer names the number that forwarded to it"
    with scenarios {
  script = """
    0 L1 incoming 555-0101; 0 L2 ring 201 L1; 2 L1 join C1; 2 L2 join C1; 10 L1 hold
    11 L3 incoming 555-0102; 11 L4 ring 201 L3; 13 L3 join C2; 13 L4 join C2; 20 L3 hold
    22 L5 dial 201; 22 L6 ring sales L5; 23 L7 ring 305 L6; 23 L6 hangup; 25 L2 transfer sales L1
    25 L1 resume; 25 L2 hangup; 25 L5 hangup; 27 L4 transfer 410 L3; 27 L3 resume; 27 L4 hangup
    55 L7 hangup; 55 L1 hangup; 55 L3 hangup
    """
  expect output_of(script, "--format summary") == """
    2 calls in 7 legs: 2 answered, 0 voicemail, 0 missed
    Legs that rang unanswered: 2, of which 2 in answered calls
    Callers' time: 99s = ringing 34s + menu 0s + hold 50s + talk 15s
    Transfers: 2, of which 2 stranded the caller

    Stranded callers
      Call L1 from 555-0101 at 1970-01-01T00:00:00.000Z
        201 transferred to sales without consulting: 30s ringing, then the call ended
      Call L3 from 555-0102 at 1970-01-01T00:00:11.000Z
        201 transferred to 410 without consulting: 28s in silence, then the call ended
    """
}
