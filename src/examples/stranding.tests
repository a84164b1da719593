// The owner's examples of transfers and strandings, with all that the command prints.
import server/scenarios
import ../setup { output_of, output_of_log }

test "a caller who holds for someone who stepped out isn't stranded" with scenarios {
  script = """
    0 L1 incoming 555-0101; 0 L2 ring 201 L1; 4 L1 join C1; 4 L2 join C1; 10 L3 ring 202 L2
    12 L3 join C1; 30 L2 join C2; 31 L1 hold; 31 L3 hangup; 32 L4 ring 305 L2; 35 L4 join C2
    120 L1 hangup; 130 L2 hangup; 130 L4 hangup
    """
  expect output_of(script, "") == """
    1 call in 4 legs: 1 answered, 0 voicemail, 0 missed
    Legs that rang unanswered: 0, of which 0 in answered calls
    Callers' time: 120s = ringing 4s + menu 0s + hold 89s + talk 27s
    Transfers: 0, of which 0 stranded the caller

    Call L1 from 555-0101 at 1970-01-01T00:00:00.000Z: answered
      0:00  ringing   4s  201
      0:04  talk      8s  with 201
      0:12  talk     18s  with 201, 202
      0:30  talk      1s  with 202
      0:31  hold     89s  on hold
      0:32                (201 rang 305 for 3s)
      0:35                (201 spoke privately with 305 for 85s)
      Time: 120s = ringing 4s + menu 0s + hold 89s + talk 27s
      Legs: L1, L2, L3, L4
    """
  expect output_of(script, "--callbacks") == """
    1 call let down: 1 owed, 0 got through, 0 rung back, 0 with no number

    Ring 555-0101
      Call L1 from 555-0101 at 1970-01-01T00:00:00.000Z: ended on hold
    """
}

test "whoever steps out has the caller until a hangup, another caller or a transfer"
    with scenarios {
  script = """
    0 L1 incoming 555-0101; 0 L2 ring 201 L1; 4 L1 join C1; 4 L2 join C1; 10 L3 ring 202 L2
    12 L3 join C1; 30 L2 join C2; 31 L1 hold; 31 L3 hangup; 32 L4 ring 305 L2; 35 L4 join C2
    60 L4 hangup; 60 L2 join C1; 60 L1 resume; 120 L1 hangup; 120 L2 hangup
    300 L11 incoming 555-0102; 300 L12 ring 201 L11; 304 L11 join C11; 304 L12 join C11
    310 L13 ring 202 L12; 312 L13 join C11; 330 L12 join C12; 331 L11 hold; 331 L13 hangup
    332 L14 ring 305 L12; 335 L14 join C12; 400 L12 hangup; 400 L14 hangup; 420 L11 hangup
    600 L21 incoming 555-0103; 600 L22 ring 201 L21; 604 L21 join C21; 604 L22 join C21
    610 L23 ring 202 L22; 612 L23 join C21; 630 L22 leave C21; 635 L24 incoming 555-0104
    635 L24 queue sales; 640 L24 join C22; 640 L22 join C22; 660 L21 hold; 660 L23 hangup
    720 L21 hangup; 730 L24 hangup; 730 L22 hangup
    900 L31 incoming 555-0105; 900 L32 ring 201 L31; 904 L31 join C31; 904 L32 join C31
    910 L33 ring 202 L32; 912 L33 join C31; 930 L32 transfer 202 L31; 960 L31 hold
    960 L33 hangup; 1020 L31 hangup; 1030 L32 hangup
    """
  expect output_of(script, "--format csv") == """
    call,from,start,outcome,is_over,seconds,ringing,menu,hold,talk,legs,transfers,stranded_by,in_doubt
    L1,555-0101,1970-01-01T00:00:00.000Z,answered,true,120,4,0,29,87,4,0,,false
    L11,555-0102,1970-01-01T00:05:00.000Z,answered,true,120,4,0,89,27,4,1,201,false
    L21,555-0103,1970-01-01T00:10:00.000Z,answered,true,120,4,0,60,56,3,1,202,false
    L24,555-0104,1970-01-01T00:10:35.000Z,answered,true,95,0,0,5,90,2,0,,false
    L31,555-0105,1970-01-01T00:15:00.000Z,answered,true,120,4,0,60,56,3,2,202,false
    """
}

test "someone who stepped out is named for a queue only if the others had hung up on a hold"
    with scenarios {
  script = """
    0 L1 incoming 555-0101; 0 L2 ring 201 L1; 4 L1 join C1; 4 L2 join C1; 10 L3 ring 202 L2
    12 L3 join C1; 30 L2 leave; 40 L3 hangup; 40 L1 queue sales; 100 L1 hangup; 130 L2 hangup
    300 L11 incoming 555-0102; 300 L12 ring 201 L11; 304 L11 join C11; 304 L12 join C11
    310 L13 ring 202 L12; 312 L13 join C11; 330 L12 leave; 340 L13 hangup; 340 L11 hold
    360 L11 queue sales; 400 L11 hangup; 430 L12 hangup
    """
  expect output_of(script, "--format summary") == """
    2 calls in 6 legs: 2 answered, 0 voicemail, 0 missed
    Legs that rang unanswered: 0, of which 0 in answered calls
    Callers' time: 200s = ringing 8s + menu 0s + hold 120s + talk 72s
    Transfers: 2, of which 2 stranded the caller

    Stranded callers
      Call L1 from 555-0101 at 1970-01-01T00:00:00.000Z
        202 let go of the caller without consulting (no transfer was logged): 60s in queue sales, then the call ended
      Call L11 from 555-0102 at 1970-01-01T00:05:00.000Z
        201 let go of the caller without consulting (no transfer was logged): 40s in queue sales, then the call ended
    """
}

test "a stranding is in doubt if someone stepped out to a caller who has no hangup" with scenarios {
  script = """
    0 L1 incoming 555-0101; 0 L1 join C1; 10 L2 incoming 555-0102; 10 L3 ring 201 L2
    14 L2 join C2; 14 L3 join C2; 20 L4 ring 202 L3; 22 L4 join C2; 40 L3 join C1; 41 L2 hold
    41 L4 hangup; 100 L2 hangup; 110 L3 hangup
    """
  expect output_of(script, "--only stranded") == """
    2 calls in 4 legs: 2 answered, 0 voicemail, 0 missed
    Legs that rang unanswered: 0, of which 0 in answered calls
    Callers' time: 90s = ringing 4s + menu 0s + hold 59s + talk 27s
    Transfers: 1, of which 1 stranded the caller
    Note: 1 leg has no hangup, so any caller there isn't in the callers' time
    Note: 1 call is in doubt, since a lost hangup can hide a missed or stranded caller

    Stranded callers
      Call L2 from 555-0102 at 1970-01-01T00:00:10.000Z
        202 let go of the caller without consulting (no transfer was logged): 59s on hold, then the call ended

    Call L2 from 555-0102 at 1970-01-01T00:00:10.000Z: answered, then stranded
      In doubt: the log has no hangup for L1
      0:00  ringing   4s  201
      0:04  talk      8s  with 201
      0:12  talk     18s  with 201, 202
      0:30  talk      1s  with 202
      0:31                > 202 let go of the caller without consulting (no transfer was logged): STRANDED
      0:31  hold     59s  on hold
      Time: 90s = ringing 4s + menu 0s + hold 59s + talk 27s
      Legs: L2, L3, L4
    """
}

test "a caller may be passed on again, reach someone, and get back to the sender" with scenarios {
  log = """
    time,leg,event,name,other_leg
    2027-01-05T09:00:00Z,L1,incoming,555-0101,
    2027-01-05T09:00:02Z,L1,menu,main,
    2027-01-05T09:00:10Z,L1,queue,sales,
    2027-01-05T09:00:12Z,L2,ring,201,L1
    2027-01-05T09:00:12Z,L3,ring,202,L1
    2027-01-05T09:00:20Z,L1,join,C1,
    2027-01-05T09:00:20Z,L2,join,C1,
    2027-01-05T09:00:20Z,L3,hangup,,
    2027-01-05T09:00:50Z,L2,transfer,305,L1
    2027-01-05T09:00:50Z,L2,hangup,,
    2027-01-05T09:00:50Z,L4,ring,305,L1
    2027-01-05T09:01:00Z,L4,transfer,410,L1
    2027-01-05T09:01:00Z,L4,hangup,,
    2027-01-05T09:01:00Z,L5,ring,410,L1
    2027-01-05T09:01:10Z,L5,join,C1,
    2027-01-05T09:01:30Z,L5,transfer,,L1
    2027-01-05T09:01:30Z,L6,ring,306,L1
    2027-01-05T09:01:40Z,L6,hangup,,
    2027-01-05T09:01:40Z,L5,join,C1,
    2027-01-05T09:02:00Z,L1,hangup,,
    2027-01-05T09:02:00Z,L5,hangup,,
    """
  expect output_of_log(log, "") == """
    1 call in 6 legs: 1 answered, 0 voicemail, 0 missed
    Legs that rang unanswered: 3, of which 3 in answered calls
    Callers' time: 120s = ringing 32s + menu 8s + hold 10s + talk 70s
    Transfers: 3, of which 0 stranded the caller

    Call L1 from 555-0101 at 2027-01-05T09:00:00Z: answered
      0:00  ringing   2s
      0:02  menu      8s  in menu main
      0:10  hold     10s  in queue sales, while 201, 202 rang
      0:20  talk     30s  with 201
      0:50                > 201 transferred to 305 without consulting: passed on again
      0:50  ringing  20s  305, 410
      1:00                > 305 transferred to 410 without consulting: reached 410 after 10s
      1:10  talk     20s  with 410
      1:30                > 410 transferred without consulting: back with 410 after 10s
      1:30  ringing  10s  306
      1:40  talk     20s  with 410
      Time: 120s = ringing 32s + menu 8s + hold 10s + talk 70s
      Legs: L1, L2, L3, L4, L5, L6
    """
}
