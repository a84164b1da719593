// The owner's examples of --callbacks, with all that the command prints.
import server/scenarios
import ../setup { output_of }

test "--callbacks lists who is still owed a call" with scenarios {
  script = """
    0 L1 incoming 555-0101; 20 L1 hangup
    60 L2 incoming 555-0102; 60 L3 ring 202 L2; 65 L2 join CL2; 65 L3 join CL2
    90 L3 transfer 410 L2; 90 L3 hangup; 90 L4 ring 410 L2; 120 L4 hangup; 120 L2 hangup
    180 L5 incoming 555-0103; 185 L5 voicemail main; 210 L5 hangup
    240 L6 incoming 555-0104; 240 L7 ring 201 L6; 245 L6 join CL6; 245 L7 join CL6; 260 L6 hold
    400 L6 hangup; 400 L7 hangup
    420 L8 incoming anonymous; 430 L8 hangup
    600 L9 incoming 555-0101; 600 L10 ring 201 L9; 605 L9 join CL9; 605 L10 join CL9; 700 L9 hangup
    700 L10 hangup
    720 L11 dial 203; 720 L12 ring 5550103 L11; 728 L11 join C1; 728 L12 join C1; 800 L11 hangup
    800 L12 hangup
    840 L13 dial 203; 840 L14 ring 555-0102 L13; 870 L13 hangup; 870 L14 hangup
    900 L15 incoming 555.0102; 915 L15 hangup
    960 L16 dial 204; 960 L17 ring 555-0102 L16; 990 L16 hangup; 990 L17 hangup
    """
  expect output_of(script, "--callbacks") == """
    6 calls let down: 3 owed, 1 got through, 1 rung back, 1 with no number

    Ring 555-0102
      Call L2 from 555-0102 at 1970-01-01T00:01:00.000Z: stranded by 202
      Call L15 from 555.0102 at 1970-01-01T00:15:00.000Z: missed
      Tries: 2, the last by 204 at 1970-01-01T00:16:00.000Z

    Ring 555-0104
      Call L6 from 555-0104 at 1970-01-01T00:04:00.000Z: ended on hold

    No number
      Call L8 from anonymous at 1970-01-01T00:07:00.000Z: missed
    """
  expect output_of(script, "--callbacks --format csv") == """
    call,from,start,reason,status,cleared_by,waited,tries
    L1,555-0101,1970-01-01T00:00:00.000Z,missed,got_through,L9,580,0
    L2,555-0102,1970-01-01T00:01:00.000Z,stranded,owed,,,2
    L5,555-0103,1970-01-01T00:03:00.000Z,voicemail,rung_back,L12,510,0
    L6,555-0104,1970-01-01T00:04:00.000Z,on_hold,owed,,,0
    L8,anonymous,1970-01-01T00:07:00.000Z,missed,no_number,,,0
    L15,555.0102,1970-01-01T00:15:00.000Z,missed,owed,,,1
    """
}

test "the summary of callbacks is one line" with scenarios {
  script = """
    0 L1 incoming 555-0101; 0 L2 ring 201 L1; 5 L1 join CL1; 5 L2 join CL1; 50 L1 hangup
    50 L2 hangup
    60 L3 incoming 555-0101; 80 L3 hangup
    """
  expect output_of(script, "--callbacks --format summary") == """
    1 call let down: 1 owed, 0 got through, 0 rung back, 0 with no number
    """
}

test "only a later call that went well gets a caller through" with scenarios {
  script = """
    0 L1 incoming 555-0101; 0 L2 ring 201 L1; 5 L1 join CL1; 5 L2 join CL1
    60 L3 incoming 555-0101; 80 L3 hangup; 300 L1 hangup; 300 L2 hangup
    360 L4 incoming 555-0101; 360 L5 ring 201 L4; 365 L4 join CL4; 365 L5 join CL4; 380 L4 hold
    420 L4 hangup; 420 L5 hangup
    480 L6 incoming 555-0102; 500 L6 hangup
    540 L7 incoming 555-01-02; 600 L7 hangup
    600 L8 incoming 5550102; 600 L9 ring 201 L8; 605 L8 join CL8; 605 L9 join CL8; 650 L9 hangup
    660 L8 hangup
    720 L10 incoming 555-0103; 720 L11 ring 202 L10; 725 L10 join CL10; 725 L11 join CL10
    725 L10 hold; 730 L11 transfer 410 L10; 730 L11 hangup; 760 L10 hangup
    780 L12 incoming 1-555-0103; 780 L13 ring 201 L12; 785 L12 join CL12; 785 L13 join CL12
    800 L12 hangup; 800 L13 hangup
    """
  expect output_of(script, "--callbacks --format csv") == """
    call,from,start,reason,status,cleared_by,waited,tries
    L3,555-0101,1970-01-01T00:01:00.000Z,missed,owed,,,0
    L4,555-0101,1970-01-01T00:06:00.000Z,on_hold,owed,,,0
    L6,555-0102,1970-01-01T00:08:00.000Z,missed,got_through,L8,100,0
    L7,555-01-02,1970-01-01T00:09:00.000Z,missed,got_through,L8,0,0
    L10,555-0103,1970-01-01T00:12:00.000Z,stranded,owed,,,0
    """
}

test "a caller is rung back by staff who talk with them, even through a forward" with scenarios {
  script = """
    0 L1 incoming 555-0101; 20 L1 hangup
    30 L2 incoming 555-0102; 40 L2 hangup
    45 L3 incoming 555-0103; 50 L3 hangup
    60 L4 dial 201; 60 L5 ring 555-0101 L4; 65 L4 join C1; 65 L5 join C1; 65 L5 hold; 90 L4 hangup
    90 L5 hangup
    120 L6 dial 202; 120 L7 ring trunk L6; 121 L8 ring 555-0101 L7; 130 L6 join C2; 130 L8 join C2
    130 L7 hangup; 200 L6 hangup; 200 L8 hangup
    240 L9 incoming 555-0199; 240 L10 ring 555-0102 L9; 245 L9 join CL9; 245 L10 join CL9
    280 L9 hangup; 280 L10 hangup
    300 L11 dial 203; 300 L12 ring 555-0103 L11
    300 L13 incoming 555-0103; 300 L14 ring 201 L13; 304 L11 join C3; 304 L12 join C3
    305 L13 join CL13; 305 L14 join CL13; 330 L11 hangup; 330 L12 hangup; 340 L13 hangup
    340 L14 hangup
    """
  expect output_of(script, "--callbacks --format csv") == """
    call,from,start,reason,status,cleared_by,waited,tries
    L1,555-0101,1970-01-01T00:00:00.000Z,missed,rung_back,L8,101,1
    L2,555-0102,1970-01-01T00:00:30.000Z,missed,owed,,,0
    L3,555-0103,1970-01-01T00:00:45.000Z,missed,got_through,L13,250,0
    """
}

test "a leg with no hangup clears no call" with scenarios {
  script = """
    0 L1 incoming 555-0101; 20 L1 hangup
    30 L2 incoming 555-0102; 40 L2 hangup
    45 L3 incoming 555-0103; 50 L3 hangup
    60 L4 incoming 555-0101; 60 L5 ring 201 L4; 65 L4 join CL4; 65 L5 join CL4; 100 L4 hangup
    120 L6 incoming 555-0102; 120 L7 ring 202 L6; 125 L6 join CL6; 125 L7 join CL6; 160 L7 hangup
    180 L8 dial 203; 180 L9 ring 555-0103 L8; 185 L8 join C1; 185 L9 join C1; 220 L8 hangup
    """
  expect output_of(script, "--callbacks") == """
    3 calls let down: 3 owed, 0 got through, 0 rung back, 0 with no number
    Note: 3 legs have no hangup, so any caller there isn't in the callers' time
    Note: 1 call is in doubt, since a lost hangup can hide a missed or stranded caller

    Ring 555-0101
      Call L1 from 555-0101 at 1970-01-01T00:00:00.000Z: missed

    Ring 555-0102
      Call L2 from 555-0102 at 1970-01-01T00:00:30.000Z: missed

    Ring 555-0103
      Call L3 from 555-0103 at 1970-01-01T00:00:45.000Z: missed
      Tries: 1, the last by 203 at 1970-01-01T00:03:00.000Z
    """
}

test "callers with no number never clear each other" with scenarios {
  script = """
    0 L1 incoming; 20 L1 hangup
    60 L2 incoming; 60 L3 ring 201 L2; 65 L2 join CL2; 65 L3 join CL2; 90 L2 hangup; 90 L3 hangup
    120 L4 incoming anonymous@10.0.0.1; 125 L4 voicemail main; 150 L4 hangup
    180 L5 incoming anonymous@10.0.0.1; 180 L6 ring 201 L5; 185 L5 join CL5; 185 L6 join CL5
    200 L5 hangup; 200 L6 hangup
    """
  expect output_of(script, "--callbacks") == """
    2 calls let down: 0 owed, 0 got through, 0 rung back, 2 with no number

    No number
      Call L1 from unknown at 1970-01-01T00:00:00.000Z: missed
      Call L4 from anonymous@10.0.0.1 at 1970-01-01T00:02:00.000Z: voicemail
    """
}
