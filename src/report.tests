import ./setup { calls_in }

fn summary_of(script: Str) -> List<Text> {
  (board, all) = calls_in(script)
  summary(board.records, all).lines().map(line => "{line}")
}

// Returns the first call's story, without the last line break.
fn story_of(script: Str) -> Text {
  (board, all) = calls_in(script)
  story(board.records, all[0]).trim_end()
}

const group_call = """
  0 a incoming 555-0100; 2 a menu main; 10 a queue sales; 12 b ring 201 a; 12 c ring 202 a
  70 b hangup; 70 c join x; 70 a join x; 80 a hold; 85 a resume; 200 c hangup; 201 a hangup
  """

test "a call is told from the caller's side" {
  expect story_of(group_call) == """
    Call a from 555-0100 at 1970-01-01T00:00:00.000Z: answered
      0:00  ringing    2s
      0:02  menu       8s  in menu main
      0:10  hold      60s  in queue sales, while 201, 202 rang
      1:10  talk      10s  with 202
      1:20  hold       5s  on hold
      1:25  talk     115s  with 202
      3:20  hold       1s  in silence
      Time: 201s = ringing 2s + menu 8s + hold 66s + talk 125s
      Legs: a, b, c
    """
}

test "a consultation is shown beside the hold, and adds no time" {
  expect story_of("""
    0 a incoming 555-0100; 0 b ring 201 a; 2 a join x; 2 b join x; 10 a hold
    12 c ring 305 b; 15 c join x; 30 c hangup; 31 a resume; 40 a hangup; 40 b hangup
    """)
    == """
      Call a from 555-0100 at 1970-01-01T00:00:00.000Z: answered
        0:00  ringing   2s  201
        0:02  talk      8s  with 201
        0:10  hold     21s  on hold
        0:12                (201 rang 305 for 3s)
        0:15                (201 spoke privately with 305 for 15s)
        0:31  talk      9s  with 201
        Time: 40s = ringing 2s + menu 0s + hold 21s + talk 17s
        Legs: a, b, c
      """
}

test "the summary counts calls, and says where the unanswered legs went" {
  expect summary_of(group_call + "; 300 d incoming; 300 e ring 201 d; 309 e hangup; 309 d hangup")
    == [
      "2 calls in 5 legs: 1 answered, 0 voicemail, 1 missed",
      "Legs that rang unanswered: 2, of which 1 in answered calls",
      "Callers' time: 210s = ringing 11s + menu 8s + hold 66s + talk 125s",
      "Transfers: 0, of which 0 stranded the caller",
    ]
}

test "the summary owns up to a log that's cut at either end" {
  expect summary_of("0 a incoming; 0 b ring 201 a; 9 c hangup") == [
    "1 call in 3 legs: 0 answered, 0 voicemail, 0 missed, 1 unfinished",
    "Legs that rang unanswered: 0, of which 0 in answered calls",
    "Callers' time: 0s = ringing 0s + menu 0s + hold 0s + talk 0s",
    "Transfers: 0, of which 0 stranded the caller",
    "Note: 1 leg has no start, so any caller there isn't counted",
    "Note: 2 legs have no hangup, so any caller there isn't in the callers' time",
  ]
}

test "a caller's name can't drive the terminal" {
  expect story_of("0 a incoming \u{1b}[2J; 0 a hangup").starts_with("Call a from \u{fffd}[2J at")
}

const twice_transferred = """
  0 a incoming 555-0100; 0 b ring 201 a; 0 a join x; 0 b join x; 10 a hold
  10 c ring 305 b; 12 c join x; 20 b transfer 305 a; 20 a resume; 20 b hangup
  30 c transfer 400 a; 30 c hangup; 30 d ring 400 a; 50 d hangup; 50 a voicemail 400; 59 a hangup
  """

test "transfers are shown where they happened" {
  expect story_of(twice_transferred) == """
    Call a from 555-0100 at 1970-01-01T00:00:00.000Z: answered, then stranded
      0:00  talk     10s  with 201
      0:10  hold     10s  on hold
      0:10                (201 rang 305 for 2s)
      0:12                (201 spoke privately with 305 for 8s)
      0:20                > 201 transferred to 305 after consulting 305: reached 305 at once
      0:20  talk     10s  with 305
      0:30                > 305 transferred to 400 without consulting: STRANDED
      0:30  ringing  20s  400
      0:50  menu      9s  in voicemail 400
      Time: 59s = ringing 20s + menu 9s + hold 10s + talk 20s
      Legs: a, b, c, d
    """
}

test "the list of stranded callers names the transfer, and what they went through" {
  (board, all) = calls_in(twice_transferred)
  expect strandings(board.records, all).lines() == [
    "",
    "Stranded callers",
    "  Call a from 555-0100 at 1970-01-01T00:00:00.000Z",
    "    305 transferred to 400 without consulting: 20s ringing, 9s in voicemail 400, then the call ended",
  ]
  expect summary_of(twice_transferred)[3] == "Transfers: 2, of which 1 stranded the caller"
}

test "a transfer that rings back says so" {
  expect story_of(
    "0 a incoming; 0 a join x; 0 b dial 201; 0 b join x; 5 b transfer 9 a; 8 b join x; 9 a hangup"
  ).contains("> 201 transferred to 9 without consulting: back with 201 after 3s")
}

test "a transfer that the log doesn't have says so" {
  expect story_of(
    "0 a incoming; 0 a join x; 0 b dial 201; 0 b join x; 5 a hold; 8 b hangup; 9 a hangup"
  ).contains("> 201 let go of the caller without consulting (no transfer was logged): STRANDED")
}
