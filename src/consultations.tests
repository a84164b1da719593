import ./setup { calls_in }
import ./wording

// Returns each call's consultations, as in "12-15 201 rang 305".
fn consultations_in(script: Str) -> List<Text> {
  (board, all) = calls_in(script)
  all.map(
    call => call.consultations
      .map(consultation => {
        verb = if consultation.is_talk() { "spoke" } else { "rang" }
        colleagues = wording.phones(board.records, consultation.colleagues)
        "{consultation.span.start}-{consultation.span.end} {board.leg(consultation.by).phone} {verb} {colleagues}"
      })
      .join("; ")
  )
}

const held = "0 a incoming; 0 b ring 201 a; 2 a join x; 2 b join x; 10 a hold; 60 a hangup\n"

test "a consultation on the phone's second line joins the call" {
  script = held
    + "12 c dial 201; 12 d ring 305 c; 15 c join y; 15 d join y; 30 c hangup; 30 d hangup; 60 b hangup"
  expect consultations_in(script) == ["12-15 201 rang 305; 15-30 201 spoke 305"]

  (_, [call]) = calls_in(script) else panic("one call")
  expect call.legs.size == 4 and call.timeline.seconds(:talk) == 8
}

test "a consultation on the caller's own line joins the call, even if nobody answers" {
  expect consultations_in(held + "12 d ring 305 b; 15 d join x; 30 d hangup; 60 b hangup")
    == ["12-15 201 rang 305; 15-30 201 spoke 305"]
  expect consultations_in(held + "12 d ring 305 b; 30 d hangup; 60 b hangup")
    == ["12-30 201 rang 305"]
}

test "a phone's calls after it lets go of the caller aren't consultations" {
  later = "20 c dial 201; 20 d ring 305 c; 25 c join y; 25 d join y"
  expect consultations_in(held + "15 b hangup;" + later) == [""]
  expect consultations_in(held + "15 b transfer 400 a;" + later) == [""]
}

test "with two callers on hold, a consultation is about the one who was spoken to last" {
  expect consultations_in(
    held + """
      11 e incoming; 11 f ring 201 e; 12 e join z; 12 f join z; 18 e hold; 60 e hangup
      20 c dial 201; 20 d ring 305 c; 25 c join y; 25 d join y; 30 c hangup; 30 d hangup
      """
  ) == ["", "20-25 201 rang 305; 25-30 201 spoke 305"]
}

test "two members of a conference who confer are listed once" {
  expect consultations_in(held + "5 d ring 305 b; 6 d join x; 30 d hangup; 60 b hangup")
    == ["10-30 201 spoke 305"]
}

test "two members of a conference who confer on their second lines are listed once" {
  expect consultations_in(
    held + """
      3 c ring 305 b; 5 c join x; 10 b hold; 10 c hold; 20 b hangup; 60 c hangup
      11 d dial 201; 11 e ring 305 d; 13 d join y; 13 e join y; 30 d hangup; 30 e hangup
      """
  ) == ["11-13 201 rang 305; 13-30 305 spoke 201"]
}

test "a talk is told from the side that had the caller waiting, though the other's transfer takes it" {
  // 201 has gone on to another caller, and 305 has this one until second 20.
  expect consultations_in("""
    0 a incoming; 0 b ring 305 a; 0 a join x; 0 b join x; 1 c ring 201 b; 2 c join x
    5 e incoming; 5 e join z; 5 c join z; 7 e hangup; 10 a hold
    12 d dial 305; 12 d join y; 12 c join y; 20 b hangup; 30 c transfer 305 a; 60 a hangup
    """)
    == ["12-30 305 spoke 201", ""]
}

test "a line that goes from caller to caller rings each colleague for one of them" {
  expect consultations_in(
    held + """
      12 c ring 305 b; 15 c hangup; 11 e incoming; 20 e join x; 25 e hold; 60 e hangup
      30 d ring 306 b; 35 d hangup; 60 b hangup
      """
  ) == ["12-15 201 rang 305", "30-35 201 rang 306"]
}

test "the time between ringing one colleague and the next isn't ringing" {
  expect consultations_in(
    held + "12 c ring 305 b; 15 c join x; 40 c hangup; 50 d ring 306 b; 54 d hangup; 60 b hangup"
  ) == ["12-15 201 rang 305; 15-40 201 spoke 305; 50-54 201 rang 306"]
}

// 201 has a on hold, and has spoken with e since.
const two_held =
  held + "11 e incoming; 11 f ring 201 e; 12 e join z; 12 f join z; 18 e hold; 60 e hangup\n"

const asks_305 = "20 c dial 201; 20 d ring 305 c; 25 c join y; 25 d join y\n"
const for_first: List<Text> = ["20-25 201 rang 305; 25-30 201 spoke 305", ""]

test "a talk that goes on past the transfer is still that caller's alone" {
  expect consultations_in(two_held + asks_305 + "30 b transfer 305 a; 55 c hangup; 55 d hangup")
    == for_first
}

test "a handoff with no row takes the talk too, if the caller next talks with that colleague" {
  expect consultations_in(two_held + asks_305 + "30 b hangup; 30 c hangup; 30 a join y")
    == for_first
}

test "only the phone's next transfer can take a talk, and only if it leads to that colleague" {
  for_second: List<Text> = ["", "20-25 201 rang 305; 25-30 201 spoke 305"]
  talked = two_held + asks_305 + "30 c hangup; 30 d hangup\n"
  expect consultations_in(talked + "35 b transfer 400 a") == for_second
  expect consultations_in(talked + "32 f transfer 400 e; 35 b transfer 305 a") == for_second
}

test "the colleague's own caller doesn't get the talk, even if they're transferred next" {
  holding = "1 e incoming; 1 f ring 305 e; 2 e join z; 2 f join z; 18 e hold; 60 e hangup\n"
  later = each("", "31 f transfer 201 e")
  expect consultations_in(held + holding + asks_305 + "30 b transfer 305 a; 30 c hangup; {later}")
    == for_first
}

test "ringing that began while the phone talked with the caller is shown from the hold" {
  rest = "15 c join y; 15 d join y; 30 b transfer 305 a; 30 c hangup"
  expect consultations_in(held + "8 c dial 201; 8 d ring 305 c;" + rest)
    == ["10-15 201 rang 305; 15-30 201 spoke 305"]
  expect consultations_in(held + "4 c dial 201; 4 d ring 305 c; 8 d answer;" + rest)
    == ["4-8 201 rang 305; 15-30 201 spoke 305"]
}

test "a talk that began by the second of picking up isn't about that caller" {
  start = each(19, 20, 21)
  expect consultations_in("""
    18 a incoming; 18 b ring 201 a; 20 a join x; 20 b join x; 20 a hold; 60 a hangup
    0 c dial 201; 0 d dial 305; {start} c join y; {start} d join y; 30 b transfer 305 a
    """)
    == [if start > 20 { "21-30 201 spoke 305" } else { "" }]
}

test "legs that only ring for each other have no ringing to show" {
  expect consultations_in(
    held + "12 c ring 305 d; 12 d ring 306 c; 15 c join x; 30 b transfer 305 a"
  ) == ["15-30 201 spoke 305"]
}
