import ./calls
import ./legs
import ./scripts { log_of }
import ./wording

// Returns each call's consultations, as in "12-15 201 rang 305".
fn consultations_in(script: Str) -> List<Text> {
  board = Switchboard(legs.read(log_of(script)))
  calls.follow(board).map(
    call => call.consultations
      .map(made => {
        verb = if made.did_speak { "spoke" } else { "rang" }
        colleagues = wording.phones(board.records, made.colleagues)
        "{made.span.start}-{made.span.end} {board.leg(made.by).phone} {verb} {colleagues}"
      })
      .join("; ")
  )
}

const held = "0 a incoming; 0 b ring 201 a; 2 a join x; 2 b join x; 10 a hold; 60 a hangup\n"

test "a consultation on the phone's second line joins the call" {
  script = held
    + "12 c dial 201; 12 d ring 305 c; 15 c join y; 15 d join y; 30 c hangup; 30 d hangup; 60 b hangup"
  expect consultations_in(script) == ["12-15 201 rang 305; 15-30 201 spoke 305"]

  [call] = calls.follow(Switchboard(legs.read(log_of(script)))) else panic("one call")
  expect call.legs.size == 4 and call.timeline.seconds(:talk) == 8
}

test "so does one on the same line, and one that nobody answers" {
  expect consultations_in(held + "12 d ring 305 b; 15 d join x; 30 d hangup; 60 b hangup")
    == ["12-15 201 rang 305; 15-30 201 spoke 305"]
  expect consultations_in(held + "12 d ring 305 b; 30 d hangup; 60 b hangup")
    == ["12-30 201 rang 305"]
}

test "a phone's calls after it lets go of the caller aren't consultations" {
  later = "20 c dial 201; 20 d ring 305 c; 25 c join y; 25 d join y"
  expect consultations_in(held + "15 b hangup;" + later) == [""]
  expect consultations_in(held + "15 b transfer 400 a;" + later) == [""]
}

test "with two callers on hold, a consultation is about the one who was spoken to last" {
  expect consultations_in(
    held + """
      11 e incoming; 11 f ring 201 e; 12 e join z; 12 f join z; 18 e hold; 60 e hangup
      20 c dial 201; 20 d ring 305 c; 25 c join y; 25 d join y; 30 c hangup; 30 d hangup
      """
  ) == ["", "20-25 201 rang 305; 25-30 201 spoke 305"]
}

test "two members of a conference who confer are listed once" {
  expect consultations_in(held + "5 d ring 305 b; 6 d join x; 30 d hangup; 60 b hangup")
    == ["10-30 201 spoke 305"]
}

test "so are two who confer on their second lines" {
  expect consultations_in(
    held + """
      3 c ring 305 b; 5 c join x; 10 b hold; 10 c hold; 20 b hangup; 60 c hangup
      11 d dial 201; 11 e ring 305 d; 13 d join y; 13 e join y; 30 d hangup; 30 e hangup
      """
  ) == ["11-13 201 rang 305; 13-30 305 spoke 201"]
}

test "a line that goes from caller to caller rings each colleague for one of them" {
  expect consultations_in(
    held + """
      12 c ring 305 b; 15 c hangup; 11 e incoming; 20 e join x; 25 e hold; 60 e hangup
      30 d ring 306 b; 35 d hangup; 60 b hangup
      """
  ) == ["12-15 201 rang 305", "30-35 201 rang 306"]
}

test "the time between ringing one colleague and the next isn't ringing" {
  expect consultations_in(
    held + "12 c ring 305 b; 15 c join x; 40 c hangup; 50 d ring 306 b; 54 d hangup; 60 b hangup"
  ) == ["12-15 201 rang 305; 15-40 201 spoke 305; 50-54 201 rang 306"]
}
