import ./setup { board_of }

// Returns the tries, as in "b by 201; c by 202, talked".
fn tried(script: Str) -> Text {
  board = board_of(script)
  find(board)
    .map(attempt => {
      ending = if attempt.did_talk { ", talked" } else { "" }
      "{board.leg(attempt.leg).name} by {board.leg(attempt.by).phone}{ending}"
    })
    .join("; ")
}

test "a try is rung for staff, directly or through forwards" {
  expect tried("0 a dial 201; 0 b ring 555 a; 0 b hangup") == "b by 201"
  expect tried("0 a dial 201; 0 b ring trunk a; 1 c ring out b; 2 d ring 555 c") == "d by 201"
  expect tried("0 a dial 201; 0 b ring 555 a; 1 c ring 555 b") == "b by 201; c by 201"
  expect tried("0 a answer; 0 b ring 555 a") == "b by leg a"
}

test "what's rung for an outside caller is no try, until that phone has joined and rings on" {
  expect tried("0 a incoming; 0 b ring 201 a; 1 c ring 555 b") == ""
  expect tried("0 a incoming; 0 b ring 201 a; 1 b join x; 1 c ring 555 b") == "c by 201"
}

test "legs that only ring for each other are no tries" {
  expect tried("0 a ring 555 b; 0 b ring 556 a") == ""
}

const picked_up = "0 a dial 201; 0 b ring 555 a; 5 b join x"

test "one second with staff is a talk, whichever of them came first" {
  staff = each("0 a join x; 6 a leave", "5 a join x", "8 a join x", "5 a join x; 6 b hold")
  expect tried("{picked_up}; {staff}; 9 a hangup; 9 b hangup") == "b by 201, talked"
}

test "a try doesn't talk with staff who are on hold, elsewhere or there at another time" {
  staff = each(
    "5 a join x; 5 a hold",
    "5 a join x; 5 b hold",
    "5 a join y",
    "5 a queue x",
    "0 a join x; 5 a leave",
    "9 a join x",
  )
  expect tried("{picked_up}; {staff}; 9 a hangup; 9 b hangup") == "b by 201"
}

test "a talk counts only if both legs have a hangup" {
  expect tried("{picked_up}; 5 a join x; 9 {each("a", "b")} hangup") == "b by 201"
}

test "an outside caller isn't staff, and nor is another line to the same number" {
  expect tried("{picked_up}; 0 c incoming; 5 c join x; 9 b hangup; 9 c hangup") == "b by 201"
  expect tried("{picked_up}; 1 c ring 5-55 a; 5 c join x; 9 b hangup; 9 c hangup")
    == "b by 201; c by 201"
}

test "staff are found behind other lines to the same number that stay for longer" {
  expect tried("""
    {picked_up}; 1 c ring 555 a; 2 d ring 555 a; 0 a join x; 6 c join x; 7 d join x
    8 a hangup; 20 b hangup; 20 c hangup; 20 d hangup
    """)
    == "b by 201, talked; c by 201, talked; d by 201, talked"
}

type Tick = Int where 0 <= it <= 7
type Digit = u8 where it <= 2

test "the talkers are those that trying every pair finds" (drawn: List<(Digit?, Tick, Tick)>) {
  seats = List.filled_by(drawn.size, at => {
    (digit, start, length) = drawn[at]
    number: Number? = if digit is some(only) { [only] } else { none }
    Seat {
      leg: LegId(at),
      number,
      conversation: "x",
      span: Span { start, end: start + 1 + length },
    }
  })

  expected = seats.filter(seat => seats.any(other => seat.talks_with(other))).map(seat => seat.leg)
  expect Set.of(talkers_among(seats.sorted_by(seat => seat.span.start))) == Set.of(expected)
}
