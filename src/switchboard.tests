import ./setup { board_of }

// Returns what the first leg heard, as in "0-5 ringing; 5-9 talk 201".
fn heard(script: Str) -> Text {
  board = board_of(script)
  span = board.leg(LegId(0)).span
  stretches = board.scene(LegId(0), span).timeline(span).stretches
  var parts = stretches
    .filter(stretch => not stretch.is_talk())
    .map(stretch => (stretch.span, "{stretch.activity}"))
  for talk in board.roster(LegId(0), span).talks() {
    phones = talk.company.staff.map(id => board.leg(id).phone).join(",")
    parts.push((talk.span, "talk {phones}{if talk.company.has_other_callers { "+" } else { "" }}"))
  }

  parts.sort_by(part => part.0.start)
  parts.map(((time, what)) => "{time.start}-{time.end} {what}").join("; ")
}

test "a caller hears one ringing while phones ring in turn" {
  expect heard("""
    0 a incoming; 1 b ring 201 a; 5 b hangup; 6 c ring 202 a
    9 c answer; 9 c join x; 9 a join x; 20 c hangup; 22 a hangup
    """)
    == "0-9 ringing; 9-20 talk 202; 20-22 silence"
}

test "ringing ends a menu, but not a queue's music" {
  expect heard("0 a incoming; 2 a menu main; 7 b ring 201 a; 9 b hangup; 9 a hangup")
    == `0-2 ringing; 2-7 menu("main"); 7-9 ringing`
  expect heard("0 a incoming; 0 a queue sales; 7 b ring 201 a; 9 b hangup; 12 a hangup")
    == `0-12 queue("sales")`
}

test "staff who consult in the caller's own conversation aren't heard on hold" {
  expect heard("""
    0 a incoming; 0 a join x; 0 b ring 201 a; 0 b join x; 5 a hold
    6 c ring 305 b; 8 c join x; 20 a resume; 25 b hangup; 30 c hangup; 30 a hangup
    """)
    == "0-5 talk 201; 5-20 held; 20-25 talk 201,305; 25-30 talk 305"
}

test "staff who step out to consult leave the caller in silence" {
  expect heard("""
    0 a incoming; 0 a join x; 0 b ring 201 a; 0 b join x
    5 b join y; 5 c ring 305 b; 8 c join y; 20 c hangup; 20 b join x; 30 b hangup; 30 a hangup
    """)
    == "0-5 talk 201; 5-20 silence; 20-30 talk 201"
}

test "nobody talks with a leg that's on hold, or that used the room at another time" {
  expect heard("""
    0 a incoming; 5 a join x; 30 a hangup; 1 b dial 201; 1 b join x; 5 b hangup
    2 c incoming; 10 c join x; 15 c hold; 30 c hangup
    """)
    == "0-5 ringing; 5-10 silence; 10-15 talk +; 15-30 silence"
}

test "a stretch runs on across hours, and across centuries in which nothing happens" {
  expect heard(
    "0 a incoming; 0 a join x; 3000 b dial 201; 3000 b join x; 9000 b hangup; 200000000000 a hangup"
  ) == "0-3000 silence; 3000-9000 talk 201; 9000-200000000000 silence"
}

test "a caller hears the phones that a group's number rings, after its own leg has gone" {
  expect heard("""
    0 a incoming; 0 a menu main; 5 g ring sales a; 6 c ring 201 g; 6 g hangup
    36 c join x; 36 a join x; 60 a hangup; 60 c hangup
    """)
    == `0-5 menu("main"); 5-36 ringing; 36-60 talk 201`
}
