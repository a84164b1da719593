import ./scripts { log_of }

fn first_leg(script: Str) -> Leg { read(log_of(script)).legs[0] }

fn stays_of(script: Str) -> List<(Int, Int, Place)> {
  first_leg(script).stays.map(stay => (Int(stay.span.start), Int(stay.span.end), stay.place))
}

fn refusal(script: Str) -> Text {
  _ = read(log_of(script)) catch bad { return "{bad.line}: {bad.message}" }
  "accepted"
}

test "a hold takes a leg out of its conversation until it resumes" {
  expect stays_of("0 a incoming; 2 a join c; 5 a hold; 8 a resume; 9 a hangup")
    == [(2, 5, :conversation("c")), (5, 8, :hold), (8, 9, :conversation("c"))]
}

test "entering a place ends a hold, and leaving one doesn't" {
  expect stays_of("0 a join c; 0 a hold; 1 a leave; 4 a join d; 9 a hangup")
    == [(0, 1, :hold), (1, 4, :hold), (4, 9, :conversation("d"))]
}

test "a late leave of the last conversation doesn't end the next one" {
  expect stays_of("0 a join c; 3 a join d; 3 a leave c; 6 a leave d; 9 a hangup")
    == [(0, 3, :conversation("c")), (3, 6, :conversation("d"))]
}

test "whoever makes a transfer leaves the conversation" {
  expect stays_of("0 a join c; 4 a transfer 305 b; 9 a hangup; 1 b incoming")
    == [(0, 4, :conversation("c"))]
}

test "rows are put in order of time, with a leg's start first and its hangup last" {
  records = read(log_of("7 b hangup; 7 b answer; 7 b ring 201 a; 9 a hangup; 1 a incoming"))
  expect records.legs.map(leg => leg.phone) == ["unknown", "201"]
  expect records.legs[1].origin is :rung(id) and records.legs[id].name == "a"
  expect records.legs[1].picked_up == 7
}

test "legs that began together are in the order of their numbers" {
  expect read(log_of("0 L10 dial 201; 0 L9 dial 202")).legs.map(leg => leg.name) == ["L9", "L10"]
}

test "a leg may begin before the log, or outlast it" {
  leg = first_leg("3 a join c; 50 b dial 201")
  expect leg.origin is :before_the_log and leg.phone == "leg a" and not leg.has_hung_up
  expect leg.span == Span { start: 3, end: 50 }
}

test "fractions of a second order the rows, and are then dropped" {
  text = log_of("0 a incoming; 1 a resume; 1 a hold; 2 a hangup")
    .replace("01.000Z,a,resume", "01.900Z,a,resume")
  expect read(text).legs[0].stays.is_empty()
}

test "rows that contradict each other are refused" {
  expect refusal("0 a incoming; 5 a dial 201") == "3: leg a already began on line 2"
  expect refusal("5 a incoming; 0 a hold") == "3: leg a has a row before it begins on line 2"
  expect refusal("0 a incoming; 5 a hangup; 6 a hold") == "4: leg a already hung up on line 3"
  expect refusal("0 a incoming; 5 a hangup; 5 a hangup") == "4: leg a already hung up on line 3"
  expect refusal("0 b ring 201 a") == "2: the log has no leg a"
  expect refusal("0 b dial 201; 1 b transfer 305 a") == "3: the log has no leg a"
}

test "whatever a refusal says of the order of a leg's rows is true of the lines that it names" {
  var events = List<Text>()
  for _ in 0..each(1..=5) { events.push(each("incoming", "hold", "hangup")) }

  // Each event has a second of its own, and the log may begin with any of them.
  first_row = each(0..events.size)
  seconds = List.filled_by(events.size, row => (first_row + row) % events.size)
  script = seconds.map(second => "{second} a {events[second]}").join("; ")
  lines = List.filled_by(events.size, second => 2 + (seconds.find(second) else panic("a row")))

  var true_messages = List<Text>()
  starts = events.count(event => event == "incoming")
  for later, event in events {
    for earlier in reverse 0..later {
      if earlier == 0 and event == "incoming" and starts == 1 {
        true_messages.push("{lines[0]}: leg a has a row before it begins on line {lines[later]}")
      } else if events[earlier] == "incoming" and event == "incoming" {
        true_messages.push("{lines[later]}: leg a already began on line {lines[earlier]}")
      } else if events[earlier] == "hangup" and (starts != 1 or events[0] == "incoming") {
        true_messages.push("{lines[later]}: leg a already hung up on line {lines[earlier]}")
      }
    }
  }

  // The first fault in order of time is the one that's named.
  expect (refusal(script), script) == (true_messages.first() else "accepted", script)
}
