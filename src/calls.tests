import ./setup { calls_in }
import ./timeline { Kind }

fn outcomes(script: Str) -> List<Outcome> { calls_in(script).1.map(call => call.outcome()) }

test "a call that rings five phones and is answered on one counts once, as answered" {
  (_, [call]) = calls_in("""
    0 a incoming; 0 b ring 201 a; 0 c ring 202 a; 0 d ring 203 a; 0 e ring 204 a; 0 f ring 205 a
    0 f hangup; 6 d answer; 6 d join x; 6 a join x; 6 b hangup; 6 c hangup; 6 e hangup
    60 a hangup; 60 d hangup
    """)
    else panic("one call")
  expect call.outcome() == :answered and call.legs.size == 6
  expect Kind.all.map(kind => call.timeline.seconds(kind)) == [6, 0, 0, 54]
}

test "a menu, a queue or a mailbox doesn't answer a call" {
  expect outcomes("0 a incoming; 1 a menu main; 5 a queue sales; 90 a hangup") == [:missed]
  expect outcomes("0 a incoming; 1 a voicemail 201; 9 a hangup") == [:voicemail]
}

test "a phone that's picked up but never put through doesn't answer a call" {
  expect outcomes("0 a incoming; 0 b ring 201 a; 4 b answer; 9 b hangup; 9 a hangup") == [:missed]
}

test "a call that takes no time is missed" {
  expect outcomes("5 a incoming; 5 a hangup") == [:missed]
}

test "a caller who's still waiting when the log ends isn't missed" {
  expect outcomes("0 a incoming; 0 b ring 201 a; 4 c dial 202") == [:unfinished]
}

test "a call between staff has no caller" {
  expect outcomes("0 a dial 201; 0 b ring 202 a; 2 a join x; 2 b join x; 9 a hangup; 9 b hangup")
    == []
}

// Returns each call's legs, as in "a b c".
fn legs_in(script: Str) -> List<Text> {
  (board, all) = calls_in(script)
  all.map(call => call.legs.map(id => board.leg(id).name).join(" "))
}

test "phones that ring for a leg that is itself ringing belong to its call" {
  expect legs_in("""
    0 a incoming; 0 b ring sales a; 1 c ring 201 b; 1 d ring 202 b; 2 e ring mobile d
    6 c join x; 6 a join x; 6 b hangup; 6 d hangup; 6 e hangup; 60 a hangup; 60 c hangup
    """)
    == ["a b c d e"]
}

test "a busy phone that forwards a second caller isn't consulting about the first" {
  expect legs_in("""
    0 a incoming; 0 b ring 201 a; 2 a join x; 2 b join x; 10 a hold; 60 a hangup; 60 b hangup
    20 c incoming; 20 d ring 201 c; 25 e ring 305 d; 30 c hangup; 30 d hangup; 30 e hangup
    """)
    == ["a b", "c d e"]
}

test "legs that only ring for each other belong to no call" {
  expect legs_in("0 a incoming; 1 b ring 201 c; 1 c ring 202 b; 9 a hangup") == ["a"]
}

const talking = "0 a incoming; 0 b ring 201 a; 2 a join x; 2 b join x; 60 a hangup; 90 b hangup\n"

test "a colleague who's rung while the caller is talking belongs to the call" {
  expect legs_in(talking + "10 c ring 305 b; 20 c hangup") == ["a b c"]
  expect legs_in(talking + "10 c dial 201; 10 d ring 305 c; 20 c hangup; 20 d hangup")
    == ["a b c d"]
  expect legs_in(talking + "60 c ring 305 b; 70 c hangup") == ["a b"]
}

test "a colleague who's busy belongs to the call, though that makes no consultation" {
  expect legs_in(talking + "10 a hold; 12 c dial 201; 12 d ring 305 c; 12 c hangup; 12 d hangup")
    == ["a b c d"]
}
