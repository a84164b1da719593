import ./setup { calls_in }

// Returns why each call was let down, as in "a missed; b stranded by 201".
fn reasons(script: Str) -> Text {
  (board, all) = calls_in(script)
  find(board, all)
    .map(letdown => {
      why = match letdown.reason {
        :stranded(by) => "stranded by {board.leg(by).phone}"
        else => "{letdown.reason}"
      }

      "{board.leg(letdown.caller).name} {why}"
    })
    .join("; ")
}

// Returns what became of each let-down call, as in "a owed after 2; b got_through c", where 2 is
// the count of its tries.
fn statuses(script: Str) -> Text {
  (board, all) = calls_in(script)
  find(board, all)
    .map(letdown => {
      what = match letdown.status {
        :owed(_) => "owed"
        :cleared(contact) => "{contact.way} {board.leg(contact.leg).name}"
        :no_number => "no_number"
      }

      after = if letdown.tries > 0 { " after {letdown.tries}" } else { "" }
      "{board.leg(letdown.caller).name} {what}{after}"
    })
    .join("; ")
}

const answered = "0 a incoming 555; 0 b ring 201 a; 2 a join x; 2 b join x; 30 b hangup"

test "a call is let down for the first reason that fits" {
  expect reasons("0 a incoming; 0 a hangup") == "a missed"
  expect reasons("0 a incoming; 1 a queue; 9 a hangup") == "a missed"
  expect reasons("0 a incoming; 1 a voicemail; 5 a hold; 9 a hangup") == "a voicemail"
  expect reasons("0 a incoming; 0 b dial 201; 1 b transfer 9 a; 1 a voicemail; 9 a hangup")
    == "a stranded by 201"
  expect reasons("{answered}; 5 a hold; 40 a hangup") == "a stranded by 201"
  expect reasons("{answered}; 19 a hold; 20 a hangup") == "a on_hold"
}

test "a caller who has only talked with another caller can give up in a queue" {
  expect reasons("0 a incoming; 0 a join x; 0 b incoming; 0 b join x; 5 a queue; 9 a hangup")
    == "a on_hold"
}

test "silence, a survey, an earlier hold or one of no length lets nobody down" {
  ending = each("", "10 b hold", "10 a menu", "10 a hold; 19 a resume", "20 a hold")
  expect reasons("{answered}; {ending}; 20 a hangup") == ""
}

test "a call with no hangup isn't let down" {
  expect reasons("{answered}; {each("5 a hold", "5 b transfer 9 a")}") == ""
  expect reasons("0 a incoming; {each("", "1 a voicemail", "1 a queue")}; 9 b dial 201") == ""
}

test "only a caller with a number can be owed a call" {
  expect statuses(
    "0 a incoming 555; 1 b incoming; 2 c incoming me; 9 a hangup; 9 b hangup; 9 c hangup"
  ) == "a owed; b no_number; c no_number"
}

const missed = "0 a incoming 555; 10 a hangup"

// A call from 555 that talks with 201 for five seconds.
fn call_again(leg: Str, at: Int) -> Text {
  """
    {at} {leg} incoming 555; {at} {leg}2 ring 201 {leg}; {at} {leg} join {leg}
    {at} {leg}2 join {leg}; {at + 5} {leg} hangup; {at + 5} {leg}2 hangup
    """
}

// 201 rings 555, and nobody answers.
fn ring_out(leg: Str, at: Int) -> Text {
  "{at} {leg}2 dial 201; {at} {leg} ring 555 {leg}2; {at + 5} {leg} hangup; {at + 5} {leg}2 hangup"
}

fn ring_back(leg: Str, at: Int) -> Text {
  "{ring_out(leg, at)}; {at + 2} {leg} join {leg}; {at + 2} {leg}2 join {leg}"
}

test "only what begins once a call has ended clears it" {
  expect statuses("{missed}; {call_again("b", 9)}; {ring_back("c", 9)}") == "a owed"
  expect statuses("{missed}; {call_again("b", 10)}") == "a got_through b"
  expect statuses("{missed}; {ring_back("b", 10)}") == "a rung_back b"
}

test "a call is cleared by the earliest contact, and within a second by a call, then the first leg" {
  expect statuses("{missed}; {call_again("b", 21)}; {ring_back("c", 20)}") == "a rung_back c"
  expect statuses("{missed}; {ring_back("b", 20)}; {call_again("c", 20)}") == "a got_through c"
  expect statuses("{missed}; {call_again("c", 20)}; {call_again("b", 20)}") == "a got_through b"
  expect statuses("{missed}; {ring_back("L10", 20)}; {ring_back("L9", 20)}") == "a rung_back L9"
}

test "a call that's unfinished, in doubt or let down itself clears nothing" {
  again = call_again("b", 20)
  expect statuses("{missed}; {again.replace("25 {each("b", "b2")} hangup", "")}") == "a owed"
  expect statuses("{missed}; {again}; 24 b hold") == "a owed; b owed"
}

test "a call's own tries run from its end to the second before it's cleared" {
  rung = [ring_out("b", 9), ring_out("c", 10), ring_out("d", 19), ring_out("e", 20)].join("; ")
  expect statuses("{missed}; {rung}") == "a owed after 3"
  expect statuses("{missed}; {rung}; {ring_back("f", 20)}") == "a rung_back f after 2"
}

test "one talk clears several calls, but not one that outlasts its start" {
  expect statuses("""
    {missed}; 1 b incoming 5-55; 21 b hangup; 2 c incoming (555); 12 c hangup; {ring_back("d", 20)}
    """)
    == "a rung_back d; b owed; c rung_back d"
}
