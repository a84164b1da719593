import ./scripts { log_of }

fn letdowns_in(board: Switchboard) -> List<Letdown> { find(board, calls.follow(board)) }

// Returns why each call was let down, as in "a missed; b stranded by 201".
fn reasons(script: Str) -> Text {
  board = Switchboard(legs.read(log_of(script)))
  letdowns_in(board)
    .map(letdown => {
      why = match letdown.reason {
        :stranded(by) => "stranded by {board.leg(by).phone}"
        else => "{letdown.reason}"
      }

      "{board.leg(letdown.caller).name} {why}"
    })
    .join("; ")
}

// Returns what became of each let-down call, as in "a owed; b no_number".
fn statuses(script: Str) -> Text {
  board = Switchboard(legs.read(log_of(script)))
  letdowns_in(board)
    .map(letdown => {
      what = match letdown.status {
        :owed(_) => "owed"
        :no_number => "no_number"
      }

      "{board.leg(letdown.caller).name} {what}"
    })
    .join("; ")
}

const answered = "0 a incoming 555; 0 b ring 201 a; 2 a join x; 2 b join x; 30 b hangup"

test "a call is let down for the first reason that fits" {
  expect reasons("0 a incoming; 0 a hangup") == "a missed"
  expect reasons("0 a incoming; 1 a queue; 9 a hangup") == "a missed"
  expect reasons("0 a incoming; 1 a voicemail; 5 a hold; 9 a hangup") == "a voicemail"
  expect reasons("0 a incoming; 0 b dial 201; 1 b transfer 9 a; 1 a voicemail; 9 a hangup")
    == "a stranded by 201"
  expect reasons("{answered}; 5 a hold; 40 a hangup") == "a stranded by 201"
  expect reasons("{answered}; 19 a hold; 20 a hangup") == "a on_hold"
}

test "a caller who has only talked with another caller can give up in a queue" {
  expect reasons("0 a incoming; 0 a join x; 0 b incoming; 0 b join x; 5 a queue; 9 a hangup")
    == "a on_hold"
}

test "silence, a survey, an earlier hold or one of no length lets nobody down" {
  ending = each("", "10 b hold", "10 a menu", "10 a hold; 19 a resume", "20 a hold")
  expect reasons("{answered}; {ending}; 20 a hangup") == ""
}

test "a call with no hangup isn't let down" {
  expect reasons("{answered}; {each("5 a hold", "5 b transfer 9 a")}") == ""
  expect reasons("0 a incoming; {each("", "1 a voicemail", "1 a queue")}; 9 b dial 201") == ""
}

test "only a caller with a number can be owed a call" {
  expect statuses(
    "0 a incoming 555; 1 b incoming; 2 c incoming me; 9 a hangup; 9 b hangup; 9 c hangup"
  ) == "a owed; b no_number; c no_number"
}
