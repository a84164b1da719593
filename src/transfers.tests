import ./calls { Call }
import ./setup { calls_in }
import ./wording

// The caller, a, talks with 201 from the start.
const answered = "0 a incoming; 0 b ring 201 a; 0 a join x; 0 b join x\n"

fn follow(script: Str, opening: Str = answered) -> (Switchboard, Call) {
  (board, all) = calls_in(opening + script)
  (board, all[0])
}

// Returns the call's transfers, as in "10 by 201 after 305: 305 at 14".
fn transfers_in(script: Str, opening: Str = answered) -> List<Text> {
  (board, call) = follow(script, opening)
  call.transfers.map(transfer => {
    after = if transfer.consulted.is_empty() {
      ""
    } else {
      " after {wording.phones(board.records, transfer.consulted)}"
    }

    fate = match transfer.fate {
      :reached(at, company) => "{wording.company(board.records, company)} at {at}"
      else => "{transfer.fate}"
    }

    "{transfer.handoff.at} by {board.leg(transfer.handoff.by).phone}{after}: {fate}"
  })
}

// Transfers with a row

const blind = "10 b transfer 305 a; 10 b hangup; 10 c ring 305 a\n"

test "a blind transfer strands the caller unless someone picks up" {
  expect transfers_in(blind + "14 c join x; 30 a hangup") == ["10 by 201: 305 at 14"]
  expect transfers_in(blind + "30 a hangup") == ["10 by 201: stranded"]
  expect transfers_in(blind + "20 c hangup; 20 a voicemail; 30 a hangup") == ["10 by 201: stranded"]
  expect transfers_in(blind + "20 c hangup") == ["10 by 201: undecided"]
}

test "a caller who's cut off by a transfer is stranded, and one who had left isn't" {
  expect transfers_in("10 b transfer 999 a; 11 b hangup; 10 a hangup") == ["10 by 201: stranded"]
  expect transfers_in("10 b transfer 305 a; 11 b hangup; 9 a hangup") == []
}

test "a caller who rings back to the sender isn't stranded" {
  expect transfers_in(blind + "20 c hangup; 20 d ring 201 a; 23 d join x; 30 a hangup")
    == ["10 by 201: 201 at 23"]
}

test "only the last of several transfers strands the caller" {
  expect transfers_in(blind + "14 c join x; 20 c transfer 400 a; 30 a hangup")
    == ["10 by 201: 305 at 14", "20 by 305: stranded"]
  expect transfers_in(blind + "14 c transfer 400 a; 30 a hangup")
    == ["10 by 201: passed_on", "14 by 305: stranded"]
}

const consulting = "10 a hold; 12 c dial 201; 12 d ring 305 c\n"

test "a consultation that went well doesn't save a caller who never gets through" {
  agreed = consulting + "15 c join y; 15 d join y; 25 b transfer 305 a; 25 b hangup; 25 c hangup\n"
  expect transfers_in(agreed + "25 a join y; 40 a hangup") == ["25 by 201 after 305: 305 at 25"]
  expect transfers_in(agreed + "40 a hangup; 50 d hangup") == ["25 by 201 after 305: stranded"]
}

test "a sender who drops out of a conference leaves the caller with the others" {
  expect transfers_in("5 c ring 305 b; 8 c join x; 20 b transfer 305 a; 21 b hangup; 40 a hangup")
    == ["20 by 201: 305 at 20"]
}

test "a transfer that's logged a second late counts once" {
  expect transfers_in(consulting + "15 d join y; 25 a join y; 26 b transfer 305 a; 40 a hangup")
    == ["26 by 201: 305 at 26"]
}

// When a transfer takes effect

test "a moment with the sender's other line doesn't hide a stranding" {
  // 305 has hung up just before the transfer.
  too_late =
    consulting + "15 c join y; 15 d join y; 24 d hangup; 25 b transfer 305 a; 25 a join y\n"
  expect transfers_in(too_late + "26 c hangup; 90 a hangup") == ["26 by 201 after 305: stranded"]
  expect transfers_in(too_late + "89 c hangup; 90 a hangup") == ["25 by 201 after 305: 201 at 25"]
}

test "a moment with two of the sender's lines, which clear in turn, doesn't hide a stranding" {
  expect transfers_in("""
    10 a hold; 12 c dial 201; 12 c join y; 13 d dial 201; 13 d join y
    25 b transfer 305 a; 25 a join y; 26 c hangup; 27 d hangup; 90 a hangup
    """)
    == ["27 by 201: stranded"]
}

// Who may be with the caller: two other lines of the sender's, a colleague and another caller.
const bystanders: List<(Text, Text)> = [
  ("c", "dial 201"),
  ("d", "dial 201"),
  ("e", "dial 305"),
  ("f", "incoming"),
]

const companies: List<Text> = ["", "c", "d", "cd", "e", "ce", "f", "cf"]

test "whoever comes and goes after a transfer, only two seconds with the sender don't count" {
  seconds = [each(companies), each(companies), each(companies)]
  var script = "10 b transfer 305 a; 13 a hangup\n"
  for (leg, start) in bystanders {
    script += "1 {leg} {start}\n"
    for after, company in seconds {
      script += "{10 + after} {leg} {if company.contains(leg) { "join x" } else { "leave" }}\n"
    }
  }

  reached_another = seconds.any(company => company.contains("e") or company.contains("f"))
  (_, call) = follow(script)
  expect (call.stranding() is none) == (reached_another or seconds[2] != "")
}

// Ringing that a transfer passes on

test "a consultation that's still ringing at the transfer rings on for the caller" {
  script = consulting + "15 b transfer 305 a; 15 b hangup; 15 c hangup; 15 a resume; 40 a hangup"
  expect transfers_in(script) == ["15 by 201: stranded"]

  (_, call) = follow(script)
  expect call.timeline.seconds(:hold) == 5 and call.timeline.seconds(:ringing) == 25
}

test "a phone that a consultation forwards to after the transfer rings for the caller" {
  (_, call) = follow(
    consulting + """
      15 b transfer 305 a; 15 b hangup; 15 c hangup; 15 a resume
      20 e ring mobile d; 20 d hangup; 40 a hangup
      """
  )
  expect call.timeline.seconds(:hold) == 5 and call.timeline.seconds(:ringing) == 25
}

test "ringing is passed on from any line that hung up at most two seconds before the transfer" {
  gap = each(-2..6)
  rung_at = 20 - max(gap, 0) - each(0, 1, 4)
  hung_up = 20 - gap
  ringing = each("{rung_at} d ring 305 c", "{rung_at} g ring sales c; {rung_at} d ring 305 g")
  (_, call) = follow("""
    5 a hold; {rung_at} c dial 201; {ringing}; {hung_up} c hangup
    20 b transfer 305 a; 20 b hangup; 20 a resume; 50 a hangup; 50 d hangup
    """)
  expect call.timeline.seconds(:ringing) == if gap <= 2 { 30 } else { 0 }
}

// Returns the seconds for which a hears ringing, after being sent to 410 while 201 is ringing 305
// through the number "sales". Another caller, e, is then sent to `target`.
fn ringing_beside(target: Str, other_hangup: Int) -> Int {
  (_, call) = follow("""
    5 a hold; 6 e incoming; 6 f ring 201 e; 7 e join y; 7 f join y; 9 e hold; {other_hangup} e hangup
    12 c dial 201; 12 g ring sales c; 13 d ring 305 g; 13 g hangup; 50 d hangup
    20 b transfer 410 a; 20 b hangup; 20 a resume; 50 a hangup; 22 f transfer {target} e
    """)
  call.timeline.seconds(:ringing)
}

test "another caller's transfer takes the ringing if it names the phone, or a number that forwarded" {
  expect ringing_beside(each("305", "sales"), 50) == 0
}

test "another caller's transfer takes no ringing if it names another phone, or came too late" {
  expect ringing_beside("411", 50) == 30
  expect ringing_beside("305", 21) == 30
}

// Transfers with no row

test "hanging up on a held caller strands them, unless someone picks them up" {
  expect transfers_in("10 a hold; 25 b hangup; 90 a hangup") == ["25 by 201: stranded"]
  expect transfers_in(
    "10 a hold; 10 b hangup; 20 c dial 305; 22 c join y; 22 a join y; 90 a hangup"
  ) == ["10 by 201: 305 at 22"]
}

test "sending a caller elsewhere is a transfer, even if the log has no row for it" {
  expect transfers_in("10 b leave; 11 c ring 305 a; 30 a hangup") == ["11 by 201: stranded"]
  expect transfers_in("10 a queue sales; 30 a hangup") == ["10 by 201: stranded"]
  expect transfers_in(
    consulting + "15 c join y; 15 d join y; 25 c hangup; 25 a join y; 40 a hangup"
  ) == ["25 by 201 after 305: 305 at 25"]
}

test "sending a caller to a phone that forwards at once is a transfer, even with no row" {
  expect transfers_in("20 b hangup; 20 c ring 305 a; 20 d ring mobile c; 20 c hangup; 60 a hangup")
    == ["20 by 201: stranded"]
}

test "who is named for a handoff doesn't depend on what happens after the call" {
  later = each("20 c hangup", "500 c hangup", "500 z dial 400")
  expect transfers_in(
    "0 c dial 305; 0 c join x; 10 a queue; 20 a hangup; 20 c join x; 20 b hangup; {later}"
  ) == ["10 by 201: stranded"]
}

// Staff who step out

// 202 has joined the call, and 201 has stepped out of it.
const stepped_out = "2 c ring 202 b; 4 c join x; 10 b leave\n"

test "someone who stepped out isn't named when a colleague sends the caller elsewhere" {
  sending = each("20 a queue", "20 a voicemail", "20 d ring 305 a")
  expect transfers_in(stepped_out + "{sending}; 20 c hangup; 60 a hangup; 90 b hangup")
    == ["20 by 202: stranded"]
}

test "someone who stepped out is named if the colleague had already left the caller on hold" {
  expect transfers_in(stepped_out + "20 a hold; 20 c hangup; 40 a queue; 60 a hangup; 90 b hangup")
    == ["40 by 201: stranded"]
}

test "someone who stepped out has the caller through any number of holds" {
  expect transfers_in(
    stepped_out + "12 a hold; 14 a resume; 20 a hold; 20 c hangup; 60 a hangup; 90 b hangup"
  ) == []
}

test "someone who stepped out doesn't have the caller past a transfer, even one with no row" {
  expect transfers_in(
    stepped_out + "12 a queue; 14 a join x; 20 a hold; 20 c hangup; 60 a hangup; 90 b hangup"
  ) == ["12 by 202: 202 at 14", "20 by 202: stranded"]
}

// What isn't a transfer

test "an ordinary ending, a survey, a hold and a conference aren't transfers" {
  expect transfers_in("10 b hangup; 13 a hangup") == []
  expect transfers_in("10 b hangup; 10 a menu survey; 50 a hangup") == []
  expect transfers_in("10 a hold; 20 a resume; 50 a hangup") == []
  expect transfers_in("10 a hold; 50 a hangup; 50 b hangup") == []
  expect transfers_in("5 c ring 305 b; 8 c join x; 20 b hangup; 40 a hangup") == []
}

test "a phone of the group that rings on after the call was answered isn't a transfer" {
  // The hangup of 202 was lost.
  expect transfers_in("0 c ring 202 a; 60 b hangup; 62 a hangup") == []
  expect transfers_in("0 c ring 202 a; 60 b hangup; 65 d ring 305 a; 90 a hangup")
    == ["65 by 201: stranded"]
  expect transfers_in("59 c ring 305 a; 60 b hangup; 90 a hangup") == ["60 by 201: stranded"]
}

test "a phone that rings on after an all-day agent took the call isn't a transfer" {
  opening = "0 b dial 201; 0 b join x; 100 a incoming; 105 a join x\n"
  expect transfers_in("100 c ring 202 a; 160 b leave; 162 a hangup; 900 b hangup", opening) == []

  // The same leg takes the caller again, after sending them back to the group.
  expect transfers_in(
    "10 b transfer sales a; 11 c ring 202 a; 15 b join x; 60 b leave; 62 a hangup"
  ) == ["10 by 201: 201 at 15"]
}

// What may go on in a call that stays with 201. Each begins and ends with the two talking.
type Episode = talk | hold | step_out | consult | consult_nobody | conference

// How 201 came to be talking with the caller at second 0.
table Opening         | script: Str {
  rung                | "-5 b ring 201 a; 0 b join x"
  answered_early      | "-9 b ring 201 a; -8 b answer; 0 b join x"
  picked_up           | "0 b dial 201; 0 b join x"
  in_the_room_all_day | "-900 b dial 201; -900 b join x"
  from_another_call   | "-900 b dial 201; -900 b join w; 0 b join x"
}

type Ending = together | caller_first | staff_first | survey | gives_up_on_hold | cut_short

// When another phone of the group began to ring.
type RungAt = Int where -9 <= it <= 0

test "a caller who's never handed off has no transfer, and isn't stranded" (
  opening: Opening,
  episodes: List<Episode>,
  ending: Ending,
  rung_at: RungAt,
  is_hangup_lost: Bool,
) {
  var script = "{rung_at} g ring 202 a" + if is_hangup_lost { "\n" } else { "; 0 g hangup\n" }
  for n, episode in episodes {
    (first, then, last) = (10 * n + 2, 10 * n + 4, 10 * n + 8)
    dialing = "{first} a hold; {first} c{n} dial 201; {first} d{n} ring 305 c{n}"
    back = "{last} c{n} hangup; {last} d{n} hangup; {last} a resume"
    script += match episode {
      :talk => ""
      :hold => "{first} a hold; {last} a resume\n"
      :step_out => "{first} b leave; {last} b join x\n"
      :consult => "{dialing}; {then} c{n} join y; {then} d{n} join y; {back}\n"
      :consult_nobody => "{dialing}; {back}\n"
      :conference => "{first} d{n} ring 305 b; {then} d{n} join x; {last} d{n} hangup\n"
    }
  }

  end = 10 * episodes.size + 5
  script += match ending {
    :together => "{end} a hangup; {end} b hangup"
    :caller_first => "{end} a hangup; {end + 3} b hangup"
    :staff_first => "{end} b hangup; {end + 3} a hangup"
    :survey => "{end} b hangup; {end} a menu survey; {end + 30} a hangup"
    :gives_up_on_hold => "{end} a hold; {end + 30} a hangup; {end + 31} b hangup"
    :cut_short => "{end} a hold; {end + 30} z dial 400"
  }

  expect transfers_in(script, "-9 a incoming; 0 a join x; {opening.script}\n") == []
}
