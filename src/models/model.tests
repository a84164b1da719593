// Compares the calls that the program finds in generated logs with what really went on in them.
import ../calls { Call }
import ../legs { LegId }
import ./ownership { briefings_in }
import ../report
import ../setup { calls_in }
import ../switchboard { Switchboard }
import ../timeline
import ./draws { mixed_worlds }
import ./rules
import ./worlds { Plan, Step, World, played }

// Returns a leg's number in the world.
fn number(board: Switchboard, id: LegId) -> Int {
  board.leg(id).name.to_int() else panic("legs are numbered")
}

// Each second, as in "hold" or "talk 2 5 caller".
fn by_second(board: Switchboard, call: Call) -> List<Text> {
  var words = call.timeline.stretches.flat_map(
    stretch => List.filled(stretch.span.seconds(), "{timeline.kind_of(stretch.activity).name}")
  )
  for talk in call.roster.talks() {
    for second in talk.span.start..talk.span.end {
      for leg in talk.company.staff.map(id => number(board, id)).sorted() {
        words[second] += " {leg}"
      }

      if talk.company.has_other_callers { words[second] += " caller" }
    }
  }

  words
}

fn really_heard(world: World, caller: Int) -> List<Text> {
  List.filled_by(world.length(caller), second => {
    var word = "{rules.kind_at(world, caller, second)}"
    company = world.company(caller, second)
    for leg in company.filter(leg => leg >= 2) { word += " {leg}" }
    if company.has(1 - caller) { word += " caller" }
    word
  })
}

// The log is on both sides of each comparison, so that a failure shows it.
fn check_calls(world: World) {
  log = world.script
  (board, all) = calls_in(log)
  expect all.size == 2

  for caller, call in all {
    heard = really_heard(world, caller)
    expect (by_second(board, call), log) == (heard, log)
    expect (call.outcome().name, log) == (rules.outcome(world, caller), log)
    expect call.is_over == not world.lines[caller].is_up

    last_talk = heard.find_last_where(second => second.starts_with("talk")) else -1
    if call.is_over
        and world.transfers.any(row => row.caller == caller and last_talk < row.at <= heard.size) {
      expect call.stranding() is not none
    }

    if call.stranding() is some(transfer) { expect last_talk < transfer.handoff.at }

    // A consultation falls in a wait, before any transfer that's listed in that wait, unless it's
    // the caller's by their transfer. All through it the parties were together, or one rang.
    // Nothing is listed twice.
    own = briefings_in(world).filter(briefing => briefing.caller == caller)
    var listed = List<Text>()
    for consultation in call.consultations {
      for second in consultation.span.start..consultation.span.end {
        talked_at = heard[..second + 1].find_last_where(word => word.starts_with("talk")) else -1
        is_handed_on = call.transfers.any(sent => talked_at < sent.handoff.at <= second)
        expect (talked_at < second and not is_handed_on)
          or own.any(
            briefing => second < briefing.until
              and if consultation.is_talk() {
                briefing.has(number(board, consultation.by), second)
              } else {
                consultation.colleagues.any(
                  id => briefing.rung.has(number(board, id))
                    and world.is_ringing(number(board, id), second)
                )
              }
          )
        company = world.company(number(board, consultation.by), second)
        expect not consultation.is_talk()
          or consultation.colleagues.all(id => company.has(number(board, id)))
        expect consultation.is_talk()
          or consultation.colleagues.any(id => world.is_ringing(number(board, id), second))

        by = number(board, consultation.by)
        subject = if consultation.is_talk() {
          "{world.room_at(by, second) else panic("they spoke")}"
        } else {
          "{by}"
        }

        listed.push("{subject} at {second}")
      }
    }

    expect (Set.of(listed).keys(), log) == (listed, log)
  }
}

test "each call is what the model says" (plan: Plan) { check_calls(played(plan)) }

test "each call in a busy log is what the model says" {
  set_time_limit(120s)
  for world in mixed_worlds(busy: 2000, consulting: 1000, conference: 1000, ringing: 1000) {
    check_calls(world)
  }
}

test "a conference whose members confer, on any of their lines, is what the model says" {
  var steps: List<Step> = [
    Step { pause: 0, who: 2, move: :meet(0, :x) },
    Step { pause: 0, who: 3, move: :join(:x) },
    Step { pause: 0, who: 2, move: :dial },
    Step { pause: 0, who: 3, move: :dial },
    Step { pause: 1, who: 0, move: :hold },
  ]
  for who in 2..=5 {
    steps.push(Step { pause: 1, who, move: each(:join(:x), :join(:y), :hold) })
  }

  steps.push(Step { pause: 1, who: each(2..6), move: :hangup })
  check_calls(played(Plan { steps, stays_on: [false, false] }))
}

fn full_report(script: Str) -> Text {
  (board, all) = calls_in(script)
  report.summary(board.records, all)
    + report.strandings(board.records, all)
    + all.map(call => report.story(board.records, call)).join("")
}

test "a log that's grouped by leg gives the same report as one in order of time" (plan: Plan) {
  script = played(plan).script
  by_leg = script.lines().sorted_by(row => -(row.words().get(1)?.to_int() else panic("a leg")))
  expect full_report(by_leg.join("\n")) == full_report(script)
}

test "a log that's cut at either end is refused or reported, without a panic" (
  plan: Plan,
  head: u8,
  tail: u8,
) {
  rows = played(plan).script.lines().map(row => "{row}")
  rest = rows[Int(head) % rows.size..]
  _ = full_report(rest[..rest.size - Int(tail) % rest.size].join("\n")) catch bad {
    expect bad.message.starts_with("the log has no leg")
    return
  }
}
