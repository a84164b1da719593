// Works out each caller's transfers a second at a time, as README.md and NOTES.md describe them,
// and compares them with the program's. The model calls none of the program's code.
import ../calls { Call }
import ../setup { calls_in }
import ./draws { mixed_worlds }
import ./rules
import ./worlds { Handover, Plan, World, played }

// `senders` are those who could be blamed for it. There are several if they hung up together.
pub data Expected { at: Int, senders: List<Int>, sign: Text, row: Handover? = none }

fn talks_with_other_phone(world: World, caller: Int, second: Int, phone: Str) -> Bool {
  world.company(caller, second).any(leg => world.lines[leg].phone != phone)
}

fn logged(world: World, caller: Int) -> List<Expected> {
  world.transfers
    .sorted_by(row => (row.at, row.by))
    .filter(row => row.caller == caller and row.at <= world.length(caller))
    .map(row => {
      phone = world.lines[row.by].phone
      alone_with_sender = List.filled_by(
        3,
        after => not world.company(caller, row.at + after).is_empty()
          and not talks_with_other_phone(world, caller, row.at + after, phone),
      )
      delay = match alone_with_sender {
        _ if talks_with_other_phone(world, caller, row.at, phone) => 0
        [_, true, false] => 2
        [true, false, _] => 1
        else => 0
      }

      Expected { at: row.at + delay, senders: [row.by], sign: "row", row }
    })
}

// Returns the last second before `end` in which the caller was with a member of staff who wasn't
// there the second before. Seconds on hold are skipped.
fn last_pickup(world: World, caller: Int, end: Int) -> Int {
  for second in reverse 0..end {
    before = world.past[..second].find_last_where(lines => not lines[caller].is_held) else -1
    known = world.company(caller, before)
    if world.company(caller, second).any(leg => leg >= 2 and not known.has(leg)) { return second }
  }

  panic("they talked")
}

// Returns what shows, in a second with no talk, that `staff` have let go of the caller.
fn sign_at(world: World, caller: Int, staff: [Int], second: Int) -> Text? {
  me = world.past[second][caller]
  if me.is_held {
    return if staff.all(leg => world.line_at(leg, second) is none) { "held" } else { none }
  }

  if me.place == "queue" or me.place == "voicemail" { return me.place }

  picked_up = last_pickup(world, caller, second)
  is_sent = rules.ringing_for(world, caller, second)
    .any(leg => rules.rung_for_at(world, leg, caller).any(at => picked_up < at <= second))
  if is_sent { "ringing" } else { none }
}

fn last_to_go(world: World, staff: [Int], length: Int) -> List<Int> {
  match staff.first_where(leg => world.end_of(leg) >= length) {
    some(oldest_still_on) => [oldest_still_on]
    none => staff.filter(leg => staff.all(other => world.end_of(other) <= world.end_of(leg)))
  }
}

// `start` is the first second after a talk, or after a change of company.
fn unlogged(world: World, caller: Int, start: Int, so_far: [Expected]) -> Expected? {
  length = world.length(caller)
  var next_talk = start
  while next_talk < length and world.company(caller, next_talk).is_empty() { next_talk += 1 }

  next_company = world.company(caller, next_talk)
  var last = next_talk
  while last < length and world.company(caller, last + 1) == next_company { last += 1 }
  if so_far.any(sent => sent.row is not none and start <= sent.at <= last) { return none }

  talkers = world.company(caller, start - 1).filter(leg => leg >= 2)
  stepped_out = rules.still_having(world, caller, start, so_far.map(sent => sent.at))
  staff = Set.of(talkers + stepped_out).keys().sorted()
  if staff.is_empty() { return none }
  senders = last_to_go(world, staff, length)

  var is_left_by_talkers = false
  for at in start..next_talk {
    if sign_at(world, caller, talkers, at) == "held" { is_left_by_talkers = true }
    sign = sign_at(world, caller, staff, at) else continue
    if sign != "held" and talkers.is_empty() { return none }
    if is_left_by_talkers { return Expected { at, senders, sign } }
    return Expected { at, senders: last_to_go(world, talkers, length), sign }
  }

  phones = staff.map(leg => world.lines[leg].phone)
  if next_company.all(leg => leg < 2)
      or next_company.any(leg => phones.has(world.lines[leg].phone)) {
    return none
  }

  Expected { at: next_talk, senders, sign: "other people" }
}

// Returns a caller's handoffs, in order of time.
pub fn expected_handoffs(world: World, caller: Int) -> List<Expected> {
  var all = logged(world, caller)
  for start in 1..=world.length(caller) {
    before = world.company(caller, start - 1)
    if before.is_empty() or before == world.company(caller, start) { continue }
    if unlogged(world, caller, start, all) is some(handoff) { all.push(handoff) }
  }

  all.sorted_by(handoff => handoff.at)
}

pub fn expected_fate(world: World, caller: Int, at: Int, next: Int?) -> Text {
  for second in at..(next else world.length(caller)) {
    if not world.company(caller, second).is_empty() { return "reached at {second}" }
  }

  if next is not none { return "passed_on" }
  if world.lines[caller].is_up { "undecided" } else { "stranded" }
}

// With no transfer row, a caller who is only on hold isn't stranded while staff still have them.
fn check_nobody_had_them(world: World, caller: Int, call: Call) {
  stranded_at = call.stranding()?.handoff.at else return
  if world.transfers.any(row => row.caller == caller) { return }
  if not world.past[stranded_at..world.length(caller)].all(lines => lines[caller].is_held) {
    return
  }

  earlier = call.transfers.map(transfer => Int(transfer.handoff.at)).filter(at => at < stranded_at)
  expect (rules.still_having(world, caller, stranded_at, earlier), world.script)
    == ([], world.script)
}

// Returns the sign and the fate of each handoff that it checked, as in "held stranded".
fn check_transfers(world: World) -> List<Text> {
  log = world.script
  (board, all) = calls_in(log)
  var seen = List<Text>()
  for caller, call in all {
    check_nobody_had_them(world, caller, call)
    expected = expected_handoffs(world, caller)
    expect (call.transfers.map(transfer => Int(transfer.handoff.at)), log)
      == (expected.map(handoff => handoff.at), log)

    for at, transfer in call.transfers {
      handoff = expected[at]
      expect handoff.senders.any(leg => "{leg}" == board.leg(transfer.handoff.by).name)
      expect (transfer.handoff.target is not none) == (handoff.sign == "row")

      fate = if transfer.fate is :reached(second, _) {
        "reached at {second}"
      } else {
        "{transfer.fate}"
      }

      expect (fate, log)
        == (expected_fate(world, caller, handoff.at, expected.get(at + 1)?.at), log)
      seen.push("{handoff.sign} {fate.cut(' ').0}")
    }
  }

  seen
}

test "the transfers are those that the model finds, and no others" (plan: Plan) {
  _ = check_transfers(played(plan))
}

test "the transfers of busy logs, which have every kind, are those that the model finds" {
  set_time_limit(120s)
  var seen = Set<Text>()
  for world in mixed_worlds(busy: 2000, consulting: 1000, conference: 2000, ringing: 500) {
    seen.extend(check_transfers(world))
  }

  expect seen.has("row passed_on") and seen.has("other people reached")
  for sign in ["row", "held", "queue", "voicemail", "ringing"] {
    for fate in ["reached", "stranded", "undecided"] { expect seen.has("{sign} {fate}") }
  }
}
