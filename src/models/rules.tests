// The rules that several models share, worked out from a world a second at a time: who still has a
// caller, whom a phone rings for, and what a second and a call count as. They follow README.md and
// NOTES.md, and call none of the program's code.
import ./worlds { Handover, World }

// Returns the first second of a leg's time away from the caller, if they had talked before
// `second`.
pub fn left_at(world: World, leg: Int, caller: Int, second: Int) -> Int? {
  for earlier in reverse 0..second {
    if world.room_at(leg, earlier) is some(room) and world.room_at(caller, earlier) == room {
      return earlier + 1
    }
  }

  none
}

// Returns a line of this leg's phone that was talking with the other caller.
pub fn line_with_other(world: World, leg: Int, caller: Int, second: Int) -> Int? {
  world.company(1 - caller, second)
    .first_where(line => world.lines[line].phone == world.lines[leg].phone)
}

// Returns the staff who had talked with the caller before a second, and by then had neither hung
// up, seen them transferred nor talked with another caller. `sent_at` has the time of each transfer
// that the report should list.
pub fn still_having(world: World, caller: Int, second: Int, sent_at: [Int]) -> List<Int> {
  var found = Set<Int>(), moved_on = Set<Text>()
  for later in reverse 1..=second {
    if sent_at.has(later) { break }
    for line in world.company(1 - caller, later) { moved_on.add(world.lines[line].phone) }
    for leg in world.company(caller, later - 1) {
      if leg >= 2 and second < world.end_of(leg) and not moved_on.has(world.lines[leg].phone) {
        found.add(leg)
      }
    }
  }

  found.keys().sorted()
}

// Returns the phones that were talking with the caller in a second, or else still had them.
pub fn phones_with(world: World, caller: Int, second: Int, sent_at: [Int]) -> List<Text> {
  company = world.company(caller, second)
  staff = if company.is_empty() { still_having(world, caller, second, sent_at) } else { company }
  staff.filter(leg => leg >= 2).map(leg => world.lines[leg].phone)
}

// Whether a leg was rung for one that had been rung itself, and hadn't joined a conversation yet.
pub fn is_forwarded(world: World, leg: Int) -> Bool {
  waiter = world.lines[leg].rung_for else return false
  if world.lines[waiter].joined is some(second) and second <= world.lines[leg].began {
    return false
  }

  world.lines[waiter].rung_for is not none
}

// Returns the leg that a chain of forwards began with, which is this one if it wasn't forwarded to.
pub fn first_rung(world: World, leg: Int) -> Int {
  if world.lines[leg].rung_for is some(waiter) and is_forwarded(world, leg) {
    first_rung(world, waiter)
  } else {
    leg
  }
}

// Whether a leg had been rung by that second, and it or one of its forwards had ringing left to do.
pub fn is_being_tried(world: World, first: Int, second: Int) -> Bool {
  world.lines[first].began <= second
    and world.legs().any(
      leg => first_rung(world, leg) == first
        and (world.is_ringing(leg, second) or world.lines[leg].began > second)
    )
}

// Returns the transfers that would pass a leg's ringing on: those at which it had ringing left to
// do, and was being tried for one of the sender's lines. That line may have hung up two seconds
// before.
pub fn would_pass_on(world: World, leg: Int) -> List<Handover> {
  first = first_rung(world, leg)
  waiter = world.lines[first].rung_for else return []
  world.transfers.filter(
    row => world.lines[waiter].phone == world.lines[row.by].phone
      and world.lines[waiter].began <= row.at <= world.end_of(waiter) + 2
      and row.at <= world.end_of(row.caller)
      and world.lines[first].began <= row.at
      and (world.is_ringing(leg, row.at) or world.lines[leg].began > row.at)
  )
}

// Whether a transfer names a leg's phone, or a number that forwarded to it.
pub fn names(world: World, row: Handover, leg: Int) -> Bool {
  row.target == world.lines[leg].phone
    or (is_forwarded(world, leg)
      and world.lines[leg].rung_for is some(waiter)
      and names(world, row, waiter))
}

// Returns the seconds at which a leg was set ringing for a caller: its start, or each transfer that
// passed it on, if that's later.
pub fn rung_for_at(world: World, leg: Int, caller: Int) -> List<Int> {
  if world.lines[first_rung(world, leg)].rung_for == caller { return [world.lines[leg].began] }

  var rows = would_pass_on(world, leg)
  if rows.any(row => names(world, row, leg)) { rows.retain(row => names(world, row, leg)) }
  rows.filter(row => row.caller == caller).map(row => max(row.at, world.lines[leg].began))
}

pub fn ringing_for(world: World, caller: Int, second: Int) -> List<Int> {
  world.legs().filter(
    leg => world.is_ringing(leg, second) and rung_for_at(world, leg, caller).any(at => at <= second)
  )
}

// README.md's table of what a second counts as.
pub fn kind_at(world: World, caller: Int, second: Int) -> Str {
  me = world.past[second][caller]
  if me.is_held or me.place == "queue" { return "hold" }
  if me.place == "voicemail" { return "menu" }
  if not world.company(caller, second).is_empty() { return "talk" }
  if me.picked_up is none or not ringing_for(world, caller, second).is_empty() { return "ringing" }
  if me.place == "menu" { "menu" } else { "hold" }
}

pub fn kinds(world: World, caller: Int) -> List<Str> {
  List.filled_by(world.length(caller), second => kind_at(world, caller, second))
}

// `misdial` is the value of that option, if it's given.
pub fn outcome(world: World, caller: Int, misdial: Int? = none) -> Str {
  if kinds(world, caller).has("talk") { return "answered" }
  if world.lines[caller].is_up { return "unfinished" }

  // With no talk, any transfer during the call strands the caller.
  is_stranded = world.transfers.any(row => row.caller == caller and row.at <= world.length(caller))
  if misdial is some(limit) and world.length(caller) < limit and not is_stranded {
    return "misdial"
  }

  in_mailbox = world.past[..world.length(caller)].any(
    lines => lines[caller].place == "voicemail" and not lines[caller].is_held
  )
  if in_mailbox { "voicemail" } else { "missed" }
}
