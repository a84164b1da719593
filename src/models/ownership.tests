// Works out a second at a time which caller each private talk belongs to, as README.md describes
// it, and checks where the program shows it. The model calls none of the program's code.
import ../calls { Call }
import ./handoffs { expected_handoffs }
import ../legs { LegId }
import ../setup { calls_in }
import ../switchboard { Switchboard }
import ./draws { mixed_worlds }
import ./rules
import ./worlds { Plan, World, played }

// A caller's `nth` transfer. `made_at` is the time of any row, and `at` is when it took effect.
data Sending { caller: Int, nth: Int, by: Int, made_at: Int, at: Int, target: Text?, row: Int }

// A private talk, from `start` up to `end`, that belongs to a caller by their `nth` transfer.
pub data Briefing {
  caller: Int,
  nth: Int,
  phone: Text,
  picked_up: Int,
  until: Int,
  start: Int,
  end: Int,
  parties: List<Int>,
  rung: List<Int>,         // by the sender, on the way to it
  called_back: List<Int>,  // its legs that a colleague rang
}

pub fn Briefing.has(self, leg: Int, second: Int) -> Bool {
  @parties.has(leg) and @start <= second < @end
}

fn sendings(world: World) -> List<Sending> {
  var all = List<Sending>()
  for caller in 0..2 {
    for nth, handoff in expected_handoffs(world, caller) {
      all.push(Sending {
        caller,
        nth,
        by: handoff.senders[0],
        made_at: handoff.row?.at else handoff.at,
        at: handoff.at,
        target: handoff.row?.target,
        row: world.transfers.find_where(row => handoff.row == row) else world.transfers.size,
      })
    }
  }

  all.sorted_by(sent => (sent.made_at, sent.by, sent.row))
}

fn phones_of(world: World, chosen: [Int]) -> List<Text> {
  chosen.map(leg => world.lines[leg].phone)
}

// Returns everyone in the private talk that a leg is in, or nobody if it's in none.
fn parties_at(world: World, leg: Int, second: Int) -> List<Int> {
  parties = (world.company(leg, second) + [leg]).sorted()
  if parties[0] >= 2 and Set.of(phones_of(world, parties)).size > 1 { parties } else { [] }
}

fn is_with(world: World, caller: Int, phone: Str, second: Int) -> Bool {
  world.company(caller, second).any(leg => world.lines[leg].phone == phone)
}

fn was_in(world: World, leg: Int, room: Str, second: Int) -> Bool {
  world.room_at(leg, second) == room
    or world.holds.any(hold => hold.at == second and hold.leg == leg and hold.room == room)
}

fn picks_up(world: World, leg: Int, caller: Int, second: Int) -> Bool {
  is_rung_for_them = world.lines[rules.first_rung(world, leg)].rung_for == caller
    or rules.ringing_for(world, caller, second - 1).has(leg)
  (is_rung_for_them and world.lines[leg].picked_up == second)
    or ["x", "y", "z"].any(room => [leg, caller].all(either => was_in(world, either, room, second)))
}

fn pickup(world: World, phone: Str, caller: Int) -> Int? {
  for second in 0..world.length(caller) {
    if world.lines_of(phone).any(leg => picks_up(world, leg, caller, second)) { return second }
  }

  none
}

fn next_company(world: World, sent: Sending) -> List<Int> {
  for second in sent.at..world.length(sent.caller) {
    company = world.company(sent.caller, second)
    if not company.is_empty() { return company }
  }

  []
}

// Returns the leg, those that forwarded to it, and the unanswered ones in its spell of ringing.
fn spell_of(world: World, leg: Int) -> List<Int> {
  first = rules.first_rung(world, leg)
  var chain = [leg].map(same => same)
  while chain[0] != first {
    chain.insert(0, world.lines[chain[0]].rung_for else panic("forwarded"))
  }

  line = world.lines[first].rung_for
  from_line =
    world.legs().filter(other => world.lines[rules.first_rung(world, other)].rung_for == line)
  var start = world.lines[first].began
  end = max(start + 1, world.lines[leg].picked_up else panic("they spoke"))
  while from_line.any(
    other => rules.is_being_tried(world, rules.first_rung(world, other), start - 1)
  ) {
    start -= 1
  }

  from_line.filter(
    other => chain.has(other)
      or (start <= world.lines[rules.first_rung(world, other)].began < end
        and world.lines[other].picked_up is none)
  )
}

// Returns the talk as that transfer's, if the rule's three conditions hold.
fn as_briefing(world: World, sent: Sending, parties: [Int], start: Int, end: Int) -> Briefing? {
  phone = world.lines[sent.by].phone
  picked_up = try pickup(world, phone, sent.caller)
  if picked_up >= start { return none }

  for second in end..sent.made_at {
    if is_with(world, 1 - sent.caller, phone, second) { return none }
  }

  colleagues = parties.filter(leg => world.lines[leg].phone != phone)
  reached = phones_of(world, next_company(world, sent))
  if not phones_of(world, colleagues).any(other => sent.target == other or reached.has(other)) {
    return none
  }

  var rung = List<Int>(), called_back = List<Int>()
  for leg in parties {
    line = world.lines[rules.first_rung(world, leg)].rung_for else continue
    if List.filled_by(start, second => world.company(leg, second)).any(met => not met.is_empty()) {
      continue
    }

    if world.lines[line].phone == phone {
      rung += spell_of(world, leg)
    } else if phones_of(world, colleagues).has(world.lines[line].phone) {
      called_back.push(leg)
    }
  }

  Briefing {
    caller: sent.caller,
    nth: sent.nth,
    phone,
    picked_up,
    until: sent.made_at,
    start,
    end,
    parties,
    rung,
    called_back,
  }
}

// Returns the talks that the rule gives to a caller. The first transfer to meet it takes a talk, or
// a ring.
pub fn briefings_in(world: World) -> List<Briefing> {
  all = sendings(world)
  var found = List<Briefing>()
  for at, sent in all {
    phone = world.lines[sent.by].phone
    since = all[..at].last_where(other => world.lines[other.by].phone == phone)?.made_at else 0
    for start in since..sent.made_at {
      for line in world.lines_of(phone) {
        parties = parties_at(world, line, start)
        if parties.is_empty() or parties == parties_at(world, line, start - 1) { continue }
        var end = start
        while parties_at(world, line, end) == parties { end += 1 }

        var briefing = as_briefing(world, sent, parties, start, end) else continue
        others = found.filter(other => other.caller != sent.caller)
        if others.any(other => other.has(line, start)) { continue }
        taken = others.flat_map(other => other.rung + other.called_back)
        briefing.rung.retain(leg => not taken.has(leg))
        briefing.called_back.retain(leg => not taken.has(leg))
        found.push(briefing)
      }
    }
  }

  found
}

fn numbers(board: Switchboard, ids: [LegId]) -> List<Int> {
  ids.map(id => board.leg(id).name.to_int() else panic("legs are numbered"))
}

// Whether the call shows the talk that a leg was in at that second.
fn shows_talk(world: World, board: Switchboard, call: Call, leg: Int, second: Int) -> Bool {
  call.consultations.any(
    consultation => consultation.is_talk()
      and consultation.span.has(second)
      and parties_at(world, leg, second).has(numbers(board, [consultation.by])[0])
  )
}

fn shows_ring(board: Switchboard, call: Call, leg: Int, second: Int) -> Bool {
  call.consultations.any(
    consultation => not consultation.is_talk()
      and consultation.span.has(second)
      and numbers(board, consultation.colleagues).has(leg)
  )
}

// A talk that's given to a caller is shown in that call alone, and named in that transfer.
fn check_briefing(world: World, board: Switchboard, all: [Call], briefing: Briefing) {
  log = world.script
  (own, other) = (all[briefing.caller], all[1 - briefing.caller])
  named = phones_of(world, numbers(board, own.transfers[briefing.nth].consulted))
  for phone in phones_of(world, briefing.parties) {
    expect (named.has(phone), log) == (phone != briefing.phone, log)
  }

  party = briefing.parties[0]
  seconds = List.filled_by(world.past.size, second => second)
  expect seconds.any(
    second => briefing.has(party, second) and shows_talk(world, board, own, party, second)
  )
  for second in seconds {
    is_due = briefing.picked_up <= second < briefing.until
      and not is_with(world, briefing.caller, briefing.phone, second)
    if briefing.has(party, second) {
      expect (shows_talk(world, board, own, party, second) or not is_due, log) == (true, log)
      expect (shows_talk(world, board, other, party, second), log) == (false, log)
    }

    for leg in briefing.rung.filter(leg => world.is_ringing(leg, second)) {
      expect (shows_ring(board, own, leg, second) or not is_due, log) == (true, log)
    }

    for leg in briefing.rung + briefing.called_back {
      expect (shows_ring(board, other, leg, second), log) == (false, log)
    }
  }
}

// Whatever else a phone does with colleagues while it has a caller waiting is shown in that call.
fn check_waits(world: World, board: Switchboard, call: Call, caller: Int, others: [Briefing]) {
  log = world.script
  taken = others.flat_map(briefing => briefing.rung + briefing.called_back)
  sent_at = expected_handoffs(world, caller).map(handoff => handoff.at)
  for second in 0..world.length(caller) {
    if not world.company(caller, second).is_empty() { continue }
    for line in rules.phones_with(world, caller, second, sent_at)
        .flat_map(phone => world.lines_of(phone)) {
      if not parties_at(world, line, second).is_empty()
          and not others.any(briefing => briefing.has(line, second)) {
        expect (shows_talk(world, board, call, line, second), log) == (true, log)
      }

      for leg in world.legs()
          .filter(leg => world.lines[rules.first_rung(world, leg)].rung_for == line) {
        if world.line_at(line, second) is not none
            and world.is_ringing(leg, second)
            and not taken.has(leg) {
          expect (shows_ring(board, call, leg, second), log) == (true, log)
        }
      }
    }
  }
}

// A transfer names those whom its sender is shown speaking with since the last one, and those that
// the rule gives it, and nobody else.
fn check_names(world: World, board: Switchboard, call: Call, own: [Briefing]) {
  var since = 0
  for nth, transfer in call.transfers {
    sender = board.leg(transfer.handoff.by).phone
    shown = call.consultations
      .filter(
        consultation => consultation.is_talk()
          and since <= consultation.span.start < transfer.handoff.at
      )
      .map(consultation => numbers(board, [consultation.by] + consultation.colleagues))
    expected = (
      shown + own.filter(briefing => briefing.nth == nth).map(briefing => briefing.parties)
    )
      .map(parties => phones_of(world, parties))
      .filter(phones => phones.has(sender))
      .flat_map(phones => phones.filter(phone => phone != sender))
    named = phones_of(world, numbers(board, transfer.consulted))
    expect (Set.of(named), world.script) == (Set.of(expected), world.script)
    since = transfer.handoff.at
  }
}

// Returns the talks that were given to a caller.
fn check_owners(world: World) -> List<Briefing> {
  (board, all) = calls_in(world.script)
  briefings = briefings_in(world)
  for briefing in briefings { check_briefing(world, board, all, briefing) }
  for caller, call in all {
    check_waits(world, board, call, caller, briefings.filter(briefing => briefing.caller != caller))
    check_names(world, board, call, briefings.filter(briefing => briefing.caller == caller))
  }

  briefings
}

test "each consultation is shown to the caller that the model gives it to" (plan: Plan) {
  _ = check_owners(played(plan))
}

test "each consultation in a busy log is shown to the caller that the model gives it to" {
  set_time_limit(120s)
  briefings = mixed_worlds(busy: 1000, consulting: 3000, conference: 1000, ringing: 500)
    .flat_map(world => check_owners(world))
  expect briefings.size > 300
  expect briefings.any(talk => talk.end > talk.until)
  expect briefings.any(talk => talk.rung.size > 1)
  expect briefings.any(talk => not talk.called_back.is_empty())
}
