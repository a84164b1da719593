// Works out which legs belong to each call a second at a time, as README.md describes it, and
// compares that with the program's answer. The model calls none of the program's code.
import ./calls
import ./handoffs { expected_handoffs }
import ./legs
import ./scripts { log_of }
import ./switchboard { Switchboard }
import ./worlds { Plan, World, busy_worlds, played }

fn lines_of(world: World, phone: Str) -> List<Int> {
  world.legs().filter(leg => world.lines[leg].phone == phone)
}

// Returns the phones that had the caller in a second: those of the staff who were talking with
// them, or who last did and have neither hung up, seen them transferred nor talked with another
// caller.
fn phones_with(world: World, caller: Int, second: Int) -> List<Text> {
  var last_talk = second
  while last_talk >= 0 and world.company(caller, last_talk).is_empty() { last_talk -= 1 }

  var staff = world.company(caller, last_talk).filter(leg => leg >= 2)
  for later in last_talk + 1..=second {
    if world.transfers.any(row => row.caller == caller and row.at == later) { return [] }
    staff.retain(
      leg => world.line_at(leg, later) is not none
        and not lines_of(world, world.lines[leg].phone)
          .any(line => world.company(line, later).has(1 - caller))
    )
  }

  staff.map(leg => world.lines[leg].phone)
}

pub fn expected_legs(world: World, caller: Int) -> Set<Int> {
  var found = Set.of([caller])
  var rung = Set.of(world.legs().filter(leg => world.lines[leg].rung_for == caller))
  for second in 0..world.length(caller) {
    is_waiting = world.company(caller, second).is_empty()
    found.extend(world.company(caller, second).filter(leg => leg >= 2))
    rung.extend(world.ringing_for(caller, second))

    for phone in phones_with(world, caller, second) {
      for line in lines_of(world, phone) {
        colleagues = world.company(line, second).filter(leg => world.lines[leg].phone != phone)
        if is_waiting and not colleagues.is_empty() { found.extend([line] + colleagues) }

        for leg, callee in world.lines {
          if world.lines[world.first_rung(leg)].rung_for != line { continue }
          is_consulting =
            is_waiting and world.is_ringing(leg, second) and world.line_at(line, second) is not none
          is_placed = callee.began == second and not world.is_forwarded(leg)
          if is_placed or is_consulting { rung.add(leg) }
        }
      }
    }
  }

  for handoff in expected_handoffs(world, caller) { found.extend(handoff.senders) }
  for leg, line in world.lines {
    waiter = line.rung_for else continue
    if world.is_forwarded(leg) and rung.has(waiter) { rung.add(leg) }
  }

  for leg, line in reverse world.lines {
    waiter = line.rung_for else continue
    if not rung.has(leg) { continue }
    found.extend([leg, waiter])
    if world.is_forwarded(leg) { rung.add(waiter) }
  }

  found
}

fn check_legs(world: World) {
  log = world.script
  board = Switchboard(legs.read(log_of(log)))
  for caller, call in calls.follow(board) {
    expected = expected_legs(world, caller).map(leg => "{leg}")
    expect (call.legs.map(id => board.leg(id).name).sorted(), log) == (expected.sorted(), log)
  }
}

test "a call's legs are those that the model finds" (plan: Plan) { check_legs(played(plan)) }

test "so are those of busy logs" {
  set_time_limit(120s)
  for world in busy_worlds(2000) { check_legs(world) }
}
