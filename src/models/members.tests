// Works out which legs belong to each call a second at a time, as README.md describes it, and
// compares that with the program's answer. The model calls none of the program's code.
import ./handoffs { expected_handoffs }
import ./ownership { briefings_in }
import ../setup { calls_in }
import ./draws { mixed_worlds }
import ./rules
import ./worlds { Plan, Step, World, played }

pub fn expected_legs(world: World, caller: Int) -> Set<Int> {
  var found = Set.of([caller])
  var rung = Set.of(world.legs().filter(leg => world.lines[leg].rung_for == caller))
  var placed = Set<Int>()  // rung by staff, on the caller's account unless another caller has them
  briefings = briefings_in(world)
  others = briefings.filter(briefing => briefing.caller != caller)
  taken = others.flat_map(briefing => briefing.rung + briefing.called_back)
  for briefing in briefings.filter(briefing => briefing.caller == caller) {
    found.extend(briefing.parties)
    placed.extend(briefing.rung)
  }

  handoffs = expected_handoffs(world, caller)
  sent_at = handoffs.map(handoff => handoff.at)
  for second in 0..world.length(caller) {
    is_waiting = world.company(caller, second).is_empty()
    found.extend(world.company(caller, second).filter(leg => leg >= 2))
    rung.extend(rules.ringing_for(world, caller, second))

    for phone in rules.phones_with(world, caller, second, sent_at) {
      for line in world.lines_of(phone) {
        colleagues = world.company(line, second).filter(leg => world.lines[leg].phone != phone)
        if is_waiting
            and not colleagues.is_empty()
            and not others.any(briefing => briefing.has(line, second)) {
          found.extend([line] + colleagues)
        }

        for leg, callee in world.lines {
          if world.lines[rules.first_rung(world, leg)].rung_for != line { continue }
          is_consulting =
            is_waiting and world.is_ringing(leg, second) and world.line_at(line, second) is not none
          is_placed = callee.began == second and not rules.is_forwarded(world, leg)
          if is_placed or (is_consulting and not taken.has(leg)) { placed.add(leg) }
        }
      }
    }
  }

  for handoff in handoffs { found.extend(handoff.senders) }
  for leg, line in world.lines {
    waiter = line.rung_for else continue
    if rules.is_forwarded(world, leg) and rung.has(waiter) { rung.add(leg) }
    if rules.is_forwarded(world, leg) and placed.has(waiter) { placed.add(leg) }
  }

  rung.extend(placed.keys().filter(leg => not taken.has(leg)))

  for leg, line in reverse world.lines {
    waiter = line.rung_for else continue
    if not rung.has(leg) { continue }
    found.extend([leg, waiter])
    if rules.is_forwarded(world, leg) { rung.add(waiter) }
  }

  found
}

fn check_legs(world: World) {
  log = world.script
  (board, all) = calls_in(log)
  for caller, call in all {
    expected = expected_legs(world, caller).map(leg => "{leg}")
    expect (call.legs.map(id => board.leg(id).name).sorted(), log) == (expected.sorted(), log)
  }
}

test "a call's legs are those that the model finds" (plan: Plan) { check_legs(played(plan)) }

test "the legs of each call in a busy log are those that the model finds" {
  set_time_limit(120s)
  for world in mixed_worlds(busy: 2000, consulting: 1000, conference: 1000, ringing: 500) {
    check_legs(world)
  }
}

test "ringing in a wait brings none of its forwards, if it's another caller's consultation" {
  // 5 rings for p2's consultation about caller 0, and forwards to 6, which talks with caller 1.
  steps: List<Step> = [
    Step { pause: 0, who: 0, move: :ring_again(0, 0) },
    Step { pause: 0, who: 0, move: :ring_again(2, 5) },
    Step { pause: 0, who: 0, move: :meet(2, :y) },
    Step { pause: 0, who: 0, move: :ring_again(4, 0) },
    Step { pause: 0, who: 0, move: :ring_again(2, 5) },
    Step { pause: 1, who: 1, move: :meet(5, :x) },
    Step { pause: 1, who: 1, move: :voicemail },
    Step { pause: 0, who: 4, move: :meet(2, :z) },
    Step { pause: 1, who: 0, move: :voicemail },
    Step { pause: 1, who: 0, move: :meet(0, :z) },
  ]
  world = played(Plan { steps, stays_on: [false, false] })
  expect expected_legs(world, 1) == Set.of([1, 6])
  check_legs(world)
}
