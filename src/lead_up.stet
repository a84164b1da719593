// Finds the ringing that led up to a private talk, which goes with that talk to a caller's call.
import ./legs { LegId }
import ./spans { Second, Span, Timed }
import ./switchboard { Switchboard }

// The line of a member of staff, and the legs that it rang, oldest first.
pub data LeadUp { line: LegId, rings: List<Timed<LegId>> }

// Whether a leg was with anyone from `start` up to `end`. It looks twice as far each time, so that
// a leg with many talks is read only as far as its first.
fn had_company(board: Switchboard, id: LegId, start: Second, end: Second) -> Bool {
  var reached = start
  while reached < end {
    span = Span { start: reached, end: min(reached + 1 + (reached - start), end) }
    if board.first_meeting(id, span, _ => true) is not none { return true }
    reached = span.end
  }

  false
}

// Returns the line that began the ringing of a leg, and the legs from that one to this, which each
// forwarded to the next. There's none for legs that only ring for each other.
fn chain_to(board: Switchboard, id: LegId) -> (LegId, List<LegId>)? {
  var chain = Set<LegId>(), rung = id
  while not chain.has(rung) {
    chain.add(rung)
    :rung(waiter) = board.leg(rung).origin else return none
    if not board.leg(waiter).forwards_at(board.leg(rung).span.start) {
      return (waiter, chain.keys().reversed())
    }

    rung = waiter
  }

  none
}

// Returns the ringing that led to a leg's talk at the end of `before`: the leg's own, that of those
// who forwarded to it, and that of the unanswered phones in the same unbroken spell. There's none
// if it was picked up before that span, or has had a talk since.
pub fn find(board: Switchboard, id: LegId, before: Span) -> LeadUp? {
  picked_up = try board.leg(id).picked_up
  if picked_up < before.start or had_company(board, id, picked_up, before.end) { return none }

  (line, chain) = try chain_to(board, id)
  if board.leg(line).is_caller() { return none }

  placed = board.direct_rings(line) else panic("the line rang the chain's first leg")
  start = board.leg(chain[0]).span.start
  var spell = Span { start, end: max(start + 1, picked_up) }
  loop {
    touching = placed.during(Span { start: spell.start - 1, end: spell.start })
    earlier = touching.first_where(ring => ring.span.start >= before.start) else break
    spell.start = earlier.span.start
  }

  unanswered = board.with_forwards(placed.starting_in(spell).map(ring => ring.value))
    .filter(rung => board.leg(rung).picked_up is none)
  all = Set.of(chain + unanswered).keys().sorted()
  LeadUp { line, rings: all.map(rung => Timed { span: board.leg(rung).ringing(), value: rung }) }
}
