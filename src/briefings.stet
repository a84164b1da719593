// Gives a private talk to the caller whom one of its phones goes on to transfer. A log can't say
// what a talk was about, so this goes by the rule in README.md. Such a talk is a briefing.
import ./consultations { Consultation, Exchange }
import ./courses { Course }
import ./encounters
import ./handoffs { Handoff }
import ./lead_up { LeadUp }
import ./legs { LegId }
import ./spans { Index, Second, Span, Timed }
import ./switchboard { Switchboard }

pub data Briefing {
  transfer: Int,  // its place among the caller's transfers
  talk: Consultation,
  rung: List<LegId>,          // the legs that the sender rang on the way to it
  shown: List<Consultation>,  // the talk and that ringing, as the caller's call lists them
}

pub type Briefings {
  by_caller: Map<LegId, List<Briefing>> = Map(),
  talks: Map<Exchange, Index<LegId>> = Map(),  // whose each talk is
  rings: Map<LegId, LegId> = Map(),            // whose each rung leg is
}

pub fn Briefings.of(self, caller: LegId) -> [Briefing] {
  if @by_caller.get(caller) is some(found) { found } else { [] }
}

// Whether this is part of a talk that belongs to a different caller.
pub fn Briefings.is_others_talk(self, caller: LegId, talk: Consultation) -> Bool {
  @talks.get(talk.exchange) is some(index)
    and index.during(talk.span).any(owner => owner.value != caller)
}

// Whether this leg was rung on the way to a talk that belongs to a different caller.
pub fn Briefings.is_others_ring(self, caller: LegId, rung: LegId) -> Bool {
  @rings.get(rung) is some(owner) and owner != caller
}

// Returns the seconds at which a phone came to be in a conversation with a caller, even if either
// was put on hold at once.
fn times_joined(board: Switchboard, caller: LegId, phone: Str) -> List<Second> {
  board.leg(caller)
    .conversations_during(board.leg(caller).span)
    .flat_map(
      own => board.legs_touching(phone, own.span)
        .flat_map(line => board.leg(line).conversations_during(own.span))
        .filter(stay => stay.place == own.place)
        .map(stay => max(stay.span.start, own.span.start))
    )
}

// Returns when a phone first answered a ring for the caller, or was in a conversation with them.
fn picked_up_at(board: Switchboard, course: Course, phone: Str) -> Second? {
  rung = board.with_forwards(board.rung_for(course.caller)) + course.rings.map(ring => ring.value)
  answered =
    rung.filter(id => board.leg(id).phone == phone).filter_map(id => board.leg(id).picked_up)
  (answered + times_joined(board, course.caller, phone)).min()
}

// Returns the private talks that a phone began during `span`, as far as they fall in it.
fn talks_begun(board: Switchboard, phone: Str, span: Span) -> List<Consultation> {
  // A second more shows which talks were going on already.
  wider = Span { start: span.start - 1, end: span.end }
  board.legs_of(phone, wider)
    .flat_map(
      line => board.roster(line, wider)
        .talks()
        .filter_map(talk => consultations.private_talk(board, line, talk))
    )
    .filter(talk => talk.span.start >= span.start)
}

// Returns all of a talk's time, since it may go on past the transfer. It looks twice as far each
// time, as the line may be an agent's that lasts for the whole log.
fn whole_span(board: Switchboard, talk: Consultation) -> Span {
  var known = talk.span
  loop {
    end = min(known.end + known.seconds(), board.leg(talk.by).span.end)
    wider = Span { start: known.start, end }
    found = board.roster(talk.by, wider).talk_at(known.start)?.span else panic("they spoke")
    if found == known { return known }
    known = found
  }
}

// Returns the talks since the sender's last transfer, at `since`, that meet the rule's conditions.
fn talks_before(
  board: Switchboard,
  course: Course,
  handoff: Handoff,
  since: Second,
) -> List<Consultation> {
  phone = board.leg(handoff.by).phone
  if since >= handoff.made_at { return [] }
  span = Span { start: since, end: handoff.made_at }

  reached: List<LegId> = course.roster.talk_after(handoff.at)?.company.staff else []
  var talks = talks_begun(board, phone, span).filter(talk => talk.colleagues.any(id => {
    colleague = board.leg(id).phone
    handoff.target == colleague or reached.any(other => board.leg(other).phone == colleague)
  }))

  if not talks.is_empty() and encounters.last_end(board, phone, course.caller, span) is some(end) {
    talks.retain(talk => end <= talk.span.end)
  }

  talks
}

// Returns the parts of a consultation that the call shows: those in `had`, from pickup to transfer,
// in which the phone wasn't talking with the caller as well. If there are none, it's shown anyway.
fn parts_shown(
  board: Switchboard,
  course: Course,
  had: Span,
  whole: Consultation,
) -> List<Consultation> {
  phone = board.leg(whole.by).phone
  var parts = List<Span>()
  if whole.span.overlaps(had) {
    var rest = whole.span.within(had)
    for talker in course.roster.staff_during(rest) {
      if board.leg(talker.value).phone != phone or not talker.span.overlaps(rest) { continue }
      shared = talker.span.within(rest)
      parts.push(Span { start: rest.start, end: shared.start })
      rest.start = shared.end
    }

    parts.push(rest)
    parts.retain(part => part.seconds() > 0)
  }

  so_far = Span { start: course.timeline.span.start, end: had.end }
  if parts.is_empty() and whole.span.overlaps(so_far) { parts.push(whole.span.within(so_far)) }
  parts.map(span => Consultation { ..whole, span })
}

fn Briefings.give(
  edit self,
  board: Switchboard,
  course: Course,
  transfer: Int,
  had: Span,
  talk: Consultation,
) {
  phone = board.leg(talk.by).phone
  so_far = Span { start: course.timeline.span.start, end: talk.span.start }
  var rung = List<LegId>(), wholes = List<Consultation>()
  for party in [talk.by] + talk.colleagues {
    LeadUp { line, rings } = lead_up.find(board, party, so_far) else continue
    ringer = board.leg(line)
    if ringer.phone == phone {
      own = rings.filter(ring => not @is_others_ring(course.caller, ring.value))
      rung += own.map(ring => ring.value)
      wholes += consultations.ringing_from(line, own.filter(ring => ring.span.seconds() > 0))
    } else if talk.colleagues.any(id => board.leg(id).phone == ringer.phone) {
      // A call from the colleague isn't shown, but nor is it about a caller of theirs.
      _ = @rings.get_or_insert(party, course.caller)
    }
  }

  for id in rung { @rings[id] = course.caller }
  wholes.push(talk)
  shown = wholes.flat_map(whole => parts_shown(board, course, had, whole))
  @by_caller.get_or_insert(course.caller, []).push(Briefing { transfer, talk, rung, shown })
}

// A transfer's turn to take the talks that led to it.
data Turn {
  course: Int,    // its caller's place among the courses
  transfer: Int,  // its own place among that caller's handoffs
  made_at: Second,
  by: LegId,
  row: Int,  // its place among that leg's transfer rows of that second
}

// Returns every call's transfers in the order that they were made. Those of one second go by their
// legs, and one leg's by its rows, with any that has no row last.
fn in_order(board: Switchboard, all: [Course]) -> List<Turn> {
  var turns = List<Turn>()
  for at, course in all {
    for nth, handoff in course.custody.handoffs {
      rows = board.leg(handoff.by).transfers_at(handoff.made_at)
      row = rows.find_where(row => row.moved == course.caller) else rows.size
      turns.push(Turn { course: at, transfer: nth, made_at: handoff.made_at, by: handoff.by, row })
    }
  }

  turns.sort_by(turn => (turn.made_at, turn.by, turn.row))
  turns
}

pub fn find(board: Switchboard, all: [Course]) -> Briefings {
  var found = Briefings {}, last_transfers = Map<Text, Second>()
  var owners = Map<(Exchange, Second), Timed<LegId>>()  // by each talk and its start
  for turn in in_order(board, all) {
    course = all[turn.course]
    handoff = course.custody.handoffs[turn.transfer]
    phone = board.leg(handoff.by).phone
    last: Second? = last_transfers.get(phone)
    last_transfers[phone] = handoff.made_at

    picked_up = max(picked_up_at(board, course, phone) else continue, course.timeline.span.start)
    since = if last is some(second) { max(second, picked_up + 1) } else { picked_up + 1 }
    for talk in talks_before(board, course, handoff, since) {
      // If two of its phones each go on to transfer a caller, the first to do so takes it.
      owner = owners.get_or_insert_by((talk.exchange, talk.span.start), () => Timed {
        span: whole_span(board, talk),
        value: course.caller,
      })

      if owner.value != course.caller { continue }

      found.give(
        board,
        course,
        turn.transfer,
        Span { start: picked_up, end: handoff.made_at },
        talk,
      )
    }
  }

  var by_exchange = Map<Exchange, List<Timed<LegId>>>()
  for (exchange, _), owner in owners { by_exchange.get_or_insert(exchange, []).push(owner) }
  found.talks = Map.of_pairs(by_exchange.map((exchange, talks) => (exchange, spans.index(talks))))
  found
}
