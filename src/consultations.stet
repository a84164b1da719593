// Finds what staff did about a caller out of that caller's hearing.
import ./briefings { Briefings }
import ./custody { Charge }
import ./legs { LegId }
import ./rosters { Talk }
import ./spans { Second, Span, Timed }
import ./switchboard { Switchboard }

// Tells one talk or spell of ringing from any other at the same time, whichever side it's seen
// from.
pub type Exchange = talk(oldest_leg: LegId) | ringing(from_line: LegId)

pub data Consultation {
  exchange: Exchange,
  span: Span,
  by: LegId,  // a leg of the phone that had the caller, which may be its second line
  colleagues: List<LegId>,
}

pub fn Consultation.is_talk(self) -> Bool { @exchange is :talk(_) }

// What staff did about a caller.
pub data Asides {
  consultations: List<Consultation> = [],
  rung: List<LegId> = [],  // every leg that they rang, even one that was busy
  speakers: List<LegId> = [],
}

// Returns each unbroken spell of a line's ringing, with the phones that rang in it.
pub fn ringing_from(line: LegId, rings: [Timed<LegId>]) -> List<Consultation> {
  var found = List<Consultation>()
  in_order = rings.sorted_by(ring => ring.span.start)
  for ring in in_order {
    if edit found.last() is some(last) and ring.span.start <= last.span.end {
      last.span.end = max(last.span.end, ring.span.end)
      last.colleagues.push(ring.value)
    } else {
      found.push(Consultation {
        exchange: :ringing(line),
        span: ring.span,
        by: line,
        colleagues: [ring.value],
      })
    }
  }

  found
}

// Returns a line's talk as a consultation, if it's with another phone and no caller.
pub fn private_talk(board: Switchboard, line: LegId, talk: Talk) -> Consultation? {
  company = talk.company
  colleagues = company.staff.filter(id => board.leg(id).phone != board.leg(line).phone)
  if company.has_other_callers or colleagues.is_empty() { return none }

  Consultation {
    exchange: :talk(min(line, company.staff[0])),
    span: talk.span,
    by: line,
    colleagues,
  }
}

// Returns what `phone` did with colleagues in `span`, other than what belongs to another caller's
// transfer. Once it talks with another caller, whatever follows is taken to be about that caller.
fn made_by(board: Switchboard, given: Briefings, caller: LegId, phone: Str, span: Span) -> Asides {
  moved_on = board.first_with_other_caller(phone, caller, span)?.at else span.end
  if moved_on == span.start { return Asides {} }

  var found = Asides { rung: board.rung_by(phone, Span { start: span.start, end: moved_on }) }
  for line in board.legs_of(phone, span) {
    rings = board.rings_during(line, span).filter(
      ring => max(ring.span.start, span.start) < moved_on
        and not given.is_others_ring(caller, ring.value)
    )
    for spell in ringing_from(line, rings) {
      found.rung += spell.colleagues
      found.consultations.push(Consultation { ..spell, span: spell.span.within(span) })
    }

    for heard in board.roster(line, span).talks() {
      talk = private_talk(board, line, heard) else continue
      if talk.span.start < moved_on and not given.is_others_talk(caller, talk) {
        found.speakers += [line] + talk.colleagues
        found.consultations.push(talk)
      }
    }
  }

  found
}

// Puts consultations in order of their start, and makes one of any that overlap and are the same
// talk or the same line's ringing.
fn merged(take all: List<Consultation>) -> List<Consultation> {
  var found = List<Consultation>(), latest = Map<Exchange, Int>()
  all.sort_by(made => made.span.start)
  for made in take all {
    if latest.get(made.exchange) is some(at) and found[at].span.overlaps(made.span) {
      edit whole = found[at]
      whole.span.end = max(whole.span.end, made.span.end)
      if not whole.is_talk() {
        whole.colleagues = Set.of(whole.colleagues + made.colleagues).keys()
      }
    } else {
      latest[made.exchange] = found.size
      found.push(made)
    }
  }

  found
}

// Returns the consultations in a caller's waits, and their briefings, in order of their start.
pub fn find(board: Switchboard, given: Briefings, caller: LegId, charges: [Charge]) -> Asides {
  var found = Asides {}, listed = Map<(Second, Exchange), Consultation>()
  for charge in charges {
    own = made_by(board, given, caller, board.leg(charge.holder).phone, charge.span)
    found.rung += own.rung
    found.speakers += own.speakers

    // After a conference, a talk between two of its members is listed from one side only: the one
    // that had the caller for longest.
    for made in own.consultations {
      edit kept = listed.get_or_insert((made.span.start, made.exchange), made)
      if made.span.end > kept.span.end { kept = made }
    }
  }

  found.consultations = listed.values()
  for briefing in given.of(caller) {
    found.speakers += [briefing.talk.by] + briefing.talk.colleagues
    found.rung += briefing.rung
    found.consultations += briefing.shown
  }

  // A briefing that falls in a wait has been found both ways.
  found.consultations = merged(take found.consultations)
  found
}
