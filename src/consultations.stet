// Tells what a line did with colleagues as consultations: private talks, and spells of ringing.
import ./legs { LegId }
import ./rosters { Talk }
import ./spans { Span, Timed }
import ./switchboard { Switchboard }

// Tells one talk or spell of ringing from any other at the same time, whichever side it's seen
// from.
pub type Exchange = talk(oldest_leg: LegId) | ringing(from_line: LegId)

pub data Consultation {
  exchange: Exchange,
  span: Span,
  by: LegId,  // a leg of the phone that had the caller, which may be its second line
  colleagues: List<LegId>,
}

pub fn Consultation.is_talk(self) -> Bool { @exchange is :talk(_) }

// Returns each unbroken spell of a line's ringing, with the phones that rang in it.
pub fn ringing_from(line: LegId, rings: [Timed<LegId>]) -> List<Consultation> {
  var found = List<Consultation>()
  in_order = rings.sorted_by(ring => ring.span.start)
  for ring in in_order {
    if edit found.last() is some(last) and ring.span.start <= last.span.end {
      last.span.end = max(last.span.end, ring.span.end)
      last.colleagues.push(ring.value)
    } else {
      found.push(Consultation {
        exchange: :ringing(line),
        span: ring.span,
        by: line,
        colleagues: [ring.value],
      })
    }
  }

  found
}

// Returns a line's talk as a consultation, if it's with another phone and no caller.
pub fn private_talk(board: Switchboard, line: LegId, talk: Talk) -> Consultation? {
  company = talk.company
  colleagues = company.staff.filter(id => board.leg(id).phone != board.leg(line).phone)
  if company.has_other_callers or colleagues.is_empty() { return none }

  Consultation {
    exchange: :talk(min(line, company.staff[0])),
    span: talk.span,
    by: line,
    colleagues,
  }
}
