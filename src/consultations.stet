// Finds what staff did about a caller while that caller couldn't hear them.
import ./legs { LegId }
import ./spans { Span }
import ./switchboard { Switchboard }
import ./timeline { Timeline }

pub data Consultation {
  span: Span,
  by: LegId,  // a leg of the phone that had the caller, which may be its second line
  colleagues: List<LegId>,
  did_speak: Bool,  // false while the colleagues' phones only rang
}

// Returns what `phone` did with colleagues in `span`. Once it talks with another caller, whatever
// follows is taken to be about that caller.
fn made_by(board: Switchboard, phone: Str, span: Span) -> List<Consultation> {
  var found = List<Consultation>(), moved_on = span.end
  for by in board.legs_of(phone, span) {
    scene = board.scene(by, span)
    if scene.rings.first() is some(first) {
      end = scene.rings.map(ring => ring.span.end).max() else panic("there's a ring")
      found.push(Consultation {
        span: Span { start: first.span.start, end }.within(span),
        by,
        colleagues: scene.rings.map(ring => ring.value),
        did_speak: false,
      })
    }

    for stretch in scene.timeline(span).stretches {
      :talk(company) = stretch.activity else continue
      colleagues = company.staff.filter(id => board.leg(id).phone != phone)
      if company.has_other_callers {
        moved_on = min(moved_on, stretch.span.start)
      } else if not colleagues.is_empty() {
        found.push(Consultation { span: stretch.span, by, colleagues, did_speak: true })
      }
    }
  }

  found.filter(consultation => consultation.span.start < moved_on)
}

// Returns the consultations in a caller's waits, in order of their start.
pub fn find(board: Switchboard, caller: LegId, heard: Timeline) -> List<Consultation> {
  var found = List<Consultation>()
  for wait in heard.waits() {
    handed_on = board.transfers_of(caller).first_where(row => row.at >= wait.span.start)?.at
    for at, holder in wait.staff {
      // The caller is no longer this phone's business once it hangs up or transfers them.
      end = min(min(wait.span.end, board.leg(holder).span.end), handed_on else wait.span.end)
      if end <= wait.span.start { continue }

      // After a conference, a talk between two of its members is listed from one side only.
      found += made_by(board, board.leg(holder).phone, Span { start: wait.span.start, end })
        .filter(made => not made.colleagues.any(id => wait.staff[..at].has(id)))
    }
  }

  found.sorted_by(consultation => consultation.span.start)
}
