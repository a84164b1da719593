// Finds what staff did about a caller out of that caller's hearing.
import ./briefings { Briefings }
import ./legs { LegId }
import ./spans { Second, Span, Timed }
import ./switchboard { Switchboard }
import ./timeline { Stretch, Timeline }
import ./transfers { Transfer }

pub data Consultation {
  span: Span,
  by: LegId,  // a leg of the phone that had the caller, which may be its second line
  colleagues: List<LegId>,
  did_speak: Bool,     // false while the colleagues' phones only rang
  first_party: LegId,  // the oldest leg in a talk, which is the same from every side, or else `by`
}

// What staff did about a caller.
pub data Asides {
  consultations: List<Consultation> = [],
  rung: List<LegId> = [],  // every leg that they rang, even one that was busy
  speakers: List<LegId> = [],
}

// One of a phone's legs, during a caller's wait.
data Line { id: LegId, heard: Timeline, rings: List<Timed<LegId>> }

fn Line.first_talk_with_caller(self) -> Second? {
  @heard.stretches.first_where(
    stretch => stretch.activity is :talk(company) and company.has_other_callers
  )?.span.start
}

// Returns each unbroken spell of a line's ringing, with the phones that rang in it.
pub fn ringing_from(line: LegId, rings: [Timed<LegId>]) -> List<Consultation> {
  var found = List<Consultation>()
  in_order = rings.sorted_by(ring => ring.span.start)
  for ring in in_order {
    if edit found.last() is some(last) and ring.span.start <= last.span.end {
      last.span.end = max(last.span.end, ring.span.end)
      last.colleagues.push(ring.value)
    } else {
      found.push(Consultation {
        span: ring.span,
        by: line,
        colleagues: [ring.value],
        did_speak: false,
        first_party: line,
      })
    }
  }

  found
}

// Returns a stretch of a line's time as a consultation, if it's with another phone and no caller.
pub fn private_talk(board: Switchboard, line: LegId, stretch: Stretch) -> Consultation? {
  :talk(company) = stretch.activity else return none
  colleagues = company.staff.filter(id => board.leg(id).phone != board.leg(line).phone)
  if company.has_other_callers or colleagues.is_empty() { return none }

  Consultation {
    span: stretch.span,
    by: line,
    colleagues,
    did_speak: true,
    first_party: min(line, company.staff[0]),
  }
}

// Returns what `phone` did with colleagues in `span`, other than what belongs to another caller's
// transfer. Once it talks with another caller, whatever follows is taken to be about that caller.
fn made_by(board: Switchboard, given: Briefings, caller: LegId, phone: Str, span: Span) -> Asides {
  lines = board.legs_of(phone, span).map(id => {
    scene = board.scene(id, span)
    Line { id, heard: scene.timeline(span), rings: scene.rings }
  })

  moved_on = lines.filter_map(line => line.first_talk_with_caller()).min() else span.end
  var found = Asides { rung: board.rung_by(phone, Span { start: span.start, end: moved_on }) }
  for line in lines {
    rings = line.rings.filter(
      ring => max(ring.span.start, span.start) < moved_on
        and not given.is_others_ring(caller, ring.value)
    )
    for spell in ringing_from(line.id, rings) {
      found.rung += spell.colleagues
      found.consultations.push(Consultation { ..spell, span: spell.span.within(span) })
    }

    for stretch in line.heard.stretches {
      talk = private_talk(board, line.id, stretch) else continue
      if talk.span.start < moved_on and not given.is_others_talk(caller, talk) {
        found.speakers += [line.id] + talk.colleagues
        found.consultations.push(talk)
      }
    }
  }

  found
}

// Puts consultations in order of their start, and makes one of any that overlap and are the same
// talk or the same line's ringing.
fn merged(take all: List<Consultation>) -> List<Consultation> {
  var found = List<Consultation>(), latest = Map<(Bool, LegId), Int>()
  all.sort_by(made => made.span.start)
  for made in take all {
    key = (made.did_speak, made.first_party)
    if latest.get(key) is some(at) and found[at].span.overlaps(made.span) {
      edit whole = found[at]
      whole.span.end = max(whole.span.end, made.span.end)
      if not whole.did_speak {
        whole.colleagues = Set.of(whole.colleagues + made.colleagues).keys()
      }
    } else {
      latest[key] = found.size
      found.push(made)
    }
  }

  found
}

// Returns the consultations in a caller's waits, and their briefings, in order of their start.
pub fn find(
  board: Switchboard,
  given: Briefings,
  caller: LegId,
  heard: Timeline,
  sent: [Transfer],
) -> Asides {
  var found = Asides {}
  for wait in heard.waits() {
    handed_on = sent.first_where(made => made.handoff.at >= wait.span.start)?.handoff.at
    var listed = Map<(Second, Bool, LegId), Consultation>()
    for holder in wait.staff {
      // The caller is no longer this phone's business once it hangs up or they're transferred.
      end = min(min(wait.span.end, board.leg(holder).span.end), handed_on else wait.span.end)
      if end <= wait.span.start { continue }

      own = made_by(board, given, caller, board.leg(holder).phone, Span {
        start: wait.span.start,
        end,
      })

      found.rung += own.rung
      found.speakers += own.speakers

      // After a conference, a talk between two of its members is listed from one side only: the one
      // that had the caller for longest.
      for made in own.consultations {
        edit kept = listed.get_or_insert((made.span.start, made.did_speak, made.first_party), made)
        if made.span.end > kept.span.end { kept = made }
      }
    }

    found.consultations += listed.values()
  }

  for briefing in given.of(caller) {
    found.speakers += [briefing.talk.by] + briefing.talk.colleagues
    found.rung += briefing.rung
    found.consultations += briefing.shown
  }

  // A briefing that falls in a wait has been found both ways.
  found.consultations = merged(take found.consultations)
  found
}
