// Finds what staff did about a caller out of that caller's hearing.
import ./briefings { Briefing, Briefings }
import ./consultations { Consultation, Exchange }
import ./custody { Charge }
import ./encounters
import ./legs { LegId }
import ./spans { Span }
import ./switchboard { Switchboard }

pub data Asides {
  consultations: List<Consultation>,  // in order of their start
  rung: List<LegId>,                  // every leg that they rang, even one that was busy
  speakers: List<LegId>,
}

// One consultation can be found many times: in a wait, by each of its phones that had the caller,
// and again as a briefing.
data Sighting { consultation: Consultation, is_in_wait: Bool }

type Search {
  caller: LegId,
  sightings: List<Sighting> = [],
  rung: List<LegId> = [],
  speakers: List<LegId> = [],
}

fn Search.add_speakers(edit self, talk: Consultation) {
  @speakers.push(talk.by)
  @speakers.extend(talk.colleagues)
}

// Adds what the holder's phone did with colleagues, other than what belongs to another caller's
// transfer. Once it talks with another caller, whatever follows is taken to be about that caller.
fn Search.add_charge(edit self, board: Switchboard, briefings: Briefings, charge: Charge) {
  phone = board.leg(charge.holder).phone
  span = charge.span
  moved_on = encounters.first(board, phone, @caller, span)?.at else span.end
  if moved_on == span.start { return }

  @rung += board.rung_by(phone, Span { start: span.start, end: moved_on })
  for line in board.legs_of(phone, span) {
    rings = board.rings_during(line, span).filter(
      ring => max(ring.span.start, span.start) < moved_on
        and not briefings.is_others_ring(@caller, ring.value)
    )
    for spell in consultations.ringing_from(line, rings) {
      @rung += spell.colleagues
      consultation = Consultation { ..spell, span: spell.span.within(span) }
      @sightings.push(Sighting { consultation, is_in_wait: true })
    }

    for heard in board.roster(line, span).talks() {
      talk = consultations.private_talk(board, line, heard) else continue
      if talk.span.start < moved_on and not briefings.is_others_talk(@caller, talk) {
        @add_speakers(talk)
        @sightings.push(Sighting { consultation: talk, is_in_wait: true })
      }
    }
  }
}

fn Search.add_briefing(edit self, briefing: Briefing) {
  @rung += briefing.rung
  @add_speakers(briefing.talk)
  for consultation in briefing.shown {
    @sightings.push(Sighting { consultation, is_in_wait: false })
  }
}

// Returns the parts of each consultation, in order of their start. Sightings are of the same one if
// they overlap and have one exchange. Of those that begin together in a wait only the longest is
// kept, so a talk between two members of a conference is told from the side that had the caller for
// longest.
fn grouped(take sightings: List<Sighting>) -> List<List<Consultation>> {
  var groups = List<List<Consultation>>(), latest = Map<Exchange, Int>()
  sightings.sort_by(sighting => sighting.consultation.span.start)
  for Sighting { consultation: next, is_in_wait } in take sightings {
    if latest.get(next.exchange) is some(at)
        and groups[at].any(part => part.span.overlaps(next.span)) {
      edit last = groups[at].last() else panic("no group is empty")
      if not is_in_wait or next.span.start > last.span.start {
        groups[at].push(next)
      } else if next.span.end > last.span.end {
        last = next
      }
    } else {
      latest[next.exchange] = groups.size
      groups.push([next])
    }
  }

  groups
}

// Makes one consultation of its parts. It's told from the first one's side, with every phone that
// rang.
fn joined(parts: [Consultation]) -> Consultation {
  var whole = parts[0]
  for part in parts[1..] {
    whole.span.end = max(whole.span.end, part.span.end)
    if not whole.is_talk() {
      whole.colleagues = Set.of(whole.colleagues + part.colleagues).keys()
    }
  }

  whole
}

// Returns what was done while the caller was in someone's charge, and their briefings.
pub fn find(board: Switchboard, briefings: Briefings, caller: LegId, charges: [Charge]) -> Asides {
  var search = Search { caller }
  for charge in charges { search.add_charge(board, briefings, charge) }

  // These come last, since `grouped` needs them after the waits' sightings of the same second.
  for briefing in briefings.of(caller) { search.add_briefing(briefing) }

  Asides {
    consultations: grouped(take search.sightings).map(parts => joined(parts)),
    rung: take search.rung,
    speakers: take search.speakers,
  }
}
