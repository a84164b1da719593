// Finds the times that staff rang a number, and whether they got to talk with it.
import ./legs { LegId, Records }
import ./numbers { Number }
import ./spans { Span }
import ./switchboard { Switchboard }

// The log can't tell a caller's number from a colleague's, so a consultation is one of these too.
pub data Try {
  leg: LegId,
  by: LegId,  // the staff's line, before any forwards
  number: Number,
  did_talk: Bool,
}

// A stay in a conversation, by a leg that didn't call in and has a hangup.
data Seat { leg: LegId, number: Number?, conversation: Text, span: Span }

fn Seat.talks_with(self, other: Seat) -> Bool {
  @conversation == other.conversation and @span.overlaps(other.span) and @number != other.number
}

// Returns them in order of their start.
fn seats_in(records: Records) -> List<Seat> {
  var seats = List<Seat>()
  for id: LegId, leg in records.legs {
    if leg.is_caller() or not leg.has_hung_up { continue }
    for stay in leg.stays {
      :conversation(conversation) = stay.place else continue
      seats.push(Seat { leg: id, number: numbers.parse(leg.phone), conversation, span: stay.span })
    }
  }

  seats.sort_by(seat => seat.span.start)
  seats
}

// Returns the legs that talked with a number other than their own, given one conversation's seats
// in order of their start. It doesn't try every pair, since thousands may be there at once.
fn talkers_among(seats: [Seat]) -> List<LegId> {
  var talkers = List<LegId>()

  // If a seat talks with any later one, it does with the next that has another number.
  var newest = List<Seat>()

  // If it talks with any earlier one, it does with the last to leave, or else with the last to
  // leave of those with another number than that one's.
  var longest = List<Seat>()

  for seat in seats {
    if newest.last() is some(last) and last.number != seat.number {
      talkers += newest.filter(earlier => earlier.talks_with(seat)).map(earlier => earlier.leg)
      newest.clear()
    }

    newest.push(seat)

    if longest.any(earlier => seat.talks_with(earlier)) { talkers.push(seat.leg) }
    longest.push(seat)
    longest.sort_by(kept => -kept.span.end)
    longest.dedup_by(kept => kept.number)
    longest.truncate(2)
  }

  talkers
}

fn talkers_in(records: Records) -> Set<LegId> {
  var talkers = Set<LegId>()
  for _, seats in seats_in(records).group_by(seat => seat.conversation) {
    talkers.extend(talkers_among(seats))
  }

  talkers
}

// Returns the tries in the order in which they began.
pub fn find(board: Switchboard) -> List<Try> {
  talkers = talkers_in(board.records)
  var found = List<Try>()
  for by: LegId, line in board.records.legs {
    if line.is_caller() { continue }
    for leg in board.with_forwards(board.rung_for(by)) {
      number = numbers.parse(board.leg(leg).phone) else continue
      found.push(Try { leg, by, number, did_talk: talkers.has(leg) })
    }
  }

  found.sort_by(made => made.leg)
  found
}
