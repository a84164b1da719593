// Finds the times that staff rang a number, and whether they got to talk with it.
import ./legs { LegId, Records }
import ./numbers { Number }
import ./spans { Span }
import ./switchboard { Switchboard }

// The log can't tell a caller's number from a colleague's, so a consultation is one of these too.
pub data Try {
  leg: LegId,
  by: LegId,  // the staff's line, before any forwards
  number: Number,
  did_talk: Bool,
}

// That leg has that number, and if it's said to have talked, it did.
pub spec fn Try.is_true_to(self, records: Records) -> Bool {
  records.legs.get(Int(@leg)) is some(leg)
    and numbers.parse(leg.phone) == @number
    and if @did_talk { records.has_talked(@leg) }
}

// A stay in a conversation, by a leg that didn't call in and has a hangup.
data Seat { leg: LegId, number: Number?, conversation: Text, span: Span }

fn Seat.talks_with(self, other: Seat) -> Bool {
  @conversation == other.conversation and @span.overlaps(other.span) and @number != other.number
}

spec fn is_real(records: Records, seat: Seat) -> Bool {
  records.legs.get(Int(seat.leg)) is some(leg)
    and seat.number == numbers.parse(leg.phone)
    and any stay in leg.stays {
      stay.span == seat.span and stay.place is :conversation(name) and name == seat.conversation
    }
}

// Returns them in order of their start.
fn seats_in(records: Records) -> List<Seat> {
  claim every seat in result { is_real(records, seat) }

  var seats = List<Seat>()
  for id: LegId, leg in records.legs {
    if leg.is_caller() or not leg.has_hung_up { continue }
    for stay in leg.stays {
      :conversation(conversation) = stay.place else continue
      seats.push(Seat { leg: id, number: numbers.parse(leg.phone), conversation, span: stay.span })
    }
  }

  seats.sort_by(seat => seat.span.start)
  seats
}

spec fn has_partner(seats: [Seat], id: LegId) -> Bool {
  any seat in seats {
    seat.leg == id and any other in seats { seat.talks_with(other) }
  }
}

// Returns the legs that talked with a number other than their own, given one conversation's seats
// in order of their start. It doesn't try every pair, since thousands may be there at once.
fn talkers_among(seats: [Seat]) -> List<LegId> {
  claim every id in result { has_partner(seats, id) }

  var talkers = List<LegId>()

  // If a seat talks with any later one, it does with the next that has another number.
  var newest = List<Seat>()

  // If it talks with any earlier one, it does with the last to leave, or else with the last to
  // leave of those with another number than that one's.
  var longest = List<Seat>()

  for seat in seats {
    invariant every id in talkers { has_partner(seats, id) }
    invariant every kept in newest { seats.has(kept) }
    invariant every kept in longest { seats.has(kept) }

    if newest.last() is some(last) and last.number != seat.number {
      talkers += newest.filter(earlier => earlier.talks_with(seat)).map(earlier => earlier.leg)
      newest.clear()
    }

    newest.push(seat)

    if longest.any(earlier => seat.talks_with(earlier)) { talkers.push(seat.leg) }
    longest.push(seat)
    longest.sort_by(kept => -kept.span.end)
    longest.dedup_by(kept => kept.number)
    longest.truncate(2)
  }

  talkers
}

proof fn partners_talked(records: Records, seats: [Seat]) {
  require every seat in seats { is_real(records, seat) }
  claim every id: LegId {
    if has_partner(seats, id) { records.has_talked(id) }
  }
}

fn talkers_in(records: Records) -> Set<LegId> {
  claim every id in result { records.has_talked(id) }

  var talkers = Set<LegId>()
  for _, seats in seats_in(records).group_by(seat => seat.conversation) {
    proof partners_talked(records, seats)
    talkers.extend(talkers_among(seats))
  }

  talkers
}

// Returns the tries in the order in which they began.
pub fn find(board: Switchboard) -> List<Try> {
  claim every attempt in result { attempt.is_true_to(board.records) }

  talkers = talkers_in(board.records)
  var found = List<Try>()
  for by: LegId, line in board.records.legs {
    if line.is_caller() { continue }
    for leg in board.with_forwards(board.rung_for(by)) {
      number = numbers.parse(board.leg(leg).phone) else continue
      found.push(Try { leg, by, number, did_talk: talkers.has(leg) })
    }
  }

  found.sort_by(attempt => attempt.leg)
  found
}
