// Finds when a phone that had one caller was talking with another.
import ./legs { LegId }
import ./spans { Second, Span }
import ./switchboard { Switchboard }

// One of a phone's lines was talking with a caller.
pub data Encounter { at: Second, line: LegId, caller: LegId }

fn is_other_caller(board: Switchboard, id: LegId, caller: LegId) -> Bool {
  board.leg(id).is_caller() and id != caller
}

// Returns a phone's first second of talk with a caller other than this one, during `span`.
pub fn first(board: Switchboard, phone: Str, caller: LegId, span: Span) -> Encounter? {
  var found: Encounter? = none
  for line in board.legs_of(phone, span) {
    sooner = Span { start: span.start, end: found?.at else span.end }
    meeting =
      board.first_meeting(line, sooner, id => is_other_caller(board, id, caller)) else continue
    found = Encounter { at: meeting.span.start, line, caller: meeting.value }
  }

  found
}

// Returns when a phone last stopped talking with a caller other than this one, during `span`.
pub fn last_end(board: Switchboard, phone: Str, caller: LegId, span: Span) -> Second? {
  var ends = List<Second>()
  for line in board.legs_of(phone, span) {
    board.each_meeting(line, span, met => {
      if is_other_caller(board, met.value, caller) { ends.push(met.span.end) }
    })
  }

  ends.max()
}
