// Follows who has a caller, from one wait to the next. Staff who step out still have them, until
// their leg hangs up, their phone talks with another caller, or the caller is handed on. Who has
// the caller decides whether a wait shows a handoff, so the two are found together.
import ./encounters { Encounter }
import ./handoffs { Clues, Handoff }
import ./legs { LegId, Records }
import ./rosters { Roster }
import ./spans { Second, Span, Timed }
import ./switchboard { Switchboard }
import ./timeline { Timeline }
import ./waits { Wait }

// A time in which the caller was waiting for a staff leg: from the start of a wait until that
// ended, the leg hung up or the caller was handed on.
pub data Charge { holder: LegId, span: Span }

pub data Custody {
  handoffs: List<Handoff>,  // in order of time
  charges: List<Charge>,

  // The talks with other callers that took away someone who had stepped out. Only calls.doubts
  // reads these, since a lost hangup can make one up.
  called_away: List<Encounter>,
}

// Who had the caller in one second, oldest first, and what had just taken any others away.
data Holders { at: Second, legs: List<LegId> = [], called_away: List<Encounter> = [] }

// Returns who had the caller when a wait began: those in the talk before it, and those who had
// stepped out. `before` is the answer for the last wait, and `sent` has every handoff up to this
// one.
fn holders_of(
  board: Switchboard,
  caller: LegId,
  wait: Wait,
  before: Holders,
  sent: [Handoff],
) -> Holders {
  now = wait.span.start
  var last_had = Map<LegId, Second>()  // by each leg that's still up
  for id in before.legs {
    if board.leg(id).span.end > now { last_had[id] = before.at }
  }

  for time in wait.met {
    if board.leg(time.value).span.end > now { last_had[time.value] = time.span.end }
  }

  var holders = Holders { at: now, legs: wait.talkers }
  for id, since in last_had {
    if since == now or sent.any(handoff => since <= handoff.at <= now) { continue }

    away = Span { start: since, end: now + 1 }
    match encounters.first(board, board.leg(id).phone, caller, away) {
      some(encounter) => holders.called_away.push(encounter)
      none => holders.legs.push(id)
    }
  }

  holders.legs.sort()
  holders
}

// Returns the holders' charges in a wait. A phone may have many lines there, so one is left out if
// an older line of its phone had the caller for as long.
fn charges_in(board: Switchboard, wait: Span, holders: [LegId], sent: [Handoff]) -> List<Charge> {
  if wait.seconds() == 0 { return [] }

  var until = wait.end
  for handoff in sent {
    if wait.start <= handoff.at < until { until = handoff.at }
  }

  var charges = List<Charge>(), covered_until = Map<Str, Second>()
  for holder in holders {
    leg = board.leg(holder)
    end = min(until, leg.span.end)
    if end <= (covered_until.get(leg.phone) else wait.start) { continue }

    covered_until[leg.phone] = end
    charges.push(Charge { holder, span: Span { start: wait.start, end } })
  }

  charges
}

// They're in order of time, and every transfer that the log has during the call is among them. One
// with no row behind it is found only in a call with talk.
pub spec fn are_handoffs_right(
  records: Records,
  caller: LegId,
  heard: Timeline,
  sent: [Handoff],
) -> Bool {
  (every later in 0..sent.size {
    every earlier in 0..later { sent[earlier].at <= sent[later].at }
  })
    and (every leg in records.legs {
      every row in leg.transfers {
        if row.moved == caller and heard.span.start <= row.at <= heard.span.end {
          any handoff in sent { handoff.is_from(row) }
        }
      }
    })
    and every handoff in sent {
      if handoff.target is none {
        any stretch in heard.stretches { stretch.activity is :talk }
      } else {
        any leg in records.legs {
          any row in leg.transfers { row.moved == caller and handoff.is_from(row) }
        }
      }
    }
}

// `rings` are the phones that rang for the caller.
pub fn follow(
  board: Switchboard,
  caller: LegId,
  heard: Timeline,
  roster: Roster,
  rings: [Timed<LegId>],
) -> Custody {
  claim are_handoffs_right(board.records, caller, heard, result.handoffs)

  var sent = handoffs.logged(board, caller, heard.span, roster)
  var charges = List<Charge>(), called_away = List<Encounter>()
  var holders = Holders { at: heard.span.start }
  for wait in waits.find(heard, roster) {
    invariant every handoff in sent {
      handoff.target is none or any row in board.transfers_of(caller) { handoff.is_from(row) }
    }

    holders = holders_of(board, caller, wait, holders, sent)
    next_talk = roster.talk_at(wait.span.end)
    clues = Clues { wait, holders: holders.legs, next_talk, rings, call_end: heard.span.end }
    if not clues.are_explained_by(sent) and handoffs.unlogged(board, clues) is some(handoff) {
      sent.push(handoff)
    }

    charges += charges_in(board, wait.span, holders.legs, sent)
    called_away += holders.called_away
  }

  sent.sort_by(handoff => handoff.at)
  Custody { handoffs: sent, charges, called_away }
}
