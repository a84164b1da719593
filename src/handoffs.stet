// Finds when a caller was handed on: by a transfer in the log, or by one that only a wait shows.
import ./legs { LegId, TransferRow }
import ./rosters { Roster, Talk }
import ./spans { Second, Span, Timed }
import ./switchboard { Switchboard }
import ./waits { Wait }

// Someone let go of the caller, for another to take over. `target` is none if the log has no
// transfer for it.
pub data Handoff {
  at: Second,       // when it took effect
  made_at: Second,  // the time of its row, which may be a little earlier, or else `at`
  by: LegId,
  target: Text?,
}

// The handoff is that row's, dated no more than two seconds later.
pub spec fn Handoff.is_from(self, row: TransferRow) -> Bool {
  @by == row.by and @target is some(target) and target == row.target and row.at <= @at <= row.at + 2
}

// A system takes a moment to clear a sender's other line, and the caller may be put with it
// meanwhile.
const clearing_seconds = 2

type Audience = nobody | only_sender | someone_else

// Returns who the caller was talking with in one second.
fn audience_at(board: Switchboard, roster: Roster, sender: LegId, second: Second) -> Audience {
  talk = roster.talk_at(second) else return :nobody
  is_only_sender = not talk.company.has_other_callers
    and talk.company.staff.all(id => board.leg(id).phone == board.leg(sender).phone)
  if is_only_sender { :only_sender } else { :someone_else }
}

// Returns when a transfer took effect, so that such a moment doesn't pass for getting through. It
// goes by seconds and not by talks, since each of the sender's lines that clears ends a talk.
fn effective_at(board: Switchboard, roster: Roster, row: TransferRow) -> Second {
  claim row.at <= result <= row.at + clearing_seconds

  var at = row.at
  for second in row.at..row.at + clearing_seconds {
    match audience_at(board, roster, row.by, second) {
      :nobody => {}
      :only_sender => if audience_at(board, roster, row.by, second + 1) != :only_sender {
        at = second + 1
      }
      :someone_else => break
    }
  }

  at
}

// Returns the handoffs of the log's rows. One that came after the caller had gone isn't one.
pub fn logged(board: Switchboard, caller: LegId, call: Span, roster: Roster) -> List<Handoff> {
  board.transfers_of(caller).filter(row => call.start <= row.at <= call.end).map(row => Handoff {
    at: effective_at(board, roster, row),
    made_at: row.at,
    by: row.by,
    target: row.target,
  })
}

// All that can show that a caller was let go in a wait.
pub data Clues {
  wait: read Wait,
  holders: [LegId],  // who had the caller when it began
  next_talk: Talk?,
  rings: [Timed<LegId>],  // every phone that rang for the caller
  call_end: Second,
}

// Whether one of these handoffs already explains the wait. A transfer's row may come a little after
// the talk that it led to has begun.
pub fn Clues.are_explained_by(self, known: [Handoff]) -> Bool {
  until = if @next_talk is some(talk) { talk.span.end - 1 } else { @wait.span.end }
  known.any(handoff => @wait.span.start <= handoff.at <= until)
}

// How and when a caller was let go.
type Release = sent_elsewhere(Second) | left_on_hold(Second)

// Returns the first sign in a wait that the caller had been let go: they were sent somewhere else,
// or were still on hold when everyone who had them had hung up, at `gone`. Silence and a menu don't
// show it, since an ordinary call ends that way, or with a survey.
//
// Only phones that were rung after the staff picked up show it. An earlier one belongs to the group
// that has been answered already, and rings on because its hangup was late or lost.
fn release_in(wait: Wait, rings: [Timed<LegId>], gone: Second) -> Release? {
  for stretch in wait.stretches {
    match stretch.activity {
      :ringing => {
        fresh = rings.filter(
          ring => ring.span.start > wait.picked_up and ring.span.overlaps(stretch.span)
        )
        if fresh.map(ring => ring.span.start).min() is some(start) {
          return :sent_elsewhere(max(start, stretch.span.start))
        }
      }
      :queue(_) | :voicemail(_) => return :sent_elsewhere(stretch.span.start)
      :held => if gone < stretch.span.end { return :left_on_hold(max(gone, stretch.span.start)) }
      :silence | :menu(_) | :talk => {}
    }
  }

  none
}

fn is_change_of_hands(board: Switchboard, before: [LegId], after: Talk) -> Bool {
  not after.company.staff.is_empty()
    and not after.company.staff.any(
      id => before.any(other => board.leg(other).phone == board.leg(id).phone)
    )
}

// Of those who stayed until the call ended, it's the first.
fn last_to_hang_up(board: Switchboard, staff: [LegId], call_end: Second) -> LegId? {
  staff.max_by(id => min(board.leg(id).span.end, call_end))
}

// Returns those who could have sent a caller elsewhere at `sent_at`. Someone who stepped out is
// among them only if those in the last talk had already hung up on the held caller.
fn possible_senders(board: Switchboard, clues: Clues, sent_at: Second) -> [LegId] {
  talkers = clues.wait.talkers[..]
  if talkers.is_empty() { return [] }

  was_left_on_hold = clues.wait.stretches.any(
    stretch => stretch.activity is :held
      and stretch.span.start < sent_at
      and talkers.all(id => board.leg(id).span.end < stretch.span.end)
  )
  if was_left_on_hold { clues.holders } else { talkers }
}

// Parking a call, or hanging up on a held one, hands a caller off with no transfer in the log.
pub fn unlogged(board: Switchboard, clues: Clues) -> Handoff? {
  claim if result is some(handoff) { handoff.target is none }

  // A caller who only holds, and then gives up, wasn't let go if someone who had them stayed on.
  claim if clues.next_talk is none
      and (every stretch in clues.wait.stretches {
        stretch.activity is :held and stretch.span.end <= clues.call_end
      })
      and any id in clues.holders { board.leg(id).span.end >= clues.call_end } {
    result is none
  }

  last = try last_to_hang_up(board, clues.holders, clues.call_end)
  (at, by) = match release_in(clues.wait, clues.rings, board.leg(last).span.end) {
    some(:left_on_hold(second)) => (second, last)
    some(:sent_elsewhere(second)) => {
      senders = possible_senders(board, clues, second)
      (second, try last_to_hang_up(board, senders, clues.call_end))
    }
    none => {
      if not is_change_of_hands(board, clues.holders, try clues.next_talk) { return none }
      (clues.wait.span.end, last)
    }
  }

  Handoff { at, made_at: at, by, target: none }
}
