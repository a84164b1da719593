// Decides what each transfer came to for the caller.
import ./consultations { Consultation }
import ./custody { Custody }
import ./legs { LegId, TransferRow }
import ./rosters { Company, Roster, Talk }
import ./spans { Second, Timed }
import ./switchboard { Switchboard }
import ./timeline { Timeline }
import ./waits { Wait }

// Someone let go of the caller, for another to take over. `target` is none if the log has no
// transfer for it.
pub data Handoff {
  at: Second,       // when it took effect
  made_at: Second,  // the time of its row, which may be a little earlier, or else `at`
  by: LegId,
  target: Text?,
}

pub type Fate =
  | reached(at: Second, company: Company)
  | passed_on  // transferred again before they talked with anyone
  | stranded
  | undecided  // still waiting when the log ends

pub data Transfer { handoff: Handoff, fate: Fate, consulted: List<LegId> = [] }

pub spec fn talks_after(heard: Timeline, second: Int) -> Bool {
  any stretch in heard.stretches { stretch.activity is :talk and stretch.span.end > second }
}

// `next` is when the caller was next transferred. Only the last transfer can strand them.
fn fate_of(heard: Timeline, roster: Roster, is_over: Bool, at: Second, next: Second?) -> Fate {
  claim (result is :stranded) == (is_over and next is none and not talks_after(heard, at))

  if heard.talk_after(at) is some(talk) {
    began = max(talk.span.start, at)
    if not (next is some(again) and again <= began) {
      return :reached(began, roster.talk_at(began)?.company else panic("a talk is with someone"))
    }
  }

  if next is not none { :passed_on } else if is_over { :stranded } else { :undecided }
}

// Returns those that the sender's phone spoke with in private, from `since` until the handoff.
pub fn consulted_before(
  board: Switchboard,
  asides: [Consultation],
  since: Second,
  handoff: Handoff,
) -> List<LegId> {
  sender = board.leg(handoff.by).phone
  asides
    .filter(aside => aside.did_speak and since <= aside.span.start < handoff.at)
    .map(aside => [aside.by] + aside.colleagues)
    .filter(parties => parties.any(id => board.leg(id).phone == sender))
    .flat_map(parties => parties.filter(id => board.leg(id).phone != sender))
}

// How and when a caller was let go.
type Release = sent_elsewhere(Second) | left_on_hold(Second)

// Returns the first sign in a wait that the caller had been let go: they were sent somewhere else,
// or were still on hold when everyone who had them had hung up, at `gone`. Silence and a menu don't
// show it, since an ordinary call ends that way, or with a survey.
//
// Only phones that were rung after the staff picked up show it. An earlier one belongs to the group
// that has been answered already, and rings on because its hangup was late or lost.
fn release_in(wait: Wait, rings: [Timed<LegId>], gone: Second) -> Release? {
  for stretch in wait.stretches {
    match stretch.activity {
      :ringing => {
        fresh = rings.filter(
          ring => ring.span.start > wait.picked_up and ring.span.overlaps(stretch.span)
        )
        if fresh.map(ring => ring.span.start).min() is some(start) {
          return :sent_elsewhere(max(start, stretch.span.start))
        }
      }
      :queue(_) | :voicemail(_) => return :sent_elsewhere(stretch.span.start)
      :held => if gone < stretch.span.end { return :left_on_hold(max(gone, stretch.span.start)) }
      :silence | :menu(_) | :talk => {}
    }
  }

  none
}

fn is_change_of_hands(board: Switchboard, before: [LegId], after: Talk) -> Bool {
  not after.company.staff.is_empty()
    and not after.company.staff.any(
      id => before.any(other => board.leg(other).phone == board.leg(id).phone)
    )
}

// Of those who stayed until the call ended, it's the first.
fn last_to_hang_up(board: Switchboard, staff: [LegId], call_end: Second) -> LegId? {
  staff.max_by(id => min(board.leg(id).span.end, call_end))
}

// Parking a call, or hanging up on a held one, hands a caller off with no transfer in the log.
fn unlogged_handoff(
  board: Switchboard,
  wait: Wait,
  holders: [LegId],
  next_talk: Talk?,
  rings: [Timed<LegId>],
  so_far: [Handoff],
  call_end: Second,
) -> Handoff? {
  claim if result is some(handoff) { handoff.target is none }

  // A caller who only holds, and then gives up, wasn't let go if someone who had them stayed on.
  claim if next_talk is none
      and (every stretch in wait.stretches {
        stretch.activity is :held and stretch.span.end <= call_end
      })
      and any id in holders { board.leg(id).span.end >= call_end } {
    result is none
  }

  // A transfer's row may come a little after the talk that it led to has begun.
  covered_until = if next_talk is some(talk) { talk.span.end - 1 } else { wait.span.end }
  if so_far.any(handoff => wait.span.start <= handoff.at <= covered_until) { return none }

  last = try last_to_hang_up(board, holders, call_end)
  (at, by) = match release_in(wait, rings, board.leg(last).span.end) {
    some(:left_on_hold(second)) => (second, last)
    some(:sent_elsewhere(second)) => {
      // Someone who stepped out isn't the sender, unless the others had left the caller on hold.
      talker = try last_to_hang_up(board, wait.staff, call_end)
      had_gone = release_in(wait, rings, board.leg(talker).span.end) is some(:left_on_hold(_))
      (second, if had_gone { last } else { talker })
    }
    none => {
      if not is_change_of_hands(board, holders, try next_talk) { return none }
      (wait.span.end, last)
    }
  }

  Handoff { at, made_at: at, by, target: none }
}

// A system takes a moment to clear a sender's other line, and the caller may be put with it
// meanwhile.
const clearing_seconds = 2

type Audience = nobody | only_sender | someone_else

// Returns who the caller was talking with in one second.
fn audience_at(board: Switchboard, roster: Roster, sender: LegId, second: Second) -> Audience {
  talk = roster.talk_at(second) else return :nobody
  is_only_sender = not talk.company.has_other_callers
    and talk.company.staff.all(id => board.leg(id).phone == board.leg(sender).phone)
  if is_only_sender { :only_sender } else { :someone_else }
}

// Returns when a transfer took effect, so that such a moment doesn't pass for getting through. It
// goes by seconds and not by talks, since each of the sender's lines that clears ends a talk.
fn effective_at(board: Switchboard, roster: Roster, row: TransferRow) -> Second {
  claim row.at <= result <= row.at + clearing_seconds

  var at = row.at
  for second in row.at..row.at + clearing_seconds {
    match audience_at(board, roster, row.by, second) {
      :nobody => {}
      :only_sender => if audience_at(board, roster, row.by, second + 1) != :only_sender {
        at = second + 1
      }
      :someone_else => break
    }
  }

  at
}

// The handoff is that row's, dated no more than two seconds later.
pub spec fn Handoff.is_from(self, row: TransferRow) -> Bool {
  @by == row.by and @target is some(target) and target == row.target and row.at <= @at <= row.at + 2
}

// Returns a caller's handoffs, in order of time. One that came after the caller had gone isn't one.
// Each handoff changes who has the caller, so `custody` is followed along with them.
pub fn handoffs(
  board: Switchboard,
  caller: LegId,
  heard: Timeline,
  roster: Roster,
  rings: [Timed<LegId>],
  edit custody: Custody,
) -> List<Handoff> {
  claim every later in 0..result.size {
    every earlier in 0..later { result[earlier].at <= result[later].at }
  }

  claim every leg in board.records.legs {
    every row in leg.transfers {
      if row.moved == caller and heard.span.start <= row.at <= heard.span.end {
        any handoff in result { handoff.is_from(row) }
      }
    }
  }

  // A handoff with no row behind it is found only in a call with talk.
  claim every handoff in result {
    if handoff.target is none {
      any stretch in heard.stretches { stretch.activity is :talk }
    } else {
      any row in board.transfers_of(caller) { handoff.is_from(row) }
    }
  }

  var found = board.transfers_of(caller)
    .filter(row => heard.span.start <= row.at <= heard.span.end)
    .map(row => Handoff {
      at: effective_at(board, roster, row),
      made_at: row.at,
      by: row.by,
      target: row.target,
    })

  for wait in waits.find(heard, roster) {
    holders = custody.begin_wait(board, wait, found)
    next_talk = roster.talk_at(wait.span.end)
    if unlogged_handoff(board, wait, holders, next_talk, rings, found, heard.span.end)
        is some(handoff) {
      found.push(handoff)
    }
  }

  found.sort_by(handoff => handoff.at)
  found
}

pub fn judge(heard: Timeline, roster: Roster, is_over: Bool, made: [Handoff]) -> List<Transfer> {
  claim result.size == made.size and every at, transfer in result { transfer.handoff == made[at] }

  // A caller who never talks again after their last transfer is stranded, and nobody else is.
  claim every at, transfer in result {
    (transfer.fate is :stranded)
      == (is_over and at == made.size - 1 and not talks_after(heard, transfer.handoff.at))
  }

  var transfers = List<Transfer>()
  for at, handoff in made {
    transfers.push(Transfer {
      handoff,
      fate: fate_of(heard, roster, is_over, handoff.at, made.get(at + 1)?.at),
    })
  }

  transfers
}
