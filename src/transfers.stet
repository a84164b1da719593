// Decides what each transfer came to for the caller.
import ./consultations { Consultation }
import ./custody { Custody }
import ./handoffs { Handoff }
import ./legs { LegId }
import ./rosters { Company, Roster }
import ./spans { Second, Timed }
import ./switchboard { Switchboard }
import ./timeline { Timeline }
import ./waits

pub type Fate =
  | reached(at: Second, company: Company)
  | passed_on  // transferred again before they talked with anyone
  | stranded
  | undecided  // still waiting when the log ends

pub data Transfer { handoff: Handoff, fate: Fate, consulted: List<LegId> = [] }

pub spec fn talks_after(heard: Timeline, second: Int) -> Bool {
  any stretch in heard.stretches { stretch.activity is :talk and stretch.span.end > second }
}

// `next` is when the caller was next transferred. Only the last transfer can strand them.
fn fate_of(heard: Timeline, roster: Roster, is_over: Bool, at: Second, next: Second?) -> Fate {
  claim (result is :stranded) == (is_over and next is none and not talks_after(heard, at))

  if heard.talk_after(at) is some(talk) {
    began = max(talk.span.start, at)
    if not (next is some(again) and again <= began) {
      return :reached(began, roster.talk_at(began)?.company else panic("a talk is with someone"))
    }
  }

  if next is not none { :passed_on } else if is_over { :stranded } else { :undecided }
}

// Returns those that the sender's phone spoke with in private, from `since` until the handoff.
pub fn consulted_before(
  board: Switchboard,
  asides: [Consultation],
  since: Second,
  handoff: Handoff,
) -> List<LegId> {
  sender = board.leg(handoff.by).phone
  asides
    .filter(aside => aside.did_speak and since <= aside.span.start < handoff.at)
    .map(aside => [aside.by] + aside.colleagues)
    .filter(parties => parties.any(id => board.leg(id).phone == sender))
    .flat_map(parties => parties.filter(id => board.leg(id).phone != sender))
}

// Returns a caller's handoffs, in order of time. One that came after the caller had gone isn't one.
// Each handoff changes who has the caller, so `custody` is followed along with them.
pub fn find_handoffs(
  board: Switchboard,
  caller: LegId,
  heard: Timeline,
  roster: Roster,
  rings: [Timed<LegId>],
  edit custody: Custody,
) -> List<Handoff> {
  claim every later in 0..result.size {
    every earlier in 0..later { result[earlier].at <= result[later].at }
  }

  claim every leg in board.records.legs {
    every row in leg.transfers {
      if row.moved == caller and heard.span.start <= row.at <= heard.span.end {
        any handoff in result { handoff.is_from(row) }
      }
    }
  }

  // A handoff with no row behind it is found only in a call with talk.
  claim every handoff in result {
    if handoff.target is none {
      any stretch in heard.stretches { stretch.activity is :talk }
    } else {
      any row in board.transfers_of(caller) { handoff.is_from(row) }
    }
  }

  var found = handoffs.logged(board, caller, heard.span, roster)
  for wait in waits.find(heard, roster) {
    holders = custody.begin_wait(board, wait, found)
    if not handoffs.is_explained(wait, found)
        and handoffs.unlogged(board, wait, holders, rings, heard.span.end) is some(handoff) {
      found.push(handoff)
    }
  }

  found.sort_by(handoff => handoff.at)
  found
}

pub fn judge(heard: Timeline, roster: Roster, is_over: Bool, made: [Handoff]) -> List<Transfer> {
  claim result.size == made.size and every at, transfer in result { transfer.handoff == made[at] }

  // A caller who never talks again after their last transfer is stranded, and nobody else is.
  claim every at, transfer in result {
    (transfer.fate is :stranded)
      == (is_over and at == made.size - 1 and not talks_after(heard, transfer.handoff.at))
  }

  var transfers = List<Transfer>()
  for at, handoff in made {
    transfers.push(Transfer {
      handoff,
      fate: fate_of(heard, roster, is_over, handoff.at, made.get(at + 1)?.at),
    })
  }

  transfers
}
