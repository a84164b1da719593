// Decides what each transfer came to for the caller.
import ./consultations { Consultation }
import ./handoffs { Handoff }
import ./legs { LegId }
import ./rosters { Company, Roster }
import ./spans { Second }
import ./switchboard { Switchboard }
import ./timeline { Timeline }

pub type Fate =
  | reached(at: Second, company: Company)
  | passed_on  // transferred again before they talked with anyone
  | stranded
  | undecided  // still waiting when the log ends

pub data Transfer { handoff: Handoff, fate: Fate, consulted: List<LegId> = [] }

pub spec fn talks_after(heard: Timeline, second: Int) -> Bool {
  any stretch in heard.stretches { stretch.activity is :talk and stretch.span.end > second }
}

// `next` is when the caller was next transferred. Only the last transfer can strand them.
fn fate_of(heard: Timeline, roster: Roster, is_over: Bool, at: Second, next: Second?) -> Fate {
  claim (result is :stranded) == (is_over and next is none and not talks_after(heard, at))

  if heard.talk_after(at) is some(talk) {
    began = max(talk.span.start, at)
    if not (next is some(again) and again <= began) {
      return :reached(began, roster.talk_at(began)?.company else panic("a talk is with someone"))
    }
  }

  if next is not none { :passed_on } else if is_over { :stranded } else { :undecided }
}

// Returns those that the sender's phone spoke with in private, from `since` until the handoff.
pub fn consulted_before(
  board: Switchboard,
  asides: [Consultation],
  since: Second,
  handoff: Handoff,
) -> List<LegId> {
  sender = board.leg(handoff.by).phone
  asides
    .filter(aside => aside.is_talk() and since <= aside.span.start < handoff.at)
    .map(aside => [aside.by] + aside.colleagues)
    .filter(parties => parties.any(id => board.leg(id).phone == sender))
    .flat_map(parties => parties.filter(id => board.leg(id).phone != sender))
}

pub fn judge(heard: Timeline, roster: Roster, is_over: Bool, sent: [Handoff]) -> List<Transfer> {
  claim result.size == sent.size and every at, transfer in result { transfer.handoff == sent[at] }

  // A caller who never talks again after their last transfer is stranded, and nobody else is.
  claim every at, transfer in result {
    (transfer.fate is :stranded)
      == (is_over and at == sent.size - 1 and not talks_after(heard, transfer.handoff.at))
  }

  var transfers = List<Transfer>()
  for at, handoff in sent {
    transfers.push(Transfer {
      handoff,
      fate: fate_of(heard, roster, is_over, handoff.at, sent.get(at + 1)?.at),
    })
  }

  transfers
}
