// Decides what each transfer came to for the caller.
import ./consultations { Consultation }
import ./legs { LegId }
import ./spans { Second }
import ./switchboard { Switchboard }
import ./timeline { Company, Timeline }

// Someone let go of the caller, and meant another to take over.
pub data Handoff { at: Second, by: LegId, target: Text }

pub type Fate =
  | reached(at: Second, company: Company)
  | passed_on  // transferred again before they talked with anyone
  | stranded
  | undecided  // still waiting when the log ends

pub data Transfer { handoff: Handoff, consulted: List<LegId>, fate: Fate }

spec fn talks_after(heard: Timeline, second: Int) -> Bool {
  any stretch in heard.stretches { stretch.activity is :talk(_) and stretch.span.end > second }
}

// `next` is when the caller was next transferred. Only the last transfer can strand them.
fn fate_of(heard: Timeline, is_over: Bool, at: Second, next: Second?) -> Fate {
  claim (result is :stranded) == (is_over and next is none and not talks_after(heard, at))

  if heard.talk_after(at) is some(talk) and talk.activity is :talk(company) {
    began = max(talk.span.start, at)
    if not (next is some(again) and again <= began) { return :reached(began, company) }
  }

  if next is not none { :passed_on } else if is_over { :stranded } else { :undecided }
}

// Returns those that the sender's phone spoke with in private, from `since` until the handoff.
fn consulted_before(
  board: Switchboard,
  asides: [Consultation],
  since: Second,
  handoff: Handoff,
) -> List<LegId> {
  sender = board.leg(handoff.by).phone
  asides
    .filter(aside => aside.did_speak and since <= aside.span.start < handoff.at)
    .map(aside => [aside.by] + aside.colleagues)
    .filter(parties => parties.any(id => board.leg(id).phone == sender))
    .flat_map(parties => parties.filter(id => board.leg(id).phone != sender))
}

// Returns a caller's handoffs, in order of time. One that came after the caller had gone isn't one.
pub fn handoffs(board: Switchboard, caller: LegId, heard: Timeline) -> List<Handoff> {
  board.transfers_of(caller)
    .filter(row => heard.span.start <= row.at <= heard.span.end)
    .map(row => Handoff { at: row.at, by: row.by, target: row.target })
}

pub fn judge(
  board: Switchboard,
  heard: Timeline,
  is_over: Bool,
  made: [Handoff],
  asides: [Consultation],
) -> List<Transfer> {
  claim result.size == made.size and every at, transfer in result { transfer.handoff == made[at] }

  // A caller who never talks again after their last transfer is stranded, and nobody else is.
  claim every at, transfer in result {
    (transfer.fate is :stranded)
      == (is_over and at == made.size - 1 and not talks_after(heard, transfer.handoff.at))
  }

  var transfers = List<Transfer>()
  for at, handoff in made {
    since = if at == 0 { heard.span.start } else { made[at - 1].at }
    transfers.push(Transfer {
      handoff,
      consulted: consulted_before(board, asides, since, handoff),
      fate: fate_of(heard, is_over, handoff.at, made.get(at + 1)?.at),
    })
  }

  transfers
}
