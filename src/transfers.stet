// Decides what each transfer came to for the caller.
import ./briefings { Briefing }
import ./consultations { Consultation }
import ./courses { Course }
import ./handoffs { Handoff }
import ./legs { LegId }
import ./rosters { Company }
import ./spans { Second }
import ./switchboard { Switchboard }
import ./timeline { Timeline }

pub type Fate =
  | reached(at: Second, company: Company)
  | passed_on  // transferred again before they talked with anyone
  | stranded
  | undecided  // still waiting when the log ends

pub data Transfer { handoff: Handoff, fate: Fate, consulted: List<LegId> }

pub spec fn talks_after(heard: Timeline, second: Int) -> Bool {
  any stretch in heard.stretches { stretch.activity is :talk and stretch.span.end > second }
}

// Returns what became of the caller after their `nth` handoff. Only the last can strand them.
pub fn fate_of(course: Course, nth: Int) -> Fate {
  claim (result is :stranded)
    == (course.is_over
      and nth == course.custody.handoffs.size - 1
      and not talks_after(course.timeline, course.custody.handoffs[nth].at))

  at = course.custody.handoffs[nth].at
  next = course.custody.handoffs.get(nth + 1)?.at
  if course.timeline.talk_after(at) is some(talk) {
    began = max(talk.span.start, at)
    if not (next is some(again) and again <= began) {
      company = course.roster.talk_at(began)?.company else panic("a talk is with someone")
      return :reached(began, company)
    }
  }

  if next is not none { :passed_on } else if course.is_over { :stranded } else { :undecided }
}

// Returns those whom the `nth` handoff's sender is shown speaking with since the handoff before it,
// and those in its briefings, which may have begun before someone else's handoff.
fn consulted_for(
  board: Switchboard,
  course: Course,
  nth: Int,
  shown: [Consultation],
  briefings: [Briefing],
) -> List<LegId> {
  handoff = course.custody.handoffs[nth]
  since = if nth == 0 { course.timeline.span.start } else { course.custody.handoffs[nth - 1].at }
  sender = board.leg(handoff.by).phone
  var consulted = shown
    .filter(aside => aside.is_talk() and since <= aside.span.start < handoff.at)
    .map(aside => [aside.by] + aside.colleagues)
    .filter(parties => parties.any(id => board.leg(id).phone == sender))
    .flat_map(parties => parties.filter(id => board.leg(id).phone != sender))
  for briefing in briefings {
    if briefing.transfer == nth { consulted += briefing.talk.colleagues }
  }

  consulted
}

// Returns a transfer for each of the caller's handoffs. `shown` and `briefings` are their call's.
pub fn judge(
  board: Switchboard,
  course: Course,
  shown: [Consultation],
  briefings: [Briefing],
) -> List<Transfer> {
  claim result.size == course.custody.handoffs.size
  claim every nth, transfer in result {
    identical(transfer.handoff, course.custody.handoffs[nth])
      and identical(transfer.fate, fate_of(course, nth))
  }

  // A caller who never talks again after their last transfer is stranded, and nobody else is.
  claim every nth, transfer in result {
    (transfer.fate is :stranded)
      == (course.is_over
        and nth == result.size - 1
        and not talks_after(course.timeline, transfer.handoff.at))
  }

  var transfers = List<Transfer>()
  for nth, handoff in course.custody.handoffs {
    transfers.push(Transfer {
      handoff,
      fate: fate_of(course, nth),
      consulted: consulted_for(board, course, nth, shown, briefings),
    })
  }

  transfers
}
