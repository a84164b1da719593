// Joins legs into calls: one for each caller, however many phones took part.
import ./asides
import ./briefings { Briefings }
import ./consultations { Consultation }
import ./courses { Course }
import ./legs { Leg, LegId, Records }
import ./rosters { Roster }
import ./spans { Second, Timed }
import ./switchboard { Switchboard }
import ./timeline { Timeline }
import ./transfers { Transfer, talks_after }

pub type Outcome = answered | voicemail | missed | misdial | unfinished

// A call has to last fewer seconds than this to be a misdial.
pub type MisdialLimit = Int where 1 <= it <= 60

pub data Call {
  caller: LegId,
  timeline: Timeline,
  roster: Roster,
  is_over: Bool,  // false if the log has no hangup for the caller
  rings: List<Timed<LegId>>,
  transfers: List<Transfer>,
  consultations: List<Consultation>,
  legs: List<LegId>,    // every leg that took part, in the order in which they began
  doubts: List<LegId>,  // legs that it counts on, but that may have gone already
  is_short: Bool,       // under the limit for misdials, if one was given
}

pub fn Call.outcome(self) -> Outcome {
  claim (result == :answered) == (@timeline.seconds(:talk) > 0)
  claim result != :misdial or (@is_short and @stranding() is none)

  if @timeline.stretches.any(stretch => stretch.is_talk()) { return :answered }
  if not @is_over { return :unfinished }
  if @is_short and @stranding() is none { return :misdial }
  if @timeline.stretches.any(stretch => stretch.activity is :voicemail(_)) {
    :voicemail
  } else {
    :missed
  }
}

pub fn count(all: [Call], outcome: Outcome) -> Int { all.count(call => call.outcome() == outcome) }

// The summary's counts add up to the number of calls.
pub proof fn counts_add_up(all: [Call]) {
  claim count(all, :answered)
      + count(all, :voicemail)
      + count(all, :missed)
      + count(all, :misdial)
      + count(all, :unfinished)
    == all.size
}

// Returns the transfer that left the caller stranded, if one did.
pub fn Call.stranding(self) -> read Transfer? {
  @transfers.first_where(transfer => transfer.fate is :stranded)
}

// A stranding is reported if the call ended with no talk after its last transfer, and only then.
spec fn is_stranding_right(call: Call) -> Bool {
  (call.stranding() is not none)
    == (call.is_over
      and call.transfers.last() is some(last)
      and not talks_after(call.timeline, last.handoff.at))
}

// A call is answered if its caller was ever in a conversation with someone, and only then.
pub spec fn is_answer_right(records: Records, call: Call) -> Bool {
  (call.outcome() == :answered) == any second in call.timeline.span.start..call.timeline.span.end {
    records.is_with_someone(call.caller, second)
  }
}

// Whatever the staff do meanwhile, no time on hold, in a queue, in a menu or in voicemail is talk.
spec fn is_waiting_never_talk(leg: Leg, call: Call) -> Bool {
  every stay in leg.stays {
    stay.place is :conversation(_) or every stretch in call.timeline.stretches {
      stretch.activity is not :talk
        or every second in stretch.span.start..stretch.span.end { not stay.span.has(second) }
    }
  }
}

spec fn is_alone_from(records: Records, call: Call, from: Int) -> Bool {
  every second in max(from, call.timeline.span.start)..call.timeline.span.end {
    not records.is_with_someone(call.caller, second)
  }
}

// If the log transfers the caller during the call, and they hang up without being with anyone
// again, they are reported as stranded.
spec fn is_no_stranding_missed(records: Records, call: Call) -> Bool {
  every leg in records.legs {
    every row in leg.transfers {
      if row.moved == call.caller
          and call.is_over
          and call.timeline.span.start <= row.at <= call.timeline.span.end
          and is_alone_from(records, call, row.at) {
        call.stranding() is not none
      }
    }
  }
}

// A caller who's reported as stranded was with nobody from then on. They had been transferred by a
// row of the log, or else had talked with someone.
spec fn is_no_stranding_made_up(records: Records, call: Call) -> Bool {
  if call.stranding() is some(transfer) {
    is_alone_from(records, call, transfer.handoff.at)
      and if transfer.handoff.target is none {
        call.outcome() == :answered
      } else {
        any leg in records.legs {
          any row in leg.transfers { row.moved == call.caller and transfer.handoff.is_from(row) }
        }
      }
  }
}

// With a limit, a call that ended in fewer seconds is a misdial unless it had talk or was stranded.
spec fn is_misdial(call: Call, limit: MisdialLimit?) -> Bool {
  limit is some(seconds)
    and call.is_over
    and call.timeline.span.end - call.timeline.span.start < seconds
    and call.timeline.seconds(:talk) == 0
    and call.stranding() is none
}

// Returns the caller, those who talked with them, about them or handed them on, and every leg that
// was rung on their account, with the line that it was rung from. `speakers` and `placed` are from
// the call's asides. They're taken and not copied, since a large conference has millions.
fn members(
  board: Switchboard,
  briefings: Briefings,
  course: Course,
  take speakers: List<LegId>,
  take placed: List<LegId>,
) -> List<LegId> {
  var found = speakers
  found.push(course.caller)
  for handoff in course.custody.handoffs { found.push(handoff.by) }
  for talker in course.roster.staff_during(course.timeline.span) {
    found.push(talker.value)
    placed += board.rung_by(board.leg(talker.value).phone, talker.span)
  }

  // What staff rang may be another caller's, but what rang for this caller is always theirs.
  rung = board.with_forwards(placed).filter(id => not briefings.is_others_ring(course.caller, id))
    + board.with_forwards(board.rung_for(course.caller) + course.rings.map(ring => ring.value))

  // A phone that was forwarded to is traced back to the line that began the ringing.
  var to_trace = rung, traced = Set<LegId>()
  while to_trace.pop() is some(id) {
    if traced.has(id) { continue }
    traced.add(id)

    :rung(waiter) = board.leg(id).origin else panic("only rung legs are traced")
    found.extend([id, waiter])
    if board.leg(waiter).forwards_at(board.leg(id).span.start) { to_trace.push(waiter) }
  }

  found.sort()
  found.dedup()
  found
}

// Whether a leg has no hangup, and no row to show that it lasted until `end`. Whether it's still on
// the line or its hangup was lost, the log looks the same.
fn may_have_gone(leg: Leg, end: Second) -> Bool { not leg.has_hung_up and leg.last_seen < end }

// Returns the legs that a finished call counts on, and the other callers in it, that may have gone
// before its end. `own` are the call's own legs.
fn doubts(board: Switchboard, course: Course, own: [LegId]) -> List<LegId> {
  if not course.is_over { return [] }

  var counted_on = copy own
  for talk in course.custody.called_away { counted_on.extend([talk.line, talk.caller]) }
  for ring in board.withheld_from(course.caller) {
    counted_on.extend([ring.rung, ring.line, ring.rival])
  }

  span = course.timeline.span
  var unsure = counted_on.filter(id => may_have_gone(board.leg(id), span.end))
  if course.roster.has_other_callers() {
    board.each_meeting(course.caller, span, meeting => {
      if may_have_gone(board.leg(meeting.value), span.end) { unsure.push(meeting.value) }
    })
  }

  unsure.sort()
  unsure.dedup()
  unsure
}

// The caller heard in every second what the course says, and each transfer came to what the course
// alone decides.
spec fn keeps_to(call: Call, course: Course) -> Bool {
  call.caller == course.caller
    and call.is_over == course.is_over
    and identical(call.timeline, course.timeline)
    and identical(call.roster, course.roster)
    and call.transfers.size == course.custody.handoffs.size
    and every nth, transfer in call.transfers {
      identical(transfer.handoff, course.custody.handoffs[nth])
        and identical(transfer.fate, transfers.fate_of(course, nth))
    }
}

// Joins the caller's side of a call with the staff's.
fn Call.new(
  board: Switchboard,
  briefings: Briefings,
  take course: Course,
  limit: MisdialLimit?,
) -> Call {
  proved require course.is_true_to(board.records)

  // Who gets a consultation never changes a caller's seconds, outcome or stranding.
  claim keeps_to(result, old course)

  claim courses.is_talk_right(board.records, result.caller, result.timeline)
  claim is_answer_right(board.records, result)
  claim is_waiting_never_talk(board.records.legs[result.caller], result)
  claim is_stranding_right(result)
  claim is_no_stranding_missed(board.records, result)
  claim is_no_stranding_made_up(board.records, result)
  claim (result.outcome() == :misdial) == is_misdial(result, limit)

  // A talk that goes on past a transfer has a last second, and the caller wasn't alone in it.
  prove every stretch in course.timeline.stretches {
    stretch.activity is not :talk
      or board.records.is_with_someone(course.caller, stretch.span.end - 1)
  }

  staff = asides.find(board, briefings, course.caller, course.custody.charges)
  sent = transfers.judge(board, course, staff.consultations, briefings.of(course.caller))
  own = members(board, briefings, course, take staff.speakers, take staff.rung)
  unsure = doubts(board, course, own)
  is_short = limit is some(seconds) and course.timeline.span.seconds() < seconds
  Call {
    caller: course.caller,
    timeline: take course.timeline,
    roster: take course.roster,
    is_over: course.is_over,
    rings: take course.rings,
    transfers: sent,
    consultations: take staff.consultations,
    legs: own,
    doubts: unsure,
    is_short,
  }
}

// A limit changes no call's seconds, legs or stranding.
pub proof fn limit_changes_only_shortness(
  board: Switchboard,
  briefings: Briefings,
  course: Course,
  limit: MisdialLimit?,
) {
  require course.is_true_to(board.records)
  claim if Call(board, briefings, course, none) returns plain
      and Call(board, briefings, course, limit) returns limited {
    not plain.is_short and identical(limited, Call { ..plain, is_short: limited.is_short })
  }
}

// So a call that it doesn't make a misdial keeps its outcome.
pub proof fn shortness_only_makes_misdials(plain: Call, limited: Call) {
  require not plain.is_short and identical(limited, Call { ..plain, is_short: limited.is_short })
  claim limited.outcome() == :misdial or limited.outcome() == plain.outcome()

  // However short it was, a caller who got to talk with someone is never written off.
  claim (limited.outcome() == :answered) == (plain.outcome() == :answered)
}

// Returns the calls in the order in which they began. Without a limit, none is a misdial.
pub fn follow(board: Switchboard, limit: MisdialLimit?) -> List<Call> {
  // Each incoming leg makes one call, and no other leg makes any.
  claim result.size == board.records.legs.count(leg => leg.origin is :incoming)
  claim every call in result { Int(call.caller) < board.records.legs.size }
  claim every call in result { board.records.legs[call.caller].origin is :incoming }
  claim every at in 1..result.size { result[at - 1].caller < result[at].caller }

  // A call lasts as long as its caller was on the line.
  claim every call in result { call.timeline.span == board.records.legs[call.caller].span }
  claim every call in result { call.is_over == board.records.legs[call.caller].has_hung_up }

  claim every call in result { (call.outcome() == :misdial) == is_misdial(call, limit) }

  claim every call in result {
    courses.is_talk_right(board.records, call.caller, call.timeline)
  }

  claim every call in result { is_answer_right(board.records, call) }
  claim every call in result { is_waiting_never_talk(board.records.legs[call.caller], call) }

  claim every call in result { is_stranding_right(call) }
  claim every call in result { is_no_stranding_missed(board.records, call) }
  claim every call in result { is_no_stranding_made_up(board.records, call) }

  all = courses.find(board)
  briefed = briefings.find(board, all)
  var calls = List<Call>()
  calls.reserve(all.size)
  for course in take all { calls.push(Call(board, briefed, course, limit)) }
  calls
}
