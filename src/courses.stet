// Follows each caller from their own side alone. Which call a consultation belongs to depends on
// every caller's transfers, so all courses are found before any call is put together.
import ./custody { Custody }
import ./legs { LegId, Records }
import ./rosters { Roster }
import ./spans { Timed }
import ./switchboard { Switchboard }
import ./timeline { Timeline }

// How a call went for its caller.
pub data Course {
  caller: LegId,
  timeline: Timeline,
  roster: Roster,
  is_over: Bool,  // false if the log has no hangup for the caller
  rings: List<Timed<LegId>>,
  custody: Custody,
}

// It lasts as long as the caller's leg, has talk just when they were with someone, and has their
// handoffs.
pub spec fn Course.is_true_to(self, records: Records) -> Bool {
  records.legs.get(Int(@caller)) is some(leg)
    and @timeline.span == leg.span
    and @is_over == leg.has_hung_up
    and is_talk_right(records, @caller, @timeline)
    and custody.are_handoffs_right(records, @caller, @timeline, @custody.handoffs)
}

// Each second is talk if the caller's leg and another were in one conversation, and only then.
pub spec fn is_talk_right(records: Records, caller: LegId, heard: Timeline) -> Bool {
  every stretch in heard.stretches {
    every second in stretch.span.start..stretch.span.end {
      (stretch.activity is :talk) == records.is_with_someone(caller, second)
    }
  }
}

fn follow_caller(board: Switchboard, caller: LegId) -> Course {
  claim result.caller == caller and result.is_true_to(board.records)

  leg = board.leg(caller)
  scene = board.scene(caller, leg.span)
  heard = scene.timeline(leg.span)
  roster = board.roster(caller, leg.span)
  had = custody.follow(board, caller, heard, roster, scene.rings)
  Course {
    caller,
    timeline: heard,
    roster,
    is_over: leg.has_hung_up,
    rings: scene.rings,
    custody: had,
  }
}

// Returns a course for each caller, in the order in which they called.
pub fn find(board: Switchboard) -> List<Course> {
  claim result.size == board.records.legs.count(leg => leg.origin is :incoming)
  claim every course in result { course.is_true_to(board.records) }
  claim every course in result { board.records.legs[course.caller].origin is :incoming }
  claim every at in 1..result.size { result[at - 1].caller < result[at].caller }

  var courses = List<Course>()
  for id: LegId, leg in board.records.legs {
    if leg.is_caller() { courses.push(follow_caller(board, id)) }
  }

  courses
}
