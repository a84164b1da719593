// Finds the times at which a caller may have been let go.
import ./legs { LegId }
import ./rosters { Roster }
import ./spans { Second, Span, Timed }
import ./timeline { Stretch, Timeline }

// The time from the end of one talk to the next talk, or to the end. It's empty where staff came
// into a talk, and none who were there before stayed.
pub data Wait {
  span: Span,
  met: List<Timed<LegId>>,  // the staff's times with the caller since the last wait
  talkers: List<LegId>,     // those who were in the talk just before it
  picked_up: Second,        // when staff last came on the line, other than back from a hold
  stretches: List<Stretch>,
}

fn Wait.new(
  start: Second,
  stretches: [Stretch],
  take met: List<Timed<LegId>>,
  picked_up: Second,
) -> Wait {
  var talkers = met.filter_map(time => if time.span.end == start { time.value } else { none })
  talkers.sort()
  Wait {
    span: Span { start, end: stretches.last()?.span.end else start },
    talkers,
    met,
    picked_up,
    stretches,
  }
}

pub fn find(heard: Timeline, roster: Roster) -> List<Wait> {
  claim result.is_empty() or any stretch in heard.stretches { stretch.activity is :talk }

  var waits = List<Wait>(), picked_up = heard.span.start
  for at, stretch in heard.stretches {
    if not stretch.is_talk() { continue }

    var held_by = Set<LegId>()
    if waits.last() is some(last) and last.stretches.all(waited => waited.activity is :held) {
      held_by.extend(last.talkers)
    }

    var met = List<Timed<LegId>>(), all_gone = stretch.span.start
    for time in roster.staff_during(stretch.span) {
      is_latecomer = time.span.start > stretch.span.start
      if is_latecomer and time.span.start >= all_gone {
        waits.push(Wait(time.span.start, [], replace(edit met, []), picked_up))
      }

      if is_latecomer or not held_by.has(time.value) { picked_up = time.span.start }
      met.push(time)
      all_gone = max(all_gone, time.span.end)
    }

    rest = heard.stretches[at + 1..]
    length = rest.find_where(later => later.is_talk()) else rest.size
    if length > 0 {
      waits.push(Wait(stretch.span.end, rest[..length], met, picked_up))
    }
  }

  waits
}
