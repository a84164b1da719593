// Keeps who a leg was with, and when. Where hangups are lost, a leg may meet thousands of others,
// with hundreds there at once. So each is kept once, and not for every change of company.
import ./legs { LegId }
import ./spans { Index, Second, Span, Timed }

// Other callers aren't listed, so that a large conference doesn't list everyone for everyone.
pub data Company { staff: List<LegId>, has_other_callers: Bool }

// A time in which nobody came or went.
pub data Talk { span: Span, company: Company }

// Each entry is an unbroken time with a staff leg, or if it has none, with other callers.
pub type Roster { present: Index<LegId?> }

// `callers` are in order of their start, and so are each leg's times in `staff`.
pub fn Roster.new(take staff: List<Timed<LegId>>, callers: [Span]) -> Roster {
  var present = List<Timed<LegId?>>()
  for span in callers { add_time(edit present, span, none) }
  staff.sort_by(time => time.value)
  for time in staff { add_time(edit present, time.span, time.value) }
  Roster { present: spans.index(present) }
}

fn add_time(edit present: List<Timed<LegId?>>, span: Span, who: LegId?) {
  if edit present.last() is some(last) and last.value == who and span.start <= last.span.end {
    last.span.end = max(last.span.end, span.end)
  } else {
    present.push(Timed { span, value: who })
  }
}

pub fn Roster.has_other_callers(self) -> Bool { @present.entries.any(time => time.value is none) }

// Returns each unbroken time with a staff leg that overlaps `span`, in order of their start.
pub fn Roster.staff_during(self, span: Span) -> List<Timed<LegId>> {
  @present.during(span).filter_map(time => Timed { span: time.span, value: try time.value })
}

// Returns who was there in that second, and the time from then until anyone came or went.
pub fn Roster.talk_at(self, second: Second) -> Talk? {
  here = @present.during(Span { start: second, end: second + 1 })
  first_gone = try here.min_by(time => time.span.end)?.span.end
  var staff = List<LegId>()
  staff.reserve(here.size)
  for time in here {
    if time.value is some(id) { staff.push(id) }
  }

  staff.sort()
  Talk {
    span: Span { start: second, end: min(first_gone, @arrival_after(second) else first_gone) },
    company: Company { staff, has_other_callers: staff.size < here.size },
  }
}

fn Roster.arrival_after(self, second: Second) -> Second? {
  all = @present.entries[..]
  all.get(all.partition_point(time => time.span.start <= second))?.span.start
}

// Returns the first talk that goes on past `second`, from that second on.
pub fn Roster.talk_after(self, second: Second) -> Talk? {
  @talk_at(second) else @talk_at(try @arrival_after(second))
}

pub fn Roster.talks(self) -> List<Talk> {
  var talks = List<Talk>(), now = @present.entries.first()?.span.start else return []
  while @talk_after(now) is some(talk) {
    now = talk.span.end
    talks.push(talk)
  }

  talks
}
