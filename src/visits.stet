// Finds who else was in a leg's conversations, and proves that nobody is missed or made up.
part of switchboard

spec fn lists_every_stay(records: Records, visitors: Map<Text, Index<LegId>>) -> Bool {
  every id, leg in records.legs {
    every stay in leg.stays {
      if stay.place is :conversation(name) {
        visitors.get(name) is some(index)
          and any entry in index.entries { Int(entry.value) == id and entry.span == stay.span }
      }
    }
  }
}

spec fn is_stay(records: Records, conversation: Text, entry: Timed<LegId>) -> Bool {
  records.legs.get(Int(entry.value)) is some(leg) and any stay in leg.stays {
    stay.span == entry.span and stay.place is :conversation(name) and name == conversation
  }
}

spec fn lists_only_stays(records: Records, visitors: Map<Text, Index<LegId>>) -> Bool {
  every name, index in visitors {
    every entry in index.entries { is_stay(records, name, entry) }
  }
}

spec fn has_filed(visitors: Filing<Text>, id: Int, stays: [Stay]) -> Bool {
  every stay in stays {
    if stay.place is :conversation(name) {
      visitors.lists.get(name) is some(list)
        and any entry in list { Int(entry.value) == id and entry.span == stay.span }
    }
  }
}

spec fn has_only_stays(records: Records, visitors: Filing<Text>) -> Bool {
  every name, list in visitors.lists {
    every entry in list { is_stay(records, name, entry) }
  }
}

fn file_visitors(records: Records) -> Map<Text, Index<LegId>> {
  claim lists_every_stay(records, result) and lists_only_stays(records, result)

  var visitors = Filing<Text> {}
  for id: LegId, leg in records.legs {
    invariant has_only_stays(records, visitors)
    invariant every done in 0..Int(id) { has_filed(visitors, done, records.legs[done].stays) }

    for at, stay in leg.stays {
      invariant has_only_stays(records, visitors)
      invariant every done in 0..Int(id) { has_filed(visitors, done, records.legs[done].stays) }
      invariant has_filed(visitors, Int(id), leg.stays[..at])

      if stay.place is :conversation(name) { visitors.add(name, stay.span, id) }
    }
  }

  visitors.indexes()
}

// Returns each stay that a leg had in a conversation during `span`.
fn Switchboard.visitors_of(self, conversation: Str, span: Span) -> List<Timed<LegId>> {
  claim every visitor in result {
    visitor.span.overlaps(span) and is_stay(@records, conversation, visitor)
  }

  claim every id, leg in @records.legs {
    every second in span.start..span.end {
      if leg.is_in(conversation, second) {
        any visitor in result { Int(visitor.value) == id and visitor.span.has(second) }
      }
    }
  }

  look_up(@visitors, conversation, span)
}

// A meeting is a time in which another leg was in one conversation with this one. Passes on those
// during `span` with the legs that are wanted, in order of their start and cut to that span, until
// `is_enough` returns true.
fn Switchboard.walk_meetings(
  self,
  id: LegId,
  span: Span,
  is_wanted: fn(LegId) -> Bool,
  is_enough: fn(Timed<LegId>) -> Bool,
) -> Timed<LegId>? {
  for stay in @leg(id).stays_around(span) {
    :conversation(name) = stay.place else continue
    if not stay.span.overlaps(span) { continue }

    own = stay.span.within(span)
    for visitor in @visitors_of(name, own) {
      if not is_wanted(visitor.value) or visitor.value == id { continue }
      meeting = Timed { span: visitor.span.within(own), value: visitor.value }
      if is_enough(meeting) { return meeting }
    }
  }

  none
}

// Returns a leg's first meeting during `span` with a leg that's wanted.
pub fn Switchboard.first_meeting(
  self,
  id: LegId,
  span: Span,
  is_wanted: fn(LegId) -> Bool,
) -> Timed<LegId>? {
  @walk_meetings(id, span, is_wanted, _ => true)
}

// Passes on each of a leg's meetings during `span`, in order of their start.
pub fn Switchboard.each_meeting(self, id: LegId, span: Span, handle: fn(Timed<LegId>)) {
  _ = @walk_meetings(
    id,
    span,
    _ => true,
    meeting => {
      handle(meeting)
      false
    },
  )
}

// Returns who a leg was with during `span`.
pub fn Switchboard.roster(self, id: LegId, span: Span) -> Roster {
  var staff = List<Timed<LegId>>(), callers = List<Span>()
  @each_meeting(id, span, meeting => {
    if @leg(meeting.value).is_caller() { callers.push(meeting.span) } else { staff.push(meeting) }
  })

  Roster(staff, callers)
}

spec fn covers(visits: [Visit], second: Int) -> Bool {
  any visit in visits { visit.span.start <= second < visit.span.end }
}

// Returns when anyone besides `listener` was in a conversation during `span`. Legs whose times
// touch make one visit, which keeps a large conference quick.
fn Switchboard.visits_to(self, conversation: Str, span: Span, listener: LegId) -> List<Visit> {
  claim every visit in result {
    visit.conversation == conversation
      and span.start <= visit.span.start
      and visit.span.end <= span.end
  }

  claim every second in span.start..span.end {
    covers(result, second) == @records.has_other_in(listener, conversation, second)
  }

  var visits = List<Visit>()
  visitors = @visitors_of(conversation, span)
  for at, visitor in visitors {
    invariant every second in span.start..span.end {
      covers(visits, second)
        == any done in visitors[..at] { done.value != listener and done.span.has(second) }
    }

    if visitor.value == listener { continue }
    shared = visitor.span.within(span)
    if edit visits.last() is some(last) and last.span.start <= shared.start <= last.span.end {
      last.span.end = max(last.span.end, shared.end)
    } else {
      visits.push(Visit { span: shared, conversation })
    }
  }

  visits
}

// Returns when anyone else was in the conversations of `listener`, whose stays these are.
fn Switchboard.visits_during(self, stays: [Stay], span: Span, listener: LegId) -> List<Visit> {
  proved require every stay in stays { stay.span.overlaps(span) }
  claim every visit in result {
    every second in visit.span.start..visit.span.end {
      @records.has_other_in(listener, visit.conversation, second)
    }
  }

  claim every stay in stays { @are_visits_found(result, stay, span, listener) }

  var visits = List<Visit>()
  for at, stay in stays {
    invariant every done in stays[..at] { @are_visits_found(visits, done, span, listener) }

    if stay.place is :conversation(name) {
      visits += @visits_to(name, stay.span.within(span), listener)
    }
  }

  visits
}

spec fn Switchboard.are_visits_found(
  self,
  visits: [Visit],
  stay: Stay,
  span: Span,
  listener: LegId,
) -> Bool {
  every second in max(stay.span.start, span.start)..min(stay.span.end, span.end) {
    if stay.place is :conversation(name) and @records.has_other_in(listener, name, second) {
      any visit in visits {
        visit.conversation == name and visit.span.start <= second < visit.span.end
      }
    }
  }
}
