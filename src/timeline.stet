// Works out what one leg heard at each second, from what went on around it.
import ./legs { LegId, Place, Stay }
import ./spans { Second, Span, Timed }

// A time in which someone else was in a conversation.
pub data Visit { span: Span, conversation: Text }

// All that decides what a leg hears.
pub data Scene {
  stays: List<Stay>,
  picked_up: Second?,
  visits: List<Visit>,
  rings: List<Timed<LegId>>,  // the phones that rang for it
}

pub type Activity =
  | ringing
  | menu(Text)
  | voicemail(Text)
  | held
  | queue(Text)
  | silence
  | talk  // with whoever the leg's roster says

// The four parts of a caller's time.
pub type Kind = ringing | menu | hold | talk

pub table kind_of(activity: Activity) -> Kind {
  :ringing                       => :ringing
  :menu(_) or :voicemail(_)      => :menu
  :held or :queue(_) or :silence => :hold
  :talk                          => :talk
}

pub data Stretch { span: Span, activity: Activity }

pub fn Stretch.is_talk(self) -> Bool { @activity is :talk }

pub type Timeline { pub readonly span: Span, pub readonly stretches: List<Stretch> }
  // The stretches fill the span, one after another, and each takes time.
  claim @stretches.sum(stretch => stretch.span.seconds()) == @span.seconds()
  claim every stretch in @stretches {
    @span.start <= stretch.span.start < stretch.span.end <= @span.end
  }
  claim every at in 1..@stretches.size { @stretches[at - 1].span.end == @stretches[at].span.start }
  claim if @stretches.last() is some(last) { last.span.end == @span.end }
  claim every second in @span.start..@span.end {
    any stretch in @stretches { stretch.span.start <= second < stretch.span.end }
  }

pub fn Timeline.seconds(self, kind: Kind) -> Int {
  @stretches.sum(stretch => if kind_of(stretch.activity) == kind {
    stretch.span.seconds()
  } else {
    0
  })
}

// Returns the first talk that goes on past `second`.
pub fn Timeline.talk_after(self, second: Second) -> read Stretch? {
  @stretches.first_where(stretch => stretch.is_talk() and stretch.span.end > second)
}

// Ringing, menu, hold and talk seconds add up to the whole.
pub proof fn parts_add_up(timeline: Timeline) {
  claim timeline.seconds(:ringing)
      + timeline.seconds(:menu)
      + timeline.seconds(:hold)
      + timeline.seconds(:talk)
    == timeline.span.end - timeline.span.start
}

fn Timeline.extend_to(edit self, end: Second, take activity: Activity) {
  require end > @span.end

  if edit @stretches.last() is some(last) and last.activity == activity {
    last.span.end = end
  } else {
    @stretches.push(Stretch { span: Span { start: @span.end, end }, activity })
  }

  @span.end = end
}

fn Scene.place_at(self, now: Second) -> Place? {
  @stays.first_where(stay => stay.span.has(now))?.place
}

// The leg is in a conversation at that second, and so not on hold, and another leg is in the same
// one.
pub spec fn Scene.is_with_someone(self, second: Int) -> Bool {
  @stays.first_where(stay => stay.span.start <= second < stay.span.end) is some(stay)
    and stay.place is :conversation(name)
    and any visit in @visits {
      visit.conversation == name and visit.span.start <= second < visit.span.end
    }
}

fn Scene.activity_at(self, now: Second) -> Activity {
  claim (result is :talk) == @is_with_someone(now)

  place = @place_at(now)
  if place is some(:conversation(name))
      and @visits.any(visit => visit.span.has(now) and visit.conversation == name) {
    return :talk
  }

  // A caller hears ringing until the system picks up, even between one phone and the next.
  is_ringing =
    @rings.any(ring => ring.span.has(now)) or not (@picked_up is some(pickup) and pickup <= now)
  match place {
    some(:hold) => :held
    some(:queue(name)) => :queue(name)
    some(:voicemail(name)) => :voicemail(name)
    some(:menu(name)) => if is_ringing { :ringing } else { :menu(name) }
    some(:conversation(_)) | none => if is_ringing { :ringing } else { :silence }
  }
}

spec fn has_no_edge(span: Span, after: Int, before: Int) -> Bool {
  not after < span.start < before and not after < span.end < before
}

// Returns the span's first edge after `now`, if that's before `limit`.
fn next_edge(span: Span, now: Second, limit: Second) -> Second {
  if now < span.start {
    min(span.start, limit)
  } else if now < span.end {
    min(span.end, limit)
  } else {
    limit
  }
}

// Returns the next second at which anything in the scene starts or ends, or else `limit`.
fn Scene.next_change(self, now: Second, limit: Second) -> Second {
  require now < limit
  claim now < result <= limit
  claim every second in now..result { @is_with_someone(second) == @is_with_someone(now) }

  var next = limit
  if @picked_up is some(pickup) and now < pickup { next = min(next, pickup) }
  for ring in @rings { next = next_edge(ring.span, now, next) }
  for stay in @stays { next = next_edge(stay.span, now, next) }

  for at, visit in @visits {
    invariant every stay in @stays { has_no_edge(stay.span, now, next) }
    invariant every done in @visits[..at] { has_no_edge(done.span, now, next) }

    next = next_edge(visit.span, now, next)
  }

  next
}

// Leaves out the visits and rings that have no bearing on `span`.
fn Scene.narrowed(self, span: Span) -> Scene {
  claim every second in span.start..span.end {
    result.is_with_someone(second) == @is_with_someone(second)
  }

  Scene {
    stays: @stays,
    picked_up: @picked_up,
    visits: @visits.filter(visit => visit.span.overlaps(span)),
    rings: @rings.filter(ring => ring.span.overlaps(span)),
  }
}

// Each second counts as talk if the leg was with someone, and only then.
pub spec fn Scene.agrees_with(self, timeline: Timeline) -> Bool {
  every stretch in timeline.stretches {
    every second in stretch.span.start..stretch.span.end {
      (stretch.activity is :talk) == @is_with_someone(second)
    }
  }
}

// A caller in a long queue may have thousands of phones rung for them. So a timeline is worked out
// a window at a time, and each step reads only what's in its window.
const window_seconds = 3600

pub fn Scene.timeline(self, span: Span) -> Timeline {
  claim result.span == span
  claim @agrees_with(result)

  var timeline = Timeline { span: Span { start: span.start, end: span.start }, stretches: [] }
  while timeline.span.end < span.end {
    start = timeline.span.end
    end = min(max(start + window_seconds, @next_change(start, span.end)), span.end)
    near = @narrowed(Span { start, end })
    while timeline.span.end < end {
      invariant @agrees_with(timeline) and start <= timeline.span.end

      now = timeline.span.end
      timeline.extend_to(near.next_change(now, end), near.activity_at(now))
    }
  }

  timeline
}
