// Works out what one leg heard at each second, from what went on around it.
import ./legs { LegId, Place, Stay }
import ./spans { Second, Span, Timed }

// Another leg's time in a conversation.
pub data Visit { span: Span, conversation: Text, leg: LegId, is_caller: Bool }

// All that decides what a leg hears.
pub data Scene {
  stays: List<Stay>,
  picked_up: Second?,
  visits: List<Visit>,
  rings: List<Timed<LegId>>,  // the phones that rang for it
}

// Other callers aren't listed, so that a large conference doesn't list everyone for everyone.
pub data Company { staff: List<LegId>, has_other_callers: Bool }

pub type Activity =
  | ringing
  | menu(Text)
  | voicemail(Text)
  | held
  | queue(Text)
  | silence
  | talk(Company)

// The four parts of a caller's time.
pub type Kind = ringing | menu | hold | talk

pub table kind_of(activity: Activity) -> Kind {
  :ringing                       => :ringing
  :menu(_) or :voicemail(_)      => :menu
  :held or :queue(_) or :silence => :hold
  :talk(_)                       => :talk
}

pub data Stretch { span: Span, activity: Activity }

pub fn Stretch.is_talk(self) -> Bool { @activity is :talk(_) }

pub type Timeline { pub readonly span: Span, pub readonly stretches: List<Stretch> }

pub fn Timeline.seconds(self, kind: Kind) -> Int {
  @stretches.sum(stretch => if kind_of(stretch.activity) == kind {
    stretch.span.seconds()
  } else {
    0
  })
}

fn Timeline.extend_to(edit self, end: Second, take activity: Activity) {
  require end > @span.end

  if edit @stretches.last() is some(last) and last.activity == activity {
    last.span.end = end
  } else {
    @stretches.push(Stretch { span: Span { start: @span.end, end }, activity })
  }

  @span.end = end
}

fn Scene.place_at(self, now: Second) -> Place? {
  @stays.first_where(stay => stay.span.has(now))?.place
}

fn Scene.company_at(self, conversation: Str, now: Second) -> Company? {
  var company = Company { staff: [], has_other_callers: false }
  for visit in @visits {
    if not visit.span.has(now) or visit.conversation != conversation { continue }
    if visit.is_caller { company.has_other_callers = true } else { company.staff.push(visit.leg) }
  }

  company.staff.sort()
  if company.has_other_callers or not company.staff.is_empty() { company } else { none }
}

fn Scene.activity_at(self, now: Second) -> Activity {
  place = @place_at(now)
  if place is some(:conversation(name)) and @company_at(name, now) is some(company) {
    return :talk(company)
  }

  // A caller hears ringing until the system picks up, even between one phone and the next.
  is_ringing =
    @rings.any(ring => ring.span.has(now)) or not (@picked_up is some(pickup) and pickup <= now)
  match place {
    some(:hold) => :held
    some(:queue(name)) => :queue(name)
    some(:voicemail(name)) => :voicemail(name)
    some(:menu(name)) => if is_ringing { :ringing } else { :menu(name) }
    some(:conversation(_)) | none => if is_ringing { :ringing } else { :silence }
  }
}

// Returns the span's first edge after `now`, if that's before `limit`.
fn next_edge(span: Span, now: Second, limit: Second) -> Second {
  if now < span.start {
    min(span.start, limit)
  } else if now < span.end {
    min(span.end, limit)
  } else {
    limit
  }
}

// Returns the next second at which anything in the scene starts or ends, or else `limit`.
fn Scene.next_change(self, now: Second, limit: Second) -> Second {
  var next = limit
  if @picked_up is some(pickup) and now < pickup { next = min(next, pickup) }
  for stay in @stays { next = next_edge(stay.span, now, next) }
  for visit in @visits { next = next_edge(visit.span, now, next) }
  for ring in @rings { next = next_edge(ring.span, now, next) }
  next
}

pub fn Scene.timeline(self, span: Span) -> Timeline {
  var timeline = Timeline { span: Span { start: span.start, end: span.start }, stretches: [] }
  while timeline.span.end < span.end {
    now = timeline.span.end
    timeline.extend_to(@next_change(now, span.end), @activity_at(now))
  }

  timeline
}
