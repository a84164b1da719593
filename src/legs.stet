// Gathers the log's rows into legs, and works out where each leg was at each second.
import ./log { BadRow, Event, Row }
import ./spans { Second, Span }

pub type LegId = index of Records.legs

pub type Origin =
  | incoming     // someone called in from outside
  | dialed       // a member of staff placed a call
  | rung(LegId)  // a phone was rung for this other leg
  | before_the_log

// A leg is in at most one place at a time. That's what keeps a caller who's on hold out of the
// conversation, whoever else is in it.
pub type Place = conversation(Text) | hold | menu(Text) | queue(Text) | voicemail(Text)

fn Place.label(self) -> Str? {
  match self {
    :conversation(name) | :menu(name) | :queue(name) | :voicemail(name) => name
    :hold => none
  }
}

pub data Stay { span: Span, place: Place }

// A transfer, as it was logged.
pub data TransferRow { at: Second, by: LegId, moved: LegId, target: Text }

// A leg with no hangup lasts to the end of the log, but no more than this many seconds past its
// last row. That's longer than an agent's shift, and keeps a lost hangup out of other days' calls.
const longest_quiet = 24 * 3600

pub type Leg {
  pub readonly name: Text,
  pub readonly phone: Text,
  pub readonly origin: Origin,
  pub readonly written_start: Text,
  pub readonly span: Span,  // Without a hangup, this ends as `longest_quiet` says.
  pub readonly has_hung_up: Bool,
  pub readonly last_seen: Second,  // the time of its last row
  pub readonly picked_up: Second?,  // when it was first answered or put in a place
  first_joined: Second?,  // when it first joined a conversation, however briefly
  pub readonly stays: List<Stay>,  // in order, and never empty of time
  held_from: List<Stay>,  // each second in which it was put on hold from a conversation, in order
  pub readonly transfers: List<TransferRow>,
}
  claim are_apart(@stays)

// No two stays have a second in common.
pub spec fn are_apart(stays: [Stay]) -> Bool {
  every later in 0..stays.size {
    every earlier in 0..later { stays[earlier].span.end <= stays[later].span.start }
  }
}

pub data Records { legs: List<Leg> }

pub fn Leg.is_caller(self) -> Bool { @origin is :incoming }

// From its start until it was picked up or ended.
pub fn Leg.ringing(self) -> Span { Span { start: @span.start, end: @picked_up else @span.end } }

// Returns the stays that end after `span` starts, and start before it ends. It searches for them,
// since an agent's leg may have one for each call in the log.
pub fn Leg.stays_around(self, span: Span) -> [Stay] {
  rest = @stays[@stays.partition_point(stay => stay.span.end <= span.start)..]
  rest[..rest.partition_point(stay => stay.span.start < span.end)]
}

// Returns the stays that overlap `span`, which is none if it's empty.
pub fn Leg.stays_during(self, span: Span) -> List<Stay> {
  claim identical(result, @stays.filter(stay => stay.span.overlaps(span)))

  @stays_around(span).filter(stay => stay.span.overlaps(span))
}

// Returns the leg's stays in conversations during `span`. They include the second in which it was
// put on hold from one, even if it had only just joined.
pub fn Leg.conversations_during(self, span: Span) -> List<Stay> {
  rest = @held_from[@held_from.partition_point(held => held.span.start < span.start)..]
  @stays_around(span).filter(stay => stay.place is :conversation(_) and stay.span.overlaps(span))
    + rest[..rest.partition_point(held => held.span.start < span.end)]
}

// Returns the transfers that the leg made in one second, in the order of their rows.
pub fn Leg.transfers_at(self, second: Second) -> [TransferRow] {
  rest = @transfers[@transfers.partition_point(row => row.at < second)..]
  rest[..rest.partition_point(row => row.at == second)]
}

// Whether the leg was taken to have ended because the log went on for so long without it.
pub fn Leg.has_expired(self) -> Bool { @span.end == @last_seen + longest_quiet }

// The leg is in that conversation at that second, and so not on hold.
pub spec fn Leg.is_in(self, conversation: Text, second: Int) -> Bool {
  any stay in @stays {
    stay.span.start <= second < stay.span.end
      and stay.place is :conversation(name)
      and name == conversation
  }
}

// A leg other than `listener` is in that conversation at that second.
pub spec fn Records.has_other_in(self, listener: LegId, conversation: Text, second: Int) -> Bool {
  any id, leg in @legs { id != Int(listener) and leg.is_in(conversation, second) }
}

// The leg is in a conversation at that second, and another leg is in the same one.
pub spec fn Records.is_with_someone(self, id: LegId, second: Int) -> Bool {
  @legs.get(Int(id)) is some(leg) and any stay in leg.stays {
    stay.span.start <= second < stay.span.end
      and stay.place is :conversation(name)
      and @has_other_in(id, name, second)
  }
}

// The leg was with someone for at least a second.
pub spec fn Records.has_talked(self, id: LegId) -> Bool {
  any second: Second { @is_with_someone(id, second) }
}

// The log has this transfer.
pub spec fn Records.has_transfer(self, row: TransferRow) -> Bool {
  any leg in @legs { leg.transfers.has(row) }
}

// Whether a phone that's rung for this leg at `second` is really rung for whoever this one rings
// for. A group's number or a forwarded phone rings others without ever having joined a
// conversation.
pub fn Leg.forwards_at(self, second: Second) -> Bool {
  @origin is :rung(_) and not (@first_joined is some(joined) and joined <= second)
}

// How late the `leave` for one place may be, when the leg has gone on to another of the same name.
const late_leave_seconds = 2

// Follows one leg from place to place.
type Walk {
  since: Second,
  place: Place? = none,  // where the leg is, or where it goes back to after a hold
  is_held: Bool = false,
  stays: List<Stay> = [],
  held_from: List<Stay> = [],
  leaves_due: Map<Text, Second> = Map(),  // by name, when it went from a place to its namesake
}
  claim are_apart(@stays) and every stay in @stays { stay.span.end <= @since }

fn Walk.advance_to(edit self, now: Second) {
  require @since <= now

  current: Place? = if @is_held { :hold } else { @place }
  if current is some(place) and @since < now {
    @stays.push(Stay { span: Span { start: @since, end: now }, place })
  }

  @since = now
}

fn Walk.enter(edit self, take place: Place) {
  if @place is some(last)
      and last != place
      and place.label() is some(name)
      and last.label() == name {
    @leaves_due[name] = @since
  }

  @place = place
  @is_held = false
}

// A system that joins the next conversation before it leaves the last one names the one it leaves.
fn Walk.leave(edit self, name: Str) {
  is_late = @leaves_due.swap_remove(name) is some(moved) and @since - moved <= late_leave_seconds
  is_here = @place is some(here) and here.label() == name
  if name.is_empty() or (is_here and not is_late) { @place = none }
}

fn Walk.hold(edit self) {
  if not @is_held and @place is some(place) and place is :conversation(_) {
    @held_from.push(Stay { span: Span { start: @since, end: @since + 1 }, place })
  }

  @is_held = true
}

fn Walk.apply(edit self, row: Row) {
  @advance_to(second_of(row))
  match row.event {
    :join => @enter(:conversation(row.name))
    :menu => @enter(:menu(row.name))
    :queue => @enter(:queue(row.name))
    :voicemail => @enter(:voicemail(row.name))
    :leave => @leave(row.name)
    :transfer => @place = none
    :hold => @hold()
    :resume => @is_held = false
    :incoming | :dial | :ring | :answer | :hangup => {}
  }
}

// Times are cut to whole seconds, and lengths never are, so that a call's parts add up exactly.
fn second_of(row: Row) -> Second { row.at.seconds() }

fn starts_a_leg(event: Event) -> Bool { event is :incoming | :dial | :ring }

fn shows_pickup(event: Event) -> Bool { event is :answer | :join | :menu | :queue | :voicemail }

// Orders the rows of one leg that have the same time.
fn rank(event: Event) -> Int {
  if starts_a_leg(event) { 0 } else if event is :hangup { 2 } else { 1 }
}

fn check_order(rows: [Row]) {
  claim succeeds == every at in 1..rows.size {
    rows[at - 1].event is not :hangup and rows[at].event is not :incoming | :dial | :ring
  }

  start = rows.find_where(row => starts_a_leg(row.event))
  if start is some(at) and at > 0 and not rows[at + 1..].any(row => starts_a_leg(row.event)) {
    fail BadRow {
      line: rows[0].line,
      message: "leg {rows[0].leg} has a row before it begins on line {rows[at].line}",
    }
  }

  for at in 1..rows.size {
    before = rows[at - 1]
    row = rows[at]
    if before.event is :hangup {
      fail BadRow { line: row.line, message: "leg {row.leg} already hung up on line {before.line}" }
    }

    if starts_a_leg(row.event) and start is some(first) and first < at {
      fail BadRow {
        line: row.line,
        message: "leg {row.leg} already began on line {rows[first].line}",
      }
    }
  }
}

fn other_leg(row: Row, ids: Map<Text, LegId>) -> LegId {
  ids.get(row.other_leg)
    else fail BadRow { line: row.line, message: "the log has no leg {row.other_leg}" }
}

spec fn incoming_rows(rows: [Row]) -> Int {
  rows.sum(row => if row.event is :incoming { 1 } else { 0 })
}

// `rows` are all of one leg's, in order of time.
fn build_leg(id: LegId, rows: [Row], ids: Map<Text, LegId>, log_end: Second) -> Leg {
  claim if succeeds {
    incoming_rows(rows) == if result.origin is :incoming { 1 } else { 0 }
  }

  check_order(rows)
  first = rows[0]
  last = rows[rows.size - 1]
  origin: Origin = match first.event {
    :incoming => :incoming
    :dial => :dialed
    :ring => :rung(other_leg(first, ids))
    else => :before_the_log
  }

  phone = if origin is :before_the_log {
    "leg {first.leg}"
  } else if first.name.is_empty() {
    "unknown"
  } else {
    first.name
  }

  has_hung_up = last.event is :hangup
  last_seen = second_of(last)
  end = if has_hung_up { last_seen } else { min(log_end, last_seen + longest_quiet) }
  span = Span { start: second_of(first), end }

  var walk = Walk { since: span.start }
  for row in rows { walk.apply(row) }
  walk.advance_to(span.end)

  Leg {
    name: first.leg,
    phone,
    origin,
    written_start: first.written_time,
    span,
    has_hung_up,
    last_seen,
    picked_up: rows.first_where(row => shows_pickup(row.event)).map(row => second_of(row)),
    first_joined: rows.first_where(row => row.event is :join).map(row => second_of(row)),
    stays: take walk.stays,
    held_from: take walk.held_from,
    transfers: rows.filter(row => row.event is :transfer).map(row => TransferRow {
      at: second_of(row),
      by: id,
      moved: other_leg(row, ids),
      target: row.name,
    }),
  }
}

// Returns the legs in the order in which they began. The rows may come in any order, except that
// one leg's rows with the same time are taken as they come.
pub fn gather(take rows: List<Row>) -> Records {
  // Each incoming row makes one caller's leg, and nothing else makes one.
  claim if succeeds {
    result.legs.count(leg => leg.origin is :incoming) == incoming_rows(old rows)
  }

  log_end = rows.map(row => second_of(row)).max() else return Records { legs: [] }
  rows.sort_by(row => (row.leg[..], row.at, rank(row.event)))
  var rows_by_leg = rows.chunks_by(row => row.leg[..])
  prove rows_by_leg.sum(own => incoming_rows(own)) == incoming_rows(old rows) by {
    sum_by_pieces(rows, rows_by_leg, row => if row.event is :incoming { 1 } else { 0 })
  }

  // Of legs that began together, shorter names come first, so that L9 is before L10.
  rows_by_leg.sort_by(own => (own[0].at, own[0].leg.size))

  ids = Map.of_pairs(List.filled_by(rows_by_leg.size, at => (rows_by_leg[at][0].leg, LegId(at))))
  var legs = List<Leg>()
  legs.reserve(rows_by_leg.size)
  for at, own in rows_by_leg {
    invariant legs.count(leg => leg.origin is :incoming)
      == rows_by_leg[..at].sum(done => incoming_rows(done))

    legs.push(build_leg(LegId(at), own, ids, log_end))
  }

  Records { legs }
}

pub fn read(input: [u8]) -> Records { gather(log.read_rows(input)) }
