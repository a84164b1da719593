// Generates logs by playing steps, and keeps what every leg was doing in each second, so that tests
// know the truth behind a log. It calls none of the program's code.
import random

// With so few phones and rooms, they often meet.
type Who = Int where 0 <= it <= 5
pub type Room = x | y | z

pub type Move =
  | join(Room)
  | meet(Who, Room)  // both join, which makes talk commoner
  | ring(Who)
  | ring_again(Who, Who)  // as ring, but on a phone that already has a leg
  | dial                  // opens another line on the same phone
  | transfer(Who)
  | hand_to(Who, Who)  // as transfer, but the row names that leg's phone
  | answer
  | leave
  | hold
  | resume
  | menu
  | queue
  | voicemail
  | hangup

type Pause = Int where 0 <= it <= 2
pub data Step { pause: Pause, who: Who, move: Move }

// `stays_on` is for each caller, whose hangup is then left out of the log.
pub data Plan { steps: List<Step>, stays_on: [Bool; 2] }

// Legs 0 and 1 are callers, and a leg's number is its name in the log.
pub data Line {
  phone: Text,
  began: Int = 0,
  rung_for: Int? = none,
  is_up: Bool = true,
  place: Text = "",
  is_held: Bool = false,
  picked_up: Int? = none,
  joined: Int? = none,
  hung_up: Int? = none,
}

// Returns the conversation in which it can hear and be heard.
fn Line.room(self) -> Str? {
  if not @is_held and Room.from_name(@place) is not none { @place } else { none }
}

pub data Handover { at: Int, by: Int, caller: Int, target: Text }

// A leg was put on hold from a conversation.
pub data Hold { at: Int, leg: Int, room: Text }

pub data World {
  lines: List<Line>,       // as they are now
  past: List<List<Line>>,  // for each second
  transfers: List<Handover>,
  holds: List<Hold>,
  script: Text,
}

fn World.write(edit self, who: Int, rest: Str) { @script += "{@past.size} {who} {rest}\n" }

fn World.pick_up(edit self, who: Int, row: Str) {
  @lines[who].picked_up = @lines[who].picked_up else @past.size
  @write(who, row)
}

fn World.enter(edit self, who: Int, place: Str, row: Str) {
  if not @lines[who].is_up { return }
  @lines[who] = Line { ..@lines[who], place, is_held: false }
  if row.starts_with("join") { @lines[who].joined = @lines[who].joined else @past.size }
  @pick_up(who, row)
}

fn World.open_line(edit self, take phone: Text, rung_for: Int?) {
  row = if rung_for is some(waiter) { "ring {phone} {waiter}" } else { "dial {phone}" }
  @write(@lines.size, row)
  @lines.push(Line { phone, began: @past.size, rung_for })
}

// 4 and 5 mean the two newest legs, so that phones that are rung get picked up.
fn World.leg(self, who: Who) -> Int {
  if who >= 4 { @lines.size + 3 - who } else { who }
}

fn World.transfer(edit self, who: Int, caller: Int, take target: Text) {
  if who < 2 or not @lines[who].is_up { return }
  @lines[who].place = ""
  @write(who, "transfer {target} {caller}")
  @transfers.push(Handover { at: @past.size, by: who, caller, target })
}

fn World.wait(edit self, seconds: Int) {
  for _ in 0..seconds { @past.push(@lines) }
}

fn World.play(edit self, step: Step) {
  @wait(step.pause)
  @act(@leg(step.who), step.move)
}

fn World.act(edit self, who: Int, move: Move) {
  if not @lines[who].is_up { return }

  match move {
    :join(room) => @enter(who, room.name, "join {room.name}")
    :meet(other, room) => for leg in [who, @leg(other)] {
      @enter(leg, room.name, "join {room.name}")
    }
    :menu => @enter(who, "menu", "menu")
    :queue => @enter(who, "queue", "queue")
    :voicemail => @enter(who, "voicemail", "voicemail")
    :ring(waiter) => @open_line("p{@lines.size}", @leg(waiter))
    :ring_again(waiter, owner) => @open_line(@lines[max(@leg(owner), 2)].phone, @leg(waiter))
    :dial => if who >= 2 { @open_line(@lines[who].phone, none) }
    :transfer(moved) => @transfer(who, moved % 2, "9")
    :hand_to(moved, target) => @transfer(who, moved % 2, @lines[@leg(target)].phone)
    :answer => @pick_up(who, "answer")
    :leave => {
      @lines[who].place = ""
      @write(who, "leave")
    }
    :hold => {
      if @lines[who].room() is some(room) { @holds.push(Hold { at: @past.size, leg: who, room }) }

      @lines[who].is_held = true
      @write(who, "hold")
    }
    :resume => {
      @lines[who].is_held = false
      @write(who, "resume")
    }
    :hangup => {
      @lines[who].is_up = false
      @lines[who].hung_up = @past.size
      @write(who, "hangup")
    }
  }
}

fn opened() -> World {
  World {
    lines: List.filled_by(4, leg => Line { phone: "p{leg}" }),
    past: [],
    transfers: [],
    holds: [],
    script: "0 0 incoming p0\n0 1 incoming p1\n0 2 dial p2\n0 3 dial p3\n",
  }
}

fn World.close(edit self, stays_on: [Bool; 2]) {
  for caller in 0..2 {
    @wait(1)
    if not stays_on[caller] { @act(caller, :hangup) }
  }

  // The log ends with its last row, so there has to be one now.
  @open_line("last", none)
}

// Hangs up most of the legs that are still up when the log ends.
pub fn World.wind_down(edit self, edit rng: random.Rng) {
  for leg in @legs() {
    if rng.below(8) > 0 { @act(leg, :hangup) }
  }
}

pub fn played(plan: Plan) -> World {
  var world = opened()
  for step in plan.steps { world.play(step) }
  world.close(plan.stays_on)
  world
}

fn draw_step(edit rng: random.Rng) -> Step {
  anyone: Who = rng.below(6)
  other: Who = rng.below(6)
  caller: Who = rng.below(3) / 2
  staff: Who = 2 + rng.below(4)
  room = Room.all[rng.below(2)]
  (who, move): (Who, Move) = match rng.below(28) {
    0..=4 => (staff, :meet(caller, room))
    5 | 6 => (staff, :meet(other, room))
    7 | 8 => (anyone, :join(room))
    9..=11 => (caller, :ring(other))
    12 => (caller, :ring_again(other, staff))
    13 | 14 => (staff, :dial)
    15 | 16 => (staff, :transfer(caller))
    17 => (anyone, :answer)
    18 => (anyone, :leave)
    19 | 20 => (caller, :hold)
    21 => (anyone, if other < 2 { :hold } else { :resume })
    22 => (anyone, if other < 2 { :menu } else if other < 4 { :queue } else { :voicemail })
    23 => (anyone, :hangup)
    else => (staff, :hangup)
  }

  Step { pause: rng.below(3), who, move }
}

// Generated plans shrink well, but few of them get as far as a talk and what follows it. These are
// drawn to do that, and are the same in every run.
fn busy_worlds(count: Size) -> List<World> {
  var rng = random.new(1), worlds = List<World>()
  for _ in 0..count {
    var steps = List<Step>()
    for _ in 0..4 + rng.below(24) { steps.push(draw_step(edit rng)) }
    worlds.push(played(Plan { steps, stays_on: [rng.below(6) == 0, rng.below(6) == 0] }))
  }

  worlds
}

// Returns one of the phone's lines that's up, or else opens another.
fn World.draw_line(edit self, edit rng: random.Rng, phone: Str, rung_for: Int?) -> Int {
  up = @lines_of(phone).filter(leg => @lines[leg].is_up)
  if rng.below(2) == 0 and rng.choice(up) is some(leg) { return leg }
  @open_line(phone, rung_for)
  @lines.size - 1
}

fn World.take_caller(edit self, edit rng: random.Rng, phone: Str, caller: Int) {
  line = @draw_line(edit rng, phone, if rng.below(3) > 0 { caller } else { none })
  @wait(rng.below(2))
  for leg in [line, caller] { @act(leg, :join(Room.all[caller])) }
  @wait(rng.below(3))
  match rng.below(6) {
    0 => {}
    1 => @act(line, :hold)
    else => @act(caller, :hold)
  }
}

// The colleague may be rung through a group's number, and along with a phone that doesn't answer.
fn World.consult(edit self, edit rng: random.Rng, phone: Str, colleague: Str) {
  line = @draw_line(edit rng, phone, none)
  first = @lines.size
  var waiter = line
  if rng.below(4) == 0 {
    @open_line("group", line)
    waiter = first
  }

  if rng.below(3) == 0 {
    @open_line("p5", waiter)
    @wait(rng.below(2))
    if rng.below(2) == 0 { @act(@lines.size - 1, :hangup) }
    @wait(rng.below(2))
  }

  @open_line(colleague, waiter)
  answering = @lines.size - 1
  @wait(rng.below(3))
  room = Room.all[min(rng.below(9), 2)]
  for leg in [line, answering] { @act(leg, :join(room)) }
  for leg in first..answering { @act(leg, :hangup) }
  @wait(1 + rng.below(2))
  if rng.below(2) == 0 {
    @act(if rng.below(2) == 0 { line } else { answering }, :hangup)
  }
}

// It may have no row, or one that names no phone, and the colleague may never get the caller.
fn World.hand_over(edit self, edit rng: random.Rng, phone: Str, caller: Int, colleague: Str) {
  line = @draw_line(edit rng, phone, none)
  if rng.below(6) > 0 {
    @transfer(line, caller, if rng.below(3) > 0 { colleague } else { "9" })
  }

  @wait(rng.below(2))
  for leg in @lines_of(phone) {
    if rng.below(3) > 0 { @act(leg, :hangup) }
  }

  if rng.below(3) > 0 { @take_caller(edit rng, colleague, caller) }
}

// Busy worlds seldom get as far as a transfer after a consultation. In these, two phones take
// callers, consult and hand them over, in any order. They're the same in every run.
fn consulting_worlds(count: Size) -> List<World> {
  var rng = random.new(2), worlds = List<World>()
  for _ in 0..count {
    var world = opened()
    for episode in 0..4 + rng.below(6) {
      (phone, other) = if rng.below(4) > 0 { ("p2", "p3") } else { ("p3", "p2") }
      colleague = if rng.below(4) > 0 { other } else { "p4" }
      caller = rng.below(2)
      world.wait(rng.below(2))
      match if episode < 2 { 0 } else { rng.below(9) } {
        0 => world.take_caller(edit rng, phone, caller)
        1..=3 => world.consult(edit rng, phone, colleague)
        4..=6 => world.hand_over(edit rng, phone, caller, colleague)
        else => world.play(draw_step(edit rng))
      }
    }

    world.close([false, rng.below(6) == 0])
    worlds.push(world)
  }

  worlds
}

// In these, three legs begin in a conference with the first caller, and then step out, consult,
// take the other caller, come back or hang up. They're the same in every run.
fn conference_worlds(count: Size) -> List<World> {
  var rng = random.new(4), worlds = List<World>()
  for _ in 0..count {
    var world = opened()
    world.open_line(if rng.below(4) == 0 { "p2" } else { "p4" }, 2)
    for leg in [0, 2, 3, 4] { world.act(leg, :join(:x)) }
    for _ in 0..3 + rng.below(10) {
      world.wait(rng.below(2))
      staff = 2 + rng.below(3)
      phone = world.lines[staff].phone
      match rng.below(16) {
        0..=2 => world.act(staff, if rng.below(2) == 0 { :leave } else { :join(:z) })
        3..=5 => world.act(staff, :hangup)
        6 | 7 => world.act(0, :hold)
        8 => world.act(0, if rng.below(2) == 0 { :resume } else { :queue })
        9 => for leg in [staff, 0] { world.act(leg, :join(:x)) }
        10 => world.consult(edit rng, phone, "p6")
        11 => world.take_caller(edit rng, phone, 1)
        12 => world.act(1, if rng.below(2) == 0 { :join(:x) } else { :hangup })
        13 => world.hand_over(edit rng, phone, 0, "p6")
        else => world.play(draw_step(edit rng))
      }
    }

    world.close([false, rng.below(6) == 0])
    worlds.push(world)
  }

  worlds
}

// In these, one phone holds both callers, and transfers them while it rings colleagues, some
// through forwards. They're the same in every run.
fn ringing_worlds(count: Size) -> List<World> {
  var rng = random.new(5), worlds = List<World>()
  for _ in 0..count {
    var world = opened()
    for caller in 0..2 { world.take_caller(edit rng, "p2", caller) }
    for step in 0..4 + rng.below(7) {
      world.wait(rng.below(2))
      newest = world.lines.size - 1
      colleague = "p{4 + rng.below(3)}"
      caller = rng.below(2)
      match if step == 0 { 0 } else { rng.below(10) } {
        0 => world.open_line(colleague, world.draw_line(edit rng, "p2", none))
        1 | 2 => world.open_line(colleague, newest)
        3..=7 => {
          world.transfer(world.draw_line(edit rng, "p2", none), caller, colleague)
          world.act(caller, :resume)
        }
        else => world.act(rng.below(world.lines.size), :hangup)
      }
    }

    world.close([false, rng.below(6) == 0])
    if rng.below(2) == 0 { world.wind_down(edit rng) }
    worlds.push(world)
  }

  worlds
}

// Returns that many worlds of each kind.
pub fn mixed_worlds(
  busy: Size = 0,
  consulting: Size = 0,
  conference: Size = 0,
  ringing: Size = 0,
) -> List<World> {
  busy_worlds(busy)
    + consulting_worlds(consulting)
    + conference_worlds(conference)
    + ringing_worlds(ringing)
}

// Returns a leg as it was in a second, unless it hadn't begun or had hung up.
pub fn World.line_at(self, leg: Int, second: Int) -> read Line? {
  line = try (try @past.get(second)).get(leg)
  if line.is_up { line } else { none }
}

// Returns the first second at which a leg had hung up, or else the end of the log.
pub fn World.end_of(self, leg: Int) -> Int { @lines[leg].hung_up else @past.size }

// How many seconds a caller was on the line.
pub fn World.length(self, caller: Int) -> Int { @past.count(lines => lines[caller].is_up) }

// Returns the conversation in which a leg could hear and be heard.
pub fn World.room_at(self, leg: Int, second: Int) -> Str? { (try @line_at(leg, second)).room() }

pub fn World.legs(self) -> List<Int> { List.filled_by(@lines.size, leg => leg) }

// Returns the legs that could hear this one.
pub fn World.company(self, leg: Int, second: Int) -> List<Int> {
  room = @room_at(leg, second) else return []
  @legs().filter(other => other != leg and @room_at(other, second) == room)
}

pub fn World.lines_of(self, phone: Str) -> List<Int> {
  @legs().filter(leg => @lines[leg].phone == phone)
}

// Returns the first second of a leg's time away from the caller, if they had talked before
// `second`.
pub fn World.left_at(self, leg: Int, caller: Int, second: Int) -> Int? {
  for earlier in reverse 0..second {
    if @room_at(leg, earlier) is some(room) and @room_at(caller, earlier) == room {
      return earlier + 1
    }
  }

  none
}

// Returns a line of this leg's phone that was talking with the other caller.
pub fn World.line_with_other(self, leg: Int, caller: Int, second: Int) -> Int? {
  @company(1 - caller, second).first_where(line => @lines[line].phone == @lines[leg].phone)
}

// Returns the staff who had talked with the caller before a second, and by then had neither hung
// up, seen them transferred nor talked with another caller. `sent_at` has the time of each transfer
// that the report should list.
pub fn World.still_having(self, caller: Int, second: Int, sent_at: [Int]) -> List<Int> {
  var found = Set<Int>(), moved_on = Set<Text>()
  for later in reverse 1..=second {
    if sent_at.has(later) { break }
    for line in @company(1 - caller, later) { moved_on.add(@lines[line].phone) }
    for leg in @company(caller, later - 1) {
      if leg >= 2 and second < @end_of(leg) and not moved_on.has(@lines[leg].phone) {
        found.add(leg)
      }
    }
  }

  found.keys().sorted()
}

// Returns the phones that were talking with the caller in a second, or else still had them.
pub fn World.phones_with(self, caller: Int, second: Int, sent_at: [Int]) -> List<Text> {
  company = @company(caller, second)
  staff = if company.is_empty() { @still_having(caller, second, sent_at) } else { company }
  staff.filter(leg => leg >= 2).map(leg => @lines[leg].phone)
}

pub fn World.is_ringing(self, leg: Int, second: Int) -> Bool {
  @line_at(leg, second) is some(line) and line.rung_for is not none and line.picked_up is none
}

// Whether a leg was rung for one that had been rung itself, and hadn't joined a conversation yet.
pub fn World.is_forwarded(self, leg: Int) -> Bool {
  waiter = @lines[leg].rung_for else return false
  if @lines[waiter].joined is some(second) and second <= @lines[leg].began { return false }
  @lines[waiter].rung_for is not none
}

// Returns the leg that a chain of forwards began with, which is this one if it wasn't forwarded to.
pub fn World.first_rung(self, leg: Int) -> Int {
  if @lines[leg].rung_for is some(waiter) and @is_forwarded(leg) {
    @first_rung(waiter)
  } else {
    leg
  }
}

// Whether a leg had been rung by that second, and it or one of its forwards had ringing left to do.
pub fn World.is_being_tried(self, first: Int, second: Int) -> Bool {
  @lines[first].began <= second
    and @legs().any(
      leg => @first_rung(leg) == first and (@is_ringing(leg, second) or @lines[leg].began > second)
    )
}

// Returns the transfers that would pass a leg's ringing on: those at which it had ringing left to
// do, and was being tried for one of the sender's lines. That line may have hung up two seconds
// before.
pub fn World.would_pass_on(self, leg: Int) -> List<Handover> {
  first = @first_rung(leg)
  waiter = @lines[first].rung_for else return []
  @transfers.filter(
    row => @lines[waiter].phone == @lines[row.by].phone
      and @lines[waiter].began <= row.at <= @end_of(waiter) + 2
      and row.at <= @end_of(row.caller)
      and @lines[first].began <= row.at
      and (@is_ringing(leg, row.at) or @lines[leg].began > row.at)
  )
}

// Whether a transfer names a leg's phone, or a number that forwarded to it.
pub fn World.names(self, row: Handover, leg: Int) -> Bool {
  row.target == @lines[leg].phone
    or (@is_forwarded(leg) and @lines[leg].rung_for is some(waiter) and @names(row, waiter))
}

// Returns the seconds at which a leg was set ringing for a caller: its start, or each transfer that
// passed it on, if that's later.
pub fn World.rung_for_at(self, leg: Int, caller: Int) -> List<Int> {
  if @lines[@first_rung(leg)].rung_for == caller { return [@lines[leg].began] }

  var rows = @would_pass_on(leg)
  if rows.any(row => @names(row, leg)) { rows.retain(row => @names(row, leg)) }
  rows.filter(row => row.caller == caller).map(row => max(row.at, @lines[leg].began))
}

pub fn World.ringing_for(self, caller: Int, second: Int) -> List<Int> {
  @legs()
    .filter(leg => @is_ringing(leg, second) and @rung_for_at(leg, caller).any(at => at <= second))
}

// README.md's table of what a second counts as.
pub fn World.kind_at(self, caller: Int, second: Int) -> Str {
  me = @past[second][caller]
  if me.is_held or me.place == "queue" { return "hold" }
  if me.place == "voicemail" { return "menu" }
  if not @company(caller, second).is_empty() { return "talk" }
  if me.picked_up is none or not @ringing_for(caller, second).is_empty() { return "ringing" }
  if me.place == "menu" { "menu" } else { "hold" }
}

pub fn World.kinds(self, caller: Int) -> List<Str> {
  List.filled_by(@length(caller), second => @kind_at(caller, second))
}

// `misdial` is the value of that option, if it's given.
pub fn World.outcome(self, caller: Int, misdial: Int? = none) -> Str {
  if @kinds(caller).has("talk") { return "answered" }
  if @lines[caller].is_up { return "unfinished" }

  // With no talk, any transfer during the call strands the caller.
  is_stranded = @transfers.any(row => row.caller == caller and row.at <= @length(caller))
  if misdial is some(limit) and @length(caller) < limit and not is_stranded { return "misdial" }
  in_mailbox = @past[..@length(caller)].any(
    lines => lines[caller].place == "voicemail" and not lines[caller].is_held
  )
  if in_mailbox { "voicemail" } else { "missed" }
}
