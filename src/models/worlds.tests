// Writes a log by playing steps, and keeps what every leg was doing in each second, so that tests
// know the truth behind it. It has none of the report's rules, and calls none of the program's
// code.

// With so few phones and rooms, they often meet.
pub type Who = Int where 0 <= it <= 5
pub type Room = x | y | z

pub type Move =
  | join(Room)
  | meet(Who, Room)  // both join, which makes talk commoner
  | ring(Who)
  | ring_again(Who, Who)  // as ring, but on a phone that already has a leg
  | dial                  // opens another line on the same phone
  | transfer(Who)
  | hand_to(Who, Who)  // as transfer, but the row names that leg's phone
  | answer
  | leave
  | hold
  | resume
  | menu
  | queue
  | voicemail
  | hangup

type Pause = Int where 0 <= it <= 2
pub data Step { pause: Pause, who: Who, move: Move }

// `stays_on` is for each caller, whose hangup is then left out of the log.
pub data Plan { steps: List<Step>, stays_on: [Bool; 2] }

// Legs 0 and 1 are callers, and a leg's number is its name in the log.
pub data Line {
  phone: Text,
  began: Int = 0,
  rung_for: Int? = none,
  is_up: Bool = true,
  place: Text = "",
  is_held: Bool = false,
  picked_up: Int? = none,
  joined: Int? = none,
  hung_up: Int? = none,
}

// Returns the conversation in which it can hear and be heard.
fn Line.room(self) -> Str? {
  if not @is_held and Room.from_name(@place) is not none { @place } else { none }
}

pub data Handover { at: Int, by: Int, caller: Int, target: Text }

// A leg was put on hold from a conversation.
pub data Hold { at: Int, leg: Int, room: Text }

pub data World {
  lines: List<Line>,       // as they are now
  past: List<List<Line>>,  // for each second
  transfers: List<Handover>,
  holds: List<Hold>,
  script: Text,
}

fn World.write(edit self, who: Int, rest: Str) { @script += "{@past.size} {who} {rest}\n" }

fn World.pick_up(edit self, who: Int, row: Str) {
  @lines[who].picked_up = @lines[who].picked_up else @past.size
  @write(who, row)
}

fn World.enter(edit self, who: Int, place: Str, row: Str) {
  if not @lines[who].is_up { return }
  @lines[who] = Line { ..@lines[who], place, is_held: false }
  if row.starts_with("join") { @lines[who].joined = @lines[who].joined else @past.size }
  @pick_up(who, row)
}

pub fn World.open_line(edit self, take phone: Text, rung_for: Int?) {
  row = if rung_for is some(waiter) { "ring {phone} {waiter}" } else { "dial {phone}" }
  @write(@lines.size, row)
  @lines.push(Line { phone, began: @past.size, rung_for })
}

// 4 and 5 mean the two newest legs, so that phones that are rung get picked up.
fn World.leg(self, who: Who) -> Int {
  if who >= 4 { @lines.size + 3 - who } else { who }
}

pub fn World.transfer(edit self, who: Int, caller: Int, take target: Text) {
  if who < 2 or not @lines[who].is_up { return }
  @lines[who].place = ""
  @write(who, "transfer {target} {caller}")
  @transfers.push(Handover { at: @past.size, by: who, caller, target })
}

pub fn World.wait(edit self, seconds: Int) {
  for _ in 0..seconds { @past.push(@lines) }
}

pub fn World.play(edit self, step: Step) {
  @wait(step.pause)
  @act(@leg(step.who), step.move)
}

pub fn World.act(edit self, who: Int, move: Move) {
  if not @lines[who].is_up { return }

  match move {
    :join(room) => @enter(who, room.name, "join {room.name}")
    :meet(other, room) => for leg in [who, @leg(other)] {
      @enter(leg, room.name, "join {room.name}")
    }
    :menu => @enter(who, "menu", "menu")
    :queue => @enter(who, "queue", "queue")
    :voicemail => @enter(who, "voicemail", "voicemail")
    :ring(waiter) => @open_line("p{@lines.size}", @leg(waiter))
    :ring_again(waiter, owner) => @open_line(@lines[max(@leg(owner), 2)].phone, @leg(waiter))
    :dial => if who >= 2 { @open_line(@lines[who].phone, none) }
    :transfer(moved) => @transfer(who, moved % 2, "9")
    :hand_to(moved, target) => @transfer(who, moved % 2, @lines[@leg(target)].phone)
    :answer => @pick_up(who, "answer")
    :leave => {
      @lines[who].place = ""
      @write(who, "leave")
    }
    :hold => {
      if @lines[who].room() is some(room) { @holds.push(Hold { at: @past.size, leg: who, room }) }

      @lines[who].is_held = true
      @write(who, "hold")
    }
    :resume => {
      @lines[who].is_held = false
      @write(who, "resume")
    }
    :hangup => {
      @lines[who].is_up = false
      @lines[who].hung_up = @past.size
      @write(who, "hangup")
    }
  }
}

pub fn opened() -> World {
  World {
    lines: List.filled_by(4, leg => Line { phone: "p{leg}" }),
    past: [],
    transfers: [],
    holds: [],
    script: "0 0 incoming p0\n0 1 incoming p1\n0 2 dial p2\n0 3 dial p3\n",
  }
}

pub fn World.close(edit self, stays_on: [Bool; 2]) {
  for caller in 0..2 {
    @wait(1)
    if not stays_on[caller] { @act(caller, :hangup) }
  }

  // The log ends with its last row, so there has to be one now.
  @open_line("last", none)
}

pub fn played(plan: Plan) -> World {
  var world = opened()
  for step in plan.steps { world.play(step) }
  world.close(plan.stays_on)
  world
}

// Returns a leg as it was in a second, unless it hadn't begun or had hung up.
pub fn World.line_at(self, leg: Int, second: Int) -> read Line? {
  line = try (try @past.get(second)).get(leg)
  if line.is_up { line } else { none }
}

// Returns the first second at which a leg had hung up, or else the end of the log.
pub fn World.end_of(self, leg: Int) -> Int { @lines[leg].hung_up else @past.size }

// How many seconds a caller was on the line.
pub fn World.length(self, caller: Int) -> Int { @past.count(lines => lines[caller].is_up) }

// Returns the conversation in which a leg could hear and be heard.
pub fn World.room_at(self, leg: Int, second: Int) -> Str? { (try @line_at(leg, second)).room() }

pub fn World.legs(self) -> List<Int> { List.filled_by(@lines.size, leg => leg) }

// Returns the legs that could hear this one.
pub fn World.company(self, leg: Int, second: Int) -> List<Int> {
  room = @room_at(leg, second) else return []
  @legs().filter(other => other != leg and @room_at(other, second) == room)
}

pub fn World.lines_of(self, phone: Str) -> List<Int> {
  @legs().filter(leg => @lines[leg].phone == phone)
}

pub fn World.is_ringing(self, leg: Int, second: Int) -> Bool {
  @line_at(leg, second) is some(line) and line.rung_for is not none and line.picked_up is none
}
