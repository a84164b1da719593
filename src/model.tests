// Plays generated logs one second at a time, as README.md describes them, and compares what each
// caller heard with what the program says. The model calls none of the program's code.
import ./calls { Call }
import ./legs
import ./report
import ./scripts { log_of }
import ./switchboard { Switchboard }
import ./timeline

// With so few phones and rooms, they often meet.
type Who = Int where 0 <= it <= 4
type Room = x | y

type Move =
  | join(Room)
  | join_too(Room)  // makes joins commoner
  | ring(Who)
  | transfer(Who)
  | answer
  | leave
  | hold
  | resume
  | menu
  | queue
  | voicemail
  | hangup

type Pause = Int where 0 <= it <= 2
data Step { pause: Pause, who: Who, move: Move }

// Legs 0 and 1 are callers. Every leg has a phone of its own.
data Line {
  is_up: Bool = true,
  place: Text = "",
  is_held: Bool = false,
  is_picked_up: Bool = false,
  rings_for: List<Int> = [],
}

data World {
  now: Int = 0,
  lines: List<Line>,
  script: Text,
  heard: List<List<Text>>,    // for each caller and second
  last_transfer: List<Int?>,  // for each caller
}

fn World.is_in(self, who: Int, place: Str) -> Bool {
  line = @lines[who]
  line.is_up and not line.is_held and line.place == place
}

fn World.hears(self, caller: Int) -> Text {
  me = @lines[caller]
  if me.is_held or me.place == "queue" { return "hold" }
  if me.place == "voicemail" { return "menu" }
  if me.place == "x" or me.place == "y" {
    var company = ""
    for other in 2..@lines.size {
      if @is_in(other, me.place) { company += " p{other}" }
    }

    if @is_in(1 - caller, me.place) { company += " caller" }
    if company != "" { return "talk{company}" }
  }

  is_rung_for =
    @lines.any(line => line.is_up and not line.is_picked_up and line.rings_for.has(caller))
  if is_rung_for or not me.is_picked_up {
    "ringing"
  } else if me.place == "menu" {
    "menu"
  } else {
    "hold"
  }
}

fn World.tick(edit self) {
  for caller in 0..2 {
    if @lines[caller].is_up { @heard[caller].push(@hears(caller)) }
  }

  @now += 1
}

fn World.write(edit self, who: Int, rest: Str) { @script += "{@now} {who} {rest}\n" }

fn World.enter(edit self, who: Int, place: Str, row: Str) {
  @lines[who] = Line { ..@lines[who], place, is_held: false, is_picked_up: true }
  @write(who, row)
}

fn World.transfer(edit self, who: Int, caller: Int) {
  @lines[who].place = ""
  for edit line in @lines {
    if line.rings_for.has(who) { line.rings_for.push(caller) }
  }

  if @lines[caller].is_up { @last_transfer[caller] = @now }
  @write(who, "transfer 9 {caller}")
}

// A `who` of 4 means the newest leg, so that phones that are rung get picked up.
fn World.play(edit self, step: Step) {
  for _ in 0..step.pause { @tick() }
  who = if step.who == 4 { @lines.size - 1 } else { Int(step.who) }
  if not @lines[who].is_up { return }

  match step.move {
    :join(room) | :join_too(room) => @enter(who, room.name, "join {room.name}")
    :menu => @enter(who, "menu", "menu")
    :queue => @enter(who, "queue", "queue")
    :voicemail => @enter(who, "voicemail", "voicemail")
    :ring(waiter) => {
      @write(@lines.size, "ring p{@lines.size} {waiter % 4}")
      @lines.push(Line { rings_for: [waiter % 4] })
    }
    // The second passes, since the log can't tell a ring just after a transfer from one before it.
    :transfer(moved) => if who >= 2 {
      @transfer(who, moved % 2)
      @tick()
    }
    :answer => {
      @lines[who].is_picked_up = true
      @write(who, "answer")
    }
    :leave => {
      @lines[who].place = ""
      @write(who, "leave")
    }
    :hold => {
      @lines[who].is_held = true
      @write(who, "hold")
    }
    :resume => {
      @lines[who].is_held = false
      @write(who, "resume")
    }
    :hangup => {
      @lines[who].is_up = false
      @write(who, "hangup")
    }
  }
}

fn played(steps: [Step]) -> World {
  var world = World {
    lines: List.filled(4, Line {}),
    script: "0 0 incoming p0\n0 1 incoming p1\n0 2 dial p2\n0 3 dial p3\n",
    heard: [[], []],
    last_transfer: [none, none],
  }

  for step in steps { world.play(step) }
  for caller in 0..2 { world.play(Step { pause: 1, who: caller, move: :hangup }) }
  world
}

// Puts the program's answer in the model's words.
fn by_second(board: Switchboard, call: Call) -> List<Text> {
  call.timeline.stretches.flat_map(stretch => {
    var word = "{timeline.kind_of(stretch.activity).name}"
    if stretch.activity is :talk(company) {
      for id in company.staff { word += " {board.leg(id).phone}" }
      if company.has_other_callers { word += " caller" }
    }

    List.filled(stretch.span.seconds(), word)
  })
}

fn full_report(script: Str) -> Text {
  board = Switchboard(legs.read(log_of(script)))
  all = calls.follow(board)
  report.summary(board.records, all)
    + report.strandings(board.records, all)
    + all.map(call => report.story(board.records, call)).join("")
}

fn sorted_words(seconds: [Text]) -> List<List<Text>> {
  seconds.map(second => second.words().map(word => "{word}").sorted())
}

test "each caller hears what the model says, at every second" (steps: List<Step>) {
  world = played(steps)
  board = Switchboard(legs.read(log_of(world.script)))
  all = calls.follow(board)
  expect all.size == 2

  for caller, call in all {
    heard = world.heard[caller]
    expect sorted_words(by_second(board, call)) == sorted_words(heard)
    last_talk = heard.find_last_where(second => second.starts_with("talk")) else -1
    expect (call.outcome() == :answered) == (last_talk >= 0)

    if world.last_transfer[caller] is some(at) and last_talk < at {
      expect call.stranding() is not none
    }

    if call.stranding() is some(transfer) { expect last_talk < transfer.handoff.at }
  }
}

test "a log that's grouped by leg gives the same report as one in order of time" (
  steps: List<Step>,
) {
  script = played(steps).script
  by_leg = script.lines().sorted_by(row => -(row.words().get(1)?.to_int() else panic("a leg")))
  expect full_report(by_leg.join("\n")) == full_report(script)
}

test "a log that's cut at either end is refused or reported, without a panic" (
  steps: List<Step>,
  head: u8,
  tail: u8,
) {
  rows = played(steps).script.lines().map(row => "{row}")
  rest = rows[Int(head) % rows.size..]
  _ = full_report(rest[..rest.size - Int(tail) % rest.size].join("\n")) catch bad {
    expect bad.message.starts_with("the log has no leg")
    return
  }
}
