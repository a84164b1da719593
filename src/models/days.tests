// Lays several generated logs over each other, with a few numbers between them, and compares what
// --callbacks prints with a slow model of README.md's rules. The model takes strandings and doubts
// from the ordinary report's calls, which have models of their own, and the rest from the worlds.
import random
import time
import server/scenarios
import ../scripts { log_of }
import ../setup { calls_in, printed, with_command }
import ./draws { mixed_worlds, wind_down }
import ./rules
import ./worlds { World }

// Each name, and the number that it spells, if any.
const spellings: List<(Text, Text)> = [
  ("555-1", "5551"),
  ("(555)1", "5551"),
  ("555.2", "5552"),
  ("5552", "5552"),
  ("1-555-1", "15551"),
  ("555x1", ""),
]

// One leg of the day. The text fields that may not apply are empty if they don't.
data Fact {
  name: Text,
  phone: Text,
  number: Text,
  start: Int,
  end: Int,
  reason: Text = "",    // why its call was let down
  tried_by: Text = "",  // the staff's phone, if it's a try
  clears: Text = "",    // "got_through" or "rung_back"
  stranded_by: Text = "",
}

data Day { misdial: Int?, script: Text = "", facts: List<Fact> = [] }

fn reason_in(world: World, caller: Int, misdial: Int?) -> Text {
  outcome = rules.outcome(world, caller, misdial)
  if world.lines[caller].is_up or outcome == "misdial" { return "" }
  if outcome != "answered" { return outcome }

  last = world.past[world.length(caller) - 1][caller]
  if last.is_held or last.place == "queue" { "on_hold" } else { "" }
}

fn talked_with_staff(world: World, leg: Int, numbers: [Text]) -> Bool {
  seconds = List.filled_by(world.past.size, second => second)
  not world.lines[leg].is_up
    and seconds
      .flat_map(second => world.company(leg, second))
      .any(other => other >= 2 and not world.lines[other].is_up and numbers[other] != numbers[leg])
}

fn Day.add(edit self, edit rng: random.Rng, world: World) {
  prefix = "{@facts.size}."
  offset = rng.below(40)
  spelt = Map.of(world.lines, line => (line.phone, spellings[rng.below(spellings.size)]))
  (phones, numbers) = (
    world.lines.map(line => (spelt.get(line.phone) else panic("it was drawn")).0),
    world.lines.map(line => (spelt.get(line.phone) else panic("it was drawn")).1),
  )

  for row in world.script.lines() {
    var cells = row.words().map(word => "{word}")
    leg = cells[1].to_int() else panic("legs are numbered")
    cells[0] = "{offset + (cells[0].to_int() else panic("a second comes first"))}"
    cells[1] = "{prefix}{leg}"
    if ["incoming", "dial", "ring"].has(cells[2]) { cells[3] = phones[leg] }
    if cells[2] == "join" { cells[3] = "{prefix}{cells[3]}" }
    if cells.size == 5 { cells[4] = "{prefix}{cells[4]}" }
    @script += "{cells.join(" ")}\n"
  }

  for leg, line in world.lines {
    var fact = Fact {
      name: "{prefix}{leg}",
      phone: phones[leg],
      number: numbers[leg],
      start: offset + line.began,
      end: offset + world.end_of(leg),
    }

    if leg < 2 {
      fact.reason = reason_in(world, leg, @misdial)
      is_misdial = rules.outcome(world, leg, @misdial) == "misdial"
      if not line.is_up and fact.reason == "" and not is_misdial { fact.clears = "got_through" }
    } else if world.lines[rules.first_rung(world, leg)].rung_for is some(waiter) and waiter >= 2 {
      fact.tried_by = phones[waiter]
      if talked_with_staff(world, leg, numbers) { fact.clears = "rung_back" }
    }

    @facts.push(fact)
  }
}

fn day_of(edit rng: random.Rng, worlds: [World], misdial: Int?) -> Day {
  var day = Day { misdial }
  for world in worlds { day.add(edit rng, world) }

  (board, all) = calls_in(day.script)
  for call in all {
    edit fact = day.facts.first_where(leg => leg.name == board.leg(call.caller).name)
      else panic("every leg has one")
    if call.stranding() is some(transfer) {
      fact.reason = "stranded"
      fact.stranded_by = board.leg(transfer.handoff.by).phone
    }

    if fact.reason != "" or not call.doubts.is_empty() { fact.clears = "" }
  }

  day.facts.sort_by(fact => (fact.start, fact.name.size, fact.name[..]))
  day
}

fn Day.since(self, call: Fact) -> List<Fact> {
  @facts.filter(leg => call.number != "" and leg.number == call.number and leg.start >= call.end)
}

fn Day.clearer(self, call: Fact) -> Fact? {
  later = @since(call).filter(leg => leg.clears != "")
  later.min_by(leg => (leg.start, leg.clears == "rung_back"))
}

fn Day.status(self, call: Fact) -> Text {
  if @clearer(call) is some(leg) { return leg.clears }
  if call.number == "" { "no_number" } else { "owed" }
}

fn Day.own_tries(self, call: Fact) -> List<Fact> {
  until = @clearer(call)?.start
  @since(call).filter(leg => leg.tried_by != "" and not (until is some(end) and leg.start >= end))
}

fn Day.let_down(self) -> List<Fact> { @facts.filter(fact => fact.reason != "") }

fn Fact.time(self) -> Text { time.format(Moment.from_seconds(@start)) }

fn Fact.line(self) -> Text {
  why = match @reason[..] {
    "stranded" => "stranded by {@stranded_by}"
    "on_hold" => "ended on hold"
    else => @reason
  }

  "  Call {@name} from {@phone} at {@time()}: {why}\n"
}

fn Day.sheet(self) -> Text {
  var text = "call,from,start,reason,status,cleared_by,waited,tries\n"
  for call in @let_down() {
    cleared = if @clearer(call) is some(leg) { "{leg.name},{leg.start - call.end}" } else { "," }
    row = "{call.name},{call.phone},{call.time()},{call.reason},{@status(call)},{cleared},"
      + "{@own_tries(call).size}"

    // As in the ordinary CSV, a bracket makes the writer quote its whole row.
    text += if row.has('(') { "\"{row.replace(",", `","`)}\"\n" } else { "{row}\n" }
  }

  text
}

fn Day.counts(self) -> Text {
  statuses = @let_down().map(call => @status(call))
  counts = ["owed", "got_through", "rung_back", "no_number"].map(
    status => "{statuses.count(other => other == status)} {status.replace("_", " ")}"
  )
  "{statuses.size.with_noun("call")} let down: {counts.join(", ").replace("no", "with no")}\n"
}

fn Day.list(self) -> Text {
  var text = ""
  owed = @let_down().filter(call => @status(call) == "owed")
  for at, first in owed {
    if owed[..at].any(call => call.number == first.number) { continue }
    listed = owed.filter(call => call.number == first.number)
    text += "\nRing {first.phone}\n" + listed.map(call => call.line()).join("")

    names = Set.of(listed.flat_map(call => @own_tries(call)).map(leg => leg.name))
    if @facts.last_where(leg => names.has(leg.name)) is some(last) {
      text += "  Tries: {names.size}, the last by {last.tried_by} at {last.time()}\n"
    }
  }

  unknown = @let_down().filter(call => @status(call) == "no_number").map(call => call.line())
  if unknown.is_empty() { text } else { "{text}\nNo number\n{unknown.join("")}" }
}

fn check_day(day: Day) {
  log = day.script
  input = log_of(log)
  ordinary = printed(input, "--format summary", day.misdial)
  notes = ordinary.lines().filter(line => line.starts_with("Note:")).map(line => "{line}\n")
  summary = day.counts() + notes.join("")
  expect (printed(input, "--callbacks --format csv", day.misdial), log) == (day.sheet(), log)
  expect (printed(input, "--callbacks --format summary", day.misdial), log) == (summary, log)
  expect (printed(input, "--callbacks", day.misdial), log) == (summary + day.list(), log)
}

test "--callbacks prints what the model says, with and without --misdial" with scenarios {
  set_time_limit(120s)
  misdial: Int? = each(none, 12)
  var rng = random.new(3), pool = mixed_worlds(busy: 1200, consulting: 1200), seen = Set<Text>()
  for edit world in pool { wind_down(edit world, edit rng) }
  rng.shuffle(edit pool)
  with_command(() => {
    for worlds in pool.chunks(12) {
      day = day_of(edit rng, worlds, misdial)
      check_day(day)
      for call in day.let_down() { seen.add("{call.reason} {day.status(call)}") }
    }
  })

  // Each of the four reasons has met each of the four statuses.
  expect seen.size == 16
}
