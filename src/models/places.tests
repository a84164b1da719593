// Works out where a leg is after each row, as README.md describes it, and compares that with the
// program's answer. The model calls none of the program's code.
import random
import ../legs
import ../scripts { log_of }

type Event = join | menu | queue | voicemail | leave | hold | resume | transfer
type Pause = Int where 0 <= it <= 3

// With so few names, places often share one.
table Name | text: Str {
  sales    | "sales"
  support  | "support"
  unnamed  | ""
}

data Step { pause: Pause, event: Event, name: Name }

// `place` is the row that put the leg where it is once this one is done, even if it's on hold.
data Played { at: Int, event: Event, name: Text, place: Int?, is_held: Bool }

fn is_entry(event: Event) -> Bool { event is :join | :menu | :queue | :voicemail }

// Whether a leave of that name, at that second, is the first since the leg went straight from one
// kind of place with the name to another, at most two seconds ago.
fn is_for_old_place(past: [Played], name: Str, second: Int) -> Bool {
  for at in 1..past.size {
    from = past[past[at - 1].place else continue]
    to = past[at]
    if is_entry(to.event)
        and to.event != from.event
        and to.name == name
        and from.name == name
        and second - to.at <= 2
        and not past[at..].any(row => row.event == :leave and row.name == name) {
      return true
    }
  }

  false
}

fn played(steps: [Step]) -> List<Played> {
  var past = List<Played>()
  var at = 0, is_held = false
  var place: Int? = none
  for step in steps {
    at += step.pause
    name = if step.event == :join and step.name == :unnamed { "room" } else { step.name.text }
    match step.event {
      :join | :menu | :queue | :voicemail => {
        place = past.size
        is_held = false
      }
      :leave => {
        is_there = place is some(row) and past[row].name == name
        if name == "" or (is_there and not is_for_old_place(past, name, at)) { place = none }
      }
      :transfer => place = none
      :hold => is_held = true
      :resume => is_held = false
    }

    past.push(Played { at, event: step.event, name, place, is_held })
  }

  past
}

fn expected_at(rows: [Played], second: Int) -> Text {
  last = rows.last_where(row => row.at <= second) else return "nowhere"
  if last.is_held { return "hold" }
  entry = rows[last.place else return "nowhere"]
  "{entry.event} {entry.name}"
}

fn found_at(leg: legs.Leg, second: Int) -> Text {
  stay = leg.stays.first_where(stay => stay.span.has(second)) else return "nowhere"
  match stay.place {
    :hold => "hold"
    :conversation(name) => "join {name}"
    :menu(name) => "menu {name}"
    :queue(name) => "queue {name}"
    :voicemail(name) => "voicemail {name}"
  }
}

fn check_places(steps: [Step]) {
  rows = played(steps)
  end = steps.sum(step => step.pause) + 1
  var log = "0 a incoming; 0 b incoming; {end} a hangup"
  for row in rows {
    log += "; {row.at} a {row.event} {if row.event == :transfer { "305 b" } else { row.name }}"
  }

  leg = legs.read(log_of(log)).legs[0]
  for second in 0..end {
    expect (found_at(leg, second), second, log) == (expected_at(rows, second), second, log)
  }
}

test "a leg is where the model says, whatever its places are called" (steps: List<Step>) {
  check_places(steps)
}

test "a leg that often moves between places of one name, and leaves them, is where the model says" {
  var rng = random.new(1)
  for _ in 0..3000 {
    var steps = List<Step>()
    for _ in 0..8 {
      event = if rng.below(4) == 0 { Event.leave } else { Event.all[rng.below(8)] }
      name = if rng.below(2) == 0 { Name.sales } else { Name.all[rng.below(3)] }
      steps.push(Step { pause: rng.below(4) * rng.below(2), event, name })
    }

    check_places(steps)
  }
}
