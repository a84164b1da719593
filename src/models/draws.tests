// Draws worlds of four kinds, each of which often gets to something that generated plans seldom do.
import random
import ./worlds { Move, Plan, Room, Step, Who, World, opened, played }

fn draw_step(edit rng: random.Rng) -> Step {
  anyone: Who = rng.below(6)
  other: Who = rng.below(6)
  caller: Who = rng.below(3) / 2
  staff: Who = 2 + rng.below(4)
  room = Room.all[rng.below(2)]
  (who, move): (Who, Move) = match rng.below(28) {
    0..=4 => (staff, :meet(caller, room))
    5 | 6 => (staff, :meet(other, room))
    7 | 8 => (anyone, :join(room))
    9..=11 => (caller, :ring(other))
    12 => (caller, :ring_again(other, staff))
    13 | 14 => (staff, :dial)
    15 | 16 => (staff, :transfer(caller))
    17 => (anyone, :answer)
    18 => (anyone, :leave)
    19 | 20 => (caller, :hold)
    21 => (anyone, if other < 2 { :hold } else { :resume })
    22 => (anyone, if other < 2 { :menu } else if other < 4 { :queue } else { :voicemail })
    23 => (anyone, :hangup)
    else => (staff, :hangup)
  }

  Step { pause: rng.below(3), who, move }
}

// Generated plans shrink well, but few of them get as far as a talk and what follows it. These are
// drawn to do that, and are the same in every run.
fn busy_worlds(count: Size) -> List<World> {
  var rng = random.new(1), worlds = List<World>()
  for _ in 0..count {
    var steps = List<Step>()
    for _ in 0..4 + rng.below(24) { steps.push(draw_step(edit rng)) }
    worlds.push(played(Plan { steps, stays_on: [rng.below(6) == 0, rng.below(6) == 0] }))
  }

  worlds
}

// Returns one of the phone's lines that's up, or else opens another.
fn World.draw_line(edit self, edit rng: random.Rng, phone: Str, rung_for: Int?) -> Int {
  up = @lines_of(phone).filter(leg => @lines[leg].is_up)
  if rng.below(2) == 0 and rng.choice(up) is some(leg) { return leg }
  @open_line(phone, rung_for)
  @lines.size - 1
}

fn World.take_caller(edit self, edit rng: random.Rng, phone: Str, caller: Int) {
  line = @draw_line(edit rng, phone, if rng.below(3) > 0 { caller } else { none })
  @wait(rng.below(2))
  for leg in [line, caller] { @act(leg, :join(Room.all[caller])) }
  @wait(rng.below(3))
  match rng.below(6) {
    0 => {}
    1 => @act(line, :hold)
    else => @act(caller, :hold)
  }
}

// The colleague may be rung through a group's number, and along with a phone that doesn't answer.
fn World.consult(edit self, edit rng: random.Rng, phone: Str, colleague: Str) {
  line = @draw_line(edit rng, phone, none)
  first = @lines.size
  var waiter = line
  if rng.below(4) == 0 {
    @open_line("group", line)
    waiter = first
  }

  if rng.below(3) == 0 {
    @open_line("p5", waiter)
    @wait(rng.below(2))
    if rng.below(2) == 0 { @act(@lines.size - 1, :hangup) }
    @wait(rng.below(2))
  }

  @open_line(colleague, waiter)
  answering = @lines.size - 1
  @wait(rng.below(3))
  room = Room.all[min(rng.below(9), 2)]
  for leg in [line, answering] { @act(leg, :join(room)) }
  for leg in first..answering { @act(leg, :hangup) }
  @wait(1 + rng.below(2))
  if rng.below(2) == 0 {
    @act(if rng.below(2) == 0 { line } else { answering }, :hangup)
  }
}

// It may have no row, or one that names no phone, and the colleague may never get the caller.
fn World.hand_over(edit self, edit rng: random.Rng, phone: Str, caller: Int, colleague: Str) {
  line = @draw_line(edit rng, phone, none)
  if rng.below(6) > 0 {
    @transfer(line, caller, if rng.below(3) > 0 { colleague } else { "9" })
  }

  @wait(rng.below(2))
  for leg in @lines_of(phone) {
    if rng.below(3) > 0 { @act(leg, :hangup) }
  }

  if rng.below(3) > 0 { @take_caller(edit rng, colleague, caller) }
}

// Busy worlds seldom get as far as a transfer after a consultation. In these, two phones take
// callers, consult and hand them over, in any order. They're the same in every run.
fn consulting_worlds(count: Size) -> List<World> {
  var rng = random.new(2), worlds = List<World>()
  for _ in 0..count {
    var world = opened()
    for episode in 0..4 + rng.below(6) {
      (phone, other) = if rng.below(4) > 0 { ("p2", "p3") } else { ("p3", "p2") }
      colleague = if rng.below(4) > 0 { other } else { "p4" }
      caller = rng.below(2)
      world.wait(rng.below(2))
      match if episode < 2 { 0 } else { rng.below(9) } {
        0 => world.take_caller(edit rng, phone, caller)
        1..=3 => world.consult(edit rng, phone, colleague)
        4..=6 => world.hand_over(edit rng, phone, caller, colleague)
        else => world.play(draw_step(edit rng))
      }
    }

    world.close([false, rng.below(6) == 0])
    worlds.push(world)
  }

  worlds
}

// In these, three legs begin in a conference with the first caller, and then step out, consult,
// take the other caller, come back or hang up. They're the same in every run.
fn conference_worlds(count: Size) -> List<World> {
  var rng = random.new(4), worlds = List<World>()
  for _ in 0..count {
    var world = opened()
    world.open_line(if rng.below(4) == 0 { "p2" } else { "p4" }, 2)
    for leg in [0, 2, 3, 4] { world.act(leg, :join(:x)) }
    for _ in 0..3 + rng.below(10) {
      world.wait(rng.below(2))
      staff = 2 + rng.below(3)
      phone = world.lines[staff].phone
      match rng.below(16) {
        0..=2 => world.act(staff, if rng.below(2) == 0 { :leave } else { :join(:z) })
        3..=5 => world.act(staff, :hangup)
        6 | 7 => world.act(0, :hold)
        8 => world.act(0, if rng.below(2) == 0 { :resume } else { :queue })
        9 => for leg in [staff, 0] { world.act(leg, :join(:x)) }
        10 => world.consult(edit rng, phone, "p6")
        11 => world.take_caller(edit rng, phone, 1)
        12 => world.act(1, if rng.below(2) == 0 { :join(:x) } else { :hangup })
        13 => world.hand_over(edit rng, phone, 0, "p6")
        else => world.play(draw_step(edit rng))
      }
    }

    world.close([false, rng.below(6) == 0])
    worlds.push(world)
  }

  worlds
}

// In these, one phone holds both callers, and transfers them while it rings colleagues, some
// through forwards. They're the same in every run.
fn ringing_worlds(count: Size) -> List<World> {
  var rng = random.new(5), worlds = List<World>()
  for _ in 0..count {
    var world = opened()
    for caller in 0..2 { world.take_caller(edit rng, "p2", caller) }
    for step in 0..4 + rng.below(7) {
      world.wait(rng.below(2))
      newest = world.lines.size - 1
      colleague = "p{4 + rng.below(3)}"
      caller = rng.below(2)
      match if step == 0 { 0 } else { rng.below(10) } {
        0 => world.open_line(colleague, world.draw_line(edit rng, "p2", none))
        1 | 2 => world.open_line(colleague, newest)
        3..=7 => {
          world.transfer(world.draw_line(edit rng, "p2", none), caller, colleague)
          world.act(caller, :resume)
        }
        else => world.act(rng.below(world.lines.size), :hangup)
      }
    }

    world.close([false, rng.below(6) == 0])
    if rng.below(2) == 0 { wind_down(edit world, edit rng) }
    worlds.push(world)
  }

  worlds
}

// Returns that many worlds of each kind.
pub fn mixed_worlds(
  busy: Size = 0,
  consulting: Size = 0,
  conference: Size = 0,
  ringing: Size = 0,
) -> List<World> {
  busy_worlds(busy)
    + consulting_worlds(consulting)
    + conference_worlds(conference)
    + ringing_worlds(ringing)
}

// Hangs up most of the legs that are still up when the log ends.
pub fn wind_down(edit world: World, edit rng: random.Rng) {
  for leg in world.legs() {
    if rng.below(8) > 0 { world.act(leg, :hangup) }
  }
}
