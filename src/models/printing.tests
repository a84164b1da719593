// Runs the real main on generated logs, and compares what it prints with the models.
import server/scenarios
import ../calls { MisdialLimit }
import ./handoffs { expected_fate, expected_handoffs }
import ./members { expected_legs }
import ../scripts { log_of }
import ../setup { printed, with_command }
import ./draws { mixed_worlds }
import ./rules
import ./worlds { Plan, World, played }

const callers: List<Int> = [0, 1]
const kinds: List<Text> = ["ringing", "menu", "hold", "talk"]

fn seconds_of(world: World, caller: Int, kind: Str) -> Int {
  rules.kinds(world, caller).count(second => second == kind)
}

// Returns the phones that could be blamed for stranding a caller, or none if they weren't.
fn stranded_by(world: World, caller: Int) -> List<Text>? {
  handoffs = expected_handoffs(world, caller)
  last = try handoffs.last()
  if expected_fate(world, caller, last.at, none) != "stranded" { return none }
  last.senders.map(leg => world.lines[leg].phone)
}

// Returns the legs in each talk with the other caller that, by the start of a wait, had taken away
// someone who stepped out.
fn called_away(world: World, caller: Int) -> List<Int> {
  handoffs = expected_handoffs(world, caller)
  var found = List<Int>()
  for start in 1..world.length(caller) {
    (before, after) = (world.company(caller, start - 1), world.company(caller, start))
    staff = after.filter(leg => leg >= 2)
    has_new_staff = not staff.is_empty() and not staff.any(leg => before.has(leg))
    if before.is_empty() or not (after.is_empty() or has_new_staff) { continue }

    for leg in world.legs().filter(leg => leg >= 2 and world.line_at(leg, start) is not none) {
      left = rules.left_at(world, leg, caller, start) else continue
      is_sent =
        handoffs.any(sent => left <= sent.at < start or (sent.at == start and sent.row is not none))
      if left == start or is_sent { continue }

      lines = List.filled_by(
        start + 1 - left,
        after_leaving => rules.line_with_other(world, leg, caller, left + after_leaving),
      )
      if lines.filter_map(line => line).first() is some(line) { found.extend([line, 1 - caller]) }
    }
  }

  found
}

// Returns each leg that another transfer kept from ringing on for a caller, with the line that rang
// it and the first caller whose transfer names it.
fn withheld(world: World, caller: Int) -> List<Int> {
  var found = List<Int>()
  for leg in world.legs() {
    rows = rules.would_pass_on(world, leg)
    rival =
      rows.filter(row => rules.names(world, row, leg)).map(row => row.caller).min() else continue
    if rows.any(row => row.caller == caller and not rules.names(world, row, leg)) {
      found.extend([
        leg,
        world.lines[rules.first_rung(world, leg)].rung_for else panic("it rang"),
        rival,
      ])
    }
  }

  found
}

// Returns the legs that a finished call counts on, that never hang up, and have no row from its end
// on.
fn doubts_of(world: World, caller: Int) -> List<Int> {
  if world.lines[caller].is_up { return [] }

  var involved = expected_legs(world, caller), seen_after = Set<Text>()
  for second in 0..world.length(caller) { involved.extend(world.company(caller, second)) }
  involved.extend(called_away(world, caller) + withheld(world, caller))
  for row in world.script.lines() {
    [at, leg, ..] = row.words().list() else panic("a row has a second and a leg")
    if at.to_int() is some(second) and second >= world.length(caller) { seen_after.add(leg) }
  }

  involved.keys().sorted().filter(leg => world.lines[leg].is_up and not seen_after.has("{leg}"))
}

fn time_of(world: World, chosen: [Int]) -> Text {
  parts = kinds.map(
    kind => "{kind} {chosen.sum(caller => seconds_of(world, caller, kind)).with_commas()}s"
  )
  "{chosen.sum(caller => world.length(caller)).with_commas()}s = {parts.join(" + ")}"
}

fn expected_summary(world: World, misdial: Int?) -> List<Text> {
  outcomes = ["answered", "voicemail", "missed", "misdial", "unfinished"]
    .map(
      outcome => "{callers.count(caller => rules.outcome(world, caller, misdial) == outcome)} {outcome}"
    )
    .filter(part => part != "0 misdial" and part != "0 unfinished")
  unanswered = world.legs().filter(leg => {
    line = world.lines[leg]
    line.rung_for is not none and line.picked_up is none and not line.is_up
  })

  answered = callers
    .filter(caller => rules.outcome(world, caller) == "answered")
    .map(caller => expected_legs(world, caller))
  explained = unanswered.count(leg => answered.any(call => call.has(leg)))
  transfers = callers.sum(caller => expected_handoffs(world, caller).size)
  stranded = callers.count(caller => stranded_by(world, caller) is not none)
  unended = world.lines.count(line => line.is_up)
  var lines: List<Text> = [
    "2 calls in {world.lines.size} legs: {outcomes.join(", ")}",
    "Legs that rang unanswered: {unanswered.size}, of which {explained} in answered calls",
    "Callers' time: {time_of(world, callers.filter(caller => not world.lines[caller].is_up))}",
    "Transfers: {transfers}, of which {stranded} stranded the caller",
  ]

  if unended > 0 {
    lines.push(
      "Note: {unended.with_noun("leg has", "legs have")} no hangup, so any caller there isn't in the callers' time"
    )
  }

  doubtful = callers.count(caller => not doubts_of(world, caller).is_empty())
  if doubtful > 0 {
    lines.push(
      "Note: {doubtful.with_noun("call is", "calls are")} in doubt, since a lost hangup can hide a missed or stranded caller"
    )
  }

  lines
}

fn heading(caller: Int) -> Text { "Call {caller} from p{caller} at 1970-01-01T00:00:00.000Z" }

fn check_story(world: World, misdial: Int?, caller: Int, story: [Str]) {
  ending = if world.lines[caller].is_up {
    " (no hangup in the log)"
  } else if stranded_by(world, caller) is not none {
    ", then stranded"
  } else {
    ""
  }

  [title, .., time, legs] = story else panic("a story has three lines or more")
  expect title == "{heading(caller)}: {rules.outcome(world, caller, misdial)}{ending}"
  expect time == "  Time: {time_of(world, [caller])}"
  expect legs
    == "  Legs: {expected_legs(world, caller).keys().sorted().map(leg => "{leg}").join(", ")}"

  doubts = story.filter_map(row => row.strip_prefix("  In doubt: the log has no hangup for "))
  expect doubts.join("; ") == doubts_of(world, caller).map(leg => "{leg}").join(", ")

  // The table's rows, such as "0:04  talk  21s  with 201", follow each other and cover every
  // second.
  var told = List<Text>()
  for row in story {
    [at, kind, length, ..] = row.words().list() else continue
    if not kinds.has(kind) { continue }
    expect at == "{told.size / 60}:{(told.size % 60).zero_pad(2)}"
    told.grow_by(length.trim_suffix("s").to_int() else panic("a length"), "{kind}")
  }

  expect told.join(" ") == rules.kinds(world, caller).join(" ")
}

fn check_report(world: World, misdial: Int?) {
  report = printed(log_of(world.script), "", misdial)
  paragraphs = report.lines().split_where(line => line.is_empty()).map(lines => copy lines)
  expect (paragraphs[0].join("\n"), world.script)
    == (expected_summary(world, misdial).join("\n"), world.script)

  stranded = callers.filter(caller => stranded_by(world, caller) is not none)
  expect paragraphs.size == if stranded.is_empty() { 3 } else { 4 }
  for at, caller in stranded {
    expect paragraphs[1].size == 1 + 2 * stranded.size
    expect paragraphs[1][1 + 2 * at] == "  {heading(caller)}"
    expect stranded_by(world, caller) is some(phones)
      and phones.any(phone => paragraphs[1][2 + 2 * at].starts_with("    {phone} "))

    // What they went through, as in "30s ringing, 6s on hold", fills the rest of the call.
    ordeal =
      paragraphs[1][2 + 2 * at].words().filter_map(word => (try word.strip_suffix("s")).to_int())
    expect expected_handoffs(world, caller).last()?.at == world.length(caller) - ordeal.sum()
  }

  for caller in callers {
    check_story(world, misdial, caller, paragraphs[paragraphs.size - 2 + caller])
  }
}

fn check_sheet(world: World, misdial: Int?, options: Str, listed: [Int]) {
  sheet = printed(log_of(world.script), "--format csv{options}", misdial)
  rows = sheet.lines()
  expect rows.size == 1 + listed.size
  for at, caller in listed {
    cells = [
      "{caller},p{caller},1970-01-01T00:00:00.000Z,{rules.outcome(world, caller, misdial)}",
      "{not world.lines[caller].is_up},{world.length(caller)}",
      kinds.map(kind => "{seconds_of(world, caller, kind)}").join(","),
      "{expected_legs(world, caller).size},{expected_handoffs(world, caller).size}",
    ]
    (rest, some(in_doubt)) = rows[1 + at].cut_last(',') else panic("a row has commas")
    expect in_doubt == "{not doubts_of(world, caller).is_empty()}"
    (start, some(blamed)) = rest.cut_last(',') else panic("a row has commas")
    expect start == cells.join(",")
    expect if stranded_by(world, caller) is some(phones) {
      phones.has(blamed)
    } else {
      blamed == ""
    }
  }
}

fn check_output(world: World, misdial: Int? = none) {
  check_report(world, misdial)
  check_sheet(world, misdial, "", callers)
  check_sheet(
    world,
    misdial,
    " --only stranded",
    callers.filter(caller => stranded_by(world, caller) is not none),
  )
  for outcome in ["missed", "voicemail", "misdial"] {
    if outcome == "misdial" and misdial is none { continue }
    check_sheet(
      world,
      misdial,
      " --only {outcome}",
      callers.filter(caller => rules.outcome(world, caller, misdial) == outcome),
    )
  }
}

test "the report and the CSV rows say what the models do" (plan: Plan) with scenarios {
  with_command(() => check_output(played(plan)))
}

test "the report and the CSV rows of busy logs say what the models do" with scenarios {
  set_time_limit(120s)
  with_command(() => {
    for world in mixed_worlds(busy: 300, consulting: 100, conference: 200, ringing: 200) {
      check_output(world)
    }
  })
}

test "the report and the CSV rows say what the models do with --misdial" (
  plan: Plan,
  limit: MisdialLimit,
) with scenarios {
  with_command(() => check_output(played(plan), limit))
}

test "busy logs print what the models say, with --misdial at a call's length or just over it"
    with scenarios {
  set_time_limit(120s)
  with_command(() => {
    for world in mixed_worlds(busy: 150) {
      for extra in 0..2 { check_output(world, (world.length(0) + extra).clamp(1, 60)) }
    }
  })
}
