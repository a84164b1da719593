// Writes the report that people read: a summary, and then each call from the caller's side.
import printf
import unicode
import ./calls { Call, Outcome }
import ./consultations { Consultation }
import ./legs { Leg, LegId, Records }
import ./spans { Second }
import ./timeline { Kind, Stretch }
import ./wording

// Names come from the log, and a caller chooses their own, so nothing in one may drive the
// terminal.
pub fn page(lines: [Text]) -> Text {
  lines.map(line => "{printf.replace_control_chars(line)}\n").join("")
}

fn rang_unanswered(leg: Leg) -> Bool {
  leg.origin is :rung(_) and leg.has_hung_up and leg.picked_up is none
}

fn outcomes_line(records: Records, all: [Call]) -> Text {
  var counts = List<Text>()
  for outcome in Outcome.all {
    count = calls.count(all, outcome)
    if count > 0 or outcome is not :misdial | :unfinished {
      counts.push("{count.with_commas()} {outcome.name}")
    }
  }

  "{all.size.with_noun("call")} in {records.legs.size.with_noun("leg")}: {counts.join(", ")}"
}

// Explains the gap between this report and one that counts each leg as a call.
fn unanswered_line(records: Records, all: [Call]) -> Text {
  total = records.legs.count(leg => rang_unanswered(leg))
  var in_answered = Set<LegId>()
  for call in all {
    if call.outcome() == :answered {
      in_answered.extend(call.legs.filter(id => rang_unanswered(records.legs[id])))
    }
  }

  "Legs that rang unanswered: {total.with_commas()}, of which {in_answered.size.with_commas()} in answered calls"
}

// A lost hangup would add the rest of the log to one call, so only calls that ended are added up.
fn time_line(all: [Call]) -> Text {
  total = all.sum(call => if call.is_over { call.timeline.span.seconds() } else { 0 })
  parts = wording.sum(total, kind => all.sum(call => if call.is_over {
    call.timeline.seconds(kind)
  } else {
    0
  }))

  "Callers' time: {parts}"
}

fn transfers_line(all: [Call]) -> Text {
  total = all.sum(call => call.transfers.size)
  stranded = all.count(call => call.stranding() is not none)
  "Transfers: {total.with_commas()}, of which {stranded.with_commas()} stranded the caller"
}

pub fn heading(caller: Leg) -> Text {
  "Call {caller.name} from {caller.phone} at {caller.written_start}"
}

// Lists the transfers that stranded someone, or returns nothing if none did.
pub fn strandings(records: Records, all: [Call]) -> Text {
  var lines = List<Text>()
  for call in all {
    transfer = call.stranding() else continue
    lines.push("  {heading(records.legs[call.caller])}")
    lines.push(
      "    {wording.handoff(records, transfer)}: {wording.ordeal(call.timeline, transfer.handoff.at)}"
    )
  }

  if lines.is_empty() { "" } else { page(["", "Stranded callers"] + lines) }
}

pub fn warnings(records: Records, all: [Call]) -> List<Text> {
  var lines = List<Text>()
  unstarted = records.legs.count(leg => leg.origin is :before_the_log)
  if unstarted > 0 {
    lines.push(
      "Note: {unstarted.with_noun("leg has", "legs have")} no start, so any caller there isn't counted"
    )
  }

  unended = records.legs.count(leg => not leg.has_hung_up)
  if unended > 0 {
    lines.push(
      "Note: {unended.with_noun("leg has", "legs have")} no hangup, so any caller there isn't in the callers' time"
    )
  }

  expired = records.legs.count(leg => leg.has_expired())
  if expired > 0 {
    subject = expired.with_noun("leg with no hangup is", "legs with no hangup are")
    lines.push("Note: {subject} taken to have ended after a day with no row")
  }

  doubtful = all.count(call => not call.doubts.is_empty())
  if doubtful > 0 {
    lines.push(
      "Note: {doubtful.with_noun("call is", "calls are")} in doubt, since a lost hangup can hide a missed or stranded caller"
    )
  }

  lines
}

pub fn summary(records: Records, all: [Call]) -> Text {
  page(
    [
      outcomes_line(records, all),
      unanswered_line(records, all),
      time_line(all),
      transfers_line(all),
    ] + warnings(records, all)
  )
}

fn stretch_detail(records: Records, call: Call, stretch: Stretch) -> Text {
  rung = call.rings.filter(ring => ring.span.overlaps(stretch.span)).map(ring => ring.value)
  phones = wording.phones(records, rung)
  if stretch.activity is :ringing { return phones }

  place = wording.whereabouts(stretch.activity)
  if rung.is_empty() { place } else { "{place}, while {phones} rang" }
}

fn consultation_note(records: Records, consultation: Consultation) -> Text {
  verb = if consultation.is_talk() { "spoke privately with" } else { "rang" }
  colleagues = wording.phones(records, consultation.colleagues)
  "({records.legs[consultation.by].phone} {verb} {colleagues} for {wording.seconds(consultation.span.seconds())})"
}

// A row of a call's table. Only the caller's own time has a kind and a length, so that the lengths
// add up.
data Entry { at: Second, kind: Text = "", length: Text = "", detail: Text }

fn timeline_lines(records: Records, call: Call) -> List<Text> {
  // A transfer comes before the stretch that it brings about, and a consultation after its own.
  var entries = call.transfers.map(transfer => Entry {
    at: transfer.handoff.at,
    detail: "> {wording.handoff(records, transfer)}: {wording.fate(records, transfer)}",
  })

  entries += call.timeline.stretches.filter(stretch => not stretch.is_talk()).map(stretch => Entry {
    at: stretch.span.start,
    kind: timeline.kind_of(stretch.activity).name,
    length: wording.seconds(stretch.span.seconds()),
    detail: stretch_detail(records, call, stretch),
  })

  // Talk has a row for each change of company.
  entries += call.roster.talks().map(talk => Entry {
    at: talk.span.start,
    kind: Kind.talk.name,
    length: wording.seconds(talk.span.seconds()),
    detail: "with {wording.company(records, talk.company)}",
  })

  for consultation in call.consultations {
    entries.push(Entry {
      at: consultation.span.start,
      detail: consultation_note(records, consultation),
    })
  }

  entries.sort_by(entry => entry.at)

  rows: List<List<Text>> = entries.map(entry => [
    wording.elapsed(entry.at - call.timeline.span.start),
    entry.kind,
    entry.length,
    entry.detail,
  ])
  unicode.format_table(rows, [:right, :left, :right]).lines().map(line => "  {line.trim_end()}")
}

fn leg_names(records: Records, ids: [LegId]) -> Text {
  ids.map(id => records.legs[id].name).join(", ")
}

pub fn story(records: Records, call: Call) -> Text {
  caller = records.legs[call.caller]
  ending = if not call.is_over {
    " (no hangup in the log)"
  } else if call.stranding() is not none {
    ", then stranded"
  } else {
    ""
  }

  total = wording.sum(call.timeline.span.seconds(), kind => call.timeline.seconds(kind))
  var lines: List<Text> = ["{heading(caller)}: {call.outcome().name}{ending}"]
  if not call.doubts.is_empty() {
    lines.push("  In doubt: the log has no hangup for {leg_names(records, call.doubts)}")
  }

  lines += timeline_lines(records, call)
  page(lines + ["  Time: {total}", "  Legs: {leg_names(records, call.legs)}"])
}
