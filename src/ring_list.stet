// Writes the list of callers who are still owed a call, for people to read.
import ./callbacks { Letdown, Standing }
import ./calls { Call }
import ./legs { LegId, Records }
import ./numbers { Number }
import ./report

pub fn summary(records: Records, all: [Call], letdowns: [Letdown]) -> Text {
  counts = Standing.all.map(standing => {
    "{callbacks.count(letdowns, standing).with_commas()} {standing.phrase}"
  })

  total = "{letdowns.size.with_noun("call")} let down: {counts.join(", ")}"
  report.page([total] + report.warnings(records, all))
}

fn call_line(records: Records, letdown: Letdown) -> Text {
  why = match letdown.reason {
    :stranded(by) => "stranded by {records.legs[by].phone}"
    :missed => "missed"
    :voicemail => "voicemail"
    :on_hold => "ended on hold"
  }

  "  {report.heading(records.legs[letdown.caller])}: {why}"
}

// An owed call's tries run to the end of the log, so the call with the most has all the others'.
fn tries_line(records: Records, owed: [Letdown]) -> Text? {
  most = try owed.max_by(letdown => letdown.tries)
  last = try most.last_try
  phone = records.legs[last.by].phone
  "  Tries: {most.tries.with_commas()}, the last by {phone} at {records.legs[last.leg].written_start}"
}

// Returns the calls to list under each number, and then under none.
fn blocks(letdowns: [Letdown]) -> List<List<Letdown>> {
  // Each uncleared call is listed exactly once, and no cleared one is.
  claim every id: LegId {
    result.sum(block => block.count(listed => listed.caller == id))
      == letdowns.count(letdown => letdown.caller == id and letdown.status is not :cleared(_))
  }

  var owed = Map<Number, List<Letdown>>(), unknown = List<Letdown>()
  for at, letdown in letdowns {
    invariant every id: LegId {
      owed.values().sum(block => block.count(listed => listed.caller == id))
          + unknown.count(listed => listed.caller == id)
        == letdowns[..at].count(done => done.caller == id and done.status is not :cleared(_))
    }

    match letdown.status {
      :owed(number) => owed.get_or_insert(number, []).push(letdown)
      :no_number => unknown.push(letdown)
      :cleared(_) => {}
    }
  }

  if unknown.is_empty() { owed.values() } else { owed.values() + [unknown] }
}

fn block_text(records: Records, block: [Letdown]) -> Text {
  first = block[0]
  title = if first.status is :no_number {
    "No number"
  } else {
    "Ring {records.legs[first.caller].phone}"
  }

  var lines = ["", title] + block.map(letdown => call_line(records, letdown))
  if tries_line(records, block) is some(line) { lines.push(line) }
  report.page(lines)
}

pub fn uncleared(records: Records, letdowns: [Letdown]) -> Text {
  blocks(letdowns).map(block => block_text(records, block)).join("")
}
