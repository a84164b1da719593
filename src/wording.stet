// Puts the parts of a call into words.
import ./legs { LegId, Records }
import ./rosters { Company }
import ./spans { Second }
import ./timeline { Activity, Kind, Timeline }
import ./transfers { Transfer }

pub fn seconds(count: Int) -> Text { "{count.with_commas()}s" }

// As on a phone's display: 0:07, or 75:00.
pub fn elapsed(count: Int) -> Text { "{count / 60}:{(count % 60).zero_pad(2)}" }

// As in "30s = ringing 5s + menu 0s + hold 0s + talk 25s".
pub fn sum(total: Int, part: fn(Kind) -> Int) -> Text {
  parts = Kind.all.map(kind => "{kind.name} {seconds(part(kind))}")
  "{seconds(total)} = {parts.join(" + ")}"
}

// Names each phone once, however many legs it had.
pub fn phones(records: Records, ids: [LegId]) -> Text {
  // This is only for speed. Most rows of a report name one phone, which needs no Set.
  if ids is [only] { return records.legs[only].phone }
  Set.of(ids.map(id => records.legs[id].phone)).keys().join(", ")
}

pub fn company(records: Records, present: Company) -> Text {
  staff = phones(records, present.staff)
  if not present.has_other_callers { return staff }
  if staff.is_empty() { "another caller" } else { "{staff} and another caller" }
}

fn named(unnamed: Str, noun: Str, name: Str) -> Text {
  if name.is_empty() { unnamed } else { "{noun} {name}" }
}

// Says where a caller was, in words that can follow a length of time.
pub fn whereabouts(activity: Activity) -> Text {
  match activity {
    :ringing => "ringing"
    :menu(name) => named("in a menu", "in menu", name)
    :voicemail(name) => named("in voicemail", "in voicemail", name)
    :held => "on hold"
    :queue(name) => named("in a queue", "in queue", name)
    :silence => "in silence"
    :talk => "talking"
  }
}

// Says what someone did, as in "201 transferred to 305 without consulting".
pub fn handoff(records: Records, transfer: Transfer) -> Text {
  sender = records.legs[transfer.handoff.by].phone
  manner = if transfer.consulted.is_empty() {
    "without consulting"
  } else {
    "after consulting {phones(records, transfer.consulted)}"
  }

  match transfer.handoff.target {
    none => "{sender} let go of the caller {manner} (no transfer was logged)"
    some("") => "{sender} transferred {manner}"
    some(target) => "{sender} transferred to {target} {manner}"
  }
}

// Says how a caller spent the rest of the call, as in "20s ringing, 9s in voicemail".
pub fn ordeal(heard: Timeline, since: Second) -> Text {
  steps = heard.stretches.filter(stretch => stretch.span.end > since).map(stretch => {
    length = stretch.span.end - max(stretch.span.start, since)
    "{seconds(length)} {whereabouts(stretch.activity)}"
  })

  if steps.is_empty() {
    "the call ended at once"
  } else {
    "{steps.join(", ")}, then the call ended"
  }
}

pub fn fate(records: Records, transfer: Transfer) -> Text {
  match transfer.fate {
    :reached(at, present) => {
      sender = records.legs[transfer.handoff.by].phone
      others = Company {
        ..present,
        staff: present.staff.filter(id => records.legs[id].phone != sender),
      }

      wait = if at == transfer.handoff.at {
        "at once"
      } else {
        "after {seconds(at - transfer.handoff.at)}"
      }

      if others.staff.is_empty() and not others.has_other_callers {
        "back with {sender} {wait}"
      } else {
        "reached {company(records, others)} {wait}"
      }
    }
    :passed_on => "passed on again"
    :stranded => "STRANDED"
    :undecided => "still waiting when the log ends"
  }
}
