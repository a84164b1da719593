// Puts the parts of a call into words.
import ./legs { LegId, Records }
import ./timeline { Activity, Company, Kind }

pub fn seconds(count: Int) -> Text { "{count.with_commas()}s" }

// As on a phone's display: 0:07, or 75:00.
pub fn elapsed(count: Int) -> Text { "{count / 60}:{(count % 60).zero_pad(2)}" }

// As in "30s = ringing 5s + menu 0s + hold 0s + talk 25s".
pub fn sum(total: Int, part: fn(Kind) -> Int) -> Text {
  parts = Kind.all.map(kind => "{kind.name} {seconds(part(kind))}")
  "{seconds(total)} = {parts.join(" + ")}"
}

// Names each phone once, however many legs it had.
pub fn phones(records: Records, ids: [LegId]) -> Text {
  Set.of(ids.map(id => records.legs[id].phone)).keys().join(", ")
}

pub fn company(records: Records, present: Company) -> Text {
  staff = phones(records, present.staff)
  if not present.has_other_callers { return staff }
  if staff.is_empty() { "another caller" } else { "{staff} and another caller" }
}

fn named(unnamed: Str, noun: Str, name: Str) -> Text {
  if name.is_empty() { unnamed } else { "{noun} {name}" }
}

// Says where a caller was, in words that can follow "was" or "ended".
pub fn whereabouts(records: Records, activity: Activity) -> Text {
  match activity {
    :ringing => "while ringing"
    :menu(name) => named("in a menu", "in menu", name)
    :voicemail(name) => named("in voicemail", "in voicemail", name)
    :held => "on hold"
    :queue(name) => named("in a queue", "in queue", name)
    :silence => "in silence"
    :talk(present) => "with {company(records, present)}"
  }
}
