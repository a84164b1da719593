// Reads the phone system's log: a CSV file with one row for each thing that happened to a leg.
import csv
import time

pub type Event =
  | incoming
  | dial
  | ring
  | answer
  | join
  | leave
  | hold
  | resume
  | menu
  | queue
  | voicemail
  | transfer
  | hangup

// A row that can't be read, or that contradicts another.
pub data BadRow { line: Int, message: Text }

pub data Row {
  line: Int,
  at: Moment,
  written_time: Text,  // The time as the log has it, in the office's own zone.
  leg: Text,
  event: Event,
  name: Text,       // The phone, conversation, menu, queue or mailbox that the event is about.
  other_leg: Text,  // The leg that a phone rings for, or that a transfer hands over.
}

const columns: List<Text> = ["time", "leg", "event", "name", "other_leg"]

fn Event.needs_name(self) -> Bool { self is :dial | :ring | :join }

fn Event.needs_other_leg(self) -> Bool { self is :ring | :transfer }

fn cell(reader: csv.Reader, column: Str) -> Str {
  (reader.get(column) else panic("the header was checked")).trim()
}

fn read_row(reader: csv.Reader) -> Row {
  line = reader.line
  written_time = cell(reader, "time")
  at = time.parse(written_time) else fail BadRow {
    line,
    message: "\"{written_time}\" isn't a time such as 2027-01-05T09:30:00+01:00",
  }

  word = cell(reader, "event")
  event = Event.from_name(word.lower_ascii()) else fail BadRow {
    line,
    message: "\"{word}\" isn't one of {Event.all.map(known => known.name).join(", ")}",
  }

  leg = cell(reader, "leg")
  name = cell(reader, "name")
  other_leg = cell(reader, "other_leg")
  if leg.is_empty() { fail BadRow { line, message: "the leg is empty" } }
  if event.needs_name() and name.is_empty() {
    fail BadRow { line, message: "a {event.name} row needs a name" }
  }

  if event.needs_other_leg() and (other_leg.is_empty() or other_leg == leg) {
    fail BadRow { line, message: "a {event.name} row needs another leg in other_leg" }
  }

  Row { line, at, written_time, leg, event, name, other_leg }
}

fn decode(input: [u8]) -> Str {
  input.utf8() else {
    at = input.split('\n').list().find_where(line => line.utf8() is none)
      else panic("some line isn't UTF-8")
    fail BadRow { line: at + 1, message: "the text isn't UTF-8" }
  }
}

// Returns the rows in the file's order.
pub fn read_rows(input: [u8]) -> List<Row> {
  text = decode(input)
  var rows = List<Row>()
  {
    var reader = csv.named_reader(text, ',')
    reader.rename_columns(name => name.trim().lower_ascii())
    if columns.first_where(column => not reader.names.has(column)) is some(missing) {
      fail BadRow { line: 1, message: "the header has no column called {missing}" }
    }

    while reader.next() { rows.push(read_row(reader)) }
  } catch csv.ParseError(problem) {
    fail BadRow { line: problem.line, message: "{problem.kind.message()}" }
  }

  rows
}
