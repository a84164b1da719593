// Writes calls as CSV, one row each, for a spreadsheet.
import csv
import printf
import ./callbacks { Letdown }
import ./calls { Call }
import ./legs { Records }
import ./timeline { Kind }

// This writer keeps a caller's name from running as a formula.
fn new_sheet() -> csv.Writer { csv.Writer.for_people(',', line_ending: :lf) }

fn add_row(edit sheet: csv.Writer, cells: [Text]) {
  sheet.write_row(cells.map(cell => printf.replace_control_chars(cell)))
}

pub fn write(records: Records, shown: [Call]) -> Text {
  var sheet = new_sheet()
  for name in ["call", "from", "start", "outcome", "is_over", "seconds"] { sheet.write_cell(name) }
  for kind in Kind.all { sheet.write_cell(kind.name) }
  for name in ["legs", "transfers", "stranded_by", "in_doubt"] { sheet.write_cell(name) }
  sheet.end_row()

  for call in shown {
    caller = records.legs[call.caller]
    var cells: List<Text> = [
      caller.name,
      caller.phone,
      caller.written_start,
      call.outcome().name,
      "{call.is_over}",
      "{call.timeline.span.seconds()}",
    ]
    for kind in Kind.all { cells.push("{call.timeline.seconds(kind)}") }
    cells.push("{call.legs.size}")
    cells.push("{call.transfers.size}")
    cells.push(
      if call.stranding() is some(last) { records.legs[last.handoff.by].phone } else { "" }
    )
    cells.push("{not call.doubts.is_empty()}")
    add_row(edit sheet, cells)
  }

  sheet.take_text()
}

pub fn write_letdowns(records: Records, letdowns: [Letdown]) -> Text {
  var sheet = new_sheet()
  add_row(edit sheet, [
    "call", "from", "start", "reason", "status", "cleared_by", "waited", "tries",
  ])

  for letdown in letdowns {
    caller = records.legs[letdown.caller]
    reason = match letdown.reason {
      :stranded(_) => "stranded"
      :missed => "missed"
      :voicemail => "voicemail"
      :on_hold => "on_hold"
    }

    (cleared_by, waited): (Text, Text) = match letdown.status {
      :cleared(contact) => (records.legs[contact.leg].name, "{contact.start - caller.span.end}")
      :owed(_) | :no_number => ("", "")
    }

    add_row(edit sheet, [
      caller.name,
      caller.phone,
      caller.written_start,
      reason,
      letdown.status.standing().name,
      cleared_by,
      waited,
      "{letdown.tries}",
    ])
  }

  sheet.take_text()
}
