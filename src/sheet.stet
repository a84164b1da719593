// Writes calls as CSV, one row each, for a spreadsheet.
import csv
import printf
import ./calls { Call }
import ./legs { Records }
import ./timeline { Kind }

pub fn write(records: Records, shown: [Call]) -> Text {
  // This writer keeps a caller's name from running as a formula.
  var sheet = csv.Writer.for_people(',', line_ending: :lf)
  for name in ["call", "from", "start", "outcome", "is_over", "seconds"] { sheet.write_cell(name) }
  for kind in Kind.all { sheet.write_cell(kind.name) }
  for name in ["legs", "transfers", "stranded_by", "in_doubt"] { sheet.write_cell(name) }
  sheet.end_row()

  for call in shown {
    caller = records.legs[call.caller]
    var cells: List<Text> = [
      caller.name,
      caller.phone,
      caller.written_start,
      call.outcome().name,
      "{call.is_over}",
      "{call.timeline.span.seconds()}",
    ]
    for kind in Kind.all { cells.push("{call.timeline.seconds(kind)}") }
    cells.push("{call.legs.size}")
    cells.push("{call.transfers.size}")
    cells.push(
      if call.stranding() is some(last) { records.legs[last.handoff.by].phone } else { "" }
    )
    cells.push("{not call.doubts.is_empty()}")
    sheet.write_row(cells.map(cell => printf.replace_control_chars(cell)))
  }

  sheet.take_text()
}
