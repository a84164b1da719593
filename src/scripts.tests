// Lets tests write a log briefly.
import time

// Turns rows such as "12 b ring 201 a", between semicolons or on lines, into a log. A row has the
// second, the leg, the event, and then any name and other leg.
pub fn log_of(script: Str) -> Text {
  var text = "time,leg,event,name,other_leg\n"
  for row in script.replace("\n", ";").split(';') {
    var cells = row.words().map(word => "{word}")
    if cells.is_empty() { continue }
    cells[0] =
      time.format(Moment.from_seconds(cells[0].to_int() else panic("a second comes first")))
    cells.grow_to(5, "")
    text.add("{cells.join(",")}\n")
  }

  text
}
