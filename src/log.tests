const header = "time,leg,event,name,other_leg\n"

// Returns why the log is refused.
fn refusal(text: Str) -> Text {
  _ = read_rows(text) catch bad { return "{bad.line}: {bad.message}" }
  "accepted"
}

test "columns are found by name, whatever their order, case and padding" {
  [row] = read_rows(
    "Leg,trunk,other_leg, Event ,name,time\nb,T1,a,RING, 201 ,1970-01-01T01:00:07+01:00"
  ) else panic("one row")
  expect (row.line, row.leg, row.event, row.name, row.other_leg) == (2, "b", :ring, "201", "a")
  expect row.at.seconds() == 7
}

test "a log may have no rows, but needs its header" {
  expect read_rows(header).is_empty()
  expect refusal("") == "1: the header has no column called time"
  expect refusal("time,leg,event,name\n") == "1: the header has no column called other_leg"
}

test "a row that can't be read is refused with its line" {
  expect refusal(header + "2027-01-05 09:00,a,incoming,,")
    == `2: "2027-01-05 09:00" isn't a time such as 2027-01-05T09:30:00+01:00`

  start = header + "\n2027-01-05T09:00:00Z,"
  expect refusal(start + "a,park,,").starts_with(`3: "park" isn't one of incoming, dial, ring,`)
  expect refusal(start + ",hold,,") == "3: the leg is empty"
  expect refusal(start + "a,join,,") == "3: a join row needs a name"
  expect refusal(start + "a,ring,201,") == "3: a ring row needs another leg in other_leg"
  expect refusal(start + "a,transfer,201,a") == "3: a transfer row needs another leg in other_leg"
  expect refusal(start + "a,join,\"room,") == "3: a quote isn't closed"
}
