test "a number is its digits, however it's spelt" {
  expect parse(each("5550190", "555-0190", "555.01.90", "(555) 0190", "+555 0190"))
    == copy "5550190".bytes
  expect parse("0") == copy "0".bytes
}

test "a prefix or a country code makes a different number" {
  expect parse(each("0555-0190", "9 555-0190", "+1 555-0190")) != parse("555-0190")
}

test "any other name is no number" {
  expect parse(each("", "+-.() ", "anonymous", "unknown", "leg 7", "a@10.0.0.1")) is none
  expect parse("555{each("x", "/", ",", "*", "#", ":", "\t", "\u{a0}", "٣")}0190") is none
}
