// Tells which names in the log are phone numbers, and which of those are the same.

// A number's digits, without its spaces and punctuation.
pub type Number = List<u8>

// Returns none for a name such as "anonymous", which matches nothing, not even itself.
pub fn parse(name: Str) -> Number? {
  if not name.bytes.all(byte => byte is '0'..='9' | ' ' | '+' | '-' | '.' | '(' | ')') {
    return none
  }

  digits = name.bytes.filter(byte => byte.is_digit())
  if digits.is_empty() { none } else { digits }
}
