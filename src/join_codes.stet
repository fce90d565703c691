// The codes that students join with, such as K7QMD-3XW9F.

// These leave out 0, 1, I, L and O, which are easy to misread.
const symbols = "ABCDEFGHJKMNPQRSTUVWXYZ23456789"

// That's about 49 bits, which is too many to guess.
const length = 10

pub fn new_code() -> Text {
  var code = ""
  for _ in 0..length { code.push(symbols[Random.below(symbols.size)]) }
  tidied(code)
}

// Writes a code as it's saved, whatever capitals, spaces or dashes were typed.
pub fn tidied(typed: Str) -> Text {
  var code = ""
  for symbol in typed.upper_ascii().bytes {
    if symbol is not 'A'..='Z' | '0'..='9' { continue }
    if code.size == length / 2 { code.push('-') }
    code.push(symbol)
  }

  code
}

expect tidied(" k7qmd 3xw9f\n") == "K7QMD-3XW9F"
expect tidied("K7QMD-3XW9F") == "K7QMD-3XW9F"
