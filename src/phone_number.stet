// Numbers are compared as text, so only one spelling of each is accepted: the international one.
import ./refusal { Refusal }

pub type Number = Text where is_international(it)

fn is_international(text: Str) -> Bool {
  digits = text.strip_prefix("+") else return false
  1 <= digits.size <= 15 and digits.bytes.all(byte => byte.is_digit())
}

pub fn parse(word: Str) -> Number fails Refusal { Number.of(word) else fail :number }

// Returns none for a number that was withheld.
pub fn parse_caller(word: Str) -> Number? fails Refusal {
  if word == "withheld" { none } else { parse(word) }
}

pub fn show(caller: Number?) -> Text {
  if caller is some(number) { number } else { "withheld" }
}

expect show(parse_caller("withheld")) == "withheld"
expect parse("+15550100") == "+15550100"

test "other spellings are refused" {
  expect parse(each("", "+", "15550100", "+1-555-0100", "+1234567890123456")) fails :number
}
