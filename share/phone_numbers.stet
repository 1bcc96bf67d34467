// Phone numbers are kept as they were typed, and compared by their digits.
import unicode

fn digits(number: Str) -> Text { number.bytes.filter(byte => byte.is_digit()).utf8_lossy() }

pub fn is_valid(number: Str) -> Bool {
  number.size <= 30
    and 7 <= digits(number).size <= 15
    and number.bytes.all(byte => byte is '0'..='9' | ' ' | '+' | '-' | '.' | '(' | ')')
}

// Gives the number, if that's what was searched for. One that's pasted may have other kinds of
// spaces and dashes, and marks that can't be seen.
pub fn from_search(search: Str) -> Text? {
  var plain = ""
  for character in unicode.words(search).join(" ").chars {
    if unicode.is_default_ignorable(character) { continue }
    plain.push_char(if character is '\u{2010}'..='\u{2015}' { '-' } else { character })
  }

  if is_valid(plain) { plain } else { none }
}

// In "+254 (0) 712 345 678", the 0 is only dialed in place of the country's code.
pub fn dial_link(number: Str) -> Href {
  (code, rest) = number.cut_text("(0)")
  dialed = if digits(code).is_empty() {
    digits(number)
  } else {
    digits(code) + digits(rest else "")
  }

  if number.has('+') { "tel:+{dialed}" } else { "tel:{dialed}" }
}

// Only the last eight digits count, so a number matches with or without its country's code.
pub fn are_same(first: Str, second: Str) -> Bool { ending(first) == ending(second) }

fn ending(number: Str) -> List<u8> {
  all_digits = digits(number)
  all_digits.bytes[max(0, all_digits.size - 8)..]
}

expect is_valid("+254 (712) 345-678") and not is_valid("123456") and not is_valid("07123x45678")
expect are_same("+254 712 345 678", "0712345678") and not are_same("0712345678", "0722345678")
