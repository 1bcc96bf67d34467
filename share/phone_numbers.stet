// Phone numbers are kept as they were typed, and compared by their digits.
import unicode

fn digits(number: Str) -> Text { number.bytes.filter(byte => byte.is_digit()).utf8_lossy() }

pub fn is_valid(number: Str) -> Bool {
  number.size <= 30
    and 7 <= digits(number).size <= 15
    and number.bytes.all(byte => byte is '0'..='9' | ' ' | '+' | '-' | '.' | '(' | ')')
}

// Gives the number, if that's what was searched for. One that's pasted may have other kinds of
// spaces and dashes, and marks that can't be seen.
pub fn from_search(search: Str) -> Text? {
  var plain = ""
  for character in unicode.words(search).join(" ").chars {
    if unicode.is_default_ignorable(character) { continue }
    plain.push_char(if character is '\u{2010}'..='\u{2015}' { '-' } else { character })
  }

  if is_valid(plain) { plain } else { none }
}

// In "+254 (0) 712 345 678", the 0 is only dialed in place of the country's code.
fn dialed_digits(number: Str) -> Text {
  (code, rest) = number.cut_text("(0)")
  if digits(code).is_empty() { digits(number) } else { digits(code) + digits(rest else "") }
}

pub fn dial_link(number: Str) -> Href {
  dialed = dialed_digits(number)
  if number.has('+') { "tel:+{dialed}" } else { "tel:{dialed}" }
}

// The book can't know a number's country, so any one to four digits in front may be its code. Two
// numbers that each match a third needn't match each other.
pub fn are_same(first: Str, second: Str) -> Bool {
  (one, other) = (significant_digits(first), significant_digits(second))
  if one.size == other.size { return one == other }
  if one.size > other.size {
    one.size - other.size <= 4 and one.ends_with(other) and not is_local(first)
  } else {
    other.size - one.size <= 4 and other.ends_with(one) and not is_local(second)
  }
}

fn significant_digits(number: Str) -> List<u8> {
  dialed = dialed_digits(number)
  dialed.bytes[(dialed.bytes.find_where(digit => digit != '0') else dialed.size)..]
}

// A single 0 stands in place of a country's code, where 00 comes before one.
fn is_local(number: Str) -> Bool {
  written = digits(number)
  written.starts_with("0") and not written.starts_with("00")
}

expect is_valid("+254 (712) 345-678") and not is_valid("123456") and not is_valid("07123x45678")
expect are_same("+254 712 345 678", "0712345678") and not are_same("0712345678", "0722345678")
