test "the (0) after a country's code isn't dialed" {
  expect "{dial_link("+254 (0) 712 345 678")}" == "tel:+254712345678"
}

// Each way to write what comes before a number, and what has to be dialed for it.
table Opening      | written: Str | dialed: Str {
  nothing          | ""           | ""
  local            | "0"          | "0"
  local_bracketed  | "(0) "       | "0"
  code             | "+254 "      | "+254"
  code_bracketed   | "(+254) "    | "+254"
  code_or_local    | "+254 (0) "  | "+254"
  code_run_on      | "+254(0)"    | "+254"
  bracketed_either | "(+254) (0)" | "+254"
  exit_code        | "00254 (0) " | "00254"
  code_with_zero   | "+39 0"      | "+390"
  area_with_zero   | "+39 (06) "  | "+3906"
}

type Digits = Int where 0 <= it <= 9_999

test "the link dials the number that was meant, however it's written" (
  first: Digits,
  last: Digits,
) {
  (opening, gap) = (each(Opening.all), each("", " ", "-", "."))
  written = "{opening.written}{first.zero_pad(4)}{gap}{last.zero_pad(4)}"
  expect is_valid(written)
  expect "{dial_link(written)}" == "tel:{opening.dialed}{first.zero_pad(4)}{last.zero_pad(4)}"
}

// Each way to write a number, with # for its country's code.
table Form        | before: Str {
  bare            | ""
  local           | "0"
  local_bracketed | "(0) "
  plus            | "+# "
  code_alone      | "#"
  exit_code       | "00# "
  code_or_local   | "(+#) (0)"
  exit_or_local   | "00# (0) "
}

table Country | code: Str {
  canada      | "1"
  egypt       | "20"
  kenya       | "254"
  uganda      | "256"
  jamaica     | "1876"
}

fn Form.of(self, country: Country, number: Str) -> Text {
  @before.replace("#", country.code) + number
}

type FirstDigit = Int where 1 <= it <= 9

test "two numbers match just when they could be one line, however each is written" (
  first: FirstDigit,
  rest: Digits,
  here: Country,
  there: Country,
) {
  size = each(7, 8, 9, 10)
  number = "{first}{rest.zero_pad(size - 1)}"
  others = List.filled_by(size, at => {
    "{number[..at]}{if number[at] == '5' { "6" } else { "5" }}{number[at + 1..]}"
  })

  for one in Form.all {
    for other in Form.all {
      (written, twin) = (one.of(here, number), other.of(there, number))
      could_be_one = here == there or not one.before.has('#') or not other.before.has('#')
      expect (written, twin, are_same(written, twin)) == (written, twin, could_be_one)
      expect others.filter(it => are_same(written, other.of(here, it))) == []
    }
  }
}

test "only one to four digits can be a country's code, and a single 0 never begins one" {
  expect are_same("555 1234", "+1234 555 1234") and not are_same("555 1234", "+12345 555 1234")
  expect are_same("2345678", "0071 2345678") and not are_same("2345678", "071 2345678")
}
