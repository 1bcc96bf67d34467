test "the (0) after a country's code isn't dialed" {
  expect "{dial_link("+254 (0) 712 345 678")}" == "tel:+254712345678"
}

// Each way to write what comes before a number, and what has to be dialed for it.
table Opening      | written: Str | dialed: Str {
  nothing          | ""           | ""
  local            | "0"          | "0"
  local_bracketed  | "(0) "       | "0"
  code             | "+254 "      | "+254"
  code_bracketed   | "(+254) "    | "+254"
  code_or_local    | "+254 (0) "  | "+254"
  code_run_on      | "+254(0)"    | "+254"
  bracketed_either | "(+254) (0)" | "+254"
  exit_code        | "00254 (0) " | "00254"
  code_with_zero   | "+39 0"      | "+390"
  area_with_zero   | "+39 (06) "  | "+3906"
}

type Digits = Int where 0 <= it <= 9_999

test "the link dials the number that was meant, however it's written" (
  first: Digits,
  last: Digits,
) {
  (opening, gap) = (each(Opening.all), each("", " ", "-", "."))
  written = "{opening.written}{first.zero_pad(4)}{gap}{last.zero_pad(4)}"
  expect is_valid(written)
  expect "{dial_link(written)}" == "tel:{opening.dialed}{first.zero_pad(4)}{last.zero_pad(4)}"
}
