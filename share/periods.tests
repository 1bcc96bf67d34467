fn refusal_of(first: Str, last: Str) -> Text {
  _ = Period.read(first, last) catch refusal { return refusal.message }
  ""
}

test refusal_of {
  "", ""                     => ""
  "2027-03-02", "2027-03-02" => ""
  "2028-02-29", "9999-12-31" => ""
  "2027-03-16", "2027-03-15" => "The last day can't be before the first."
  "2027-01-01", "2026-12-31" => "The last day can't be before the first."
  "2027-02-29", ""           => "The first day isn't a day that exists."
  "", "2027-04-31"           => "The last day isn't a day that exists."
  "", "March"                => "The last day isn't a day that exists."
}
