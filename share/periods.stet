// The days that Results is narrowed to, which the server and the page have to read alike.
import calls
import time { Date, days_between }

// Both days are included, and one that's none leaves that end open.
pub data Period { first: Date? = none, last: Date? = none }

// Takes days such as 2027-03-01, or "" for an open end.
pub fn Period.read(first: Str, last: Str) -> Period {
  period = Period { first: read_day(first, "first"), last: read_day(last, "last") }
  if period.first is some(start) and period.last is some(end) and days_between(start, end) < 0 {
    fail calls.invalid("The last day can't be before the first.", field: "last")
  }

  period
}

pub fn Period.has(self, day: Date) -> Bool {
  days_between(@first else day, day) >= 0 and days_between(day, @last else day) >= 0
}

fn read_day(text: Str, end: Str) -> Date? {
  if text == "" { return none }
  Date.parse(text) else fail calls.invalid("The {end} day isn't a day that exists.", field: end)
}
