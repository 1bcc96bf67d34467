// Sums on days, which the server and the page have to do alike.
import time { Date }

pub fn days_after(day: Date, count: Int) -> Date {
  claim time.days_between(day, result) == count

  day.plus_days(count) else panic("the book's dates are far from the calendar's ends")
}

// The first day on which a result can show. It's none if the day acted isn't known, or if that's so
// late, as a typed day can be, that the wait would run past the calendar's end.
pub fn result_day(acted_on: Date?, wait_days: Int) -> Date? {
  claim if result is some(day) {
    acted_on is some(start) and time.days_between(start, day) == wait_days
  }

  acted_on?.plus_days(wait_days)
}
