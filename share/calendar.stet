// Sums on days, which the server and the page have to do alike.
import time { Date }

pub fn days_after(day: Date, count: Int) -> Date {
  claim time.days_between(day, result) == count

  day.plus_days(count) else panic("the book's dates are far from the calendar's ends")
}
