// The days of March 2027. Every scene starts on the 1st.
import time { Date }
import server/scenarios { wait }
import ../../share/calendar { days_after }

// A day below 1 or above 31 runs on into the other months.
pub fn march(day: Int) -> Date { days_after(Date { year: 2027, month: 3, day: 1 }, day - 1) }

pub fn wait_until(day: Int) {
  wait(24h * time.days_between(time.date(Clock.now()), march(day)), jumps: 1)
}
