// How the page words the server's values.
import locale
import time { Date }
import ../../share/names
import ../../share/topics
import ../../src/cases { Status }
import ../../src/model/casework { Closure }
import ../../src/model/tallies { Tally }
import ../../src/problems { Topic }
import ../../src/roles { Role }

pub table role(of: Role) -> Str {
  :adviser => "Phone adviser"
  :senior  => "Senior adviser"
  :admin   => "Admin"
}

pub fn topic(of: Topic) -> Text { topics.label(of.crop, of.name) }

// A village that's really called "No village" is put in quotes, to tell the two apart.
pub fn village(name: Str) -> Text {
  if name == "" { return "No village" }
  if names.key(name) == "no village" { "“{name.trim()}”" } else { name }
}

pub fn days(count: Int) -> Text { count.with_noun("day", "days") }

pub fn day(date: Date, today: Date) -> Text {
  locale.date(date, if date.year == today.year { :month_and_day } else { :medium })
}

pub fn due(due_on: Date, today: Date) -> Text {
  left = time.days_between(today, due_on)
  if left < 0 { return "{days(-left)} overdue" }
  match left {
    0 => "Due today"
    1 => "Due tomorrow"
    else => "Due {day(due_on, today)}"
  }
}

pub fn success(tally: Tally) -> Text {
  tried = tally.helped + tally.failed
  if tried == 0 { "No results yet" } else { "Helped {tally.helped} of {tried} who tried it" }
}

pub table status(of: Status) -> Str {
  :needs_advice  => "Needs advice"
  :out_of_advice => "Out of advice"
  :advised       => "Advice given"
  :acted         => "Awaiting result"
  :solved        => "Solved"
  :closed        => "Closed"
}

pub table closure(of: Closure) -> Str {
  :solved           => "The advice helped"
  :unreachable      => "The farmer can't be reached"
  :referred         => "Passed to a field officer"
  :no_longer_needed => "Advice is no longer needed"
  :mistake          => "Opened by mistake"
}
