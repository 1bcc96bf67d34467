// The line's time zone, which decides when each of its days begins.
import calls { Edit }
import time { Date }
import tzdata
import server/backend { Now, Staff, Tx }
import ./roles
import ./state { State }

pub data Calendar { time_zone: Text, today: Date, known_zones: List<Text> }

export query calendar(_: Staff, db: State, now: Now) -> Calendar {
  Calendar { time_zone: db.time_zone, today: db.day_at(now), known_zones: tzdata.names() }
}

export mutation set_time_zone(_: Staff, edit db: State, edit tx: Tx, change: Edit<Text>) -> Text {
  roles.check_at_least(tx.role, :admin)
  name = change.over(db.time_zone)
  if tzdata.load(name) is none { fail calls.invalid("Choose one of the listed time zones.") }
  db.time_zone = name
  name
}
