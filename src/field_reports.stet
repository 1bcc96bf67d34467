// "Latest from the field", on a recommendation's page.
import time { Date }
import ../share/periods { Period }
import ./access
import ./model/attempts { Outcome }
import ./state { State }
import ./villages { Villages }

// What one farmer said in the end about some advice.
pub data FieldReport { case_id: Text, farmer: Text, outcome: Outcome, day: Date, note: Text }

const max_reports = 50

// Gives the newest first. Entries' ids sort in the order that they were made, across all the cases.
pub fn latest(
  db: State,
  known: Villages,
  problem_id: Str,
  id: Str,
  period: Period,
  village: Text?,
) -> List<FieldReport> {
  var places = List<(Text, Text)>()
  for row in db.cases.all_with_key(it => it.problem, problem_id) {
    case = row.value()
    is_wanted =
      case.attempts.map(it => it.advice.recommendation_id == id and period.has(it.advice.given_on))
    if not is_wanted.has(true) { continue }
    if village is some(key) and known.key_for(db, case.farmer_id) != key { continue }
    for position, (case_id, entry_id) in calls_that_ended_advice(db, row.key()) {
      if is_wanted[position] { places.push((entry_id, case_id)) }
    }
  }

  places.sort()
  places.reverse()
  places.truncate(max_reports)
  places.map(((entry_id, case_id)) => report_at(db, case_id, entry_id))
}

// Gives one entry's key for each of the case's attempts, in the same order.
fn calls_that_ended_advice(db: State, case_id: Str) -> List<(Text, Text)> {
  var keys = List<(Text, Text)>()
  for row in db.entries.all().under(case_id) {
    if row.read(entry => entry.event is :called(:ended(_))) { keys.push(row.key()) }
  }

  keys
}

fn report_at(db: State, case_id: Str, entry_id: Str) -> FieldReport {
  farmer = access.farmer(db, access.case(db, case_id).farmer_id).name
  entry = db.entries.get((case_id, entry_id)) else panic("its key came from the table")
  :called(:ended(outcome)) = entry.event else panic("it ended some advice")
  FieldReport { case_id, farmer, outcome, day: entry.day, note: entry.note }
}
