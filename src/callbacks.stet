// Everything that an adviser does to a case.
import calls
import server/backend { Staff, Tx }
import ./access
import ./model/casework { Case, Hold, Note }
import ./model/history { Entry, Event }
import ./state { State }

// The farmer is on the phone, so whoever opens the case holds its callback.
export mutation open(
  edit db: State,
  edit tx: Tx,
  farmer_id: Text,
  problem_id: Text,
  note: Note,
) -> Text {
  _ = (access.farmer(db, farmer_id), access.problem(db, problem_id))
  (id, today) = (tx.new_id(), db.day_at(tx.now))
  case = Case { farmer_id, problem_id, opened_on: today, due_on: today, hold: new_hold(tx) }
  check_none_is_open(db, case)
  db.cases.insert(id, case)
  add_entry(edit db, edit tx, id, :opened, note)
  id
}

export mutation pick_up(edit db: State, edit tx: Tx, id: Text) {
  case = access.case_to_hold(db, tx, id)
  db.cases.put(id, Case { ..case, hold: new_hold(tx) })
}

export mutation put_back(edit db: State, edit tx: Tx, id: Text) {
  case = access.held_case(db, tx, id)
  db.cases.put(id, Case { ..case, hold: none })
}

// `holder_id` is who the senior saw holding it, so that they can't cut off someone else's call.
export mutation free(_: Staff, edit db: State, id: Text, holder_id: Text) {
  case = access.case(db, id)
  if case.hold?.adviser_id != holder_id { fail calls.invalid("They no longer hold this callback.") }
  db.cases.put(id, Case { ..case, hold: none })
}

fn new_hold(tx: Tx) -> Hold { Hold { adviser_id: tx.user_id, since: tx.now } }

// A second case wouldn't know what had failed in the first.
fn check_none_is_open(db: State, case: Case) {
  if db.cases.count_by(it => it.open, (case.farmer_id, case.problem_id)) > 0 {
    fail calls.invalid(
      "This farmer already has an open case for that problem. Carry on with that one."
    )
  }
}

fn add_entry(edit db: State, edit tx: Tx, id: Str, take event: Event, note: Note = "") {
  entry = Entry { day: db.day_at(tx.now), adviser_id: tx.user_id, event, note }
  db.entries.insert((id, tx.new_id()), entry)
}
