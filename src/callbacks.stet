// Everything that an adviser does to a case.
import calls { Seen }
import time { Date }
import server/backend { Staff, Tx }
import ./access
import ./answers { failures_in, has_its_effect, has_new_entry, is_at_work, is_fair }
import ./cases { Revision }
import ./model/attempts { Advice }
import ./model/casework { Case, Closure, Hold, Note, Report }
import ./model/history { Entry, Event }
import ./recommendations { Listing }
import ./refusals
import ./state { State }
import ./sums { adds_no_outcome }

// The farmer is on the phone, so whoever opens the case holds its callback.
export mutation open(
  edit db: State,
  edit tx: Tx,
  farmer_id: Text,
  problem_id: Text,
  note: Note,
) -> Text {
  _ = (access.farmer(db, farmer_id), access.problem(db, problem_id))
  (id, today) = (tx.new_id(), db.day_at(tx.now))
  case = Case { farmer_id, problem_id, opened_on: today, due_on: today, hold: new_hold(tx) }
  check_none_is_open(db, case)
  db.cases.insert(id, case)
  add_entry(edit db, edit tx, id, :opened, note)
  id
}

export mutation pick_up(edit db: State, edit tx: Tx, id: Text) {
  case = access.case_to_hold(db, tx, id)
  db.cases.put(id, Case { ..case, hold: new_hold(tx) })
}

export mutation put_back(edit db: State, edit tx: Tx, id: Text) {
  case = access.held_case(db, tx, id)
  db.cases.put(id, Case { ..case, hold: none })
}

// `holder_id` is who the senior saw holding it, so that they can't cut off someone else's call.
export mutation free(_: Staff, edit db: State, id: Text, holder_id: Text) {
  case = access.case(db, id)
  if case.hold?.adviser_id != holder_id { fail calls.invalid("They no longer hold this callback.") }
  db.cases.put(id, Case { ..case, hold: none })
}

// `seen` is the advice as the adviser read it out. Giving it ends the call, and so the hold.
export mutation advise(edit db: State, edit tx: Tx, id: Text, seen: Seen<Listing>, call_on: Date) {
  // The rules can't see which advice and which day the adviser chose.
  claim if succeeds {
    db.cases.row(id) is some(saved)
      and saved.stage.advice()?.recommendation_id == seen.value.id
      and saved.due_on == call_on
  }

  var case = access.held_case(db, tx, id)
  recommendation_id = seen.value.id
  listed = access.recommendation(db, recommendation_id)
  if listed.problem_id != case.problem_id {
    fail calls.invalid("That advice is for another problem.")
  }

  if listed.is_retired {
    fail calls.invalid("A senior adviser has retired that advice.")
  }

  seen.check_unchanged(Listing(recommendation_id, listed))

  advice = Advice { recommendation_id, guidance: listed.guidance, given_on: db.day_at(tx.now) }
  case.advise(advice, call_on) catch refusal { fail refusals.explain(refusal) }
  case.hold = none
  db.cases.put(id, case)
  add_entry(edit db, edit tx, id, :advised(advice))
}

export mutation withdraw(edit db: State, edit tx: Tx, seen: Seen<Revision>) {
  var case = case_as_seen(db, tx, seen)
  advice = case.withdraw(db.day_at(tx.now)) catch refusal { fail refusals.explain(refusal) }
  db.cases.put(seen.value.id, case)
  add_entry(edit db, edit tx, seen.value.id, :withdrawn(advice))
}

export mutation record(
  edit db: State,
  edit tx: Tx,
  seen: Seen<Revision>,
  report: Report,
  note: Note,
) {
  spec id = seen.value.id

  // Refusing every call would keep the rules too, so this says exactly when one is accepted.
  claim succeeds
    == (is_at_work(old db, tx.user_id, seen)
      and is_fair(report, (old db).cases.row(id), (old db).day_at(tx.now)))

  // The rules tie a case to its history, but can't see a request. This ties the history to that.
  claim if succeeds {
    has_new_entry(old db, db, id, Entry {
      day: db.day_at(tx.now),
      adviser_id: tx.user_id,
      event: :called(report),
      note,
    })
  }

  claim if succeeds { has_its_effect(report, old db, db, id, db.day_at(tx.now)) }

  // Unless the farmer says that the advice failed, the case has no more failures than it had.
  claim if succeeds and report is not :ended(:failed(_)) {
    failures_in(db, id) == failures_in(old db, id)
  }

  var case = case_as_seen(db, tx, seen)
  prove is_fair(report, db.cases.row(id), db.day_at(tx.now))
    == is_fair(report, case, db.day_at(tx.now))
  case.record(report, db.day_at(tx.now)) catch refusal { fail refusals.explain(refusal) }

  // A farmer who now needs other advice is still on the phone, so the adviser keeps the callback.
  is_still_talking = report is :ended(_) and case.closure is none
  case.hold = if is_still_talking { new_hold(tx) } else { none }
  db.cases.put(seen.value.id, case)
  add_entry(edit db, edit tx, seen.value.id, :called(report), note)
}

// Any advice that was being followed stays with the case, and goes on if it's reopened.
export mutation close(
  edit db: State,
  edit tx: Tx,
  seen: Seen<Revision>,
  closure: Closure,
  note: Note,
) {
  // Giving up on a farmer says nothing about the advice that they had.
  claim if succeeds {
    failures_in(db, seen.value.id) == failures_in(old db, seen.value.id)
  }

  claim if succeeds { db.cases.row(seen.value.id)?.closure == closure }

  // sums.stet shows that such a change leaves every count of outcomes as it was.
  claim if succeeds { adds_no_outcome(old db, db, seen.value.id) }

  var case = case_as_seen(db, tx, seen)
  if closure is :solved {
    fail calls.invalid("To solve a case, record that its advice helped.")
  }

  case.close(closure)
  db.cases.put(seen.value.id, case)
  add_entry(edit db, edit tx, seen.value.id, :closed(closure), note)
}

export mutation reopen(edit db: State, edit tx: Tx, id: Text) {
  var case = access.case(db, id)
  if case.closure is none { fail calls.invalid("This case is already open.") }
  if case.closure == :solved {
    fail calls.invalid("This case was solved. If the problem is back, open a new one.")
  }

  check_none_is_open(db, case)
  case.reopen(db.day_at(tx.now))
  case.hold = new_hold(tx)
  db.cases.put(id, case)
  add_entry(edit db, edit tx, id, :reopened)
}

fn case_as_seen(db: State, tx: Tx, seen: Seen<Revision>) -> Case {
  case = access.held_case(db, tx, seen.value.id)
  seen.check_unchanged(Revision(db, seen.value.id))
  case
}

fn new_hold(tx: Tx) -> Hold { Hold { adviser_id: tx.user_id, since: tx.now } }

// A second case wouldn't know what had failed in the first.
fn check_none_is_open(db: State, case: Case) {
  claim fails == any id: Text {
    db.cases.row(id) is some(other)
      and other.closure is none
      and other.farmer_id == case.farmer_id
      and other.problem_id == case.problem_id
  }

  if db.cases.count_by(it => it.open, (case.farmer_id, case.problem_id)) > 0 {
    fail calls.invalid(
      "This farmer already has an open case for that problem. Carry on with that one."
    )
  }
}

fn add_entry(edit db: State, edit tx: Tx, id: Str, take event: Event, note: Note = "") {
  // The rule that each change to a case adds one entry is slow to prove without this.
  claim db.entries.count_under(id) == (old db).entries.count_under(id) + 1

  entry = Entry { day: db.day_at(tx.now), adviser_id: tx.user_id, event, note }
  db.entries.insert((id, tx.new_id()), entry)
}
