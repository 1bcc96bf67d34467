// Everything that an adviser does to a case.
import calls { Seen }
import time { Date, days_between }
import server/backend { Staff, Tx }
import ./access
import ./cases { Revision }
import ./model/attempts { Advice }
import ./rules/case_rules { may_have_acted_on }
import ./model/casework { Case, Closure, Hold, Note, Report }
import ./model/history { Entry, Event }
import ./ranking { adds_only_untried }
import ./recommendations { Listing }
import ./refusals
import ./state { State }
import ./sums { adds_no_outcome, keeps_advice }

// The farmer is on the phone, so whoever opens the case holds its callback.
export mutation open(
  edit db: State,
  edit tx: Tx,
  farmer_id: Text,
  problem_id: Text,
  note: Note,
) -> Text {
  _ = (access.farmer(db, farmer_id), access.problem(db, problem_id))
  (id, today) = (tx.new_id(), db.day_at(tx.now))
  case = Case { farmer_id, problem_id, opened_on: today, due_on: today, hold: new_hold(tx) }
  check_none_is_open(db, case)
  db.cases.insert(id, case)
  add_entry(edit db, edit tx, id, :opened, note)
  id
}

export mutation pick_up(edit db: State, edit tx: Tx, id: Text) {
  case = access.case_to_hold(db, tx, id)
  db.cases.put(id, Case { ..case, hold: new_hold(tx) })
}

export mutation put_back(edit db: State, edit tx: Tx, id: Text) {
  case = access.held_case(db, tx, id)
  db.cases.put(id, Case { ..case, hold: none })
}

// `holder_id` is who the senior saw holding it, so that they can't cut off someone else's call.
export mutation free(_: Staff, edit db: State, id: Text, holder_id: Text) {
  case = access.case(db, id)
  if case.hold?.adviser_id != holder_id { fail calls.invalid("They no longer hold this callback.") }
  db.cases.put(id, Case { ..case, hold: none })
}

// `seen` is the advice as the adviser read it out. Giving it ends the call, and so the hold.
export mutation advise(edit db: State, edit tx: Tx, id: Text, seen: Seen<Listing>, call_on: Date) {
  // The rules can't see which advice and which day the adviser chose.
  claim if succeeds {
    db.cases.row(id) is some(saved)
      and saved.stage.advice()?.recommendation_id == seen.value.id
      and saved.due_on == call_on
  }

  var case = access.held_case(db, tx, id)
  recommendation_id = seen.value.id
  listed = access.recommendation(db, recommendation_id)
  if listed.problem_id != case.problem_id {
    fail calls.invalid("That advice is for another problem.")
  }

  if listed.is_retired {
    fail calls.invalid("A senior adviser has retired that advice.")
  }

  seen.check_unchanged(Listing(recommendation_id, listed))

  advice = Advice { recommendation_id, guidance: listed.guidance, given_on: db.day_at(tx.now) }
  case.advise(advice, call_on) catch refusal { fail refusals.explain(refusal) }
  case.hold = none
  db.cases.put(id, case)
  add_entry(edit db, edit tx, id, :advised(advice))
}

export mutation withdraw(edit db: State, edit tx: Tx, seen: Seen<Revision>) {
  var case = case_as_seen(db, tx, seen)
  advice = case.withdraw(db.day_at(tx.now)) catch refusal { fail refusals.explain(refusal) }
  db.cases.put(seen.value.id, case)
  add_entry(edit db, edit tx, seen.value.id, :withdrawn(advice))
}

export mutation record(
  edit db: State,
  edit tx: Tx,
  seen: Seen<Revision>,
  report: Report,
  note: Note,
) {
  spec id = seen.value.id

  // The rules tie a case to its history, but can't see a request. This ties the history to that.
  claim if succeeds {
    has_new_entry(old db, db, id, Entry {
      day: db.day_at(tx.now),
      adviser_id: tx.user_id,
      event: :called(report),
      note,
    })
  }

  // Unless the farmer says that the advice failed, the case has no more failures than it had.
  claim if succeeds and report is not :ended(:failed(_)) {
    failures_in(db, id) == failures_in(old db, id)
  }

  // ranking.stet shows that such a change leaves every other case's suggestions in their order.
  claim if succeeds and report is :ended(:not_tried(_)) { adds_only_untried(old db, db, id) }

  // While the waiting days run, the callback is saved for the day that they end.
  claim if succeeds
      and report is :acted(acted_on)
      and (old db).cases.row(id)?.stage.advice() is some(told)
      and days_between(acted_on, db.day_at(tx.now)) < told.guidance.wait_days {
    db.cases.row(id) is some(saved)
      and days_between(acted_on, saved.due_on) == told.guidance.wait_days
  }

  // Refusing every result would keep the rules too, so this says exactly when one is accepted.
  claim if report is :ended(:helped(acted_on) | :failed(acted_on)) {
    succeeds
      == (is_at_work(old db, tx.user_id, seen)
        and (old db).cases.row(id)?.stage.advice() is some(told)
        and may_have_acted_on((old db).cases.row(id), acted_on)
        and days_between(acted_on, (old db).day_at(tx.now)) >= told.guidance.wait_days)
  }

  // The same for the day that they acted, when there's no result yet.
  claim if report is :acted(acted_on) {
    succeeds
      == (is_at_work(old db, tx.user_id, seen)
        and may_have_acted_on((old db).cases.row(id), acted_on)
        and days_between(acted_on, (old db).day_at(tx.now)) >= 0)
  }

  // A farmer can say that they couldn't try advice on any day.
  claim if report is :ended(:not_tried(_)) {
    succeeds
      == (is_at_work(old db, tx.user_id, seen)
        and (old db).cases.row(id)?.stage.advice() is not none)
  }

  // They can ask for any day in the next 365, unless it's before their result can show.
  claim if report is :another_day(ring_on) {
    succeeds
      == (is_at_work(old db, tx.user_id, seen)
        and 1 <= days_between((old db).day_at(tx.now), ring_on) <= 365
        and if (old db).cases.row(id)?.stage is some(:acted(told, acted_on)) {
          days_between(acted_on, ring_on) >= told.guidance.wait_days
        })
  }

  // That moves the callback, ends the hold and starts the count of missed calls again, and no more.
  claim if succeeds and report is :another_day(ring_on) {
    (old db).cases.row(id) is some(was)
      and db.cases.row(id) == Case { ..was, due_on: ring_on, hold: none, missed_calls: 0 }
  }

  // sums.stet shows that such a change leaves every figure as it was.
  claim if succeeds and report is :another_day(_) { keeps_advice(old db, db, id) }

  var case = case_as_seen(db, tx, seen)
  prove every day: Date {
    may_have_acted_on(db.cases.row(id), day) == may_have_acted_on(case, day)
  }

  case.record(report, db.day_at(tx.now)) catch refusal { fail refusals.explain(refusal) }

  // A farmer who now needs other advice is still on the phone, so the adviser keeps the callback.
  is_still_talking = report is :ended(_) and case.closure is none
  case.hold = if is_still_talking { new_hold(tx) } else { none }
  db.cases.put(seen.value.id, case)
  add_entry(edit db, edit tx, seen.value.id, :called(report), note)
}

// Any advice that was being followed stays with the case, and goes on if it's reopened.
export mutation close(
  edit db: State,
  edit tx: Tx,
  seen: Seen<Revision>,
  closure: Closure,
  note: Note,
) {
  // Giving up on a farmer says nothing about the advice that they had.
  claim if succeeds {
    failures_in(db, seen.value.id) == failures_in(old db, seen.value.id)
  }

  claim if succeeds { db.cases.row(seen.value.id)?.closure == closure }

  // sums.stet shows that such a change leaves every count of outcomes as it was.
  claim if succeeds { adds_no_outcome(old db, db, seen.value.id) }

  var case = case_as_seen(db, tx, seen)
  if closure is :solved {
    fail calls.invalid("To solve a case, record that its advice helped.")
  }

  case.close(closure)
  db.cases.put(seen.value.id, case)
  add_entry(edit db, edit tx, seen.value.id, :closed(closure), note)
}

export mutation reopen(edit db: State, edit tx: Tx, id: Text) {
  var case = access.case(db, id)
  if case.closure is none { fail calls.invalid("This case is already open.") }
  if case.closure == :solved {
    fail calls.invalid("This case was solved. If the problem is back, open a new one.")
  }

  check_none_is_open(db, case)
  case.reopen(db.day_at(tx.now))
  case.hold = new_hold(tx)
  db.cases.put(id, case)
  add_entry(edit db, edit tx, id, :reopened)
}

fn case_as_seen(db: State, tx: Tx, seen: Seen<Revision>) -> Case {
  case = access.held_case(db, tx, seen.value.id)
  seen.check_unchanged(Revision(db, seen.value.id))
  case
}

fn new_hold(tx: Tx) -> Hold { Hold { adviser_id: tx.user_id, since: tx.now } }

// A second case wouldn't know what had failed in the first.
fn check_none_is_open(db: State, case: Case) {
  claim fails == any id: Text {
    db.cases.row(id) is some(other)
      and other.closure is none
      and other.farmer_id == case.farmer_id
      and other.problem_id == case.problem_id
  }

  if db.cases.count_by(it => it.open, (case.farmer_id, case.problem_id)) > 0 {
    fail calls.invalid(
      "This farmer already has an open case for that problem. Carry on with that one."
    )
  }
}

fn add_entry(edit db: State, edit tx: Tx, id: Str, take event: Event, note: Note = "") {
  // The rule that each change to a case adds one entry is slow to prove without this.
  claim db.entries.count_under(id) == (old db).entries.count_under(id) + 1

  entry = Entry { day: db.day_at(tx.now), adviser_id: tx.user_id, event, note }
  db.entries.insert((id, tx.new_id()), entry)
}

// ## For the claims

// Whether the adviser holds the case's callback, and their screen is up to date.
spec fn is_at_work(db: State, adviser_id: Str, seen: Seen<Revision>) -> Bool {
  db.cases.row(seen.value.id)?.hold?.adviser_id == adviser_id
    and seen.value.entry_count == db.entries.count_under(seen.value.id)
}

spec fn has_new_entry(before: State, after: State, case_id: Str, entry: Entry) -> Bool {
  any entry_id: Text {
    before.entries.row((case_id, entry_id)) is none
      and after.entries.row((case_id, entry_id)) == entry
  }
}

spec fn failures_in(db: State, case_id: Str) -> Int {
  case = db.cases.row(case_id) else return 0
  case.attempts.count(attempt => attempt.outcome is :failed(_))
}
