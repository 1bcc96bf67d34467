// How a case's history has to agree with the case. `State.rules` asks this of every change, with
// `was` as none for a case that's new. Like case_rules.stet, it doesn't use casework.stet's code.
import time { Date, days_between }
import server/saved_state { Tx }
import ../model/attempts { Outcome }
import ../model/casework { Case }
import ../model/history { Entry, Event }
import ../state { State }
import ./case_rules { followed, new_outcome }

pub fn check(before: State, after: State, edit tx: Tx, today: Date) {
  // Rule 6.
  var kept = tx.keeps_rule(
    "history is only added to, in one's own name",
    after.entries.all_changes(before.entries, (_, was, entry) => {
      was is none and entry?.adviser_id == tx.user_id
    }),
  )
  proved require kept

  // Rule 6. With one entry for each change, the rules below tie a case's history to the case
  // itself.
  kept = tx.keeps_rule(
    "each change to a case adds one entry to its history",
    each_change_adds_one_entry(before, after),
  )
  proved require kept

  // Rule 4.
  kept = tx.keeps_rule(
    "only its holder adds to a case's history",
    all_entries(before, after, (entry, was, case) => {
      is_added_by_holder(entry.event, was, case, tx.user_id)
    }),
  )
  proved require kept

  // Rule 1.
  kept = tx.keeps_rule(
    "advice ends just as the farmer's call says",
    all_entries(before, after, (entry, was, case) => ends_as_call_says(entry.event, was, case)),
  )
  proved require kept

  // Rule 6.
  kept = tx.keeps_rule(
    "history tells what happened today",
    all_entries(before, after, (entry, was, case) => {
      entry.day == today
        and tells_stage(entry.event, was, case)
        and tells_closure(entry.event, was, case)
    }),
  )
  proved require kept

  // Rule 3.
  kept = tx.keeps_rule(
    "only the farmer puts a result's callback off for long",
    all_entries(before, after, (entry, was, case) => {
      is_put_off_only_by_farmer(entry.event, was, case, today)
    }),
  )
  proved require kept

  // Rule 3.
  kept = tx.keeps_rule(
    "a callback is due on the day that its last call sets",
    all_entries(before, after, (entry, was, case) => {
      is_due_on_day_set(entry.event, was, case, today)
    }),
  )
  proved require kept
}

// Tests each new entry, with its case as it was and as it is now.
fn all_entries(before: State, after: State, is_allowed: fn(Entry, Case?, Case) -> Bool) -> Bool {
  after.entries.all_changes(before.entries, ((id, _), _, saved) => {
    saved is some(entry)
      and after.cases.get(id) is some(case)
      and is_allowed(entry, before.cases.get(id), case)
  })
}

// ## The rules' tests, in the same order

fn each_change_adds_one_entry(before: State, after: State) -> Bool {
  after.cases.all_changes(before.cases, (id, was, saved) => {
    saved is some(case) and (not needs_entry(was, case) or adds_one_entry(before, after, id))
  })
    and after.entries.all_changes(
      before.entries,
      ((id, _), _, _) => adds_one_entry(before, after, id),
    )
}

// Taking a callback or putting it back is the only change that a case's history leaves out.
fn needs_entry(was: Case?, case: Case) -> Bool {
  previous = was else return true
  Case { ..previous, hold: none } != Case { ..case, hold: none }
}

fn adds_one_entry(before: State, after: State, case_id: Str) -> Bool {
  after.entries.count_under(case_id) == before.entries.count_under(case_id) + 1
}

// Whoever opens or reopens a case takes its callback in the same change.
fn is_added_by_holder(event: Event, was: Case?, case: Case, user_id: Str) -> Bool {
  hold = if event is :opened | :reopened { case.hold } else { was?.hold }
  hold?.adviser_id == user_id
}

// So a failure is saved only with a call in which the farmer said that they tried it and it failed.
fn ends_as_call_says(event: Event, was: Case?, case: Case) -> Bool {
  new_outcome(was, case) == outcome_told(event)
}

fn tells_stage(event: Event, was: Case?, case: Case) -> Bool {
  previous = was else return event is :opened
  match event {
    :opened => false
    :advised(advice) => previous.stage is :needs_advice and case.stage == :advised(advice)
    :withdrawn(advice) => previous.stage == :advised(advice) and case.stage is :needs_advice
    :called(:not_yet(_)) => followed(was) is some(advice) and case.stage == :advised(advice)
    :called(:acted(day)) => followed(was) is some(advice) and case.stage == :acted(advice, day)
    :called(:ended(_)) => case.stage is :needs_advice
    :called(:no_answer | :another_day(_)) | :closed(_) | :reopened => case.stage == previous.stage
  }
}

fn tells_closure(event: Event, was: Case?, case: Case) -> Bool {
  if (was?.closure is not none) != (event is :reopened) { return false }
  match event {
    :closed(closure) => case.closure == closure
    :called(:ended(:helped(_))) => case.closure == :solved
    else => case.closure is none
  }
}

// Unless they ask to be, a farmer who has acted isn't left waiting for a call. It isn't set for
// later than the wait's end, or than three days from now if that comes last.
fn is_put_off_only_by_farmer(event: Event, was: Case?, case: Case, today: Date) -> Bool {
  if event is :called(:another_day(_)) { return true }
  if was?.stage == case.stage and was?.due_on == case.due_on { return true }
  :acted(advice, acted_on) = case.stage else return true
  days_between(acted_on, case.due_on) <= advice.guidance.wait_days
    or days_between(today, case.due_on) <= 3
}

// Each kind of entry fixes the day of the next callback, or for new advice, its limits.
fn is_due_on_day_set(event: Event, was: Case?, case: Case, today: Date) -> Bool {
  days_ahead = days_between(today, case.due_on)
  days_ahead_before = days_between(today, was?.due_on else today)
  match event {
    :opened | :withdrawn(_) | :called(:ended(_)) => days_ahead == 0
    :advised(_) => 1 <= days_ahead <= 365
    :called(:not_yet(call_on) | :another_day(call_on)) =>
      1 <= days_ahead <= 365 and case.due_on == call_on
    :called(:acted(acted_on)) => {
      advice = followed(was) else return false
      days_left = advice.guidance.wait_days - days_between(acted_on, today)
      days_ahead == if days_left > 0 { days_left } else { 3 }
    }
    :called(:no_answer) => days_ahead == max(1, days_ahead_before)
    :closed(_) => days_ahead == days_ahead_before
    :reopened => days_ahead == max(0, days_ahead_before)
  }
}

// ## For `State.invariants`

pub fn calls_match_attempts(before: State, after: State) -> Bool {
  after.cases.all_changes(before.cases, (id, was, case) => {
    was?.attempts == case?.attempts or has_call_for_each_attempt(after, id)
  })
    and after.entries.all_changes(before.entries, ((id, _), _, saved) => {
      entry = saved else return false
      outcome_told(entry.event) is none or has_call_for_each_attempt(after, id)
    })
}

// Results finds the call behind each attempt by its position, so their order matters too.
fn has_call_for_each_attempt(db: State, case_id: Str) -> Bool {
  case = db.cases.get(case_id) else return false
  history = db.entries.all().under(case_id).values()
  told = history.filter_map(entry => outcome_told(entry.event).map(outcome => (outcome, entry.day)))
  told == case.attempts.map(attempt => (attempt.outcome, attempt.recorded_on))
}

fn outcome_told(event: Event) -> Outcome? {
  :called(:ended(outcome)) = event else return none
  outcome
}
