// How a saved case may change. `State.rules` asks this of every change, with `was` as none for a
// case that's new. It doesn't use the code in casework.stet, so that it can catch a slip in that.
import time { Date, days_between }
import server/saved_state { Tx }
import ../../share/names
import ../model/attempts { Advice, Outcome }
import ../model/casework { Case }
import ../state { State }

pub fn check(before: State, after: State, edit tx: Tx, is_senior: Bool, today: Date) {
  // Rule 7.
  var kept = tx.keeps_rule(
    "a farmer has one open case for a problem",
    after.cases.all_changes(before.cases, (id, was, saved) => {
      saved is some(case) and (not is_opened(was, case) or is_only_open_case(after, id, case))
    }),
  )
  proved require kept

  // Rule 4.
  kept = tx.keeps_rule(
    "nobody takes a callback that another holds",
    all_cases(before, after, (was, case) => {
      takes_no_held_callback(was, case, tx.user_id, is_senior, tx.now)
    }),
  )
  proved require kept

  // Rule 4.
  kept = tx.keeps_rule(
    "only its holder works on a case",
    all_cases(before, after, (was, case) => is_worked_by_holder(was, case, tx.user_id)),
  )
  proved require kept

  // Rule 6.
  kept = tx.keeps_rule(
    "a case keeps what it has recorded",
    all_cases(before, after, keeps_what_it_recorded),
  )
  proved require kept

  // Rule 2.
  kept = tx.keeps_rule(
    "no result is recorded early",
    all_cases(before, after, (was, case) => records_no_result_early(was, case, today)),
  )
  proved require kept

  // Rule 8.
  kept = tx.keeps_rule(
    "only advice that helps solves a case, for good",
    all_cases(before, after, is_solved_by_help),
  )
  proved require kept

  // Rule 2.
  kept = tx.keeps_rule(
    "a farmer acts between the earliest day and today",
    all_cases(before, after, (was, case) => acts_between_earliest_and_today(was, case, today)),
  )
  proved require kept

  // Rule 3.
  kept = tx.keeps_rule(
    "no callback is due before its result can show",
    all_cases(before, after, is_not_due_before_result),
  )
  proved require kept

  // Rule 5.
  kept = tx.keeps_rule(
    "failed advice isn't given again",
    all_cases(before, after, gives_no_failed_advice),
  )
  proved require kept

  // Rule 2, since this fixes the waiting days.
  kept = tx.keeps_rule(
    "advice is given as the book has it",
    all_cases(before, after, (was, case) => is_given_as_in_book(after, was, case, today)),
  )
  proved require kept
}

// Tests each case that was added or edited. One that was removed never passes.
fn all_cases(before: State, after: State, is_allowed: fn(Case?, Case) -> Bool) -> Bool {
  after.cases.all_changes(
    before.cases,
    (_, was, saved) => saved is some(case) and is_allowed(was, case),
  )
}

// ## The rules' tests, in the same order

// Whether this change opens or reopens the case.
fn is_opened(was: Case?, case: Case) -> Bool {
  case.closure is none and (was is none or was?.closure is not none)
}

// This doesn't use the index of open cases, so that it can catch a slip in that.
fn is_only_open_case(db: State, id: Str, case: Case) -> Bool {
  claim result == every other_id: Text {
    if other_id != id and db.cases.row(other_id) is some(other) and other.closure is none {
      other.farmer_id != case.farmer_id or other.problem_id != case.problem_id
    }
  }

  db.cases.all_with_key(it => it.farmer, case.farmer_id).keys().all(other_id => {
    other = db.cases.get(other_id) else return true
    other_id == id or other.closure is not none or other.problem_id != case.problem_id
  })
}

fn takes_no_held_callback(
  was: Case?,
  case: Case,
  user_id: Str,
  is_senior: Bool,
  now: Moment,
) -> Bool {
  if was?.hold == case.hold { return true }
  is_theirs = was?.hold?.adviser_id == user_id
  hold = case.hold else return is_theirs or is_senior
  is_taken = was?.hold is some(old_hold) and now < old_hold.since + 1h
  hold.adviser_id == user_id and hold.since == now and (is_theirs or not is_taken)
}

// Anyone may open a case or reopen one, since it has no callback until they do.
fn is_worked_by_holder(was: Case?, case: Case, user_id: Str) -> Bool {
  previous = was else return case.stage is :needs_advice and case.attempts.is_empty()
  if previous.hold?.adviser_id == user_id { return true }
  is_reopened = previous.closure is not none and case.closure is none
  is_callback_same = case.closure == previous.closure
    and case.due_on == previous.due_on
    and case.missed_calls == previous.missed_calls
  case.stage == previous.stage
    and case.attempts == previous.attempts
    and (is_reopened or is_callback_same)
}

fn keeps_what_it_recorded(was: Case?, case: Case) -> Bool {
  previous = was else return true
  case.farmer_id == previous.farmer_id
    and case.problem_id == previous.problem_id
    and case.opened_on == previous.opened_on
    and case.attempts.size >= previous.attempts.size
    and case.attempts[..previous.attempts.size] == previous.attempts
}

// An Attempt's type ties its result to the waiting days. This ties it to the real date, and to the
// advice that the case was following.
fn records_no_result_early(was: Case?, case: Case, today: Date) -> Bool {
  known = was?.attempts.size else 0
  if case.attempts.size <= known { return true }
  newest = case.attempts[known]
  case.attempts.size == known + 1 and newest.recorded_on == today and followed(was) == newest.advice
}

// A case is solved by the change that records advice helping, and after that it never changes.
fn is_solved_by_help(was: Case?, case: Case) -> Bool {
  if was?.closure == :solved { return was == case }
  (case.closure == :solved) == (new_outcome(was, case) is some(:helped(_)))
}

// For advice that has ended, an Attempt's type keeps the day acted before the day of its result.
fn acts_between_earliest_and_today(was: Case?, case: Case, today: Date) -> Bool {
  if new_outcome(was, case) is some(:helped(day) | :failed(day))
      and not may_have_acted_on(was, day) {
    return false
  }

  if was?.stage == case.stage { return true }
  :acted(_, acted_on) = case.stage else return true
  may_have_acted_on(was, acted_on) and days_between(acted_on, today) >= 0
}

fn is_not_due_before_result(was: Case?, case: Case) -> Bool {
  // Putting a callback off can't make it early.
  if was is some(previous)
      and previous.stage == case.stage
      and days_between(previous.due_on, case.due_on) >= 0 {
    return true
  }

  :acted(advice, acted_on) = case.stage else return true
  days_between(acted_on, case.due_on) >= advice.guidance.wait_days
}

// The farmer hears a title and not an id, so neither may be that of advice that has failed.
fn gives_no_failed_advice(was: Case?, case: Case) -> Bool {
  advice = new_advice(was, case) else return true
  case.attempts.all(attempt => {
    attempt.outcome is not :failed(_)
      or (attempt.advice.recommendation_id != advice.recommendation_id
        and names.key(attempt.advice.guidance.title) != names.key(advice.guidance.title))
  })
}

fn is_given_as_in_book(db: State, was: Case?, case: Case, today: Date) -> Bool {
  advice = new_advice(was, case) else return true
  listed = db.recommendations.get(advice.recommendation_id) else return false
  advice.given_on == today
    and listed.problem_id == case.problem_id
    and listed.guidance == advice.guidance
    and not listed.is_retired
}

// ## Reading a case

// Whether `day` is late enough for the farmer to have acted on the advice that the case follows.
pub fn may_have_acted_on(case: Case?, day: Date) -> Bool {
  advice = followed(case) else return false
  since = case?.attempts.last()?.recorded_on else (case?.opened_on else return false)
  days_between(since, day) >= 0 or days_between(advice.given_on, day) >= 0
}

// The advice that this change gives to the farmer, if it gives any.
fn new_advice(was: Case?, case: Case) -> Advice? {
  advice = try followed(case)
  if followed(was) == advice and was?.attempts.size == case.attempts.size { none } else { advice }
}

// What came of the advice that this change ends, if it ends any.
pub fn new_outcome(was: Case?, case: Case) -> Outcome? {
  case.attempts.get(was?.attempts.size else 0)?.outcome
}

pub fn followed(case: Case?) -> Advice? {
  match (try case).stage {
    :needs_advice => none
    :advised(advice) | :acted(advice, _) => advice
  }
}
