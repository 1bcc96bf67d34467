// How a saved case may change. `State.rules` asks these of every change, with `was` as none for a
// case that's new. They don't use the code in casework.stet, so that they can catch a slip in it.
import time { Date, days_between }
import ../../share/names
import ./attempts { Advice, Outcome }
import ./casework { Case }

pub fn holds_fairly(was: Case?, case: Case, user_id: Str, is_senior: Bool, now: Moment) -> Bool {
  if was?.hold == case.hold { return true }
  is_theirs = was?.hold?.adviser_id == user_id
  hold = case.hold else return is_theirs or is_senior
  is_taken = was?.hold is some(old_hold) and now < old_hold.since + 1h
  hold.adviser_id == user_id and hold.since == now and (is_theirs or not is_taken)
}

// Whether this change opens or reopens the case.
pub fn is_opened(was: Case?, case: Case) -> Bool {
  case.closure is none and (was is none or was?.closure is not none)
}

// Anyone may open a case or reopen one, since it has no callback until they do.
pub fn is_worked_by_holder(was: Case?, case: Case, user_id: Str) -> Bool {
  previous = was else return case.stage is :needs_advice and case.attempts.is_empty()
  if previous.hold?.adviser_id == user_id { return true }
  is_reopened = previous.closure is not none and case.closure is none
  is_callback_same = case.closure == previous.closure
    and case.due_on == previous.due_on
    and case.missed_calls == previous.missed_calls
  case.stage == previous.stage
    and case.attempts == previous.attempts
    and (is_reopened or is_callback_same)
}

pub fn keeps_its_past(was: Case?, case: Case) -> Bool {
  previous = was else return true
  case.farmer_id == previous.farmer_id
    and case.problem_id == previous.problem_id
    and case.opened_on == previous.opened_on
    and case.attempts.size >= previous.attempts.size
    and case.attempts[..previous.attempts.size] == previous.attempts
}

// An Attempt's type ties its result to the waiting days. This ties it to the real date, and to the
// advice that the case was following.
pub fn ends_advice_honestly(was: Case?, case: Case, today: Date) -> Bool {
  known = was?.attempts.size else 0
  if case.attempts.size <= known { return true }
  newest = case.attempts[known]
  case.attempts.size == known + 1 and newest.recorded_on == today and followed(was) == newest.advice
}

// A case is solved by the change that records advice helping, and after that it never changes.
pub fn is_solved_by_help(was: Case?, case: Case) -> Bool {
  if was?.closure == :solved { return was == case }
  (case.closure == :solved) == (new_outcome(was, case) is some(:helped(_)))
}

// Whether `day` is late enough for the farmer to have acted on the advice that the case follows.
pub fn may_have_acted_on(case: Case?, day: Date) -> Bool {
  advice = followed(case) else return false
  since = case?.attempts.last()?.recorded_on else (case?.opened_on else return false)
  days_between(since, day) >= 0 or days_between(advice.given_on, day) >= 0
}

// For advice that has ended, an Attempt's type keeps the day acted before the day of its result.
pub fn acts_in_range(was: Case?, case: Case, today: Date) -> Bool {
  if new_outcome(was, case) is some(:helped(day) | :failed(day))
      and not may_have_acted_on(was, day) {
    return false
  }

  if was?.stage == case.stage { return true }
  :acted(_, acted_on) = case.stage else return true
  may_have_acted_on(was, acted_on) and days_between(acted_on, today) >= 0
}

pub fn waits_for_result(was: Case?, case: Case) -> Bool {
  // Putting a callback off can't make it early.
  if was is some(previous)
      and previous.stage == case.stage
      and days_between(previous.due_on, case.due_on) >= 0 {
    return true
  }

  :acted(advice, acted_on) = case.stage else return true
  days_between(acted_on, case.due_on) >= advice.guidance.wait_days
}

// A farmer who has acted isn't left waiting for a call. It isn't set for later than the wait's end,
// or than three days from now if that comes last.
pub fn rings_promptly(was: Case?, case: Case, today: Date) -> Bool {
  if was?.stage == case.stage and was?.due_on == case.due_on { return true }
  :acted(advice, acted_on) = case.stage else return true
  days_between(acted_on, case.due_on) <= advice.guidance.wait_days
    or days_between(today, case.due_on) <= 3
}

// The advice that this change gives to the farmer, if it gives any.
pub fn new_advice(was: Case?, case: Case) -> Advice? {
  advice = try followed(case)
  if followed(was) == advice and was?.attempts.size == case.attempts.size { none } else { advice }
}

// The farmer hears a title and not an id, so neither may be that of advice that has failed.
pub fn avoids_failed_advice(was: Case?, case: Case) -> Bool {
  advice = new_advice(was, case) else return true
  case.attempts.all(attempt => {
    attempt.outcome is not :failed(_)
      or (attempt.advice.recommendation_id != advice.recommendation_id
        and names.key(attempt.advice.guidance.title) != names.key(advice.guidance.title))
  })
}

// What came of the advice that this change ends, if it ends any.
pub fn new_outcome(was: Case?, case: Case) -> Outcome? {
  case.attempts.get(was?.attempts.size else 0)?.outcome
}

pub fn followed(case: Case?) -> Advice? {
  match (try case).stage {
    :needs_advice => none
    :advised(advice) | :acted(advice, _) => advice
  }
}
