// How a case's history has to agree with the case. `State.rules` asks these of every change, with
// `was` as none for a case that's new. Like case_rules.stet, they don't use casework.stet's code.
import time { Date, days_between }
import ./attempts { Attempt, Outcome }
import ./case_rules { followed, new_outcome }
import ./casework { Case }
import ./history { Entry, Event }

// Taking a callback or putting it back is the only change that a case's history leaves out.
pub fn needs_entry(was: Case?, case: Case) -> Bool {
  previous = was else return true
  Case { ..previous, hold: none } != Case { ..case, hold: none }
}

// Whoever opens or reopens a case takes its callback in the same change.
pub fn is_by_holder(event: Event, was: Case?, case: Case, user_id: Str) -> Bool {
  hold = if event is :opened | :reopened { case.hold } else { was?.hold }
  hold?.adviser_id == user_id
}

// So a failure is saved only with a call in which the farmer said that they tried it and it failed.
pub fn tells_outcome(event: Event, was: Case?, case: Case) -> Bool {
  new_outcome(was, case) == outcome_told(event)
}

pub fn tells_stage(event: Event, was: Case?, case: Case) -> Bool {
  previous = was else return event is :opened
  match event {
    :opened => false
    :advised(advice) => previous.stage is :needs_advice and case.stage == :advised(advice)
    :withdrawn(advice) => previous.stage == :advised(advice) and case.stage is :needs_advice
    :called(:not_yet(_)) => followed(was) is some(advice) and case.stage == :advised(advice)
    :called(:acted(day)) => followed(was) is some(advice) and case.stage == :acted(advice, day)
    :called(:ended(_)) => case.stage is :needs_advice
    :called(:no_answer | :another_day(_)) | :closed(_) | :reopened => case.stage == previous.stage
  }
}

pub fn tells_closure(event: Event, was: Case?, case: Case) -> Bool {
  if (was?.closure is not none) != (event is :reopened) { return false }
  match event {
    :closed(closure) => case.closure == closure
    :called(:ended(:helped(_))) => case.closure == :solved
    else => case.closure is none
  }
}

// Each kind of entry fixes the day of the next callback, or for new advice, its limits.
pub fn times_callback(event: Event, was: Case?, case: Case, today: Date) -> Bool {
  days_ahead = days_between(today, case.due_on)
  days_ahead_before = days_between(today, was?.due_on else today)
  match event {
    :opened | :withdrawn(_) | :called(:ended(_)) => days_ahead == 0
    :advised(_) => 1 <= days_ahead <= 365
    :called(:not_yet(call_on) | :another_day(call_on)) =>
      1 <= days_ahead <= 365 and case.due_on == call_on
    :called(:acted(acted_on)) => {
      advice = followed(was) else return false
      days_left = advice.guidance.wait_days - days_between(acted_on, today)
      days_ahead == if days_left > 0 { days_left } else { 3 }
    }
    :called(:no_answer) => days_ahead == max(1, days_ahead_before)
    :closed(_) => days_ahead == days_ahead_before
    :reopened => days_ahead == max(0, days_ahead_before)
  }
}

// Results finds the call behind each attempt by its position, so their order matters too.
pub fn matches_attempts(history: [Entry], attempts: [Attempt]) -> Bool {
  told = history.filter_map(entry => outcome_told(entry.event).map(outcome => (outcome, entry.day)))
  told == attempts.map(attempt => (attempt.outcome, attempt.recorded_on))
}

pub fn outcome_told(event: Event) -> Outcome? {
  :called(:ended(outcome)) = event else return none
  outcome
}
