// A case follows one farmer's problem from call to call, until some advice helps. While it's open,
// it has exactly one callback. These functions are pure, so each is told the day and who is asking.
import time { Date, days_between }
import server/store
import ../../share/calendar { days_after }
import ../answers
import ../rules/case_rules
import ./attempts { Advice, Attempt, Outcome, has_failed }

pub type Note = Text where it.char_count() <= 2_000, "Keep this to 2,000 characters."

pub type Stage = needs_advice | advised(Advice) | acted(Advice, Date)

pub type Closure = solved | unreachable | referred | no_longer_needed | mistake

pub data Hold { adviser_id: Text, since: Moment }

// `attempts` is the advice that has come to an end, and `stage` has any that's still being
// followed.
pub data Case {
  farmer_id: Text,
  problem_id: Text,
  opened_on: Date,
  due_on: Date,
  stage: Stage = :needs_advice,
  attempts: List<Attempt> = [],
  missed_calls: Int = 0,
  hold: Hold? = none,
  closure: Closure? = none,
} where closure is none or hold is none

// `due` and `open` have only the open cases, and `open` is by farmer and problem.
pub data CaseIndexes {
  farmer: store.Index<Text>,
  problem: store.Index<Text>,
  due: store.Index<Date>,
  open: store.Index<(Text, Text)>,
}

pub CaseIndexes is store.Indexes<Text, Case> {
  fn add_keys(edit self, _id: Text, case: Case) {
    @farmer.add(case.farmer_id)
    @problem.add(case.problem_id)
    if case.closure is not none { return }
    @due.add(case.due_on)
    @open.add_unique((case.farmer_id, case.problem_id))
  }
}

// What an adviser learns by ringing the farmer.
pub type Report =
  | no_answer
  | not_yet(call_on: Date)
  | acted(acted_on: Date)
  | ended(Outcome)
  | another_day(ring_on: Date)

// Who picked a callback's day. The adviser plans one, and the farmer can ask for another.
pub type Chooser = adviser | farmer

pub type Refusal =
  | already_advised
  | failed_before
  | no_advice
  | already_tried
  | day_out_of_range(chosen_by: Chooser)
  | asked_too_soon(result_day: Date)
  | acted_too_soon(earliest_day: Date)
  | acted_in_future
  | too_early(result_day: Date)

// How long to leave a farmer who still can't tell, once the waiting days are over.
const days_to_look_again = 3

pub fn Stage.advice(self) -> Advice? {
  match self {
    :needs_advice => none
    :advised(advice) | :acted(advice, _) => advice
  }
}

// The first day on which the farmer can have acted. They may have heard the advice, or gone back to
// it, at any time since the case came to need some.
pub fn Case.earliest_day_acted(self) -> Date {
  claim if @stage.advice() is not none {
    every day: Date {
      (days_between(result, day) >= 0) == case_rules.may_have_acted_on(self, day)
    }
  }

  needed_on = @attempts.last()?.recorded_on else @opened_on
  advice = @stage.advice() else return needed_on

  // Advice can have an earlier date, if the line's time zone was moved west in between.
  if days_between(advice.given_on, needed_on) > 0 { advice.given_on } else { needed_on }
}

pub fn Case.advise(edit self, advice: Advice, call_on: Date) {
  // Only a failure bars advice, so what the farmer couldn't try can be given again.
  claim succeeds
    == (old @stage is :needs_advice
      and not has_failed(old @attempts, advice.recommendation_id, advice.guidance.title)
      and 1 <= days_between(advice.given_on, call_on) <= 365)
  claim if succeeds { @stage == :advised(advice) and @due_on == call_on }

  if has_failed(@attempts, advice.recommendation_id, advice.guidance.title) {
    fail Refusal.failed_before
  }

  if @stage is not :needs_advice { fail Refusal.already_advised }
  check_call_day(call_on, advice.given_on, chosen_by: :adviser)
  @move_to(:advised(advice), call_on)
}

// Takes back advice that was given by mistake. It isn't counted anywhere.
pub fn Case.withdraw(edit self, today: Date) -> Advice {
  advice = @stage.advice() else fail Refusal.no_advice
  if @stage is :acted(_, _) { fail Refusal.already_tried }
  @move_to(:needs_advice, today)
  advice
}

pub fn Case.record(edit self, report: Report, today: Date) {
  claim succeeds == answers.is_fair(report, old self, today)
  claim if report is not :ended(:failed(_)) {
    @attempts.count(it => it.outcome is :failed(_))
      == (old @attempts).count(it => it.outcome is :failed(_))
  }

  match report {
    :no_answer => @miss_call(today)
    :not_yet(call_on) => @put_off(call_on, today)
    :acted(acted_on) => @start_waiting(acted_on, today)
    :ended(outcome) => @end_attempt(outcome, today)
    :another_day(ring_on) => @ring_another_day(ring_on, today)
  }
}

pub fn Case.close(edit self, closure: Closure) {
  @hold = none
  @closure = closure
}

pub fn Case.reopen(edit self, today: Date) {
  @closure = none
  @missed_calls = 0
  if days_between(today, @due_on) < 0 { @due_on = today }
}

fn Case.miss_call(edit self, today: Date) {
  @missed_calls += 1
  if days_between(today, @due_on) < 1 { @due_on = days_after(today, 1) }
}

fn Case.put_off(edit self, call_on: Date, today: Date) {
  advice = @stage.advice() else fail Refusal.no_advice
  check_call_day(call_on, today, chosen_by: :adviser)
  @move_to(:advised(advice), call_on)
}

fn Case.ring_another_day(edit self, ring_on: Date, today: Date) {
  check_call_day(ring_on, today, chosen_by: :farmer)

  // Even if the farmer asks, no callback is due before its result can show.
  if @stage is :acted(advice, acted_on) {
    result_day = advice.result_day(acted_on)
    if days_between(ring_on, result_day) > 0 { fail Refusal.asked_too_soon(result_day) }
  }

  @move_to(@stage, ring_on)
}

fn Case.start_waiting(edit self, acted_on: Date, today: Date) {
  // While the waiting days run, the callback is due exactly that long after the farmer acted.
  claim if succeeds
      and (old @stage).advice() is some(told)
      and days_between(acted_on, today) < told.guidance.wait_days {
    days_between(acted_on, @due_on) == told.guidance.wait_days
  }

  advice = @stage.advice() else fail Refusal.no_advice
  @check_acted_day(acted_on, today)
  result_day = advice.result_day(acted_on)
  is_waiting = days_between(today, result_day) > 0
  due_on = if is_waiting { result_day } else { days_after(today, days_to_look_again) }
  @move_to(:acted(advice, acted_on), due_on)
}

fn Case.end_attempt(edit self, outcome: Outcome, today: Date) {
  // A result is accepted on the day that the wait ends, and not a day sooner.
  claim if (old @stage).advice() is some(told) and outcome is :helped(day) | :failed(day) {
    succeeds
      == (case_rules.may_have_acted_on(old self, day)
        and days_between(day, today) >= told.guidance.wait_days)
  }

  // A farmer who couldn't try something never loses any advice by saying so.
  claim if outcome is :not_tried(_) {
    every id: Text {
      every title: Text {
        has_failed(@attempts, id, title) == has_failed(old @attempts, id, title)
      }
    }
  }

  advice = @stage.advice() else fail Refusal.no_advice
  if outcome is :helped(acted_on) | :failed(acted_on) {
    @check_acted_day(acted_on, today)
    result_day = advice.result_day(acted_on)
    if days_between(today, result_day) > 0 { fail Refusal.too_early(result_day) }
  }

  @attempts.push(Attempt { advice, outcome, recorded_on: today })
  @move_to(:needs_advice, today)
  if outcome is :helped(_) { @close(:solved) }
}

// Each of these moves follows a talk with the farmer, so the count of missed calls starts again.
fn Case.move_to(edit self, take stage: Stage, due_on: Date) {
  @stage = stage
  @due_on = due_on
  @missed_calls = 0
}

fn check_call_day(call_on: Date, today: Date, chosen_by: Chooser) {
  if not (1 <= days_between(today, call_on) <= 365) { fail Refusal.day_out_of_range(chosen_by) }
}

fn Case.check_acted_day(self, acted_on: Date, today: Date) {
  if days_between(today, acted_on) > 0 { fail Refusal.acted_in_future }
  earliest_day = @earliest_day_acted()
  if days_between(earliest_day, acted_on) < 0 { fail Refusal.acted_too_soon(earliest_day) }
}
