// What recording each of a farmer's answers has to do, for the claims on `callbacks.record` and
// `Case.record`. None of this is run, and it's kept apart from the steps that it checks.
import calls { Seen }
import time { Date, days_between }
import ./cases { Revision }
import ./model/casework { Case, Report }
import ./model/history { Entry }
import ./ranking { adds_only_untried }
import ./rules/case_rules { may_have_acted_on }
import ./state { State }
import ./sums { keeps_advice }

// ## When it's accepted

// Whether the adviser holds the case's callback, and their screen is up to date.
pub spec fn is_at_work(db: State, adviser_id: Str, seen: Seen<Revision>) -> Bool {
  db.cases.row(seen.value.id)?.hold?.adviser_id == adviser_id
    and seen.value.entry_count == db.entries.count_under(seen.value.id)
}

// Whether the case can take this answer today.
pub spec fn is_fair(report: Report, case: Case?, today: Date) -> Bool {
  followed = case?.stage.advice()
  match report {
    :no_answer => true
    :not_yet(call_on) => followed is not none and 1 <= days_between(today, call_on) <= 365
    :acted(acted_on) => may_have_acted_on(case, acted_on) and days_between(acted_on, today) >= 0
    :ended(:helped(acted_on) | :failed(acted_on)) => followed is some(told)
      and may_have_acted_on(case, acted_on)
      and days_between(acted_on, today) >= told.guidance.wait_days
    :ended(:not_tried(_)) => followed is not none
    :another_day(ring_on) => 1 <= days_between(today, ring_on) <= 365
      and if case?.stage is some(:acted(told, acted_on)) {
        days_between(acted_on, ring_on) >= told.guidance.wait_days
      }
  }
}

// ## What it then does

// What's promised of this answer, on top of what `State.rules` asks of every change.
pub spec fn has_its_effect(
  report: Report,
  before: State,
  after: State,
  case_id: Text,
  today: Date,
) -> Bool {
  (was, saved) = (before.cases.row(case_id), after.cases.row(case_id))
  match report {
    :no_answer | :not_yet(_) | :ended(:helped(_) | :failed(_)) => true

    // While the waiting days run, the callback is saved for the day that they end.
    :acted(acted_on) => if was?.stage.advice() is some(told)
        and days_between(acted_on, today) < told.guidance.wait_days {
      saved is some(case) and days_between(acted_on, case.due_on) == told.guidance.wait_days
    }

    // ranking.stet shows that such a change leaves every other case's suggestions in their order.
    :ended(:not_tried(_)) => adds_only_untried(before, after, case_id)

    // Rule 13. This moves the callback, ends the hold and starts the count of missed calls again,
    // and no more. sums.stet shows that such a change leaves every figure as it was.
    :another_day(ring_on) => was is some(previous)
      and saved == Case { ..previous, due_on: ring_on, hold: none, missed_calls: 0 }
      and keeps_advice(before, after, case_id)
  }
}

pub spec fn has_new_entry(before: State, after: State, case_id: Str, entry: Entry) -> Bool {
  any entry_id: Text {
    before.entries.row((case_id, entry_id)) is none
      and after.entries.row((case_id, entry_id)) == entry
  }
}

pub spec fn failures_in(db: State, case_id: Str) -> Int {
  case = db.cases.row(case_id) else return 0
  case.attempts.count(attempt => attempt.outcome is :failed(_))
}
