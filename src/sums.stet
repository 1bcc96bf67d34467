// Proves that the figures add up, whatever is saved. None of this is run. The screens and the
// download are proved to send just these counts.
import time { Date, days_between }
import ../share/periods { Period }
import ./figures { Figure, Question, attempts_in, counted_in, counted_within }
import ./model/attempts { Attempt }
import ./model/casework { Case }
import ./model/contacts { Farmer }
import ./state { State }

// Rule 10. Each time that advice was given counts under one heading, and under no other.
pub proof fn given_is_the_sum_of_the_rest(db: State, id: Text, period: Period, village: Text?) {
  claim counted_within(db, id, :given, period, village)
    == counted_within(db, id, :helped, period, village)
      + counted_within(db, id, :failed, period, village)
      + counted_within(db, id, :untried, period, village)
      + counted_within(db, id, :pending, period, village)
      + counted_within(db, id, :lost, period, village)

  if db.recommendations.row(id) is some(listed) {
    given = Question { problem_id: listed.problem_id, id, figure: :given, period, village }
    cases_add_up(db.cases.contents(), db.farmers.contents(), given)
  }
}

proof fn cases_add_up(cases: SpecMap<Text, Case>, farmers: SpecMap<Text, Farmer>, given: Question) {
  require given.figure is :given
  decreases cases.size()
  claim counted_in(cases, farmers, given)
    == counted_in(cases, farmers, Question { ..given, figure: :helped })
      + counted_in(cases, farmers, Question { ..given, figure: :failed })
      + counted_in(cases, farmers, Question { ..given, figure: :untried })
      + counted_in(cases, farmers, Question { ..given, figure: :pending })
      + counted_in(cases, farmers, Question { ..given, figure: :lost })

  if cases.keys().first() is some(key) and cases.get(key) is some(case) {
    attempts_add_up(case.attempts, given.id, given.period)
    cases_add_up(cases.without(key), farmers, given)
  }
}

proof fn attempts_add_up(past: [Attempt], id: Text, period: Period) {
  claim attempts_in(past, id, :given, period)
    == attempts_in(past, id, :helped, period)
      + attempts_in(past, id, :failed, period)
      + attempts_in(past, id, :untried, period)
  claim attempts_in(past, id, :pending, period) == 0 and attempts_in(past, id, :lost, period) == 0

  if past.size > 0 { attempts_add_up(past[..past.size - 1], id, period) }
}

// Rule 10. Cutting a period in two, between any two days, loses nothing and counts nothing twice.
pub proof fn periods_add_up(
  db: State,
  id: Text,
  figure: Figure,
  whole: Period,
  village: Text?,
  eve: Date,
  day: Date,
) {
  require days_between(eve, day) == 1
  require days_between(whole.first else day, day) >= 0, days_between(eve, whole.last else eve) >= 0
  claim counted_within(db, id, figure, whole, village)
    == counted_within(db, id, figure, Period { ..whole, last: eve }, village)
      + counted_within(db, id, figure, Period { ..whole, first: day }, village)
}

// Whether the one change to the book, the farmers and the cases leaves this case's outcomes alone.
pub spec fn adds_no_outcome(before: State, after: State, case_id: Text) -> Bool {
  identical(after.recommendations, before.recommendations)
    and identical(after.farmers, before.farmers)
    and after.cases.differs_only_at(before.cases, case_id)
    and before.cases.row(case_id) is some(was)
    and after.cases.row(case_id) is some(case)
    and case.farmer_id == was.farmer_id
    and case.problem_id == was.problem_id
    and identical(case.attempts, was.attempts)
}

// Rule 11. Closing a case is such a change, so losing a farmer changes no success rate, anywhere.
pub proof fn lost_advice_is_no_result(
  before: State,
  after: State,
  case_id: Text,
  id: Text,
  figure: Figure,
  period: Period,
  village: Text?,
) {
  require adds_no_outcome(before, after, case_id), figures.is_of_outcomes(figure)
  claim counted_within(after, id, figure, period, village)
    == counted_within(before, id, figure, period, village)

  if before.recommendations.row(id) is some(listed) {
    figures.same_cases_count_alike(
      before.cases.contents(),
      after.cases.contents(),
      before.farmers.contents(),
      Question { problem_id: listed.problem_id, id, figure, period, village },
    )
  }
}

// Whether that change also leaves the case open or closed as it was, and following the same advice.
pub spec fn keeps_advice(before: State, after: State, case_id: Text) -> Bool {
  adds_no_outcome(before, after, case_id)
    and after.cases.row(case_id)?.stage == before.cases.row(case_id)?.stage
    and after.cases.row(case_id)?.closure == before.cases.row(case_id)?.closure
}

// Rule 13. Asking for another day is such a change, so it changes no figure, anywhere.
pub proof fn another_day_changes_no_figure(
  before: State,
  after: State,
  case_id: Text,
  id: Text,
  figure: Figure,
  period: Period,
  village: Text?,
) {
  require keeps_advice(before, after, case_id)
  claim counted_within(after, id, figure, period, village)
    == counted_within(before, id, figure, period, village)

  if before.recommendations.row(id) is some(listed) {
    figures.same_cases_count_alike(
      before.cases.contents(),
      after.cases.contents(),
      before.farmers.contents(),
      Question { problem_id: listed.problem_id, id, figure, period, village },
    )
  }
}
