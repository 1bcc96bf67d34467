// Which advice a case is offered, and in what order, for the claims about the suggestions. None of
// this is run, and it shares no code with suggestions.stet, which it checks.
import ../share/names
import ./figures { Question, counted, same_cases_count_alike }
import ./model/attempts { Attempt }
import ./model/casework { Case }
import ./state { State }

pub spec fn may_offer(db: State, case: Case, id: Str) -> Bool {
  db.recommendations.row(id) is some(listed)
    and listed.problem_id == case.problem_id
    and not listed.is_retired
    and not has_failed_in(case, id, listed.guidance.title)
}

// Ids sort in the order that advice was written, which settles a tie.
pub spec fn goes_before(db: State, case: Case, first: Text, second: Text) -> Bool {
  if is_doubtful(db, case, first) != is_doubtful(db, case, second) {
    return is_doubtful(db, case, second)
  }

  chance(db, first) > chance(db, second)
    or (chance(db, first) == chance(db, second) and first <= second)
}

pub spec fn chance(db: State, id: Str) -> F64 {
  // A proof's numbers have no limit. The figures that are sent always fit.
  helped = Size.of(counted(db, id, :helped)) else return 0.0
  failed = Size.of(counted(db, id, :failed)) else return 0.0
  F64(helped + 1) / F64(helped + failed + 2)
}

// Whether it has failed for this farmer's problem, or they couldn't try it when this case last
// gave it.
pub spec fn is_doubtful(db: State, case: Case, id: Str) -> Bool {
  listed = db.recommendations.row(id) else return false
  title = listed.guidance.title
  case.attempts.last_where(it => is_of(it, id, title))?.outcome is some(:not_tried(_))
    or any case_id: Text {
      db.cases.row(case_id) is some(other)
        and other.farmer_id == case.farmer_id
        and other.problem_id == case.problem_id
        and has_failed_in(other, id, title)
    }
}

spec fn has_failed_in(case: Case, id: Str, title: Str) -> Bool {
  any it in case.attempts { is_of(it, id, title) and it.outcome is :failed(_) }
}

spec fn is_of(attempt: Attempt, id: Str, title: Str) -> Bool {
  attempt.advice.recommendation_id == id
    or names.key(attempt.advice.guidance.title) == names.key(title)
}

// ## Untried advice

// Whether the one change to the book, the farmers and the cases is that this case gained some
// untried advice.
pub spec fn adds_only_untried(before: State, after: State, case_id: Text) -> Bool {
  identical(after.recommendations, before.recommendations)
    and identical(after.farmers, before.farmers)
    and after.cases.differs_only_at(before.cases, case_id)
    and before.cases.row(case_id) is some(was)
    and after.cases.row(case_id) is some(case)
    and case.farmer_id == was.farmer_id
    and case.problem_id == was.problem_id
    and case.attempts.last() is some(newest)
    and newest.outcome is :not_tried(_)
    and identical(case.attempts, was.attempts + [newest])
}

// Rule 1. No advice gains a success or a failure by that.
pub proof fn untried_advice_is_no_result(before: State, after: State, case_id: Text, id: Text) {
  require adds_only_untried(before, after, case_id)
  claim counted(after, id, :helped) == counted(before, id, :helped)
  claim counted(after, id, :failed) == counted(before, id, :failed)

  if before.recommendations.row(id) is some(listed) {
    (cases, later_cases, farmers) =
      (before.cases.contents(), after.cases.contents(), before.farmers.contents())
    successes = Question { problem_id: listed.problem_id, id, figure: :helped }
    same_cases_count_alike(cases, later_cases, farmers, successes)
    same_cases_count_alike(cases, later_cases, farmers, Question { ..successes, figure: :failed })
  }
}

// Every other case is offered the same advice as it was, in the same order.
pub proof fn untried_advice_leaves_the_ranking(
  before: State,
  after: State,
  case_id: Text,
  other_id: Text,
  first: Text,
  second: Text,
) {
  require adds_only_untried(before, after, case_id), other_id != case_id
  claim if before.cases.row(other_id) is some(other) {
    identical(after.cases.row(other_id), some(other))
      and may_offer(after, other, first) == may_offer(before, other, first)
      and goes_before(after, other, first, second) == goes_before(before, other, first, second)
  }

  untried_advice_is_no_result(before, after, case_id, first)
  untried_advice_is_no_result(before, after, case_id, second)
}
