// What each figure means, for the claims about what Results and the suggestions send. None of this
// is run, and it shares no code with scores.stet or tallies.stet, which it checks.
import time { Date, days_between }
import ../share/barriers { Barrier }
import ../share/names
import ../share/periods { Period }
import ./choices { Choice }
import ./model/attempts { Advice, Attempt, Outcome }
import ./model/casework { Case, Closure }
import ./model/contacts { Farmer }
import ./model/tallies { BarrierCount, Tally }
import ./state { State }

pub type Figure =
  | given
  | helped
  | failed
  | untried
  | stopped_by(Barrier)
  | pending
  | lost
  | lost_by(Closure)

// A recommendation's figure, over every saved case of its problem.
pub spec fn counted(db: State, id: Str, figure: Figure) -> Int {
  counted_within(db, id, figure, Period {}, none)
}

// With a village's key, this is over just the cases of the farmers who have that village now.
pub spec fn counted_within(
  db: State,
  id: Str,
  figure: Figure,
  period: Period,
  village: Text?,
) -> Int {
  listed = db.recommendations.row(id) else return 0
  question = Question { problem_id: listed.problem_id, id, figure, period, village }
  counted_in(db.cases.contents(), db.farmers.contents(), question)
}

// The same for the days and the village in a page's address.
pub spec fn counted_for(db: State, id: Str, figure: Figure, choice: Choice) -> Int {
  counted_within(db, id, figure, days_in(choice), village_in(choice))
}

pub spec fn days_in(choice: Choice) -> Period {
  Period {
    first: if choice.first == "" { none } else { Date.parse(choice.first) },
    last: if choice.last == "" { none } else { Date.parse(choice.last) },
  }
}

pub spec fn village_in(choice: Choice) -> Text? {
  if choice.no_village {
    ""
  } else if choice.village != "" {
    names.key(choice.village)
  } else {
    none
  }
}

// Whether Results has to list the recommendations for this problem.
pub spec fn is_chosen(db: State, problem_id: Str, choice: Choice) -> Bool {
  db.problems.row(problem_id) is some(problem)
    and (choice.crop == "" or names.key(problem.crop) == names.key(choice.crop))
}

pub spec data Question {
  problem_id: Text,
  id: Text,
  figure: Figure,
  period: Period = Period {},
  village: Text? = none,
}

pub spec fn counted_in(
  cases: SpecMap<Text, Case>,
  farmers: SpecMap<Text, Farmer>,
  question: Question,
) -> Int {
  cases.entry_list().sum(it => share_of(it.value, farmers, question))
}

// What one case adds to the answer.
pub spec fn share_of(case: Case, farmers: SpecMap<Text, Farmer>, question: Question) -> Int {
  Question { problem_id, id, figure, period, village } = question
  is_there = village is none
    or (farmers.get(case.farmer_id) is some(farmer) and village == names.key(farmer.village))
  if case.problem_id == problem_id and is_there { figure_in(case, id, figure, period) } else { 0 }
}

pub spec fn figure_in(case: Case, id: Str, figure: Figure, period: Period) -> Int {
  attempts_in(case.attempts, id, figure, period) + match case.stage {
    :advised(advice) | :acted(advice, _) =>
      Int(is_asked_about(advice, id, period) and unfinished_counts_as(case.closure, figure))
    :needs_advice => 0
  }
}

// Advice belongs to the day that it was entered.
spec fn is_asked_about(advice: Advice, id: Str, period: Period) -> Bool {
  advice.recommendation_id == id
    and (if period.first is some(first) { days_between(first, advice.given_on) >= 0 })
    and (if period.last is some(last) { days_between(last, advice.given_on) <= 0 })
}

// For advice that has no outcome yet, in a case with this closure.
spec fn unfinished_counts_as(closure: Closure?, figure: Figure) -> Bool {
  closure != :mistake and match figure {
    :given => true
    :pending => closure is none
    :lost => closure is not none
    :lost_by(reason) => closure == reason
    :helped | :failed | :untried | :stopped_by(_) => false
  }
}

pub spec fn attempts_in(past: [Attempt], id: Str, figure: Figure, period: Period) -> Int {
  past.count(it => is_asked_about(it.advice, id, period) and counts_as(it.outcome, figure))
}

pub spec fn counts_as(outcome: Outcome, figure: Figure) -> Bool {
  figure is :given or match outcome {
    :helped(_) => figure is :helped
    :failed(_) => figure is :failed
    :not_tried(barrier) => figure is :untried or figure == :stopped_by(barrier)
  }
}

// Whether a suggestion has this figure.
pub spec fn is_of_outcomes(figure: Figure) -> Bool {
  figure is :helped | :failed | :untried | :stopped_by(_)
}

// The figure that a reader takes from a tally and the reasons beside it.
pub spec fn shown_by(tally: Tally, barriers: [BarrierCount], figure: Figure) -> Int {
  match figure {
    :helped => tally.helped
    :failed => tally.failed
    :untried => tally.untried
    :stopped_by(barrier) => barriers.sum(it => if it.barrier == barrier { it.count } else { 0 })
    :given | :pending | :lost | :lost_by(_) => 0
  }
}

// Two books of cases have the same figure if each case adds as much to it in both.
pub proof fn same_cases_count_alike(
  one: SpecMap<Text, Case>,
  other: SpecMap<Text, Case>,
  farmers: SpecMap<Text, Farmer>,
  question: Question,
) {
  require every key: Text {
    one.has(key) == other.has(key)
      and if one.get(key) is some(first) and other.get(key) is some(second) {
        share_of(first, farmers, question) == share_of(second, farmers, question)
      }
  }

  decreases one.size()
  claim counted_in(one, farmers, question) == counted_in(other, farmers, question)

  if one.keys().first() is some(key) {
    same_cases_count_alike(one.without(key), other.without(key), farmers, question)
  } else if other.keys().first() is some(key) {
    prove one.get(key) is not none
  }
}
