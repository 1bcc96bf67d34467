// What each figure means, for the claims about what Results and the suggestions send. None of this
// is run, and it shares no code with scores.stet or tallies.stet, which it checks.
import ./model/attempts { Attempt, Barrier, Outcome }
import ./model/casework { Case, Closure }
import ./model/tallies { BarrierCount, Tally }
import ./state { State }

pub type Figure =
  | given
  | helped
  | failed
  | untried
  | stopped_by(Barrier)
  | pending
  | lost
  | lost_by(Closure)

// A recommendation's figure, over every saved case of its problem.
pub spec fn counted(db: State, id: Str, figure: Figure) -> Int {
  listed = db.recommendations.row(id) else return 0
  counted_in(db.cases.contents(), listed.problem_id, id, figure)
}

pub spec fn counted_in(
  cases: SpecMap<Text, Case>,
  problem_id: Str,
  id: Str,
  figure: Figure,
) -> Int {
  cases.entry_list()
    .sum(it => if it.value.problem_id == problem_id { figure_in(it.value, id, figure) } else { 0 })
}

pub spec fn figure_in(case: Case, id: Str, figure: Figure) -> Int {
  attempts_in(case.attempts, id, figure) + match case.stage {
    :advised(advice) | :acted(advice, _) =>
      Int(advice.recommendation_id == id and unfinished_counts_as(case.closure, figure))
    :needs_advice => 0
  }
}

// For advice that has no outcome yet, in a case with this closure.
spec fn unfinished_counts_as(closure: Closure?, figure: Figure) -> Bool {
  closure != :mistake and match figure {
    :given => true
    :pending => closure is none
    :lost => closure is not none
    :lost_by(reason) => closure == reason
    :helped | :failed | :untried | :stopped_by(_) => false
  }
}

pub spec fn attempts_in(past: [Attempt], id: Str, figure: Figure) -> Int {
  past.count(it => it.advice.recommendation_id == id and counts_as(it.outcome, figure))
}

pub spec fn counts_as(outcome: Outcome, figure: Figure) -> Bool {
  figure is :given or match outcome {
    :helped(_) => figure is :helped
    :failed(_) => figure is :failed
    :not_tried(barrier) => figure is :untried or figure == :stopped_by(barrier)
  }
}

// Whether a suggestion has this figure.
pub spec fn is_of_outcomes(figure: Figure) -> Bool {
  figure is :helped | :failed | :untried | :stopped_by(_)
}

// The figure that a reader takes from a tally and the reasons beside it.
pub spec fn shown_by(tally: Tally, barriers: [BarrierCount], figure: Figure) -> Int {
  match figure {
    :helped => tally.helped
    :failed => tally.failed
    :untried => tally.untried
    :stopped_by(barrier) => barriers.sum(it => if it.barrier == barrier { it.count } else { 0 })
    :given | :pending | :lost | :lost_by(_) => 0
  }
}

// Two books of cases have the same figure if each case adds as much to it in both.
pub proof fn same_cases_count_alike(
  one: SpecMap<Text, Case>,
  other: SpecMap<Text, Case>,
  problem_id: Str,
  id: Str,
  figure: Figure,
) {
  require every key: Text {
    one.get(key)?.problem_id == other.get(key)?.problem_id
      and if one.get(key) is some(first) and other.get(key) is some(second) {
        figure_in(first, id, figure) == figure_in(second, id, figure)
      }
  }

  decreases one.size()
  claim counted_in(one, problem_id, id, figure) == counted_in(other, problem_id, id, figure)

  if one.keys().first() is some(key) {
    same_cases_count_alike(one.without(key), other.without(key), problem_id, id, figure)
  } else if other.keys().first() is some(key) {
    prove one.get(key) is not none
  }
}
