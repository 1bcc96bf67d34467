// What each figure means, for the claims about what Results and the suggestions send. None of this
// is run, and it shares no code with scores.stet or tallies.stet, which it checks.
import ./model/attempts { Attempt, Barrier, Outcome }
import ./model/casework { Case }
import ./model/tallies { BarrierCount, Tally }
import ./state { State }

pub type Figure = helped | failed | untried | stopped_by(Barrier) | pending

// A recommendation's figure, over every saved case of its problem.
pub spec fn counted(db: State, id: Str, figure: Figure) -> Int {
  listed = db.recommendations.row(id) else return 0
  counted_in(db.cases.contents(), listed.problem_id, id, figure)
}

pub spec fn counted_in(
  cases: SpecMap<Text, Case>,
  problem_id: Str,
  id: Str,
  figure: Figure,
) -> Int {
  cases.entry_list()
    .sum(it => if it.value.problem_id == problem_id { figure_in(it.value, id, figure) } else { 0 })
}

pub spec fn figure_in(case: Case, id: Str, figure: Figure) -> Int {
  if figure is not :pending { return attempts_in(case.attempts, id, figure) }
  match case.stage {
    :advised(advice) | :acted(advice, _) =>
      Int(case.closure is none and advice.recommendation_id == id)
    :needs_advice => 0
  }
}

pub spec fn attempts_in(past: [Attempt], id: Str, figure: Figure) -> Int {
  past.count(it => it.advice.recommendation_id == id and counts_as(it.outcome, figure))
}

pub spec fn counts_as(outcome: Outcome, figure: Figure) -> Bool {
  match outcome {
    :helped(_) => figure is :helped
    :failed(_) => figure is :failed
    :not_tried(barrier) => figure is :untried or figure == :stopped_by(barrier)
  }
}

// The figure that a reader takes from a tally and the reasons beside it.
pub spec fn shown_by(tally: Tally, barriers: [BarrierCount], figure: Figure) -> Int {
  match figure {
    :helped => tally.helped
    :failed => tally.failed
    :untried => tally.untried
    :stopped_by(barrier) => barriers.sum(it => if it.barrier == barrier { it.count } else { 0 })
    :pending => 0
  }
}

// Two books of cases have the same figure if each case adds as much to it in both.
pub proof fn same_cases_count_alike(
  one: SpecMap<Text, Case>,
  other: SpecMap<Text, Case>,
  problem_id: Str,
  id: Str,
  figure: Figure,
) {
  require every key: Text {
    one.get(key)?.problem_id == other.get(key)?.problem_id
      and if one.get(key) is some(first) and other.get(key) is some(second) {
        figure_in(first, id, figure) == figure_in(second, id, figure)
      }
  }

  decreases one.size()
  claim counted_in(one, problem_id, id, figure) == counted_in(other, problem_id, id, figure)

  if one.keys().first() is some(key) {
    same_cases_count_alike(one.without(key), other.without(key), problem_id, id, figure)
  } else if other.keys().first() is some(key) {
    prove one.get(key) is not none
  }
}
