// Gathers what came of each recommendation. Results and the suggestions both get their figures
// here, and figures.stet says what those have to be.
import ./figures { Figure, counted, counted_in, counts_as, figure_in }
import ./model/attempts { Barrier, Outcome }
import ./model/casework { Case }
import ./model/tallies { BarrierCount, Tally, count_barriers }
import ./state { State }

// `pending` counts the open cases that are still following the advice.
pub data Score { tally: Tally, barriers: List<BarrierCount>, pending: Int }

pub data Findings { outcomes: List<Outcome> = [], pending: Int = 0 }

pub fn Findings.score(self) -> Score {
  claim every figure: Figure { result.figure(figure) == @figure(figure) }

  score = Score {
    tally: Tally.of(@outcomes),
    barriers: count_barriers(@outcomes),
    pending: @pending,
  }

  prove every barrier: Barrier {
    @figure(:stopped_by(barrier)) == @outcomes.count(it => it == :not_tried(barrier))
  }

  prove @figure(:helped) == score.tally.helped
  prove @figure(:failed) == score.tally.failed
  prove @figure(:untried) == score.tally.untried
  score
}

pub fn Findings.add(edit self, more: Findings) {
  claim every figure: Figure {
    @figure(figure) == (old self).figure(figure) + more.figure(figure)
  }

  @outcomes.extend(more.outcomes)
  @pending += more.pending
}

// Has an entry for each of the problem's recommendations, even one that has never been given.
pub fn findings_for(db: State, problem_id: Str) -> Map<Text, Findings> {
  claim every id: Text {
    result.has(id) == (db.recommendations.row(id)?.problem_id == problem_id)
  }

  claim every id, findings in result {
    every figure: Figure { findings.figure(figure) == counted(db, id, figure) }
  }

  ids = db.recommendations.all_with_key(it => it.problem, problem_id).keys()
  var found = Map.of(ids, id => (id, Findings {}))
  spec var left = db.cases.contents()
  for row in db.cases.all_with_key(it => it.problem, problem_id) {
    invariant every id: Text {
      found.has(id) == (db.recommendations.row(id)?.problem_id == problem_id)
    }

    // `left` has the cases that the walk has still to give, and those of other problems.
    invariant every key: Text {
      _rest.rows_left().get(key)
        == if left.get(key)?.problem_id == problem_id { left.get(key) } else { none }
    }

    invariant every id, findings in found {
      every figure: Figure {
        findings.figure(figure) + counted_in(left, problem_id, id, figure)
          == counted_in(db.cases.contents(), problem_id, id, figure)
      }
    }

    add_case(edit found, row.value())
    spec left = left.without(row.key())
  }

  prove every id: Text {
    every figure: Figure { counted_in(left, problem_id, id, figure) == 0 }
  }

  found
}

fn add_case(edit found: Map<Text, Findings>, case: Case) {
  claim every id: Text { found.has(id) == (old found).has(id) }
  claim every id, findings in found {
    every figure: Figure {
      findings.figure(figure) == (old found)[id].figure(figure) + figure_in(case, id, figure)
    }
  }

  for done, attempt in case.attempts {
    invariant every id, findings in found {
      findings.pending == (old found)[id].pending and every figure: Figure {
        findings.outcomes.count(it => counts_as(it, figure))
          == (old found)[id].outcomes.count(it => counts_as(it, figure))
            + figures.attempts_in(case.attempts[..done], id, figure)
      }
    }

    found[attempt.advice.recommendation_id].outcomes.push(attempt.outcome)
  }

  if case.closure is none and case.stage.advice() is some(advice) {
    found[advice.recommendation_id].pending += 1
  }
}

// ## For the claims

pub spec fn Score.figure(self, figure: Figure) -> Int {
  if figure is :pending { @pending } else { figures.shown_by(@tally, @barriers, figure) }
}

pub spec fn Findings.figure(self, figure: Figure) -> Int {
  if figure is :pending { @pending } else { @outcomes.count(it => counts_as(it, figure)) }
}
