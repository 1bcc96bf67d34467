// Gathers what came of each recommendation. Results and the suggestions both get their figures
// here, and figures.stet says what those have to be.
import ./figures { Figure, counted, counted_in, counts_as, figure_in }
import ./model/casework { Case }
import ./model/tallies { BarrierCount, Fate, LossCount, Tally, count_barriers, count_losses }
import ./state { State }

// `pending` counts the open cases that are still following the advice.
pub data Score {
  given: Int,
  tally: Tally,
  barriers: List<BarrierCount>,
  pending: Int,
  lost: Int,
  losses: List<LossCount>,
}

// Has a fate for each time that some advice was given.
pub data Findings { fates: List<Fate> = [] }

pub fn Findings.score(self) -> Score {
  claim every figure: Figure { result.figure(figure) == @figure(figure) }

  outcomes = @fates.filter_map(it => if it is :ended(outcome) { some(outcome) } else { none })
  Score {
    given: @fates.size,
    tally: Tally.of(outcomes),
    barriers: count_barriers(outcomes),
    pending: @fates.count(it => it is :following),
    lost: @fates.count(it => it is :lost(_)),
    losses: count_losses(@fates),
  }
}

pub fn Findings.add(edit self, more: Findings) {
  claim every figure: Figure {
    @figure(figure) == (old self).figure(figure) + more.figure(figure)
  }

  @fates.extend(more.fates)
}

// Has an entry for each of the problem's recommendations, even one that has never been given.
pub fn findings_for(db: State, problem_id: Str) -> Map<Text, Findings> {
  claim every id: Text {
    result.has(id) == (db.recommendations.row(id)?.problem_id == problem_id)
  }

  claim every id, findings in result {
    every figure: Figure { findings.figure(figure) == counted(db, id, figure) }
  }

  ids = db.recommendations.all_with_key(it => it.problem, problem_id).keys()
  var found = Map.of(ids, id => (id, Findings {}))
  spec var left = db.cases.contents()
  for row in db.cases.all_with_key(it => it.problem, problem_id) {
    invariant every id: Text {
      found.has(id) == (db.recommendations.row(id)?.problem_id == problem_id)
    }

    // `left` has the cases that the walk has still to give, and those of other problems.
    invariant every key: Text {
      _rest.rows_left().get(key)
        == if left.get(key)?.problem_id == problem_id { left.get(key) } else { none }
    }

    invariant every id, findings in found {
      every figure: Figure {
        findings.figure(figure) + counted_in(left, problem_id, id, figure)
          == counted_in(db.cases.contents(), problem_id, id, figure)
      }
    }

    add_case(edit found, row.value())
    spec left = left.without(row.key())
  }

  prove every id: Text {
    every figure: Figure { counted_in(left, problem_id, id, figure) == 0 }
  }

  found
}

fn add_case(edit found: Map<Text, Findings>, case: Case) {
  claim every id: Text { found.has(id) == (old found).has(id) }
  claim every id, findings in found {
    every figure: Figure {
      findings.figure(figure) == (old found)[id].figure(figure) + figure_in(case, id, figure)
    }
  }

  for done, attempt in case.attempts {
    invariant every id, findings in found {
      every figure: Figure {
        findings.figure(figure)
          == (old found)[id].figure(figure) + figures.attempts_in(case.attempts[..done], id, figure)
      }
    }

    found[attempt.advice.recommendation_id].fates.push(:ended(attempt.outcome))
  }

  advice = case.stage.advice() else return
  fate: Fate = match case.closure {
    none => :following
    some(:mistake) => return
    some(closure) => :lost(closure)
  }

  found[advice.recommendation_id].fates.push(fate)
}

// ## For the claims

pub spec fn Score.figure(self, figure: Figure) -> Int {
  match figure {
    :given => @given
    :pending => @pending
    :lost => @lost
    :lost_by(closure) => @losses.sum(it => if it.closure == closure { it.count } else { 0 })
    else => figures.shown_by(@tally, @barriers, figure)
  }
}

pub spec fn Findings.figure(self, figure: Figure) -> Int { @fates.count(it => adds_to(it, figure)) }

spec fn adds_to(fate: Fate, figure: Figure) -> Bool {
  match fate {
    :ended(outcome) => counts_as(outcome, figure)
    :following => figure is :given | :pending
    :lost(closure) => figure is :given | :lost or figure == :lost_by(closure)
  }
}
