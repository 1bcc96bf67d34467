// Gathers what came of each recommendation. Results and the suggestions both get their figures
// here, and figures.stet says what those have to be.
import ../share/barriers { Barrier }
import ../share/periods { Period }
import ./figures { Figure, Question, counted_within, counted_in, counts_as, figure_in }
import ./model/attempts { Outcome }
import ./model/casework { Case, Closure }
import ./model/tallies { BarrierCount, Fate, LossCount, Tally, count_barriers, count_losses }
import ./state { State }
import ./villages { Villages }

// `pending` counts the open cases that are still following the advice.
pub data Score {
  given: Int,
  tally: Tally,
  barriers: List<BarrierCount>,
  pending: Int,
  lost: Int,
  losses: List<LossCount>,
}

// One time that some advice was given, with the key of the farmer's village.
pub data Giving { village: Text, fate: Fate }

pub data Findings { givings: List<Giving> = [] }

pub fn Findings.score(self) -> Score {
  claim every figure: Figure { result.figure(figure) == @figure(figure) }

  fates = @givings.map(it => it.fate)
  outcomes = outcomes_of(fates)
  score = Score {
    given: fates.size,
    tally: Tally.of(outcomes),
    barriers: count_barriers(outcomes),
    pending: fates.count(it => it is :following),
    lost: fates.count(it => it is :lost(_)),
    losses: count_losses(fates),
  }

  prove every figure: Figure { @figure(figure) == fates.count(it => adds_to(it, figure)) }
  prove every barrier: Barrier {
    @figure(:stopped_by(barrier)) == outcomes.count(it => it == :not_tried(barrier))
  }

  prove every closure: Closure {
    @figure(:lost_by(closure)) == fates.count(it => it == :lost(closure))
  }

  prove @figure(:given) == score.given
  prove @figure(:helped) == score.tally.helped
  prove @figure(:failed) == score.tally.failed
  prove @figure(:untried) == score.tally.untried
  prove @figure(:pending) == score.pending
  prove @figure(:lost) == score.lost
  score
}

fn outcomes_of(fates: [Fate]) -> List<Outcome> {
  claim every figure: Figure {
    if figures.is_of_outcomes(figure) {
      result.count(it => counts_as(it, figure)) == fates.count(it => adds_to(it, figure))
    }
  }

  var outcomes = List<Outcome>()
  for fate in fates {
    if fate is :ended(outcome) { outcomes.push(outcome) }
  }

  outcomes
}

pub fn Findings.add(edit self, more: Findings) {
  claim every figure: Figure {
    @figure(figure) == (old self).figure(figure) + more.figure(figure)
  }

  @givings.extend(more.givings)
}

// Keeps them all if `village` is none.
pub fn Findings.in_village(self, village: Text?) -> Findings {
  claim every figure: Figure { result.figure(figure) == @figure_at(figure, village) }
  claim every figure: Figure {
    every other: Text {
      result.figure_at(figure, other)
        == if village is none or village == other { @figure_at(figure, other) } else { 0 }
    }
  }

  Findings { givings: @givings.filter(it => village is none or village == it.village) }
}

// Has an entry for each of the problem's recommendations, even one that has never been given.
pub fn findings_for(
  db: State,
  known: Villages,
  problem_id: Str,
  period: Period,
) -> Map<Text, Findings> {
  claim every id: Text {
    result.has(id) == (db.recommendations.row(id)?.problem_id == problem_id)
  }

  claim every id, findings in result {
    every figure: Figure {
      every village: Text? {
        findings.figure_at(figure, village) == counted_within(db, id, figure, period, village)
      }
    }
  }

  ids = db.recommendations.all_with_key(it => it.problem, problem_id).keys()
  var found = Map.of(ids, id => (id, Findings {}))
  spec farmers = db.farmers.contents()
  spec var left = db.cases.contents()
  for row in db.cases.all_with_key(it => it.problem, problem_id) {
    invariant every id: Text {
      found.has(id) == (db.recommendations.row(id)?.problem_id == problem_id)
    }

    // `left` has the cases that the walk has still to give, and those of other problems.
    invariant every key: Text {
      _rest.rows_left().get(key)
        == if left.get(key)?.problem_id == problem_id { left.get(key) } else { none }
    }

    invariant every id, findings in found {
      every figure: Figure {
        every village: Text? {
          question = Question { problem_id, id, figure, period, village }
          findings.figure_at(figure, village) + counted_in(left, farmers, question)
            == counted_in(db.cases.contents(), farmers, question)
        }
      }
    }

    case = row.value()
    add_case(edit found, case, period, known.key_for(db, case.farmer_id))
    spec left = left.without(row.key())
  }

  prove every question: Question {
    if question.problem_id == problem_id { counted_in(left, farmers, question) == 0 }
  }

  found
}

fn add_case(edit found: Map<Text, Findings>, case: Case, period: Period, village: Text) {
  claim every id: Text { found.has(id) == (old found).has(id) }
  claim every id, findings in found {
    every figure: Figure {
      every asked: Text? {
        findings.figure_at(figure, asked) - (old found)[id].figure_at(figure, asked)
          == if asked is none or asked == village { figure_in(case, id, figure, period) } else { 0 }
      }
    }
  }

  for done, attempt in case.attempts {
    invariant every id, findings in found {
      every figure: Figure {
        every asked: Text? {
          so_far = figures.attempts_in(case.attempts[..done], id, figure, period)
          findings.figure_at(figure, asked) - (old found)[id].figure_at(figure, asked)
            == if asked is none or asked == village { so_far } else { 0 }
        }
      }
    }

    if not period.has(attempt.advice.given_on) { continue }
    giving = Giving { village, fate: :ended(attempt.outcome) }
    found[attempt.advice.recommendation_id].givings.push(giving)
  }

  advice = case.stage.advice() else return
  if not period.has(advice.given_on) { return }
  fate: Fate = match case.closure {
    none => :following
    some(:mistake) => return
    some(closure) => :lost(closure)
  }

  found[advice.recommendation_id].givings.push(Giving { village, fate })
}

// ## For the claims

pub spec fn Score.figure(self, figure: Figure) -> Int {
  match figure {
    :given => @given
    :pending => @pending
    :lost => @lost
    :lost_by(closure) => tallies.lost_for(@losses, closure)
    else => figures.shown_by(@tally, @barriers, figure)
  }
}

pub spec fn Findings.figure(self, figure: Figure) -> Int {
  @givings.count(it => adds_to(it.fate, figure))
}

pub spec fn Findings.figure_at(self, figure: Figure, village: Text?) -> Int {
  @givings.count(it => (village is none or village == it.village) and adds_to(it.fate, figure))
}

pub spec fn adds_to(fate: Fate, figure: Figure) -> Bool {
  match fate {
    :ended(outcome) => counts_as(outcome, figure)
    :following => figure is :given | :pending
    :lost(closure) => figure is :given | :lost or figure == :lost_by(closure)
  }
}
