// How each recommendation has done. Every figure is counted from the cases when it's asked for.
import fields
import time { Date }
import server/backend { User }
import ./access
import ./model/attempts { Outcome }
import ./model/tallies { BarrierCount, Tally, count_barriers }
import ./state { State }

// `pending` counts the open cases that are still following the advice.
pub data Score { tally: Tally, barriers: List<BarrierCount>, pending: Int }

pub data ResultRow {
  key id: Text,
  title: Text,
  crop: Text,
  problem: Text,
  is_retired: Bool,
  score: Score,
}

pub ResultRow is fields.Fields

pub data Overview { total: Score, rows: List<ResultRow> }

// What one farmer said in the end about some advice.
pub data FieldReport { case_id: Text, farmer: Text, outcome: Outcome, day: Date, note: Text }

pub data Detail { row: ResultRow, latest: List<FieldReport> }

const max_reports = 50

data Findings { outcomes: List<Outcome> = [], pending: Int = 0 }

export query overview(_user: User, db: State) -> Overview {
  var rows = List<ResultRow>(), total = Findings {}
  for problem_id in db.problems.all_by(it => it.identity).keys() {
    for id, findings in findings_for(db, problem_id) {
      rows.push(result_row(db, id, findings))
      total.outcomes.extend(findings.outcomes)
      total.pending += findings.pending
    }
  }

  Overview { total: total.score(), rows }
}

export query detail(_user: User, db: State, id: Text) -> Detail {
  problem_id = access.recommendation(db, id).problem_id
  row = result_row(db, id, findings_for(db, problem_id)[id])
  Detail { row, latest: latest_reports(db, problem_id, id) }
}

// Has an entry for each of the problem's recommendations, even one that has never been given.
fn findings_for(db: State, problem_id: Str) -> Map<Text, Findings> {
  ids = db.recommendations.all_with_key(it => it.problem, problem_id).keys()
  var found = Map.of(ids, id => (id, Findings {}))
  for row in db.cases.all_with_key(it => it.problem, problem_id) {
    case = row.value()
    for attempt in case.attempts {
      found[attempt.advice.recommendation_id].outcomes.push(attempt.outcome)
    }

    if case.closure is none and case.stage.advice() is some(advice) {
      found[advice.recommendation_id].pending += 1
    }
  }

  found
}

fn Findings.score(self) -> Score {
  Score { tally: Tally.of(@outcomes), barriers: count_barriers(@outcomes), pending: @pending }
}

fn result_row(db: State, id: Str, findings: Findings) -> ResultRow {
  listed = access.recommendation(db, id)
  problem = access.problem(db, listed.problem_id)
  ResultRow {
    id,
    title: listed.guidance.title,
    crop: problem.crop,
    problem: problem.name,
    is_retired: listed.is_retired,
    score: findings.score(),
  }
}

fn latest_reports(db: State, problem_id: Str, id: Str) -> List<FieldReport> {
  var places = List<(Date, Text, Int)>()
  for row in db.cases.all_with_key(it => it.problem, problem_id) {
    for position, attempt in row.value().attempts {
      if attempt.advice.recommendation_id == id {
        places.push((attempt.recorded_on, row.key(), position))
      }
    }
  }

  places.sort()
  places.reverse()
  places.truncate(max_reports)
  places.map(((_, case_id, position)) => reports_in(db, case_id)[position])
}

// Gives one report for each of the case's attempts, in the same order.
fn reports_in(db: State, case_id: Str) -> List<FieldReport> {
  farmer = access.farmer(db, access.case(db, case_id).farmer_id).name
  db.entries.all().under(case_id).values().filter_map(entry => {
    :called(:ended(outcome)) = entry.event else return none
    FieldReport { case_id, farmer, outcome, day: entry.day, note: entry.note }
  })
}
