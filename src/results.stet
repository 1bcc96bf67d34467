// How each recommendation has done. Every figure is counted from the cases when it's asked for.
import fields
import time { Date }
import server/backend { User }
import ../share/periods { Period }
import ./access
import ./choices { Choice }
import ./figures { Figure, counted_for, is_chosen }
import ./model/attempts { Outcome }
import ./model/names
import ./scores { Findings, Score, findings_for }
import ./state { State }
import ./villages { Villages }

pub data ResultRow {
  key id: Text,
  title: Text,
  crop: Text,
  problem: Text,
  is_retired: Bool,
  score: Score,
}

pub ResultRow is fields.Fields

// `village` is the village's key, and `name` is "" for no village.
pub data VillageRow { key village: Text, name: Text, score: Score }

pub VillageRow is fields.Fields

pub data Overview { total: Score, rows: List<ResultRow> }

// What one farmer said in the end about some advice.
pub data FieldReport { case_id: Text, farmer: Text, outcome: Outcome, day: Date, note: Text }

pub data Detail { row: ResultRow, villages: List<VillageRow>, latest: List<FieldReport> }

pub data Breakdown { row: ResultRow, villages: List<VillageRow> }

const max_reports = 50

export query overview(_user: User, db: State, choice: Choice) -> Overview {
  claim if succeeds {
    every row in result.rows { is_counted_truly(db, choice, row) }
  }

  claim if succeeds {
    every figure: Figure {
      result.total.figure(figure) == result.rows.sum(row => row.score.figure(figure))
    }
  }

  // It lists just the chosen crop's recommendations, even one that's retired or wasn't given.
  claim if succeeds {
    every id: Text {
      has_row(result.rows, id)
        == (db.recommendations.row(id) is some(listed) and is_chosen(db, listed.problem_id, choice))
    }
  }

  (period, village, known) = (choice.period(), choice.village_key(), Villages(db))
  var rows = List<ResultRow>(), total = Findings {}
  problem_ids = problems_of(db, choice.crop_key())
  for done, problem_id in problem_ids {
    invariant adds_up(total, rows) and every row in rows { is_counted_truly(db, choice, row) }
    invariant every id: Text { has_row(rows, id) == is_under(db, id, problem_ids[..done]) }

    found = findings_for(db, known, problem_id, period)
    for id, findings in found {
      invariant adds_up(total, rows) and every row in rows { is_counted_truly(db, choice, row) }
      invariant every other: Text {
        is_done = found.has(other) and not _rest.has(other)
        has_row(rows, other) == (is_done or is_under(db, other, problem_ids[..done]))
      }

      chosen = findings.in_village(village)
      rows.push(result_row(db, id, chosen))
      total.add(chosen)
    }
  }

  Overview { total: total.score(), rows }
}

// The choice's crop makes no difference here.
export query detail(_user: User, db: State, id: Text, choice: Choice) -> Detail {
  claim if succeeds {
    result.row.id == id and is_counted_truly(db, choice, result.row)
  }

  problem_id = access.recommendation(db, id).problem_id
  (period, village, known) = (choice.period(), choice.village_key(), Villages(db))
  chosen = findings_for(db, known, problem_id, period)[id].in_village(village)
  Detail {
    row: result_row(db, id, chosen),
    villages: village_rows(chosen, known.spellings),
    latest: latest_reports(db, known, problem_id, id, period, village),
  }
}

// Gives the rows of `overview`, each with the villages of its `detail`.
pub fn breakdowns(db: State, choice: Choice) -> List<Breakdown> {
  (period, village, known) = (choice.period(), choice.village_key(), Villages(db))
  var all = List<Breakdown>()
  for problem_id in problems_of(db, choice.crop_key()) {
    for id, findings in findings_for(db, known, problem_id, period) {
      chosen = findings.in_village(village)
      all.push(Breakdown {
        row: result_row(db, id, chosen),
        villages: village_rows(chosen, known.spellings),
      })
    }
  }

  all
}

// Gives their ids in Results' usual order, which is by crop and then by name.
fn problems_of(db: State, crop: Text?) -> List<Text> {
  in_order = db.problems.all_by(it => it.identity).keys()
  in_order.filter(id => crop is none or crop == names.key(access.problem(db, id).crop))
}

fn result_row(db: State, id: Str, findings: Findings) -> ResultRow {
  listed = access.recommendation(db, id)
  problem = access.problem(db, listed.problem_id)
  ResultRow {
    id,
    title: listed.guidance.title,
    crop: problem.crop,
    problem: problem.name,
    is_retired: listed.is_retired,
    score: findings.score(),
  }
}

// Has a row for each village where the advice was given, in the order of `spellings`.
fn village_rows(findings: Findings, spellings: Map<Text, Text>) -> List<VillageRow> {
  groups = findings.givings.group_by(it => it.village).entry_list()
  rows = groups.map(group => VillageRow {
    village: group.key,
    name: spellings[group.key],
    score: Findings { givings: group.value }.score(),
  })

  rows.sorted_by(row => spellings.position(row.village) else panic("it has a spelling"))
}

// Entries' ids sort in the order that they were made, across all the cases.
fn latest_reports(
  db: State,
  known: Villages,
  problem_id: Str,
  id: Str,
  period: Period,
  village: Text?,
) -> List<FieldReport> {
  var places = List<(Text, Text)>()
  for row in db.cases.all_with_key(it => it.problem, problem_id) {
    case = row.value()
    is_wanted =
      case.attempts.map(it => it.advice.recommendation_id == id and period.has(it.advice.given_on))
    if not is_wanted.has(true) { continue }
    if village is some(key) and known.key_for(db, case.farmer_id) != key { continue }
    for position, (case_id, entry_id) in calls_that_ended_advice(db, row.key()) {
      if is_wanted[position] { places.push((entry_id, case_id)) }
    }
  }

  places.sort()
  places.reverse()
  places.truncate(max_reports)
  places.map(((entry_id, case_id)) => report_at(db, case_id, entry_id))
}

// Gives one entry's key for each of the case's attempts, in the same order.
fn calls_that_ended_advice(db: State, case_id: Str) -> List<(Text, Text)> {
  var keys = List<(Text, Text)>()
  for row in db.entries.all().under(case_id) {
    if row.read(entry => entry.event is :called(:ended(_))) { keys.push(row.key()) }
  }

  keys
}

fn report_at(db: State, case_id: Str, entry_id: Str) -> FieldReport {
  farmer = access.farmer(db, access.case(db, case_id).farmer_id).name
  entry = db.entries.get((case_id, entry_id)) else panic("its key came from the table")
  :called(:ended(outcome)) = entry.event else panic("it ended some advice")
  FieldReport { case_id, farmer, outcome, day: entry.day, note: entry.note }
}

// ## For the claims

spec fn is_counted_truly(db: State, choice: Choice, row: ResultRow) -> Bool {
  every figure: Figure {
    row.score.figure(figure) == counted_for(db, row.id, figure, choice)
  }
}

spec fn adds_up(total: Findings, rows: [ResultRow]) -> Bool {
  every figure: Figure {
    total.figure(figure) == rows.sum(row => row.score.figure(figure))
  }
}

spec fn has_row(rows: [ResultRow], id: Str) -> Bool { rows.count(row => row.id == id) > 0 }

spec fn is_under(db: State, id: Str, problem_ids: [Text]) -> Bool {
  db.recommendations.row(id) is some(listed) and problem_ids.has(listed.problem_id)
}
