// How each recommendation has done. Every figure is counted from the cases when it's asked for.
import fields
import server/backend { User }
import ../share/names
import ../share/periods { Period }
import ./access
import ./choices { Choice }
import ./field_reports { FieldReport }
import ./figures { Figure, counted_for, counted_within, days_in, is_chosen, village_in }
import ./scores { Findings, Giving, Score, findings_for }
import ./state { State }
import ./villages { Villages }

pub data ResultRow {
  key id: Text,
  title: Text,
  crop: Text,
  problem: Text,
  is_retired: Bool,
  score: Score,
}

pub ResultRow is fields.Fields

// `village` is the village's key, and `name` is "" for no village.
pub data VillageRow { key village: Text, name: Text, score: Score }

pub VillageRow is fields.Fields

pub data Overview { total: Score, rows: List<ResultRow> }

pub data Detail { row: ResultRow, villages: List<VillageRow>, latest: List<FieldReport> }

pub data Breakdown { row: ResultRow, villages: List<VillageRow> }

export query overview(_user: User, db: State, choice: Choice) -> Overview {
  claim if succeeds {
    every row in result.rows { is_counted_truly(db, choice, row) }
  }

  claim if succeeds {
    every figure: Figure {
      result.total.figure(figure) == result.rows.sum(row => row.score.figure(figure))
    }
  }

  // It lists just the chosen crop's recommendations, even one that's retired or wasn't given.
  claim if succeeds {
    every id: Text { has_row(result.rows, id) == is_listed(db, id, choice) }
  }

  (period, village, known) = (choice.period(), choice.village_key(), Villages(db))
  chosen = chosen_advice(db, known, choice, period)
  var rows = List<ResultRow>(), total = Findings {}
  for done, (id, everywhere) in chosen {
    invariant adds_up(total, rows) and every row in rows { is_counted_truly(db, choice, row) }
    invariant every other: Text { has_row(rows, other) == has_advice(chosen[..done], other) }

    findings = everywhere.in_village(village)
    rows.push(result_row(db, id, findings))
    total.add(findings)
  }

  Overview { total: total.score(), rows }
}

// The choice's crop makes no difference here.
export query detail(_user: User, db: State, id: Text, choice: Choice) -> Detail {
  claim if succeeds {
    result.row.id == id and is_counted_truly(db, choice, result.row)
  }

  claim if succeeds { is_split_truly(db, choice, result.row, result.villages) }

  problem_id = access.recommendation(db, id).problem_id
  (period, village, known) = (choice.period(), choice.village_key(), Villages(db))
  findings = findings_for(db, known, problem_id, period)[id]
  Breakdown { row, villages: by_village } = take break_down(db, known, choice, id, findings)
  Detail {
    row,
    villages: by_village,
    latest: field_reports.latest(db, known, problem_id, id, period, village),
  }
}

// Rule 12. The download gets the rows of `overview`, each with the villages of its `detail`.
pub fn breakdowns(db: State, choice: Choice) -> List<Breakdown> {
  claim if succeeds {
    every it in result { is_true_breakdown(db, choice, it) }
  }

  claim if succeeds {
    every id: Text { has_breakdown(result, id) == is_listed(db, id, choice) }
  }

  (period, known) = (choice.period(), Villages(db))
  chosen_advice(db, known, choice, period)
    .map(((id, findings)) => break_down(db, known, choice, id, findings))
}

// Gives the id of each recommendation that Results lists, in its usual order, with the findings for
// the period in every village.
fn chosen_advice(
  db: State,
  known: Villages,
  choice: Choice,
  period: Period,
) -> List<(Text, Findings)> {
  claim every (id, findings) in result { are_found_truly(db, period, id, findings) }
  claim every id: Text { has_advice(result, id) == is_listed(db, id, choice) }

  var chosen = List<(Text, Findings)>()
  problem_ids = problems_of(db, choice)
  for done, problem_id in problem_ids {
    invariant every (id, findings) in chosen { are_found_truly(db, period, id, findings) }
    invariant every id: Text {
      has_advice(chosen, id) == is_under(db, id, problem_ids[..done])
    }

    chosen.append(findings_for(db, known, problem_id, period).into_list())
  }

  chosen
}

fn break_down(
  db: State,
  known: Villages,
  choice: Choice,
  id: Str,
  findings: Findings,
) -> Breakdown {
  proved require are_found_truly(db, days_in(choice), id, findings)

  claim if succeeds {
    result.row.id == id and is_true_breakdown(db, choice, result)
  }

  chosen = findings.in_village(choice.village_key())
  Breakdown { row: result_row(db, id, chosen), villages: village_rows(chosen, known.spellings) }
}

// Gives their ids in Results' usual order, which is by crop and then by name.
fn problems_of(db: State, choice: Choice) -> List<Text> {
  claim every id: Text { result.has(id) == is_chosen(db, id, choice) }

  crop = choice.crop_key()
  in_order = db.problems.all_by(it => it.identity).keys()
  prove every id: Text { in_order.has(id) == db.problems.has(id) }
  in_order.filter(id => crop is none or crop == db.problems.get(id).map(it => names.key(it.crop)))
}

fn result_row(db: State, id: Str, findings: Findings) -> ResultRow {
  claim if succeeds {
    result.id == id
      and every figure: Figure { result.score.figure(figure) == findings.figure(figure) }
  }

  listed = access.recommendation(db, id)
  problem = access.problem(db, listed.problem_id)
  ResultRow {
    id,
    title: listed.guidance.title,
    crop: problem.crop,
    problem: problem.name,
    is_retired: listed.is_retired,
    score: findings.score(),
  }
}

// Has a row for each village where the advice was given, in the order of `spellings`.
fn village_rows(findings: Findings, spellings: Map<Text, Text>) -> List<VillageRow> {
  claim every row in result {
    row.score.given > 0 and every figure: Figure {
      row.score.figure(figure) == findings.figure_at(figure, row.village)
    }
  }

  claim every figure: Figure {
    result.sum(it => it.score.figure(figure)) == findings.figure(figure)
  }

  groups = findings.givings.group_by(it => it.village)
  prove every village, group in groups {
    every figure: Figure {
      group.count(it => scores.adds_to(it.fate, figure)) == findings.figure_at(figure, village)
    }
  }

  rows = groups.entry_list().map(group => village_row(group.key, spellings[group.key], group.value))
  prove every figure: Figure {
    rows.sum(it => it.score.figure(figure)) == findings.figure(figure)
  } by {
    sum_by_groups(
      findings.givings,
      it => it.village,
      groups,
      it => Int(scores.adds_to(it.fate, figure)),
    )
  }

  prove every row in rows {
    groups.get(row.village) is some(group) and every figure: Figure {
      row.score.figure(figure) == group.count(it => scores.adds_to(it.fate, figure))
    }
  }

  rows.sorted_by(row => spellings.position(row.village) else panic("it has a spelling"))
}

fn village_row(village: Str, name: Str, givings: List<Giving>) -> VillageRow {
  claim result.village == village and result.score.given == givings.size
  claim every figure: Figure {
    result.score.figure(figure) == givings.count(it => scores.adds_to(it.fate, figure))
  }

  VillageRow { village, name, score: Findings { givings }.score() }
}

// ## For the claims

// Whether these are the advice's findings for the period, in every village.
spec fn are_found_truly(db: State, period: Period, id: Str, findings: Findings) -> Bool {
  every figure: Figure {
    every village: Text? {
      findings.figure_at(figure, village) == counted_within(db, id, figure, period, village)
    }
  }
}

spec fn is_counted_truly(db: State, choice: Choice, row: ResultRow) -> Bool {
  every figure: Figure {
    row.score.figure(figure) == counted_for(db, row.id, figure, choice)
  }
}

// Each village has its own figures and is within the choice, and together they make up the row.
spec fn is_split_truly(db: State, choice: Choice, row: ResultRow, parts: [VillageRow]) -> Bool {
  (every part in parts {
    part.score.given > 0
      and (village_in(choice) is none or village_in(choice) == part.village)
      and every figure: Figure {
        part.score.figure(figure)
          == counted_within(db, row.id, figure, days_in(choice), part.village)
      }
  })
    and every figure: Figure {
      parts.sum(it => it.score.figure(figure)) == row.score.figure(figure)
    }
}

spec fn is_true_breakdown(db: State, choice: Choice, it: Breakdown) -> Bool {
  is_counted_truly(db, choice, it.row) and is_split_truly(db, choice, it.row, it.villages)
}

spec fn has_breakdown(all: [Breakdown], id: Str) -> Bool { all.count(it => it.row.id == id) > 0 }

spec fn is_listed(db: State, id: Str, choice: Choice) -> Bool {
  db.recommendations.row(id) is some(listed) and is_chosen(db, listed.problem_id, choice)
}

spec fn adds_up(total: Findings, rows: [ResultRow]) -> Bool {
  every figure: Figure {
    total.figure(figure) == rows.sum(row => row.score.figure(figure))
  }
}

spec fn has_row(rows: [ResultRow], id: Str) -> Bool { rows.count(row => row.id == id) > 0 }

spec fn has_advice(chosen: [(Text, Findings)], id: Str) -> Bool {
  chosen.count(it => it.0 == id) > 0
}

spec fn is_under(db: State, id: Str, problem_ids: [Text]) -> Bool {
  db.recommendations.row(id) is some(listed) and problem_ids.has(listed.problem_id)
}
