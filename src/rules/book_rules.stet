// How the advice book may change. `State.rules` asks this of every change.
import server/saved_state { Tx }
import ../state { State }

pub fn check(before: State, after: State, edit tx: Tx, is_senior: Bool) {
  State { problems, recommendations, .. } = after

  // Rule 17.
  var kept = tx.keeps_rule(
    "only a senior can rename a problem",
    is_senior or problems.all_old_rows(before.problems, _ => false),
  )
  proved require kept

  // Rule 17.
  kept = tx.keeps_rule(
    "only a senior can write advice",
    is_senior or recommendations.all_changes(before.recommendations, (_, _, _) => false),
  )
  proved require kept

  // Rule 6. A case knows its advice by id, so moving or removing that would lose its results.
  kept = tx.keeps_rule(
    "advice stays in the book, under its problem",
    recommendations.all_changes(before.recommendations, (_, was, saved) => {
      was is none or was?.problem_id == saved?.problem_id
    }),
  )
  proved require kept

  // This has no number. It's under "Names and searches" in NOTES.md.
  tx.guard_rule("no problem or advice is listed twice", lists_nothing_twice(before, after))
}

// Twins that an earlier release let in can stay, so this tests only the names that are new.
fn lists_nothing_twice(before: State, after: State) -> Bool {
  State { problems, recommendations, .. } = after
  problems.all_new_values(
    before.problems,
    problem => problem.identity(),
    identity => problems.count_by(it => it.identity, identity) == 1,
  )
    and recommendations.all_new_values(
      before.recommendations,
      recommendation => recommendation.identity(),
      identity => recommendations.count_by(it => it.identity, identity) == 1,
    )
}
