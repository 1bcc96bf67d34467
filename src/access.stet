// Who may see and do what. Queries and mutations get their rows from these functions, and don't
// test the user themselves. An export that's only for seniors says so by taking `Staff`.
import calls
import ./model/advice_book { Problem, Recommendation }
import ./state { State }

// ## What every adviser may read

pub fn problem(db: State, id: Str) -> Problem {
  db.problems.get(id) else fail calls.not_found("That problem isn't in the advice book.")
}

pub fn recommendation(db: State, id: Str) -> Recommendation {
  db.recommendations.get(id) else fail calls.not_found("That advice isn't in the advice book.")
}
