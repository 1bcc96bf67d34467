// Plain values, for tests that need no server.
import ../model/advice_book { Guidance }
import ../model/attempts { Advice }
import ../model/casework { Case }
import ./days { march }

pub fn neem_on(day: Int) -> Advice {
  guidance = Guidance { title: "Spray neem", instructions: "", wait_days: 7 }
  Advice { recommendation_id: "neem", guidance, given_on: march(day) }
}

// Neem, which needs 7 days, was advised on the 1st, with a callback on the 4th.
pub fn advised_case() -> Case {
  Case {
    farmer_id: "grace",
    problem_id: "worm",
    opened_on: march(1),
    due_on: march(4),
    stage: :advised(neem_on(1)),
  }
}
