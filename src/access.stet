// Who may see and do what. Queries and mutations get their rows from these functions, and don't
// test the user themselves. An export that's only for seniors says so by taking `Staff`.
import calls
import server/backend { User }
import server/private_rows
import ../share/phone_numbers
import ./model/advice_book { Problem, Recommendation }
import ./model/contacts { Farmer, PhoneNumber }
import ./roles { Role }
import ./state { State }

// ## What every adviser may read

pub fn problem(db: State, id: Str) -> Problem {
  db.problems.get(id) else fail calls.not_found("That problem isn't in the advice book.")
}

pub fn recommendation(db: State, id: Str) -> Recommendation {
  db.recommendations.get(id) else fail calls.not_found("That advice isn't in the advice book.")
}

pub fn farmer(db: State, id: Str) -> Farmer {
  db.farmers.get(id) else fail calls.not_found("That farmer isn't in the book.")
}

// ## Phone numbers

pub fn is_senior(user: User) -> Bool { user.role >= Role.senior.rank() }

// A phone adviser gets a number only with the callback, so two of them don't ring about one case.
pub fn phone(db: State, user: User, farmer_id: Str) -> PhoneNumber? {
  claim if result is not none {
    user.role >= Role.senior.rank() or any case_id: Text {
      db.cases.row(case_id) is some(held)
        and held.farmer_id == farmer_id
        and held.hold?.adviser_id == user.id
    }
  }

  their_cases = db.cases.all_with_key(it => it.farmer, farmer_id).values()
  if not is_senior(user) and not their_cases.any(it => it.hold?.adviser_id == user.id) {
    return none
  }

  stored = try db.phones.get(farmer_id)
  stored.read(private_rows.read_as(farmer_id))
}

// Any adviser can ask whose a whole number is, since that's how they find a farmer who rings in.
pub fn has_number(db: State, farmer_id: Str, number: Str) -> Bool {
  stored = db.phones.get(farmer_id) else return false
  stored.read(private_rows.read_as(farmer_id)) is some(saved)
    and phone_numbers.are_same(saved, number)
}
