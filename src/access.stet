// Who may see and do what. Queries and mutations get their rows from these functions, and don't
// test the user themselves. An export that's only for seniors says so by taking `Staff`.
import calls
import server/backend { Tx, User }
import server/private_rows
import ../share/phone_numbers
import ./account
import ./model/advice_book { Problem, Recommendation }
import ./model/casework { Case }
import ./model/contacts { Farmer, PhoneNumber }
import ./model/corrections { Correction }
import ./privacy
import ./roles { Role }
import ./state { State }

// ## What every adviser may read

pub fn problem(db: State, id: Str) -> Problem {
  db.problems.get(id) else fail calls.not_found("That problem isn't in the advice book.")
}

pub fn recommendation(db: State, id: Str) -> Recommendation {
  db.recommendations.get(id) else fail calls.not_found("That advice isn't in the advice book.")
}

pub fn farmer(db: State, id: Str) -> Farmer {
  db.farmers.get(id) else fail calls.not_found("That farmer isn't in the book.")
}

pub fn case(db: State, id: Str) -> Case {
  db.cases.get(id) else fail calls.not_found("That case isn't in the book.")
}

// ## Callbacks

// After this, anyone may take a callback over, so it isn't stranded when its holder goes home.
const hold_time = 1h

pub data Holder { id: Text, name: Text }

// Who has a callback, from one adviser's point of view.
pub type Holding = free | mine | theirs(Holder) | lapsed(Holder)

pub fn holding(db: State, saved: Case, user_id: Str, now: Moment) -> Holding {
  hold = saved.hold else return :free
  if hold.adviser_id == user_id { return :mine }
  holder = Holder { id: hold.adviser_id, name: account.name_of(db, hold.adviser_id) }
  if now < hold.since + hold_time { :theirs(holder) } else { :lapsed(holder) }
}

// Returns the case if the caller may take its callback.
pub fn case_to_hold(db: State, tx: Tx, id: Str) -> Case {
  // The rules would hold if every callback were refused, so this says exactly when one is given.
  claim succeeds
    == (db.cases.row(id) is some(wanted)
      and wanted.closure is none
      and if wanted.hold is some(hold) {
        hold.adviser_id == tx.user_id or tx.now >= hold.since + 1h
      })

  saved = case(db, id)
  if saved.closure is not none { fail calls.invalid("This case has been closed.") }
  if holding(db, saved, tx.user_id, tx.now) is :theirs(holder) {
    fail calls.forbidden("{holder.name} is holding this callback.")
  }

  saved
}

// Returns the case if the caller holds its callback.
pub fn held_case(db: State, tx: Tx, id: Str) -> Case {
  saved = case_to_hold(db, tx, id)
  if saved.hold?.adviser_id != tx.user_id { fail calls.forbidden("Take this callback first.") }
  saved
}

// ## Phone numbers

pub fn is_senior(user: User) -> Bool { user.role >= Role.senior.rank() }

// A phone adviser gets a number only with the callback, so two of them don't ring about one case.
fn may_see_numbers(db: State, user: User, farmer_id: Str) -> Bool {
  claim result == privacy.may_see_number(db, user, farmer_id)

  is_senior(user) or db.is_calling(user.id, farmer_id)
}

pub fn phone(db: State, user: User, farmer_id: Str) -> PhoneNumber? {
  claim if result is not none {
    user.role >= Role.senior.rank() or any case_id: Text {
      db.cases.row(case_id) is some(held)
        and held.farmer_id == farmer_id
        and held.hold?.adviser_id == user.id
    }
  }

  if not may_see_numbers(db, user, farmer_id) { return none }
  stored = try db.phones.get(farmer_id)
  stored.read(private_rows.read_as(farmer_id))
}

// A correction's old and new numbers go only to someone who may see the farmer's number now.
pub fn corrected_numbers(
  db: State,
  user: User,
  farmer_id: Str,
  correction: Correction,
) -> (PhoneNumber, PhoneNumber)? {
  if not may_see_numbers(db, user, farmer_id) { return none }
  reader = private_rows.read_as(farmer_id)
  (try correction.before.phone.read(reader), try correction.after.phone.read(reader))
}

// Any adviser can ask whose a whole number is, since that's how they find a farmer who rings in.
pub fn has_number(db: State, farmer_id: Str, number: Str) -> Bool {
  stored = db.phones.get(farmer_id) else return false
  stored.read(private_rows.read_as(farmer_id)) is some(saved)
    and phone_numbers.are_same(saved, number)
}
