// Rule 18. Proves that a farmer's numbers make no difference to an adviser who may not see them.
// None of this is run. It covers the three exports that get one, and main.stet claims that no other
// does.
import calls { Edit }
import server/backend { Now, Tx, User }
import server/private_rows { Private }
import ./cases
import ./farmers { Details }
import ./model/contacts { PhoneNumber }
import ./model/corrections { Correction }
import ./roles { Role }
import ./state { State }

type Reply<T, E> = sent(T) | refused(E)

pub fn profile_keeps_number(
  edit db: State,
  user: User,
  asked_id: Text,
  farmer_id: Text,
  other_number: PhoneNumber,
) -> ProofOnly<Bool> fails nothing {
  claim result

  spec is_allowed = may_see_number(db, user, farmer_id)
  before = reply(() => farmers.profile(user, db, asked_id))
  db.phones.put(farmer_id, Private(farmer_id, other_number))
  after = reply(() => farmers.profile(user, db, asked_id))
  proof_only(is_allowed or identical(before, after))
}

pub fn profile_hides_corrected_numbers(db: State, user: User, farmer_id: Text) -> ProofOnly<Bool>
    fails nothing {
  claim result

  profile = farmers.profile(user, db, farmer_id) catch _ { return proof_only(true) }
  proof_only(
    may_see_number(db, user, farmer_id)
      or every line in profile.corrections { line.phone is not :shown(_, _) }
  )
}

// All that they can tell of a correction's numbers is whether the two differ.
pub fn correction_keeps_numbers(
  db: State,
  user: User,
  farmer_id: Text,
  correction: Correction,
  other_old: Private<PhoneNumber>,
  other_new: Private<PhoneNumber>,
) -> ProofOnly<Bool> fails nothing {
  claim result

  var other = copy correction
  (other.before.phone, other.after.phone) = (other_old, other_new)
  line = farmers.correction_line(db, user, farmer_id, correction)
  other_line = farmers.correction_line(db, user, farmer_id, other)
  proof_only(
    may_see_number(db, user, farmer_id)
      or (other_old == other_new) != (correction.before.phone == correction.after.phone)
      or identical(line, other_line)
  )
}

pub fn case_file_keeps_number(
  edit db: State,
  user: User,
  now: Now,
  asked_id: Text,
  farmer_id: Text,
  other_number: PhoneNumber,
) -> ProofOnly<Bool> fails nothing {
  claim result

  spec is_allowed = may_see_number(db, user, farmer_id)
  before = reply(() => cases.file(user, db, now, asked_id))
  db.phones.put(farmer_id, Private(farmer_id, other_number))
  after = reply(() => cases.file(user, db, now, asked_id))
  proof_only(is_allowed or identical(before, after))
}

// Correcting another farmer can tell whether a whole number is taken, as a search can.
pub fn correcting_keeps_number(
  db: State,
  edit tx: Tx,
  user: User,
  change: Edit<Details>,
  farmer_id: Text,
  other_number: PhoneNumber,
) -> ProofOnly<Bool> fails nothing {
  claim result

  var one = copy db, other = copy db

  // allow(lost-edit): each run has its own copy, and only the replies are compared.
  other.phones.put(farmer_id, Private(farmer_id, other_number))

  // allow(lost-edit): as above.
  before = reply(() => farmers.correct(user, edit one, edit tx, farmer_id, change))
  after = reply(() => farmers.correct(user, edit other, edit tx, farmer_id, change))
  proof_only(
    may_see_number(db, user, farmer_id) or (before is :refused(_) and identical(before, after))
  )
}

pub spec fn may_see_number(db: State, user: User, farmer_id: Text) -> Bool {
  user.role >= Role.senior.rank() or any case_id: Text {
    db.cases.row(case_id) is some(held)
      and held.farmer_id == farmer_id
      and held.hold?.adviser_id == user.id
  }
}

fn reply<T, E>(ask: fn() -> T fails E) -> Reply<T, E> {
  :sent(ask() catch refusal { return :refused(refusal) })
}
