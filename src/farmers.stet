// Finding a caller, and keeping their details.
import calls { Edit }
import fields
import text_search
import time { Date }
import extra/data_table { Query, ServerPage }
import server/backend { Tx, User }
import server/private_rows { Private }
import ../share/names
import ../share/phone_numbers
import ../share/searches
import ./access
import ./account
import ./model/contacts { Farmer, FarmerName, PhoneNumber, Village }
import ./model/corrections { Contact, Correction }
import ./state { State }

pub data Details { name: FarmerName, village: Village, phone: PhoneNumber }

pub type NumberChange = unchanged | hidden | shown(was: Text, now: Text)

// `name` and `village` have the old value and the new, if they changed.
pub data CorrectionLine {
  day: Date,
  adviser: Text,
  name: (Text, Text)?,
  village: (Text, Text)?,
  phone: NumberChange,
}

// `phone` is none unless the user may see it. The newest correction is first.
pub data Profile {
  id: Text,
  name: FarmerName,
  village: Village,
  phone: PhoneNumber?,
  corrections: List<CorrectionLine>,
}

pub data FarmerRow { key id: Text, name: Text, village: Text, case_count: Int }

pub FarmerRow is fields.Fields

// A search is for words in a name or a village, or else for a whole phone number.
export query list(_user: User, db: State, query: Query) -> ServerPage<FarmerRow> {
  number = phone_numbers.from_search(query.search)
  var found = List<FarmerRow>()
  for row in db.farmers.all() {
    (id, Farmer { name, village }) = (row.key(), row.value())
    if number is some(whole) and not access.has_number(db, id, whole) { continue }
    found.push(FarmerRow { id, name, village, case_count: db.cases.count_by(it => it.farmer, id) })
  }

  if number is none {
    found = searches.matching(found, query.search, it => [it.name, it.village])
  }

  order = query.order("name")
  match order.field {
    "village" => found.sort_by(farmer => text_search.fold(farmer.village))
    "case_count" => found.sort_by(farmer => farmer.case_count)
    else => found.sort_by(farmer => text_search.fold(farmer.name))
  }

  if order.is_descending { found.reverse() }
  query.page_of(found)
}

export query profile(user: User, db: State, id: Text) -> Profile {
  Farmer { name, village } = access.farmer(db, id)
  saved = db.corrections.all().under(id).reversed().values()
  corrections = saved.map(correction => correction_line(db, user, id, correction))
  Profile { id, name, village, phone: access.phone(db, user, id), corrections }
}

pub fn correction_line(db: State, user: User, id: Str, correction: Correction) -> CorrectionLine {
  Correction { day, adviser_id, before, after } = correction
  phone: NumberChange = if before.phone == after.phone {
    :unchanged
  } else if access.corrected_numbers(db, user, id, correction) is some((was, now)) {
    :shown(was, now)
  } else {
    :hidden
  }

  CorrectionLine {
    day,
    adviser: account.name_of(db, adviser_id),
    name: if_changed(before.farmer.name, after.farmer.name),
    village: if_changed(before.farmer.village, after.farmer.village),
    phone,
  }
}

fn if_changed(was: Str, now: Str) -> (Text, Text)? {
  if was == now { none } else { (was, now) }
}

export mutation add(_user: User, edit db: State, edit tx: Tx, details: Details) -> Text {
  check_is_unlisted(db, details)
  id = tx.new_id()
  Contact { farmer, phone } = details.to_contact(id)
  db.farmers.insert(id, farmer)
  db.phones.insert(id, phone)
  id
}

export mutation correct(
  user: User,
  edit db: State,
  edit tx: Tx,
  id: Text,
  change: Edit<Details>,
) -> Details {
  Farmer { name, village } = access.farmer(db, id)
  phone = access.phone(db, user, id) else fail calls.forbidden(
    "Take one of this farmer's callbacks before you change their details."
  )
  saved = Details { name, village, phone }
  details = change.over(saved)
  if details == saved { return details }

  if details.name != name or details.phone != phone { check_is_unlisted(db, details, was: saved) }

  (before, after) = (saved.to_contact(id), details.to_contact(id))
  db.farmers.put(id, after.farmer)
  db.phones.put(id, after.phone)
  correction = Correction { day: db.day_at(tx.now), adviser_id: tx.user_id, before, after }
  db.corrections.insert((id, tx.new_id()), correction)
  details
}

// For a correction, `was` has the old details. Whoever matched those doesn't count: that's the
// farmer themselves, and any twin that an earlier release let in.
fn check_is_unlisted(db: State, details: Details, was: Details? = none) {
  is_listed = db.farmers.all().keys().any(id => {
    is_same_farmer(db, id, details) and not (was is some(saved) and is_same_farmer(db, id, saved))
  })

  if is_listed {
    fail calls.invalid(
      "That farmer is already in the book. Search for their number.",
      field: "name",
    )
  }
}

// A household may share a phone, so two farmers are the same only if their names match too.
fn is_same_farmer(db: State, id: Str, details: Details) -> Bool {
  access.has_number(db, id, details.phone)
    and names.key(access.farmer(db, id).name) == names.key(details.name)
}

fn Details.to_contact(self, id: Str) -> Contact {
  Contact { farmer: Farmer { name: @name, village: @village }, phone: Private(id, @phone) }
}
