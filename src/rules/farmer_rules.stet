// How a farmer's details may change. `State.rules` asks this of every change.
import time { Date }
import server/saved_state { Tx }
import ../model/corrections { Contact }
import ../state { State }

pub fn check(before: State, after: State, edit tx: Tx, is_senior: Bool, today: Date) {
  // This has no number. It's under "Farmers' details" in NOTES.md.
  tx.guard_rule(
    "only a senior or a holder corrects a farmer",
    is_senior or all_corrected(before, after, id => before.is_calling(tx.user_id, id)),
  )

  // Rule 9, for the rest.
  var kept = tx.keeps_rule(
    "each change to a farmer adds one correction",
    all_corrected(before, after, id => adds_one_correction(before, after, id)),
  )
  proved require kept

  kept = tx.keeps_rule(
    "corrections are only added, today, in one's own name",
    after.corrections.all_changes(before.corrections, (_, was, saved) => {
      was is none and saved?.adviser_id == tx.user_id and saved?.day == today
    }),
  )
  proved require kept

  kept = tx.keeps_rule(
    "a correction has the details that it changed",
    after.corrections.all_changes(before.corrections, ((id, _), _, saved) => {
      saved is some(correction)
        and has_contact(before, id, correction.before)
        and has_contact(after, id, correction.after)
        and correction.before != correction.after
    }),
  )
  proved require kept
}

// Tests the id of each farmer whose details or number were edited or removed.
fn all_corrected(before: State, after: State, is_allowed: fn(Str) -> Bool) -> Bool {
  after.farmers.all_changes(before.farmers, (id, was, _) => was is none or is_allowed(id))
    and after.phones.all_changes(before.phones, (id, was, _) => was is none or is_allowed(id))
}

fn adds_one_correction(before: State, after: State, farmer_id: Str) -> Bool {
  after.corrections.count_under(farmer_id) == before.corrections.count_under(farmer_id) + 1
}

fn has_contact(db: State, farmer_id: Str, contact: Contact) -> Bool {
  db.farmers.get(farmer_id) == contact.farmer and db.phones.get(farmer_id) == contact.phone
}
