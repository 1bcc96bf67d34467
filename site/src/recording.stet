// What the two forms that record a call share: the callback's questions, and "Ring another day".
import calls { Seen }
import time { Date }
import widgets/toasts
import ../../src/callbacks
import ../../src/cases { Revision }
import ../../src/model/casework { Note, Report }
import ./layout { Field }

pub fn record_call(seen: Seen<Revision>, report: Report, note: Note) {
  await Server.callbacks.record(seen, report, note)
  toasts.show("The call is recorded.", kind: :success)
}

// Gives the answer, or refuses the form with the reminder.
pub fn needed<T: Copy>(answer: T?, reminder: Str) -> T { answer else fail calls.invalid(reminder) }

// It starts empty, since only the farmer can say which day.
pub view DayAskedField() {
  <Field label="The day they asked for" name="ring_on" type="date"/>
}

// `ring_on` is what that field had.
pub fn another_day(ring_on: Date?) -> Report {
  :another_day(needed(ring_on, "Enter the day that they asked for."))
}
