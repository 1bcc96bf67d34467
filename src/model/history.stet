// What each adviser did in a case, as it's shown to the next one.
import time { Date }
import ./attempts { Advice }
import ./casework { Closure, Note, Report }

pub type Event =
  | opened
  | advised(Advice)
  | withdrawn(Advice)
  | called(Report)
  | closed(Closure)
  | reopened

pub data Entry { day: Date, adviser_id: Text, event: Event, note: Note }
