// The open callbacks, in the order that they fall due.
import time { Date }
import extra/data_table { Query }
import server/backend { Now, User }
import ./access
import ./cases { CaseRow, status_of, summarize }
import ./model/casework { Case }
import ./state { State }

// A `stuck` case has run out of advice, so there's no use ringing until a senior adds some.
pub type Queue = due | later | stuck

// `mine` has the callbacks that the user holds, which are left out of the queues.
pub data Board {
  today: Date,
  mine: List<CaseRow>,
  rows: List<CaseRow>,
  page_count: Size,
  due_count: Size,
  later_count: Size,
  stuck_count: Size,
  is_book_empty: Bool,
}

const page_size = 25

export query show(user: User, db: State, now: Now, queue: Queue, page: Int) -> Board {
  today = db.day_at(now)
  var mine = List<Text>(), queued = List<(Queue, Text)>()
  for row in db.cases.all_by(it => it.due) {
    case = row.value()
    if access.holding(db, case, user.id, now) is :mine {
      mine.push(row.key())
    } else {
      queued.push((queue_of(db, case, today), row.key()))
    }
  }

  chosen = queued.filter(it => it.0 == queue)
  Board {
    today,
    mine: mine.map(id => summarize(db, user, now, id)),
    rows: Query { page, page_size }.page_of(chosen).rows
      .map(((_, id)) => summarize(db, user, now, id)),
    page_count: chosen.size.ceil_div(page_size),
    due_count: queued.count(it => it.0 is :due),
    later_count: queued.count(it => it.0 is :later),
    stuck_count: queued.count(it => it.0 is :stuck),
    is_book_empty: db.recommendations.size() == 0,
  }
}

fn queue_of(db: State, case: Case, today: Date) -> Queue {
  if status_of(db, case) is :out_of_advice { return :stuck }
  if case.due_on <= today { :due } else { :later }
}
