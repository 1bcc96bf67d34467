// Reading cases. The mutations that change them are in callbacks.stet.
import fields
import text_search
import time { Date }
import extra/data_table { Query, ServerPage }
import server/backend { Now, User }
import ../share/searches
import ../share/topics
import ./access
import ./access { Holding }
import ./account
import ./model/casework { Case, Stage }
import ./model/history { Event }
import ./state { State }
import ./suggestions

pub type Status = needs_advice | out_of_advice | advised | acted | solved | closed

// `advice` is the title of what's being followed, or of what solved the case.
pub data CaseRow {
  key id: Text,
  farmer: Text,
  village: Text,
  problem: Text,
  status: Status,
  advice: Text,
  opened_on: Date,
  due_on: Date?,
  missed_calls: Int,
  holding: Holding,
}

pub CaseRow is fields.Fields

pub data HistoryLine { day: Date, adviser: Text, event: Event, note: Text }

// The page sends this back with what it records, so that a screen that's behind is refused.
pub data Revision { id: Text, entry_count: Int }

pub fn Revision.new(db: State, id: Str) -> Revision {
  Revision { id, entry_count: db.entries.count_under(id) }
}

pub data CaseFile {
  summary: CaseRow,
  farmer_id: Text,
  phone: Text?,
  stage: Stage,
  earliest_day_acted: Date,
  history: List<HistoryLine>,
  revision: Revision,
  may_free: Bool,
  today: Date,
}

export query file(user: User, db: State, now: Now, id: Text) -> CaseFile {
  case = access.case(db, id)
  CaseFile {
    summary: summarize(db, user, now, id),
    farmer_id: case.farmer_id,
    phone: access.phone(db, user, case.farmer_id),
    stage: case.stage,
    earliest_day_acted: case.earliest_day_acted(),
    history: history_of(db, id),
    revision: Revision(db, id),
    may_free: access.is_senior(user),
    today: db.day_at(now),
  }
}

export query list(user: User, db: State, now: Now, query: Query) -> ServerPage<CaseRow> {
  statuses = query.filter_values("status")
  var found = db.cases.all().keys().map(id => summarize(db, user, now, id))
  found.retain(row => statuses.is_empty() or statuses.has(row.status.name))
  found =
    searches.matching(found, query.search, it => [it.farmer, it.village, it.problem, it.advice])

  // They start in the order that they were opened.
  order = query.order("-opened_on")
  match order.field {
    "farmer" => found.sort_by(row => text_search.fold(row.farmer))
    "problem" => found.sort_by(row => text_search.fold(row.problem))
    "status" => found.sort_by(row => Int(row.status))
    else => {}
  }

  if order.is_descending { found.reverse() }
  query.page_of(found)
}

// Gives the newest first.
export query of_farmer(user: User, db: State, now: Now, farmer_id: Text) -> List<CaseRow> {
  theirs = db.cases.all_with_key(it => it.farmer, farmer_id).reversed()
  theirs.keys().map(id => summarize(db, user, now, id))
}

pub fn summarize(db: State, user: User, now: Moment, id: Str) -> CaseRow {
  case = access.case(db, id)
  (farmer, problem) = (access.farmer(db, case.farmer_id), access.problem(db, case.problem_id))
  advice = if case.closure == :solved { case.attempts.last()?.advice } else { case.stage.advice() }
  CaseRow {
    id,
    farmer: farmer.name,
    village: farmer.village,
    problem: topics.label(problem.crop, problem.name),
    status: status_of(db, case),
    advice: advice?.guidance.title else "",
    opened_on: case.opened_on,
    due_on: if case.closure is none { case.due_on } else { none },
    missed_calls: case.missed_calls,
    holding: access.holding(db, case, user.id, now),
  }
}

pub fn status_of(db: State, case: Case) -> Status {
  if case.closure is some(closure) {
    return if closure is :solved { :solved } else { :closed }
  }

  match case.stage {
    :needs_advice => if suggestions.has_any(db, case) { :needs_advice } else { :out_of_advice }
    :advised(_) => :advised
    :acted(_, _) => :acted
  }
}

fn history_of(db: State, id: Str) -> List<HistoryLine> {
  db.entries.all().under(id).values().map(entry => HistoryLine {
    day: entry.day,
    adviser: account.name_of(db, entry.adviser_id),
    event: entry.event,
    note: entry.note,
  })
}
