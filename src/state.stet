// What the server saves. Rows are held in memory, and each change is synced to a log on disk before
// the reply is sent. Every change has to pass `State.rules`, most of which is in rules/.
import time { Date }
import tzdata
import server/members
import server/private_rows { Private }
import server/saved_state
import server/store
import ./model/advice_book { Problem, ProblemIndexes, Recommendation, RecommendationIndexes }
import ./model/casework { Case, CaseIndexes }
import ./model/contacts { Farmer, PhoneNumber }
import ./model/corrections { Correction }
import ./model/history { Entry }
import ./roles { Role }
import ./rules/book_rules
import ./rules/case_rules
import ./rules/farmer_rules
import ./rules/history_rules

// A form shows the message that follows each `where`.
pub type UserName = Text
  where not it.is_blank() and it.char_count() <= 100, "Enter a name of up to 100 characters."

pub type State {
  // By user id. Show these to others, and not email addresses.
  pub names: store.Table<Text, UserName> = store.Table(),
  pub problems: store.Table<Text, Problem, store.InMemory, ProblemIndexes> = store.Table(),
  pub recommendations: store.Table<Text, Recommendation, store.InMemory, RecommendationIndexes> =
    store.Table(),
  pub farmers: store.Table<Text, Farmer> = store.Table(),
  pub phones: store.Table<Text, Private<PhoneNumber>> = store.Table(),     // by farmer
  pub corrections: store.Table<(Text, Text), Correction> = store.Table(),  // by farmer, in order
  pub cases: store.Table<Text, Case, store.InMemory, CaseIndexes> = store.Table(),
  pub entries: store.Table<(Text, Text), Entry> = store.Table(),  // by case, in order
  pub time_zone: Text = "UTC",

  // The id of whoever last invited each user, by user id. Earlier releases didn't save this.
  pub inviters: store.Table<Text, Text> = store.Table(),
}

pub State is store.Tables

// Waiting days are counted by the line's calendar, wherever the server or an adviser may be.
pub fn State.day_at(self, now: Moment) -> Date {
  zone = tzdata.load(@time_zone) else panic("only a known time zone is saved")
  zone.to_local(now).date
}

pub const database = saved_state.Database<State>.new()

// Users sign in with an email address that they've shown is theirs. Their session is in a cookie.
pub const store_options: saved_state.Options = saved_state.Options {
  members: members.Options {
    token_transport: :cookie,
    names: :confirmed_emails,
    // So that an admin who leaves can be removed by another. Any admin can then demote or disable
    // the rest.
    top_role: Role.admin.rank(),
  },
}

pub State is saved_state.Stored {
  keeps_members = true
  keeps_jobs = true
  staff_role = Role.senior.rank()  // The lowest rank for an export that takes `Staff`.

  // This runs after every change, and if a rule is broken, nothing is saved. `stet prove` also
  // shows that no mutation can break one that's written with `keeps_rule` and `proved require`.
  //
  // A rule's name is its sentence, which the log and state.tests use too. The comment above it
  // gives its number in NOTES.md.
  fn rules(before: State, after: State, edit tx: saved_state.Tx) {
    // A new table won't compile until it's listed here, as a reminder to give it rules.
    State {
      names,
      problems: _,
      recommendations: _,
      farmers: _,
      phones: _,
      corrections: _,
      cases: _,
      entries: _,
      time_zone,
      inviters: _,
    } = after

    (is_senior, today) = (tx.role >= Role.senior.rank(), before.day_at(tx.now))

    // Rule 17.
    tx.guard_rule(
      "only a senior can set someone else's name",
      is_senior or names.all_changes(before.names, (id, _, _) => id == tx.user_id),
    )

    // Rule 17. This one has to stay here. Only a function with a `proved require` of its own hands
    // on those in the functions that it calls, to be proved of each mutation.
    kept = tx.keeps_rule(
      "only an admin can set the time zone",
      time_zone == before.time_zone or tx.role >= Role.admin.rank(),
    )
    proved require kept

    book_rules.check(before, after, edit tx, is_senior)
    farmer_rules.check(before, after, edit tx, is_senior, today)
    case_rules.check(before, after, edit tx, is_senior, today)
    history_rules.check(before, after, edit tx, today)
  }

  // These are also tested on all the saved rows, when a release that has changed them starts.
  fn invariants(before: State, after: State, edit checks: saved_state.Checks) {
    State { problems, farmers, cases, .. } = after

    // Rule 6, for all three.
    var kept = checks.keeps_rule(
      "a case's farmer and problem exist",
      cases.all_new_values(before.cases, case => case.farmer_id, id => farmers.has(id))
        and cases.all_new_values(before.cases, case => case.problem_id, id => problems.has(id)),
    )
    proved require kept

    kept = checks.keeps_rule(
      "no farmer or problem is removed",
      farmers.all_changes(before.farmers, (_, _, farmer) => farmer is not none)
        and problems.all_changes(before.problems, (_, _, problem) => problem is not none),
    )
    proved require kept

    checks.guard_rule(
      "a case's calls match its attempts, in order",
      history_rules.calls_match_attempts(before, after),
    )
  }
}

// Whether the adviser holds one of the farmer's callbacks.
pub fn State.is_calling(self, adviser_id: Str, farmer_id: Str) -> Bool {
  their_cases = @cases.all_with_key(it => it.farmer, farmer_id).values()
  their_cases.any(case => case.hold?.adviser_id == adviser_id)
}
