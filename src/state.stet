// What the server saves, and the rules that it follows. Rows are held in memory, and each change is
// synced to a log on disk before the reply is sent.
import time { Date }
import tzdata
import server/members
import server/saved_state
import server/store
import ./model/advice_book { Problem, ProblemIndexes, Recommendation, RecommendationIndexes }
import ./roles { Role }

// A form shows the message that follows each `where`.
pub type UserName = Text
  where not it.is_blank() and it.char_count() <= 100, "Enter a name of up to 100 characters."

pub type State {
  // By user id. Show these to others, and not email addresses.
  pub names: store.Table<Text, UserName> = store.Table(),
  pub problems: store.Table<Text, Problem, store.InMemory, ProblemIndexes> = store.Table(),
  pub recommendations: store.Table<Text, Recommendation, store.InMemory, RecommendationIndexes> =
    store.Table(),
  pub time_zone: Text = "UTC",
}

pub State is store.Tables

// Waiting days are counted by the line's calendar, wherever the server or an adviser may be.
pub fn State.day_at(self, now: Moment) -> Date {
  zone = tzdata.load(@time_zone) else panic("only a known time zone is saved")
  zone.to_local(now).date
}

pub const database = saved_state.Database<State>.new()

// Users sign in with an email address that they've shown is theirs. Their session is in a cookie.
pub const store_options: saved_state.Options = saved_state.Options {
  members: members.Options {
    token_transport: :cookie,
    names: :confirmed_emails,
    // So that an admin who leaves can be removed by another. Any admin can then demote or disable
    // the rest, so say that in your README.
    top_role: Role.admin.rank(),
  },
}

pub State is saved_state.Stored {
  keeps_members = true
  keeps_jobs = true
  staff_role = Role.senior.rank()  // The lowest rank for an export that takes `Staff`.

  // This runs after every change, and if a rule is broken, nothing is saved. Each `proved require`
  // also has `stet prove` show that no mutation can break that rule.
  fn rules(before: State, after: State, edit tx: saved_state.Tx) {
    State { names, problems, recommendations, time_zone } = after
    is_senior = tx.role >= Role.senior.rank()

    only_own_name = names.all_changes(before.names, (id, _, _) => id == tx.user_id)
    tx.guard_rule("only a senior can set someone else's name", only_own_name or is_senior)

    is_only_adding = problems.all_old_rows(before.problems, _ => false)
    kept_problems = tx.keeps_rule("only a senior can rename a problem", is_senior or is_only_adding)
    proved require kept_problems

    is_book_unchanged = recommendations.all_changes(before.recommendations, (_, _, _) => false)
    kept_book = tx.keeps_rule("only a senior can write advice", is_senior or is_book_unchanged)
    proved require kept_book

    may_have_zone = time_zone == before.time_zone or tx.role >= Role.admin.rank()
    tx.guard_rule("only an admin can set the time zone", may_have_zone)
  }
}
