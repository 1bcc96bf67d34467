// What the server saves, and the rules that it follows. Rows are held in memory, and each change is
// synced to a log on disk before the reply is sent.
import time { Date }
import tzdata
import server/members
import server/private_rows { Private }
import server/saved_state
import server/store
import ./model/advice_book { Problem, ProblemIndexes, Recommendation, RecommendationIndexes }
import ./model/attempts { Advice }
import ./model/case_rules
import ./model/casework { Case, CaseIndexes }
import ./model/contacts { Farmer, PhoneNumber }
import ./model/corrections { Contact, Correction }
import ./model/history { Entry }
import ./model/history_rules
import ./roles { Role }

// A form shows the message that follows each `where`.
pub type UserName = Text
  where not it.is_blank() and it.char_count() <= 100, "Enter a name of up to 100 characters."

pub type State {
  // By user id. Show these to others, and not email addresses.
  pub names: store.Table<Text, UserName> = store.Table(),
  pub problems: store.Table<Text, Problem, store.InMemory, ProblemIndexes> = store.Table(),
  pub recommendations: store.Table<Text, Recommendation, store.InMemory, RecommendationIndexes> =
    store.Table(),
  pub farmers: store.Table<Text, Farmer> = store.Table(),
  pub phones: store.Table<Text, Private<PhoneNumber>> = store.Table(),     // by farmer
  pub corrections: store.Table<(Text, Text), Correction> = store.Table(),  // by farmer, in order
  pub cases: store.Table<Text, Case, store.InMemory, CaseIndexes> = store.Table(),
  pub entries: store.Table<(Text, Text), Entry> = store.Table(),  // by case, in order
  pub time_zone: Text = "UTC",

  // The id of whoever last invited each user, by user id. Earlier releases didn't save this.
  pub inviters: store.Table<Text, Text> = store.Table(),
}

pub State is store.Tables

// Waiting days are counted by the line's calendar, wherever the server or an adviser may be.
pub fn State.day_at(self, now: Moment) -> Date {
  zone = tzdata.load(@time_zone) else panic("only a known time zone is saved")
  zone.to_local(now).date
}

pub const database = saved_state.Database<State>.new()

// Users sign in with an email address that they've shown is theirs. Their session is in a cookie.
pub const store_options: saved_state.Options = saved_state.Options {
  members: members.Options {
    token_transport: :cookie,
    names: :confirmed_emails,
    // So that an admin who leaves can be removed by another. Any admin can then demote or disable
    // the rest.
    top_role: Role.admin.rank(),
  },
}

pub State is saved_state.Stored {
  keeps_members = true
  keeps_jobs = true
  staff_role = Role.senior.rank()  // The lowest rank for an export that takes `Staff`.

  // This runs after every change, and if a rule is broken, nothing is saved. Each `proved require`
  // also has `stet prove` show that no mutation can break that rule.
  fn rules(before: State, after: State, edit tx: saved_state.Tx) {
    State {
      names,
      problems,
      recommendations,
      farmers,
      phones,
      corrections,
      cases: _,
      entries,
      time_zone,
      inviters: _,
    } = after

    is_senior = tx.role >= Role.senior.rank()

    only_own_name = names.all_changes(before.names, (id, _, _) => id == tx.user_id)
    tx.guard_rule("only a senior can set someone else's name", only_own_name or is_senior)

    is_only_adding = problems.all_old_rows(before.problems, _ => false)
    kept_problems = tx.keeps_rule("only a senior can rename a problem", is_senior or is_only_adding)
    proved require kept_problems

    is_book_unchanged = recommendations.all_changes(before.recommendations, (_, _, _) => false)
    kept_book = tx.keeps_rule("only a senior can write advice", is_senior or is_book_unchanged)
    proved require kept_book

    // A case knows its advice by id, so moving or removing that would lose its results.
    stays_in_place = recommendations.all_changes(before.recommendations, (_, was, saved) => {
      was is none or was?.problem_id == saved?.problem_id
    })

    kept_place = tx.keeps_rule("advice stays in the book, under its problem", stays_in_place)
    proved require kept_place

    has_no_new_twin = problems.all_new_values(
      before.problems,
      problem => problem.identity(),
      identity => problems.count_by(it => it.identity, identity) == 1,
    )
      and recommendations.all_new_values(
        before.recommendations,
        recommendation => recommendation.identity(),
        identity => recommendations.count_by(it => it.identity, identity) == 1,
      )

    tx.guard_rule("no problem or advice is listed twice", has_no_new_twin)

    may_have_zone = time_zone == before.time_zone or tx.role >= Role.admin.rank()
    kept_zone = tx.keeps_rule("only an admin can set the time zone", may_have_zone)
    proved require kept_zone

    are_own_farmers = farmers.all_changes(
      before.farmers,
      (id, was, _) => was is none or before.is_calling(tx.user_id, id),
    )
      and phones.all_changes(
        before.phones,
        (id, was, _) => was is none or before.is_calling(tx.user_id, id),
      )
    tx.guard_rule("only a senior or a holder corrects a farmer", is_senior or are_own_farmers)

    is_history_true = entries.all_changes(
      before.entries,
      (_, was, entry) => was is none and entry?.adviser_id == tx.user_id,
    )
    kept_history = tx.keeps_rule("history is only added to, in one's own name", is_history_true)
    proved require kept_history

    today = before.day_at(tx.now)

    are_accounted_for = farmers.all_changes(
      before.farmers,
      (id, was, _) => was is none or adds_one_correction(before, after, id),
    )
      and phones.all_changes(
        before.phones,
        (id, was, _) => was is none or adds_one_correction(before, after, id),
      )
    kept_details = tx.keeps_rule("each change to a farmer adds one correction", are_accounted_for)
    proved require kept_details

    are_signed = corrections.all_changes(before.corrections, (_, was, saved) => {
      was is none and saved?.adviser_id == tx.user_id and saved?.day == today
    })

    kept_signed = tx.keeps_rule("corrections are only added, today, in one's own name", are_signed)
    proved require kept_signed

    are_faithful = corrections.all_changes(before.corrections, ((id, _), _, saved) => {
      saved is some(correction)
        and before.has_contact(id, correction.before)
        and after.has_contact(id, correction.after)
        and correction.before != correction.after
    })

    kept_faithful = tx.keeps_rule("a correction has the details that it changed", are_faithful)
    proved require kept_faithful

    is_only_one = after.cases.all_changes(before.cases, (id, was, saved) => {
      saved is some(case)
        and (not case_rules.is_opened(was, case) or after.is_only_open_case(id, case))
    })

    kept_one = tx.keeps_rule("a farmer has one open case for a problem", is_only_one)
    proved require kept_one

    has_one_holder = all_cases(
      before,
      after,
      (was, case) => case_rules.holds_fairly(was, case, tx.user_id, is_senior, tx.now),
    )
    kept_holds = tx.keeps_rule("nobody takes a callback that another holds", has_one_holder)
    proved require kept_holds

    is_by_holder =
      all_cases(before, after, (was, case) => case_rules.is_worked_by_holder(was, case, tx.user_id))
    kept_holder = tx.keeps_rule("only its holder works on a case", is_by_holder)
    proved require kept_holder

    has_its_past = all_cases(before, after, case_rules.keeps_its_past)
    kept_past = tx.keeps_rule("a case keeps what it has recorded", has_its_past)
    proved require kept_past

    is_dated_truly =
      all_cases(before, after, (was, case) => case_rules.ends_advice_honestly(was, case, today))
    kept_dates = tx.keeps_rule("no result is recorded early", is_dated_truly)
    proved require kept_dates

    is_solved_truly = all_cases(before, after, case_rules.is_solved_by_help)
    kept_solved = tx.keeps_rule("only advice that helps solves a case, for good", is_solved_truly)
    proved require kept_solved

    acts_in_time =
      all_cases(before, after, (was, case) => case_rules.acts_in_range(was, case, today))
    kept_acting = tx.keeps_rule("a farmer acts between the earliest day and today", acts_in_time)
    proved require kept_acting

    is_timed = all_cases(before, after, (was, case) => case_rules.waits_for_result(was, case))
    kept_timing = tx.keeps_rule("no callback is due before its result can show", is_timed)
    proved require kept_timing

    avoids_failures = all_cases(before, after, case_rules.avoids_failed_advice)
    kept_failures = tx.keeps_rule("failed advice isn't given again", avoids_failures)
    proved require kept_failures

    is_from_book = all_cases(before, after, (was, case) => {
      advice = case_rules.new_advice(was, case) else return true
      advice.given_on == today and after.lists(advice, case.problem_id)
    })

    kept_advice = tx.keeps_rule("advice is given as the book has it", is_from_book)
    proved require kept_advice

    // With one entry for each change, the rules below tie a case's history to the case itself.
    is_one_for_one = after.cases.all_changes(before.cases, (id, was, saved) => {
      saved is some(case)
        and (not history_rules.needs_entry(was, case) or adds_one_entry(before, after, id))
    }) and entries.all_changes(before.entries, ((id, _), _, _) => adds_one_entry(before, after, id))

    kept_count =
      tx.keeps_rule("each change to a case adds one entry to its history", is_one_for_one)
    proved require kept_count

    is_holders_entry = all_entries(before, after, (entry, was, case) => {
      history_rules.is_by_holder(entry.event, was, case, tx.user_id)
    })

    kept_author = tx.keeps_rule("only its holder adds to a case's history", is_holders_entry)
    proved require kept_author

    is_as_told = all_entries(
      before,
      after,
      (entry, was, case) => history_rules.tells_outcome(entry.event, was, case),
    )
    kept_outcomes = tx.keeps_rule("advice ends just as the farmer's call says", is_as_told)
    proved require kept_outcomes

    is_what_happened = all_entries(before, after, (entry, was, case) => {
      entry.day == today
        and history_rules.tells_stage(entry.event, was, case)
        and history_rules.tells_closure(entry.event, was, case)
    })

    kept_story = tx.keeps_rule("history tells what happened today", is_what_happened)
    proved require kept_story

    is_prompt = all_entries(before, after, (entry, was, case) => {
      entry.event is :called(:another_day(_)) or case_rules.rings_promptly(was, case, today)
    })

    kept_prompt = tx.keeps_rule("only the farmer puts a result's callback off for long", is_prompt)
    proved require kept_prompt

    is_on_its_day = all_entries(before, after, (entry, was, case) => {
      history_rules.times_callback(entry.event, was, case, today)
    })

    kept_day = tx.keeps_rule("a callback is due on the day that its last call sets", is_on_its_day)
    proved require kept_day
  }

  fn invariants(before: State, after: State, edit checks: saved_state.Checks) {
    State { problems, farmers, cases, entries, .. } = after
    are_there = cases.all_new_values(before.cases, case => case.farmer_id, id => farmers.has(id))
      and cases.all_new_values(before.cases, case => case.problem_id, id => problems.has(id))
    kept_there = checks.keeps_rule("a case's farmer and problem exist", are_there)
    proved require kept_there

    are_kept = farmers.all_changes(before.farmers, (_, _, farmer) => farmer is not none)
      and problems.all_changes(before.problems, (_, _, problem) => problem is not none)
    kept_rows = checks.keeps_rule("no farmer or problem is removed", are_kept)
    proved require kept_rows

    are_in_step = cases.all_changes(before.cases, (id, was, case) => {
      was?.attempts == case?.attempts or after.has_call_for_each_attempt(id)
    })
      and entries.all_changes(before.entries, ((id, _), _, saved) => {
        entry = saved else return false
        history_rules.outcome_told(entry.event) is none or after.has_call_for_each_attempt(id)
      })

    checks.guard_rule("a case's calls match its attempts, in order", are_in_step)
  }
}

// Tests each case that was added or edited. One that was removed never passes.
fn all_cases(before: State, after: State, is_allowed: fn(Case?, Case) -> Bool) -> Bool {
  after.cases.all_changes(
    before.cases,
    (_, was, saved) => saved is some(case) and is_allowed(was, case),
  )
}

// Tests each new entry, with its case as it was and as it is now.
fn all_entries(before: State, after: State, is_allowed: fn(Entry, Case?, Case) -> Bool) -> Bool {
  after.entries.all_changes(before.entries, ((id, _), _, saved) => {
    saved is some(entry)
      and after.cases.get(id) is some(case)
      and is_allowed(entry, before.cases.get(id), case)
  })
}

fn adds_one_entry(before: State, after: State, case_id: Str) -> Bool {
  after.entries.count_under(case_id) == before.entries.count_under(case_id) + 1
}

fn adds_one_correction(before: State, after: State, farmer_id: Str) -> Bool {
  after.corrections.count_under(farmer_id) == before.corrections.count_under(farmer_id) + 1
}

fn State.has_contact(self, farmer_id: Str, contact: Contact) -> Bool {
  @farmers.get(farmer_id) == contact.farmer and @phones.get(farmer_id) == contact.phone
}

// Whether the adviser holds one of the farmer's callbacks.
pub fn State.is_calling(self, adviser_id: Str, farmer_id: Str) -> Bool {
  their_cases = @cases.all_with_key(it => it.farmer, farmer_id).values()
  their_cases.any(case => case.hold?.adviser_id == adviser_id)
}

// This doesn't use the index of open cases, so that it can catch a slip in that.
fn State.is_only_open_case(self, id: Str, case: Case) -> Bool {
  claim result == every other_id: Text {
    if other_id != id and @cases.row(other_id) is some(other) and other.closure is none {
      other.farmer_id != case.farmer_id or other.problem_id != case.problem_id
    }
  }

  @cases.all_with_key(it => it.farmer, case.farmer_id).keys().all(other_id => {
    other = @cases.get(other_id) else return true
    other_id == id or other.closure is not none or other.problem_id != case.problem_id
  })
}

fn State.has_call_for_each_attempt(self, case_id: Str) -> Bool {
  case = @cases.get(case_id) else return false
  history_rules.matches_attempts(@entries.all().under(case_id).values(), case.attempts)
}

fn State.lists(self, advice: Advice, problem_id: Str) -> Bool {
  listed = @recommendations.get(advice.recommendation_id) else return false
  listed.problem_id == problem_id and listed.guidance == advice.guidance and not listed.is_retired
}
