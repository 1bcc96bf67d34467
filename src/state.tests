// These tests break each rule in `State.rules` on purpose. The mutations never do, so nothing else
// would notice if a rule were weakened or removed.
import ./model/advice_book { Guidance }
import ./model/attempts { Advice, Attempt, Outcome }
import ./model/casework { Hold, Report }
import ./model/corrections { Contact }
import ./model/history { Event }
import ./testing/days { march }
import ./testing/samples { advised_case, neem_on }

const due_day_rule = "a callback is due on the day that its last call sets"
const prompt_rule = "only the farmer puts a result's callback off for long"

fn noon() -> Moment { march(9).start_of_day() + 12h }

// It's noon on March 9. Ann holds the callbacks of four cases: "advised" is following neem, neem
// has failed in "failed", Omar couldn't afford it in "untried", and she took "left" an hour ago.
// Neem has helped in "solved", and "closed" was still following it when Noor couldn't be reached.
fn sample_state() -> State {
  var sample = State {}
  sample.problems.insert("worm", Problem { crop: "Maize", name: "Armyworm" })
  sample.recommendations.insert("neem", Recommendation {
    problem_id: "worm",
    guidance: neem_on(1).guidance,
  })

  advised = Case { ..advised_case(), hold: Hold { adviser_id: "ann", since: noon() - 59m } }
  var failed = Case { ..advised, farmer_id: "juma" }
  failed.record(:ended(:failed(march(1))), march(8))
  left = Case { ..advised, farmer_id: "rose", hold: Hold { adviser_id: "ann", since: noon() - 1h } }
  var solved = Case { ..advised, farmer_id: "lila" }
  solved.record(:ended(:helped(march(1))), march(8))
  var untried = Case { ..advised, farmer_id: "omar" }
  untried.record(:ended(:not_tried(:cost)), march(8))
  var closed = Case { ..advised, farmer_id: "noor" }
  closed.close(:unreachable)
  for name in ["grace", "juma", "rose", "lila", "omar", "noor"] {
    sample.farmers.insert(name, Farmer { name, village: "" })
    sample.phones.insert(name, Private(name, "0712345678"))
  }

  sample.cases.insert("advised", advised)
  sample.cases.insert("failed", failed)
  sample.cases.insert("left", left)
  sample.cases.insert("solved", solved)
  sample.cases.insert("untried", untried)
  sample.cases.insert("closed", closed)
  for (id, case) in sample.cases.all().to_list() {
    sample.entries.insert((id, "1"), entry_by("ann", :opened, day: 1))
    if case.attempts.last() is some(attempt) {
      sample.entries.insert((id, "2"), entry_by("ann", :called(:ended(attempt.outcome)), day: 8))
    }
  }

  sample
}

fn entry_by(adviser_id: Str, event: Event, day: Int = 9) -> Entry {
  Entry { day: march(day), adviser_id, event, note: "" }
}

// Returns the name of the rule that refuses this edit, or none if it's allowed.
fn broken_rule(user_id: Str, role: Role = :adviser, make_edit: fn(edit State)) -> Text? {
  broken_rule_from(sample_state(), user_id, role, make_edit)
}

fn broken_rule_from(before: State, user_id: Str, role: Role, make_edit: fn(edit State)) -> Text? {
  var after = copy before, tx = saved_state.fake_tx(user_id, noon(), role.rank())
  make_edit(edit after)
  saved_state.run_rules(before, after, edit tx)
  tx.broken_rule.map(rule => "{rule.text()}")
}

fn broken_case_rule(user_id: Str, id: Str, role: Role = :adviser, change: fn(edit Case)) -> Text? {
  broken_rule(user_id, role, db => change_case(edit db, id, change))
}

// The same, for a change that also adds `event` to the case's history.
fn broken_step_rule(user_id: Str, id: Str, event: Event, change: fn(edit Case)) -> Text? {
  broken_rule(user_id, db => {
    change_case(edit db, id, change)
    db.entries.insert((id, "3"), entry_by(user_id, event))
  })
}

// The case records `report`, and its history says `told`.
fn broken_call_rule(id: Str, report: Report, told: Report) -> Text? {
  broken_step_rule("ann", id, :called(told), case => case.record(report, march(9)))
}

fn change_case(edit db: State, id: Str, change: fn(edit Case)) {
  var case = db.cases.get(id) else panic("it's in the sample")
  change(edit case)
  db.cases.put(id, case)
}

fn insert_case(adviser_id: Str, edit db: State, case: Case) {
  db.cases.insert("new", Case { ..case, hold: Hold { adviser_id, since: noon() } })
  db.entries.insert(("new", "1"), entry_by(adviser_id, :opened))
}

fn reinsert_case(adviser_id: Str, edit case: Case) {
  case.reopen(march(9))
  case.hold = Hold { adviser_id, since: noon() }
}

test "only a senior can set someone else's name" {
  expect broken_rule("ann", db => db.names.put("ann", "Ann")) is none
  expect broken_rule("sam", :senior, db => db.names.put("ann", "Ann")) is none
  expect broken_rule("bo", db => db.names.put("ann", "Ann"))
    == "only a senior can set someone else's name"
}

test "only a senior can rename a problem" {
  striga = Problem { crop: "Maize", name: "Striga" }
  expect broken_rule("ann", db => db.problems.put("new", striga)) is none
  expect broken_rule("sam", :senior, db => db.problems.put("worm", striga)) is none
  expect broken_rule("ann", db => db.problems.put("worm", striga))
    == "only a senior can rename a problem"
}

test "only a senior can write advice" {
  guidance = Guidance { title: "Hand-pick", instructions: "", wait_days: 3 }
  picking = Recommendation { problem_id: "worm", guidance }
  expect broken_rule("sam", :senior, db => db.recommendations.put("pick", picking)) is none
  expect broken_rule("ann", db => db.recommendations.put("pick", picking))
    == "only a senior can write advice"
}

test "advice stays in the book, under its problem" {
  rule = "advice stays in the book, under its problem"
  neem = Recommendation { problem_id: "worm", guidance: neem_on(1).guidance }
  (retired, moved) =
    (Recommendation { ..neem, is_retired: true }, Recommendation { ..neem, problem_id: "rust" })
  expect broken_rule("sam", :senior, db => db.recommendations.put("neem", retired)) is none
  expect broken_rule("sam", :senior, db => db.recommendations.put("neem", moved)) == rule
  expect broken_rule("ada", :admin, db => db.recommendations.remove("neem")) == rule
}

test "no problem or advice is listed twice, though twins that were saved before can be edited" {
  rule = "no problem or advice is listed twice"
  worm = Problem { crop: "maize", name: "Armyworm\u{200b}" }
  neem = Recommendation {
    problem_id: "worm",
    guidance: Guidance { title: "Spray  neem", instructions: "", wait_days: 7 },
  }

  expect broken_rule("sam", :senior, db => db.problems.put("twin", worm)) == rule
  expect broken_rule("sam", :senior, db => db.recommendations.put("twin", neem)) == rule

  var with_twin = sample_state()
  with_twin.recommendations.put("twin", neem)
  retired = Recommendation { ..neem, is_retired: true }
  expect broken_rule_from(with_twin, "sam", :senior, db => db.recommendations.put("twin", retired))
    is none
}

test "only an admin can set the time zone" {
  expect broken_rule("ada", :admin, db => { db.time_zone = "Asia/Dhaka" }) is none
  expect broken_rule("sam", :senior, db => { db.time_zone = "Asia/Dhaka" })
    == "only an admin can set the time zone"
}

test "a farmer has one open case for a problem" {
  rule = "a farmer has one open case for a problem"
  graces = Case { farmer_id: "grace", problem_id: "worm", opened_on: march(9), due_on: march(9) }
  expect broken_rule("bo", db => insert_case("bo", edit db, graces)) == rule
  expect broken_rule("bo", db => {
    db.problems.insert("rust", Problem { crop: "Beans", name: "Rust" })
    insert_case("bo", edit db, Case { ..graces, problem_id: "rust" })
  }) is none

  // Noor's case is closed, so she can have another, but then the first can't be reopened.
  noors = Case { ..graces, farmer_id: "noor" }
  expect broken_rule("bo", db => insert_case("bo", edit db, noors)) is none
  expect broken_rule("bo", db => {
    insert_case("bo", edit db, noors)
    change_case(edit db, "closed", case => reinsert_case("bo", edit case))
  }) == rule
}

test "nobody takes a callback that another holds" {
  rule = "nobody takes a callback that another holds"
  for_bo = Hold { adviser_id: "bo", since: noon() }
  expect broken_case_rule("bo", "advised", each(:adviser, :senior), case => { case.hold = for_bo })
    == rule
  expect broken_case_rule("bo", "advised", case => { case.hold = none }) == rule
  expect broken_case_rule("cy", "left", case => { case.hold = for_bo }) == rule
  expect broken_case_rule("bo", "left", case => { case.hold = for_bo }) is none
  expect broken_case_rule("sam", "advised", :senior, case => { case.hold = none }) is none
}

test "only its holder works on a case" {
  report = each(Report.no_answer, Report.acted(march(8)))
  expect broken_call_rule("advised", report, told: report) is none
  expect broken_case_rule("sam", "advised", :senior, case => case.record(report, march(9)))
    == "only its holder works on a case"
}

test "a case keeps what it has recorded" {
  expect broken_case_rule("ann", "failed", case => case.attempts.clear())
    == "a case keeps what it has recorded"
  expect broken_case_rule("ann", "failed", case => { case.opened_on = march(2) })
    == "a case keeps what it has recorded"
  expect broken_rule("ann", :admin, db => db.cases.remove("failed")) is not none
}

test "no result is recorded early, by a false date or by shortening the wait" {
  var shortened = neem_on(1)
  shortened.guidance.wait_days = 6
  (advice, recorded_on) = each((neem_on(1), march(10)), (shortened, march(9)))
  attempt = Attempt { advice, outcome: :helped(march(3)), recorded_on }
  expect broken_case_rule("ann", "advised", case => case.attempts.push(attempt))
    == "no result is recorded early"
}

test "only advice that helps solves a case, for good" {
  rule = "only advice that helps solves a case, for good"
  helped = Report.ended(:helped(march(2)))
  expect broken_call_rule("advised", helped, told: helped) is none
  expect broken_case_rule("ann", each("advised", "failed"), case => case.close(:solved)) == rule
  expect broken_case_rule("ann", "advised", case => {
    case.record(:ended(:failed(march(2))), march(9))
    case.close(:solved)
  }) == rule

  expect broken_case_rule("ann", "advised", case => {
    case.record(helped, march(9))
    case.closure = none
  }) == rule

  expect broken_case_rule("ada", "solved", :admin, case => case.reopen(march(9))) == rule
}

test "a farmer acts between the earliest day and today" {
  fair = Report.acted(march(each(1, 9)))
  expect broken_call_rule("advised", fair, told: fair) is none
  day = each(0, 10)
  expect broken_case_rule("ann", "advised", case => {
    case.stage = :acted(neem_on(1), march(day))
    case.due_on = march(day + 7)
  }) == "a farmer acts between the earliest day and today"
}

test "a day acted may come before the advice, but not before the last advice ended" {
  // Omar couldn't afford neem on the 8th. This advice shows in a day, and was given on the 9th.
  var quick = neem_on(9), again = sample_state()
  quick.guidance.wait_days = 1
  change_case(edit again, "untried", case => case.advise(quick, march(12)))
  for (day, broken) in [(8, none), (7, some("a farmer acts between the earliest day and today"))] {
    for report in [
      Report.acted(march(day)),
      :ended(:helped(march(day))),
      :ended(:failed(march(day))),
    ] {
      expect broken_rule_from(again, "ann", :adviser, db => {
        change_case(edit db, "untried", case => {
          // Hiding the first attempt gets either day past the case's own test.
          first = case.attempts.remove(0)
          case.record(report, march(9))
          case.attempts.insert(0, first)
        })

        db.entries.insert(("untried", "3"), entry_by("ann", :called(report)))
      }) == broken
    }
  }
}

test "no callback is due before its result can show" {
  expect broken_case_rule("ann", "advised", case => {
    case.record(:acted(march(8)), march(9))
    case.due_on = march(14)
  }) == "no callback is due before its result can show"
}

test "only the farmer puts a result's callback off for long" {
  (acted_on, too_late) = each((8, 16), (8, 200), (1, 13))
  report = Report.acted(march(acted_on))
  expect broken_step_rule("ann", "advised", :called(report), case => {
    case.record(report, march(9))
    case.due_on = march(too_late)
  }) == prompt_rule
}

test "a farmer who has acted can ask for a later day, but not for one before the result can show" {
  var waiting = sample_state()
  change_case(edit waiting, "advised", case => case.record(:acted(march(8)), march(8)))
  (day, told, broken) = each<(Int, Report?, Text?)>(
    (15, :another_day(march(15)), none),
    (374, :another_day(march(374)), none),
    (375, :another_day(march(375)), due_day_rule),
    (14, :another_day(march(14)), "no callback is due before its result can show"),
    (30, :no_answer, prompt_rule),
    (30, none, "each change to a case adds one entry to its history"),
  )

  expect broken_rule_from(waiting, "ann", :adviser, db => {
    change_case(edit db, "advised", case => { case.due_on = march(day) })
    if told is some(report) {
      db.entries.insert(("advised", "3"), entry_by("ann", :called(report)))
    }
  }) == broken
}

test "a callback is due on the day that its last call sets" {
  (report, right_day, wrong_day) = each(
    (Report.acted(march(3)), 10, 11),
    (Report.acted(march(2)), 12, 9),
    (Report.no_answer, 10, 11),
    (Report.not_yet(march(20)), 20, 19),
    (Report.another_day(march(20)), 20, 21),
    (Report.ended(:not_tried(:cost)), 9, 10),
  )

  for day in [right_day, wrong_day] {
    broken = broken_step_rule("ann", "advised", :called(report), case => {
      case.record(report, march(9))
      case.due_on = march(day)
    })

    expect broken == if day == wrong_day { some(due_day_rule) } else { none }
  }
}

test "closing, reopening or advising can't move a callback out of sight" {
  expect broken_step_rule("ann", "advised", :closed(:referred), case => {
    case.close(:referred)
    case.due_on = march(90)
  }) == due_day_rule

  expect broken_step_rule("bo", "closed", :reopened, case => {
    reinsert_case("bo", edit case)
    case.due_on = march(90)
  }) == due_day_rule

  expect broken_step_rule("ann", "untried", :advised(neem_on(9)), case => {
    case.advise(neem_on(9), march(12))
    case.due_on = march(each(9, 375))
  }) == due_day_rule
}

test "failed advice isn't given again, under a new title or a new entry" {
  var retitled = neem_on(9)
  retitled.guidance.title = "Use neem oil"
  again = each(neem_on(9), retitled, Advice { ..neem_on(9), recommendation_id: "new entry" })
  expect broken_case_rule("ann", "failed", case => { case.stage = :advised(again) })
    == "failed advice isn't given again"
}

test "advice is given as the book has it" {
  var shortened = neem_on(9)
  shortened.guidance.wait_days = 1
  wrong = each(shortened, neem_on(2), Advice { ..neem_on(9), recommendation_id: "unlisted" })
  expect broken_step_rule(
    "ann",
    "untried",
    :advised(neem_on(9)),
    case => case.advise(neem_on(9), march(12)),
  ) is none
  expect broken_case_rule("ann", "advised", case => { case.stage = :advised(wrong) })
    == "advice is given as the book has it"
}

test "history is only added to, in one's own name" {
  rule = "history is only added to, in one's own name"
  (anns, bos) = (entry_by("ann", :opened), entry_by("bo", :opened))
  expect broken_rule("bo", db => db.entries.put(("advised", "2"), anns)) == rule
  expect broken_rule("bo", db => db.entries.put(("advised", "1"), bos)) == rule
  expect broken_rule("ann", db => db.entries.remove(("advised", "1"))) == rule
}

test "each change to a case adds one entry to its history" {
  rule = "each change to a case adds one entry to its history"
  report = each(Report.no_answer, Report.acted(march(8)), Report.ended(:failed(march(1))))
  expect broken_case_rule("ann", "advised", case => case.record(report, march(9))) == rule
  expect broken_case_rule("ann", "advised", case => case.close(:referred)) == rule
  expect broken_case_rule("ann", "advised", case => { case.stage = :advised(neem_on(9)) }) == rule
  expect broken_rule("ann", db => {
    change_case(edit db, "advised", case => case.record(report, march(9)))
    for key in ["3", "4"] {
      db.entries.insert(("advised", key), entry_by("ann", :called(report)))
    }
  }) == rule
}

test "only its holder adds to a case's history" {
  rule = "only its holder adds to a case's history"
  report = each(Report.no_answer, Report.ended(:helped(march(1))))
  id = each("advised", "left", "closed", "solved")
  expect broken_step_rule("bo", id, :called(report), _ => {}) == rule
  expect broken_step_rule("bo", "closed", :reopened, case => reinsert_case("bo", edit case)) is none
  expect broken_step_rule("bo", "closed", :reopened, case => case.reopen(march(9))) == rule
  expect broken_rule("bo", db => db.entries.insert(("no case", "1"), entry_by("bo", :opened)))
    == rule
}

test "a failure is saved only with a call that reports it" {
  rule = "advice ends just as the farmer's call says"
  failed = Report.ended(:failed(march(1)))
  other = each(Report.no_answer, Report.ended(:not_tried(:cost)), Report.ended(:failed(march(2))))
  expect broken_call_rule("advised", failed, told: failed) is none
  expect broken_call_rule("advised", failed, told: other) == rule
  expect broken_call_rule("advised", other, told: failed) == rule
  expect broken_step_rule("ann", "advised", :closed(:unreachable), case => {
    case.record(failed, march(9))
    case.close(:unreachable)
  }) == rule
}

test "history tells what happened today" {
  rule = "history tells what happened today"
  expect broken_step_rule("ann", "advised", :closed(:referred), case => case.close(:referred))
    is none
  expect broken_step_rule("ann", "advised", :closed(:mistake), case => case.close(:referred))
    == rule
  expect broken_step_rule("ann", "advised", :called(:no_answer), case => case.close(:referred))
    == rule
  expect broken_call_rule("advised", :acted(march(8)), told: :acted(march(7))) == rule
  expect broken_call_rule("advised", :acted(march(8)), told: :no_answer) == rule
  expect broken_call_rule("advised", :acted(march(8)), told: :not_yet(march(15))) == rule
  expect broken_call_rule("advised", :acted(march(8)), told: :another_day(march(15))) == rule
  expect broken_rule("ann", db => {
    change_case(edit db, "advised", case => case.record(:no_answer, march(9)))
    db.entries.insert(("advised", "3"), entry_by("ann", :called(:no_answer), day: 8))
  }) == rule
}

test "history tells of nothing that didn't happen" {
  event = each(Event.opened, Event.reopened, Event.advised(neem_on(1)), Event.withdrawn(neem_on(1)))
  expect broken_step_rule("ann", "advised", event, _ => {}) == "history tells what happened today"
}

test "a case's calls match its attempts, in order" {
  outcome = Outcome.not_tried(:weather)
  var again = sample_state()
  change_case(edit again, "untried", case => case.advise(neem_on(9), march(12)))
  for (key, broken) in [("3", none), ("0", some("a case's calls match its attempts, in order"))] {
    expect broken_rule_from(again, "ann", :adviser, db => {
      change_case(edit db, "untried", case => case.record(:ended(outcome), march(9)))
      db.entries.insert(("untried", key), entry_by("ann", :called(:ended(outcome))))
    }) == broken
  }
}

test "a case always has its farmer" {
  orphan = Case { farmer_id: "nobody", problem_id: "worm", opened_on: march(9), due_on: march(9) }
  expect broken_rule("ann", db => insert_case("ann", edit db, orphan))
    == "a case's farmer and problem exist"
  expect broken_rule("ann", db => db.farmers.remove("grace"))
    == "each change to a farmer adds one correction"
  expect broken_rule("sam", :senior, db => db.problems.remove("worm"))
    == "no farmer or problem is removed"
}

// ## Correcting a farmer

fn contact_of(village: Str, phone: Str) -> Contact {
  Contact { farmer: Farmer { name: "grace", village }, phone: Private("grace", phone) }
}

// Today, the adviser changes Grace's details from those in the sample to these.
fn correction_by(adviser_id: Str, village: Str = "", phone: Str = "0712345678") -> Correction {
  (before, after) = (contact_of("", "0712345678"), contact_of(village, phone))
  Correction { day: march(9), adviser_id, before, after }
}

// Grace's details become `saved`, and her corrections gain `told`.
fn broken_farmer_rule(user_id: Str, saved: Contact, told: [Correction]) -> Text? {
  broken_rule(user_id, db => {
    db.farmers.put("grace", saved.farmer)
    db.phones.put("grace", saved.phone)
    for i, correction in told { db.corrections.insert(("grace", "{i}"), correction) }
  })
}

test "only a senior or a holder corrects a farmer" {
  (village, phone) = each(("Saboti", "0712345678"), ("", "0700000000"))
  (anns, bos) = (correction_by("ann", village, phone), correction_by("bo", village, phone))
  expect broken_farmer_rule("ann", anns.after, [anns]) is none
  expect broken_farmer_rule("bo", bos.after, [bos]) == "only a senior or a holder corrects a farmer"
}

test "each change to a farmer adds one correction" {
  rule = "each change to a farmer adds one correction"
  made = each(correction_by("ann", village: "Saboti"), correction_by("ann", phone: "0712 345678"))
  expect broken_farmer_rule("ann", made.after, []) == rule
  expect broken_farmer_rule("ann", made.after, [made, made]) == rule
  expect broken_rule("ada", :admin, db => db.phones.remove("grace")) == rule
}

test "corrections are only added, today, in one's own name" {
  rule = "corrections are only added, today, in one's own name"
  made = correction_by("ann", village: "Saboti")
  expect broken_farmer_rule("ann", made.after, [Correction { ..made, adviser_id: "bo" }]) == rule
  expect broken_farmer_rule("ann", made.after, [Correction { ..made, day: march(8) }]) == rule

  var corrected = sample_state()
  key = ("grace", "0")
  corrected.corrections.insert(key, correction_by("bo", village: "Saboti"))
  expect broken_rule_from(corrected, "ann", :admin, db => db.corrections.put(key, made)) == rule
  expect broken_rule_from(corrected, "ann", :admin, db => db.corrections.remove(key)) == rule
}

test "a correction has the details that it changed" {
  rule = "a correction has the details that it changed"
  made = correction_by("ann", village: "Saboti", phone: "0700000000")
  wrong = each(contact_of("Saboti", "0712345678"), contact_of("", "0700000000"))
  expect broken_farmer_rule("ann", made.after, [Correction { ..made, before: wrong }]) == rule
  expect broken_farmer_rule("ann", made.after, [Correction { ..made, after: wrong }]) == rule
  expect broken_farmer_rule("ann", made.before, [correction_by("ann")]) == rule
}
