// These tests break each rule in `State.rules` on purpose. The mutations never do, so nothing else
// would notice if a rule were weakened or removed.
import ./model/advice_book { Guidance }
import ./model/attempts { Attempt }
import ./model/casework { Hold, Report, advised_case, march, neem_on }

fn noon() -> Moment { march(9).start_of_day() + 12h }

// It's noon on March 9. Ann holds the callbacks of three cases: "advised" is following neem, neem
// has failed in "failed", and she took "left" an hour ago. Neem has helped in "solved".
fn sample_state() -> State {
  var sample = State {}
  sample.problems.insert("worm", Problem { crop: "Maize", name: "Armyworm" })
  sample.recommendations.insert("neem", Recommendation {
    problem_id: "worm",
    guidance: neem_on(1).guidance,
  })

  advised = Case { ..advised_case(), hold: Hold { adviser_id: "ann", since: noon() - 59m } }
  var failed = Case { ..advised, farmer_id: "juma" }
  failed.record(:ended(:failed(march(1))), march(8))
  left = Case { ..advised, farmer_id: "rose", hold: Hold { adviser_id: "ann", since: noon() - 1h } }
  var solved = copy advised
  solved.record(:ended(:helped(march(1))), march(8))
  for name in ["grace", "juma", "rose"] {
    sample.farmers.insert(name, Farmer { name, village: "" })
    sample.phones.insert(name, Private(name, "0712345678"))
  }

  sample.cases.insert("advised", advised)
  sample.cases.insert("failed", failed)
  sample.cases.insert("left", left)
  sample.cases.insert("solved", solved)
  sample.entries.insert(("advised", "1"), entry_by("ann"))
  sample
}

fn entry_by(adviser_id: Str) -> Entry {
  Entry { day: march(1), adviser_id, event: :opened, note: "" }
}

// Returns the name of the rule that refuses this edit, or none if it's allowed.
fn broken_rule(user_id: Str, role: Role = :adviser, make_edit: fn(edit State)) -> Text? {
  before = sample_state()
  var after = copy before, tx = saved_state.fake_tx(user_id, noon(), role.rank())
  make_edit(edit after)
  saved_state.run_rules(before, after, edit tx)
  tx.broken_rule.map(rule => "{rule.text()}")
}

fn broken_case_rule(user_id: Str, id: Str, role: Role = :adviser, change: fn(edit Case)) -> Text? {
  broken_rule(user_id, role, db => {
    var case = db.cases.get(id) else panic("it's in the sample")
    change(edit case)
    db.cases.put(id, case)
  })
}

test "only a senior can set someone else's name" {
  expect broken_rule("ann", db => db.names.put("ann", "Ann")) is none
  expect broken_rule("sam", :senior, db => db.names.put("ann", "Ann")) is none
  expect broken_rule("bo", db => db.names.put("ann", "Ann"))
    == "only a senior can set someone else's name"
}

test "only a senior can rename a problem" {
  striga = Problem { crop: "Maize", name: "Striga" }
  expect broken_rule("ann", db => db.problems.put("new", striga)) is none
  expect broken_rule("sam", :senior, db => db.problems.put("worm", striga)) is none
  expect broken_rule("ann", db => db.problems.put("worm", striga))
    == "only a senior can rename a problem"
}

test "only a senior can write advice" {
  guidance = Guidance { title: "Hand-pick", instructions: "", wait_days: 3 }
  picking = Recommendation { problem_id: "worm", guidance }
  expect broken_rule("sam", :senior, db => db.recommendations.put("pick", picking)) is none
  expect broken_rule("ann", db => db.recommendations.put("pick", picking))
    == "only a senior can write advice"
}

test "only an admin can set the time zone" {
  expect broken_rule("ada", :admin, db => { db.time_zone = "Asia/Dhaka" }) is none
  expect broken_rule("sam", :senior, db => { db.time_zone = "Asia/Dhaka" })
    == "only an admin can set the time zone"
}

test "nobody takes a callback that another holds" {
  rule = "nobody takes a callback that another holds"
  for_bo = Hold { adviser_id: "bo", since: noon() }
  expect broken_case_rule("bo", "advised", each(:adviser, :senior), case => { case.hold = for_bo })
    == rule
  expect broken_case_rule("bo", "advised", case => { case.hold = none }) == rule
  expect broken_case_rule("cy", "left", case => { case.hold = for_bo }) == rule
  expect broken_case_rule("bo", "left", case => { case.hold = for_bo }) is none
  expect broken_case_rule("sam", "advised", :senior, case => { case.hold = none }) is none
}

test "only its holder works on a case" {
  report = each(Report.no_answer, Report.acted(march(8)))
  expect broken_case_rule("ann", "advised", case => case.record(report, march(9))) is none
  expect broken_case_rule("sam", "advised", :senior, case => case.record(report, march(9)))
    == "only its holder works on a case"
}

test "a case keeps what it has recorded" {
  expect broken_case_rule("ann", "failed", case => case.attempts.clear())
    == "a case keeps what it has recorded"
  expect broken_case_rule("ann", "failed", case => { case.opened_on = march(2) })
    == "a case keeps what it has recorded"
  expect broken_rule("ann", :admin, db => db.cases.remove("failed")) is not none
}

test "no result is recorded early, by a false date or by shortening the wait" {
  var shortened = neem_on(1)
  shortened.guidance.wait_days = 6
  (advice, recorded_on) = each((neem_on(1), march(10)), (shortened, march(9)))
  attempt = Attempt { advice, outcome: :helped(march(3)), recorded_on }
  expect broken_case_rule("ann", "advised", case => case.attempts.push(attempt))
    == "no result is recorded early"
}

test "only advice that helps solves a case, for good" {
  rule = "only advice that helps solves a case, for good"
  helped = Report.ended(:helped(march(2)))
  expect broken_case_rule("ann", "advised", case => case.record(helped, march(9))) is none
  expect broken_case_rule("ann", each("advised", "failed"), case => case.close(:solved)) == rule
  expect broken_case_rule("ann", "advised", case => {
    case.record(:ended(:failed(march(2))), march(9))
    case.close(:solved)
  }) == rule

  expect broken_case_rule("ann", "advised", case => {
    case.record(helped, march(9))
    case.closure = none
  }) == rule

  expect broken_case_rule("ada", "solved", :admin, case => case.reopen(march(9))) == rule
}

test "a farmer acts between the advice and today" {
  expect broken_case_rule(
    "ann",
    "advised",
    case => case.record(:acted(march(each(1, 9))), march(9)),
  ) is none
  day = each(0, 10)
  expect broken_case_rule("ann", "advised", case => {
    case.stage = :acted(neem_on(1), march(day))
    case.due_on = march(day + 7)
  }) == "a farmer acts between the advice and today"
}

test "no callback is due before its result can show" {
  expect broken_case_rule("ann", "advised", case => {
    case.record(:acted(march(8)), march(9))
    case.due_on = march(14)
  }) == "no callback is due before its result can show"
}

test "failed advice isn't given again" {
  expect broken_case_rule("ann", "failed", case => { case.stage = :advised(neem_on(9)) })
    == "failed advice isn't given again"
}

test "advice is given as the book has it" {
  var shortened = neem_on(9)
  shortened.guidance.wait_days = 1
  wrong = each(shortened, neem_on(2), Advice { ..neem_on(9), recommendation_id: "unlisted" })
  expect broken_case_rule("ann", "advised", case => { case.stage = :advised(neem_on(9)) }) is none
  expect broken_case_rule("ann", "advised", case => { case.stage = :advised(wrong) })
    == "advice is given as the book has it"
}

test "history is only added to, in one's own name" {
  rule = "history is only added to, in one's own name"
  expect broken_rule("bo", db => db.entries.put(("advised", "2"), entry_by("bo"))) is none
  expect broken_rule("bo", db => db.entries.put(("advised", "2"), entry_by("ann"))) == rule
  expect broken_rule("bo", db => db.entries.put(("advised", "1"), entry_by("bo"))) == rule
}

test "a case always has its farmer" {
  orphan = Case { farmer_id: "nobody", problem_id: "worm", opened_on: march(9), due_on: march(9) }
  expect broken_rule("ann", db => db.cases.put("new", orphan))
    == "a case's farmer and problem exist"
  expect broken_rule("ann", db => db.farmers.remove("grace")) == "no farmer or problem is removed"
}

test "only a senior or a holder corrects a farmer" {
  rule = "only a senior or a holder corrects a farmer"
  moved = Farmer { name: "grace", village: "Saboti" }
  expect broken_rule("ann", db => db.farmers.put("grace", moved)) is none
  expect broken_rule("bo", db => db.farmers.put("grace", moved)) == rule
  expect broken_rule("bo", db => db.phones.put("grace", Private("grace", "0700000000"))) == rule
}
