// These tests break each rule in `State.rules` on purpose. The mutations never do, so nothing else
// would notice if a rule were weakened or removed.
import ./model/advice_book { Guidance }

fn sample_state() -> State {
  var sample = State {}
  sample.problems.insert("worm", Problem { crop: "Maize", name: "Armyworm" })
  sample
}

// Returns the name of the rule that refuses this edit, or none if it's allowed.
fn broken_rule(user_id: Str, role: Role = :adviser, make_edit: fn(edit State)) -> Text? {
  before = sample_state()
  var after = copy before, tx = saved_state.fake_tx(user_id, Moment.epoch(), role.rank())
  make_edit(edit after)
  saved_state.run_rules(before, after, edit tx)
  tx.broken_rule.map(rule => "{rule.text()}")
}

test "only a senior can set someone else's name" {
  expect broken_rule("ann", db => db.names.put("ann", "Ann")) is none
  expect broken_rule("sam", :senior, db => db.names.put("ann", "Ann")) is none
  expect broken_rule("bo", db => db.names.put("ann", "Ann"))
    == "only a senior can set someone else's name"
}

test "only a senior can rename a problem" {
  striga = Problem { crop: "Maize", name: "Striga" }
  expect broken_rule("ann", db => db.problems.put("new", striga)) is none
  expect broken_rule("sam", :senior, db => db.problems.put("worm", striga)) is none
  expect broken_rule("ann", db => db.problems.put("worm", striga))
    == "only a senior can rename a problem"
}

test "only a senior can write advice" {
  guidance = Guidance { title: "Hand-pick", instructions: "", wait_days: 3 }
  picking = Recommendation { problem_id: "worm", guidance }
  expect broken_rule("sam", :senior, db => db.recommendations.put("pick", picking)) is none
  expect broken_rule("ann", db => db.recommendations.put("pick", picking))
    == "only a senior can write advice"
}

test "only an admin can set the time zone" {
  expect broken_rule("ada", :admin, db => { db.time_zone = "Asia/Dhaka" }) is none
  expect broken_rule("sam", :senior, db => { db.time_zone = "Asia/Dhaka" })
    == "only an admin can set the time zone"
}
