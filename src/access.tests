import calls { Edit }
import server/access_test { Customer }
import server/scenarios { Reply, TestClient, anonymous }
import server/two_worlds
import ./callbacks
import ./choices { Choice }
import ./farmers { Details }
import ./line
import ./main { play }
import ./people
import ./problems { Topic }
import ./recommendations
import ./results
import ./suggestions
import ./testing/accounts { invited, signed_in }
import ./testing/days { march }
import ./testing/office { write_sample_book }
import ./testing/steps { add_farmer, give, give_up, guidance_for, ring }

// Rule 16 and Rule 17. The whole line works on the same book, so this tests the roles. It finds
// each export by itself.
test "each route refuses those who may not use it" with scenarios {
  set_time_limit(5m)
  access_test.run(play, set_up_users, [:shared("/*")])
}

// This plays a scene twice, changing only a secret, and fails if any route then sends an outsider
// something different.
test "only a senior can tell what an adviser's email address is" with scenarios {
  set_time_limit(5m)
  two_worlds.run(play, worlds => {
    (admin, (bo, _)) = (signed_in("admin"), invited("bo"))
    _ = worlds.secretly_either(
      owner: admin,
      outsiders: [copy bo, anonymous()],
      () => admin.post_call(Server.people.invite("Ann", "ann@example.com", :adviser)),
      () => admin.post_call(Server.people.invite("Ann", "amy@example.com", :adviser)),
    )

    for outsider in [bo, anonymous()] { try_other_writes(outsider, "farmer", "case", "holder") }
  })
}

// An adviser who already knows a whole number is meant to find its farmer. So the two numbers here
// differ only by a country's code, and any route that showed one would give it away.
test "nothing shows a farmer's number to an adviser who doesn't hold their callback"
    with scenarios {
  set_time_limit(5m)
  two_worlds.run(play, worlds => {
    (admin, (ann, ann_id), (bo, _)) = (signed_in("admin"), invited("ann"), invited("bo"))
    (book, grace) = (write_sample_book(admin), add_farmer(admin, "Grace"))
    case_id = ann.send(Server.callbacks.open(grace, book.worm, ""))
    saved = Details { name: "Grace", village: "Kitale", phone: "0712 345 678" }
    (one, other) =
      (Details { ..saved, phone: "0700111222" }, Details { ..saved, phone: "+254700111222" })
    _ = worlds.secretly_either(
      owner: ann,
      outsiders: [copy bo, anonymous()],
      () => ann.post_call(Server.farmers.correct(grace, Edit.of(saved, one))),
      () => ann.post_call(Server.farmers.correct(grace, Edit.of(saved, other))),
    )

    for outsider in [bo, anonymous()] { try_other_writes(outsider, grace, case_id, ann_id) }
  })
}

test "nothing shows a number that a farmer used to have, either" with scenarios {
  set_time_limit(5m)
  two_worlds.run(play, worlds => {
    (admin, (ann, ann_id), (bo, _)) = (signed_in("admin"), invited("ann"), invited("bo"))
    (book, grace) = (write_sample_book(admin), add_farmer(admin, "Grace"))
    case_id = ann.send(Server.callbacks.open(grace, book.worm, ""))
    _ = worlds.secretly_either(
      owner: ann,
      outsiders: [copy bo, anonymous()],
      () => mistype_and_mend(ann, grace, "0700111222"),
      () => mistype_and_mend(ann, grace, "0733444555"),
    )

    for outsider in [bo, anonymous()] { try_other_writes(outsider, grace, case_id, ann_id) }
  })
}

fn mistype_and_mend(holder: TestClient, farmer_id: Str, phone: Str) -> Reply {
  saved = Details { name: "Grace", village: "Kitale", phone: "0712 345 678" }
  mistyped = Details { ..saved, phone }
  _ = holder.send(Server.farmers.correct(farmer_id, Edit.of(saved, mistyped)))
  holder.post_call(Server.farmers.correct(farmer_id, Edit.of(mistyped, saved)))
}

// `two_worlds` can't make up arguments for these.
fn try_other_writes(outsider: TestClient, farmer_id: Str, case_id: Str, holder_id: Str) {
  guess = Details { name: "Grace", village: "Kitale", phone: "0700111222" }
  _ = outsider.post_call(Server.farmers.correct(farmer_id, Edit.of(guess, guess)))
  _ = outsider.post_call(Server.callbacks.free(case_id, holder_id))
  _ = outsider.post_call(Server.callbacks.reopen(case_id))
}

// List what a lower role may use after `except`, so that a route that's added later is refused too.
const only_for_admins = """
  /_calls/line/set_time_zone /_calls/people/* except /_calls/people/list /_calls/people/invite
  /_calls/people/withdraw /_calls/people/set_disabled
  """

const only_signed_in = """
  /_calls/* except /_calls/account/join /_calls/account/sign_in /_calls/reset/* /_calls/session
  /_calls/sign_out
  """

// This is called for each of two users, on one server. If the test can't make an export work, it
// prints a line to add here, and a release waits for that.
fn set_up_users(name: Str) -> Customer {
  (user, signed_out, admin) = (invited(name).0, invited("old-{name}").0, signed_in("admin"))
  expect signed_out.post("/_calls/sign_out", "").status() == 204
  ((senior, _), (leaver, leaver_id)) =
    (invited("senior-{name}", :senior), invited("left-{name}", :senior))
  admin.send(Server.people.set_disabled(leaver_id, true))
  _ = admin.send(Server.line.set_time_zone(Edit.of("UTC", "UTC")))
  work_a_case(admin, user, name)
  Customer {
    people: [user],
    staff: [copy admin, copy senior],
    staff_only: [
      "/_calls/callbacks/free",
      "/_calls/line/*",
      "/_calls/people/*",
      "/_calls/problems/rename",
      "/_calls/recommendations/* except /_calls/recommendations/book",
    ],
    refused: [(signed_out, only_signed_in), (leaver, only_signed_in), (senior, only_for_admins)],
  }
}

// Shows the access test a call that works for each export that it can't find one for.
fn work_a_case(admin: TestClient, adviser: TestClient, name: Str) {
  problem_id = admin.send(Server.problems.add(Topic { crop: "Maize", name }))
  advice_id = admin.send(Server.recommendations.add(problem_id, guidance_for("Ask {name}", 3)))
  case_id = adviser.send(Server.callbacks.open(add_farmer(adviser, name), problem_id, ""))
  _ = adviser.send(Server.suggestions.for_case(case_id))
  give(adviser, case_id, advice_id)
  ring(adviser, case_id, :not_yet(march(5)))
  ring(adviser, case_id, :acted(march(1)))
  ring(adviser, case_id, :ended(:not_tried(:cost)))
  give_up(adviser, case_id, :unreachable)
  adviser.send(Server.callbacks.reopen(case_id))
  _ = adviser.send(Server.results.detail(advice_id, Choice {}))
}
