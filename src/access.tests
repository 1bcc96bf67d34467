import calls { Edit }
import server/access_test { Customer }
import server/scenarios { anonymous }
import server/two_worlds
import ./account { joined, signed_in }
import ./main { play }
import ./people { invited }
import ./line

// The whole line works on the same book, so this tests the roles. It finds each export by itself.
test "each route refuses those who may not use it" with scenarios {
  set_time_limit(5m)
  access_test.run(play, set_up_users, [:shared("/*")])
}

// This plays a scene twice, changing only a secret, and fails if any route then sends an outsider
// something different.
test "only a senior can tell what an adviser's email address is" with scenarios {
  set_time_limit(5m)
  two_worlds.run(play, worlds => {
    (admin, (bo, _)) = (signed_in("admin"), invited("bo"))
    _ = worlds.secretly_either(
      owner: admin,
      outsiders: [bo, anonymous()],
      () => admin.post_call(Server.people.invite("Ann", "ann@example.com", :adviser)),
      () => admin.post_call(Server.people.invite("Ann", "amy@example.com", :adviser)),
    )
  })
}

// List what a lower role may use after `except`, so that a route that's added later is refused too.
const only_for_admins = """
  /_calls/line/set_time_zone /_calls/people/* except /_calls/people/list /_calls/people/invite
  /_calls/people/withdraw /_calls/people/set_disabled
  """

const only_signed_in = """
  /_calls/* except /_calls/account/join /_calls/account/sign_in /_calls/reset/* /_calls/session
  /_calls/sign_out
  """

// This is called for each of two users, on one server. If the test can't make an export work, it
// prints a line to add here, and a release waits for that.
fn set_up_users(name: Str) -> Customer {
  (user, signed_out, admin) = (joined(name), joined("old-{name}"), signed_in("admin"))
  expect signed_out.post("/_calls/sign_out", "").status() == 204
  ((senior, _), (leaver, leaver_id)) =
    (invited("senior-{name}", :senior), invited("left-{name}", :senior))
  admin.send(Server.people.set_disabled(leaver_id, true))
  _ = admin.send(Server.line.set_time_zone(Edit.of("UTC", "UTC")))
  Customer {
    people: [user],
    staff: [copy admin, copy senior],
    staff_only: [
      "/_calls/callbacks/free",
      "/_calls/line/*",
      "/_calls/people/*",
      "/_calls/problems/rename",
      "/_calls/recommendations/* except /_calls/recommendations/book",
    ],
    refused: [(signed_out, only_signed_in), (leaver, only_signed_in), (senior, only_for_admins)],
  }
}
