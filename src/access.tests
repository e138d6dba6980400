import server/access_test { Customer }
import server/scenarios { anonymous }
import server/two_worlds
import ./account { joined, signed_in }
import ./main { play }
import ./people { invited }

// This finds each export by itself, and fails if one lets staff use what's the buyer's, or see or
// change what's a colleague's and isn't listed here as shared.
test "each route keeps users apart" with scenarios {
  set_time_limit(5m)
  access_test.run(play, set_up_users, [
    :shared("/_calls/account/join"),
    :shared("/_calls/reset/*"),
    :shared("/_calls/samples/list"),
  ])
}

// This plays a scene twice, changing only a secret, and fails if any route then sends an outsider
// something different.
test "only the buyer can tell what someone's email address is" with scenarios {
  set_time_limit(5m)
  two_worlds.run(play, worlds => {
    (buyer, bo) = (signed_in("buyer"), joined("bo"))
    _ = worlds.secretly_either(
      owner: buyer,
      outsiders: [bo, anonymous()],
      () => buyer.post_call(Server.people.invite("Ann", "ann@example.com", :staff)),
      () => buyer.post_call(Server.people.invite("Ann", "amy@example.com", :staff)),
    )
  })
}

// This is called for each of two users, on one server. What the test calls staff is our buyer.
fn set_up_users(name: Str) -> Customer {
  (user, signed_out, buyer) = (joined(name), joined("old-{name}"), signed_in("buyer"))
  expect signed_out.post("/_calls/sign_out", "").status() == 204
  (leaver, leaver_id) = invited("left-{name}", :buyer)
  Customer {
    people: [user],
    staff: [copy buyer],
    staff_only: ["/_calls/people/*", "/_calls/samples/add"],
    refused: [(signed_out, "/_calls/account/my_name")],
    leavers: [(leaver, buyer.new_call(Server.people.set_disabled(leaver_id, true)))],
  }
}
