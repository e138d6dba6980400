import server/access_test { Customer }
import server/scenarios { anonymous }
import server/two_worlds
import ../share/costs { Costs }
import ./account { joined, signed_in }
import ./answers { report_all }
import ./main { play }
import ./people { invited }
import ./samples { add_sample, details_for }

// This finds each export by itself, and fails if one lets staff use what's the buyer's, or see or
// change what's a colleague's and isn't listed here as shared.
test "each route keeps users apart" with scenarios {
  set_time_limit(5m)
  access_test.run(play, set_up_users, [
    :shared("/_calls/account/join"),
    :shared("/_calls/reset/*"),
    :shared("/_calls/answers/list"),
    :shared("/_calls/answers/report"),
    :shared("/_calls/samples/list"),
    :shared("/_calls/samples/one"),
    :shared("/_calls/shop/currency"),
  ])
}

// This plays a scene twice, changing only a secret, and fails if any route then sends an outsider
// something different.
test "only the buyer can tell what someone's email address is" with scenarios {
  set_time_limit(5m)
  two_worlds.run(play, worlds => {
    (buyer, bo) = (signed_in("buyer"), joined("bo"))
    _ = worlds.secretly_either(
      owner: buyer,
      outsiders: [bo, anonymous()],
      () => buyer.post_call(Server.people.invite("Ann", "ann@example.com", :staff)),
      () => buyer.post_call(Server.people.invite("Ann", "amy@example.com", :staff)),
    )
  })
}

test "nothing that staff read or do depends on a sample's costs" with scenarios {
  set_time_limit(5m)
  two_worlds.run(play, worlds => {
    (buyer, ann) = (signed_in("buyer"), joined("ann"))
    profitable = details_for("Mug", Costs { setup: 10, unit: 1, audience: 9_000 })
    ruinous = details_for("Mug", Costs { setup: 75_000, unit: 40, audience: 20 })
    _ = worlds.secretly_either(
      owner: buyer,
      outsiders: [ann, anonymous()],
      () => buyer.post_call(Server.samples.add(profitable)),
      () => buyer.post_call(Server.samples.add(ruinous)),
    )
    report_all(ann, ann.send(Server.samples.list())[0].id, [8, 12], uninterested: 1)
  })
}

// This is called for each of two users, on one server. What the test calls staff is our buyer.
fn set_up_users(name: Str) -> Customer {
  (user, signed_out, buyer) = (joined(name), joined("old-{name}"), signed_in("buyer"))
  expect signed_out.post("/_calls/sign_out", "").status() == 204
  (leaver, leaver_id) = invited("left-{name}", :buyer)
  report_all(user, add_sample(buyer, "Mug"), [9])
  Customer {
    people: [user],
    staff: [copy buyer],
    staff_only: [
      "/_calls/forecasts/*",
      "/_calls/people/*",
      "/_calls/shop/set_currency",
      "/_calls/samples/* except /_calls/samples/list /_calls/samples/one",
    ],
    refused: [(signed_out, "/_calls/account/my_name")],
    leavers: [(leaver, buyer.new_call(Server.people.set_disabled(leaver_id, true)))],
  }
}
