import calls { Edit }
import server/access_test { Customer }
import server/scenarios { anonymous }
import server/two_worlds
import ../share/costs { PriceBreak }
import ../share/money { Price }
import ./cards
import ./forecasts
import ./helpers {
  add_sample, add_tote, details_for, id_of, invited, plain_tote, quoted_tote, report_all, signed_in,
  usual_costs,
}
import ./main { play }
import ./people
import ./samples { Details }

// This finds each export by itself, and fails if one lets staff use what's the buyer's, or see or
// change what's a colleague's and isn't listed here as shared.
test "each route keeps users apart" with scenarios {
  set_time_limit(5m)
  access_test.run(play, set_up_users, [
    :shared("/_calls/account/join"),
    :shared("/_calls/reset/*"),
    :shared("/_calls/answers/list"),
    :shared("/_calls/answers/report"),
    :shared("/_calls/cards/list"),
    :shared("/_calls/samples/list"),
    :shared("/_calls/samples/one"),
    :shared("/_calls/shop/currency"),
  ])
}

// This plays a scene twice, changing only a secret, and fails if any route then sends an outsider
// something different.
test "only the buyer can tell what someone's email address is" with scenarios {
  set_time_limit(5m)
  two_worlds.run(play, worlds => {
    (buyer, bo) = (signed_in("buyer"), invited("bo"))
    _ = worlds.secretly_either(
      owner: buyer,
      outsiders: [bo, anonymous()],
      () => buyer.post_call(Server.people.invite("Ann", "ann@example.com", :staff)),
      () => buyer.post_call(Server.people.invite("Ann", "amy@example.com", :staff)),
    )
  })
}

const cheap = Costs { setup: 10, unit: 1, audience: 9_000 }
const dear = Costs { setup: 75_000, unit: 40, audience: 20 }

test "nothing that staff read or do depends on a sample's costs" with scenarios {
  set_time_limit(5m)
  two_worlds.run(play, worlds => {
    (buyer, ann) = (signed_in("buyer"), invited("ann"))
    (profitable, ruinous) = (details_for("Mug", cheap), details_for("Mug", dear))
    _ = worlds.secretly_either(
      owner: buyer,
      outsiders: [ann, anonymous()],
      () => buyer.post_call(Server.samples.add(profitable)),
      () => buyer.post_call(Server.samples.add(ruinous)),
    )
    report_all(ann, ann.send(Server.samples.list())[0].id, [8, 12], uninterested: 1)
  })
}

test "neither staff nor a former buyer can tell what the costs were changed to, or that they were"
    with scenarios {
  set_time_limit(5m)
  other_costs = each(dear, usual_costs)
  two_worlds.run(play, worlds => {
    (buyer, ann, di) = (signed_in("buyer"), invited("ann"), invited("di", :buyer))

    // Di made the sample and knew its costs, and keeps the session that she had as a buyer.
    mug = add_sample(di, "Mug")
    report_all(ann, mug, [8, 12], uninterested: 1)
    _ = di.send(Server.forecasts.one(mug))
    _ = buyer.send(Server.people.set_role(id_of(buyer, "di"), :staff))

    _ = worlds.secretly_either(
      owner: buyer,
      outsiders: [ann, di, anonymous()],
      () => buyer.post_call(Server.samples.update(mug, costs_edit(usual_costs, cheap))),
      () => buyer.post_call(Server.samples.update(mug, costs_edit(usual_costs, other_costs))),
    )

    // An edit is refused if it starts from the wrong costs, which mustn't let anyone test a guess.
    for outsider in [ann, di] {
      _ = outsider.post_call(Server.samples.update(mug, costs_edit(cheap, cheap)))
      report_all(outsider, mug, [9])
    }

    // The server draws each visit's first screen.
    worlds.also_get(["/", "/compare", "/samples/{mug}?tab=profit", "/samples/{mug}/edit"])
  })
}

test "nobody but the buyer can tell that a quote was given, changed or removed" with scenarios {
  set_time_limit(5m)
  no_quote = Costs { ..plain_tote, minimum: none }
  requoted = Costs { ..quoted_tote, minimum: 200, breaks: [PriceBreak { quantity: 340, unit: 5 }] }
  (was, now) = each((no_quote, quoted_tote), (quoted_tote, requoted), (quoted_tote, no_quote))
  two_worlds.run(play, worlds => {
    (buyer, ann, di) = (signed_in("buyer"), invited("ann"), invited("di", :buyer))
    tote = add_tote(di, was)
    _ = buyer.send(Server.people.set_role(id_of(buyer, "di"), :staff))

    saving = Server.samples.update(tote, costs_edit(was, now, name: "Tote"))
    saving_other =
      Server.samples.update(tote, costs_edit(was, Costs { ..was, setup: 7 }, name: "Tote"))
    _ = worlds.secretly_either(
      owner: buyer,
      outsiders: [ann, di, anonymous()],
      () => buyer.post_call(saving),
      () => buyer.post_call(saving_other),
    )

    for outsider in [ann, di] {
      _ = outsider.post_call(Server.samples.update(tote, costs_edit(now, was, name: "Tote")))
    }

    worlds.also_get(["/", "/compare", "/samples/{tote}?tab=profit", "/samples/{tote}/edit"])
  })
}

test "the counter doesn't tell staff or a former buyer how many would buy at the best price"
    with scenarios {
  set_time_limit(5m)

  // The best price is $10 at a unit cost of $4. At $8 it's $30, which only 4 would pay, and at $40
  // there's none.
  (was, now) = (Costs { ..usual_costs, unit: 8 }, each(usual_costs, dear))
  two_worlds.run(play, worlds => {
    (buyer, ann, di) = (signed_in("buyer"), invited("ann"), invited("di", :buyer))
    mug = add_sample(di, "Mug", was)
    _ = add_sample(di, "Tote")
    report_all(ann, mug, List.filled(26, Price(10)) + List.filled(4, Price(30)))
    expect di.send(Server.cards.list()).all(card => card.needs_answers)
    _ = buyer.send(Server.people.set_role(id_of(buyer, "di"), :staff))

    _ = worlds.secretly_either(
      owner: buyer,
      outsiders: [ann, di, anonymous()],
      () => buyer.post_call(Server.samples.update(mug, costs_edit(was, was))),
      () => buyer.post_call(Server.samples.update(mug, costs_edit(was, now))),
    )

    for outsider in [ann, di] { _ = outsider.send(Server.cards.list()) }
    worlds.also_get(["/"])
  })
}

fn costs_edit(was: Costs, now: Costs, name: Str = "Mug") -> Edit<Details> {
  Edit.of(details_for(name, was), details_for(name, now))
}

// This is called for each of two users, on one server. What the test calls staff is our buyer.
fn set_up_users(name: Str) -> Customer {
  (user, signed_out, buyer) = (invited(name), invited("old-{name}"), signed_in("buyer"))
  expect signed_out.post("/_calls/sign_out", "").status() == 204
  leaver = invited("left-{name}", :buyer)
  leaver_id = id_of(buyer, "left-{name}")
  report_all(user, add_sample(buyer, "Mug"), [9])
  tote = add_sample(buyer, "Tote", quoted_tote)
  _ = buyer.send(Server.samples.update(tote, costs_edit(quoted_tote, quoted_tote, name: "Tote")))
  Customer {
    people: [user],
    staff: [copy buyer],
    staff_only: [
      "/_calls/forecasts/*",
      "/_calls/people/*",
      "/_calls/shop/set_currency",
      "/_calls/samples/* except /_calls/samples/list /_calls/samples/one",
    ],
    refused: [(signed_out, "/_calls/account/my_name")],
    leavers: [(leaver, buyer.new_call(Server.people.set_disabled(leaver_id, true)))],
  }
}
