// Scenes of giving a sample its supplier's quote.
import calls { Edit }
import server/scenarios { Reply, TestClient, anonymous }
import ../share/costs { Costs, PriceBreak }
import ./account { joined, signed_in }
import ./answers { report_all }
import ./main { play }
import ./samples { add_sample, details_for }

with scenarios

pub const plain_tote = Costs { setup: 100, unit: 6, audience: 400, minimum: 50 }

pub const quoted_tote = Costs {
  ..plain_tote,
  breaks: [PriceBreak { quantity: 250, unit: 4 }, PriceBreak { quantity: 500, unit: 2.20 }],
}

// Each visitor stands for 100 of the audience, so 300 sell at $9 and 100 at $16.
pub fn add_tote(buyer: TestClient, costs: Costs) -> Text {
  tote = add_sample(buyer, "Tote", costs)
  report_all(buyer, tote, [9, 9, 16], uninterested: 1)
  tote
}

fn saved_costs(buyer: TestClient, id: Str) -> Costs { buyer.send(Server.samples.details(id)).costs }

// The tote's details as JSON, which can hold a quote that `Costs` can't.
fn tote_json(minimum: Str, breaks: [Str]) -> Text {
  costs = `"setup":100,"unit":6,"audience":400,"minimum":` + minimum
  `{"product":{"name":"Tote"},"costs":{` + costs + `,"breaks":[` + breaks.join(",") + "]}}"
}

fn break_json(quantity: Int, unit: Int) -> Text { "\{\"quantity\":{quantity},\"unit\":{unit}}" }

fn post_new(user: TestClient, details: Str) -> Reply {
  user.post("/_calls/samples/add", `{"new":` + details + "}")
}

fn post_edit(user: TestClient, id: Str, details: Str) -> Reply {
  change = `{"was":` + tote_json("50", []) + `,"now":` + details + "}"
  user.post("/_calls/samples/update", `{"id":"` + id + `","change":` + change + "}")
}

test "the server refuses a quote that breaks a rule, and changes nothing" {
  play(() => {
    buyer = signed_in("buyer")
    tote = add_tote(buyer, plain_tote)
    six_breaks = List.filled_by(6, at => break_json(100 + at, 5 - at))
    refusals: List<(Text, Str)> = [
      (tote_json("0", []), "minimum"),
      (tote_json("2.5", []), "minimum"),
      (tote_json("100000001", []), "minimum"),
      (tote_json("50", [break_json(50, 4)]), "larger quantity"),
      (tote_json("50", [break_json(250, 6)]), "lower cost"),
      (tote_json("50", [break_json(250, 4), break_json(250, 3)]), "larger quantity"),
      (tote_json("50", [break_json(250, 4), break_json(500, 4)]), "lower cost"),
      (tote_json("50", [`{"quantity":250}`]), "breaks[0].unit"),
      (tote_json("50", [`{"unit":4}`]), "breaks[0].quantity"),
      (tote_json("50", six_breaks), "at most five"),
    ]

    for (details, reason) in refusals {
      for reply in [post_new(buyer, details), post_edit(buyer, tote, details)] {
        expect reply.status() == 400 and reply.body.contains(reason)
      }
    }

    expect saved_costs(buyer, tote) == plain_tote and buyer.send(Server.samples.list()).size == 1
    expect post_new(buyer, tote_json("50", six_breaks[..5])).status() == 200
    expect post_edit(buyer, tote, tote_json("50", [break_json(51, 0)])).status() == 200
    expect saved_costs(buyer, tote).breaks == [PriceBreak { quantity: 51, unit: 0 }]
  })
}

test "staff and strangers can't set a quote" {
  play(() => {
    buyer = signed_in("buyer")
    tote = add_tote(buyer, plain_tote)
    change = Edit.of(details_for("Tote", plain_tote), details_for("Tote", quoted_tote))
    expect joined("ann").send(Server.samples.update(tote, change)) fails e and e.kind is :forbidden
    expect anonymous().send(Server.samples.update(tote, change)) fails e and e.kind is :signed_out
    expect saved_costs(buyer, tote) == plain_tote
  })
}

test "a page from before there were quotes can't erase one" {
  play(() => {
    buyer = signed_in("buyer")
    tote = add_tote(buyer, quoted_tote)
    seen = `{"product":{"name":"Tote"},"costs":{"setup":100,"unit":6,"audience":400}}`
    body = `{"id":"`
      + tote
      + `","change":{"was":`
      + seen
      + `,"now":`
      + seen.replace("Tote", "Bag")
      + "}}"
    expect buyer.post("/_calls/samples/update", body).body.contains("changed_elsewhere")
    expect saved_costs(buyer, tote) == quoted_tote
  })
}
