// Scenes of giving a sample its supplier's quote.
import calls { Edit }
import test_tabs { BrowserTab, css }
import server/scenarios { Reply, TestClient, anonymous, wait }
import ../share/costs { Costs, PriceBreak }
import ./helpers { add_tote, details_for, invited, plain_tote, quoted_tote, signed_in }
import ./main { play }
import ./samples

with scenarios, test_tabs

fn saved_costs(buyer: TestClient, id: Str) -> Costs { buyer.send(Server.samples.details(id)).costs }

// The tote's details as JSON, which can hold a quote that `Costs` can't.
fn tote_json(minimum: Str, breaks: [Str]) -> Text {
  costs = `"setup":100,"unit":6,"audience":400,"minimum":` + minimum
  `{"product":{"name":"Tote"},"costs":{` + costs + `,"breaks":[` + breaks.join(",") + "]}}"
}

fn break_json(quantity: Int, unit: Int) -> Text { "\{\"quantity\":{quantity},\"unit\":{unit}}" }

fn post_new(user: TestClient, details: Str) -> Reply {
  user.post("/_calls/samples/add", `{"new":` + details + "}")
}

fn post_edit(user: TestClient, id: Str, details: Str) -> Reply {
  change = `{"was":` + tote_json("50", []) + `,"now":` + details + "}"
  user.post("/_calls/samples/update", `{"id":"` + id + `","change":` + change + "}")
}

test "the server refuses a quote that breaks a rule, and changes nothing" {
  play(() => {
    buyer = signed_in("buyer")
    tote = add_tote(buyer, plain_tote)
    six_breaks = List.filled_by(6, at => break_json(100 + at, 5 - at))
    refusals: List<(Text, Str)> = [
      (tote_json("0", []), "minimum"),
      (tote_json("2.5", []), "minimum"),
      (tote_json("100000001", []), "minimum"),
      (tote_json("50", [break_json(50, 4)]), "larger quantity"),
      (tote_json("50", [break_json(250, 6)]), "lower cost"),
      (tote_json("50", [break_json(250, 4), break_json(250, 3)]), "larger quantity"),
      (tote_json("50", [break_json(250, 4), break_json(500, 4)]), "lower cost"),
      (tote_json("50", [`{"quantity":250}`]), "breaks[0].unit"),
      (tote_json("50", [`{"unit":4}`]), "breaks[0].quantity"),
      (tote_json("50", six_breaks), "at most five"),
    ]

    for (details, reason) in refusals {
      for reply in [post_new(buyer, details), post_edit(buyer, tote, details)] {
        expect reply.status() == 400 and reply.body.contains(reason)
      }
    }

    expect saved_costs(buyer, tote) == plain_tote and buyer.send(Server.samples.list()).size == 1
    expect post_new(buyer, tote_json("50", six_breaks[..5])).status() == 200
    expect post_edit(buyer, tote, tote_json("50", [break_json(51, 0)])).status() == 200
    expect saved_costs(buyer, tote).breaks == [PriceBreak { quantity: 51, unit: 0 }]
  })
}

test "staff and strangers can't set a quote" {
  play(() => {
    buyer = signed_in("buyer")
    tote = add_tote(buyer, plain_tote)
    change = Edit.of(details_for("Tote", plain_tote), details_for("Tote", quoted_tote))
    expect invited("ann").send(Server.samples.update(tote, change)) fails e and e.kind is :forbidden
    expect anonymous().send(Server.samples.update(tote, change)) fails e and e.kind is :signed_out
    expect saved_costs(buyer, tote) == plain_tote
  })
}

test "a page from before there were quotes can't erase one" {
  play(() => {
    buyer = signed_in("buyer")
    tote = add_tote(buyer, quoted_tote)
    seen = `{"product":{"name":"Tote"},"costs":{"setup":100,"unit":6,"audience":400}}`
    body = `{"id":"`
      + tote
      + `","change":{"was":`
      + seen
      + `,"now":`
      + seen.replace("Tote", "Bag")
      + "}}"
    expect buyer.post("/_calls/samples/update", body).body.contains("changed_elsewhere")
    expect saved_costs(buyer, tote) == quoted_tote
  })
}

// ## The form

// Adds a row to the form for each of these, which is a quantity and a cost.
fn add_breaks(tab: BrowserTab, rows: [(Str, Str)]) {
  for (quantity, cost) in rows {
    tab.click("Add a price break")
    number = tab.count(css(".price-break"))
    tab.type("Break {number} quantity", quantity)
    tab.type("Break {number} cost", cost)
  }
}

test "the buyer adds a sample with a quote, changes the quote, and removes it" {
  play(() => {
    buyer = signed_in("buyer")
    tab = buyer.open_tab("/samples/new")
    tab.type("Name", "Tote")
    tab.type("Setup cost", "100")
    tab.type("Unit cost", "6")
    tab.type("Expected audience", "400")
    tab.type("Minimum order (optional)", "50")
    add_breaks(tab, [("250", "4"), ("", " "), ("500", "2.20")])
    tab.click("Put on the counter")
    tote = buyer.send(Server.samples.list())[0].id
    expect saved_costs(buyer, tote) == quoted_tote and not tab.screen().contains("You had typed")

    tab.visit("/samples/{tote}/edit")
    expect tab.value("Break 2 quantity") == "500" and tab.value("Break 2 cost") == "2.20"
    tab.type("Break 2 quantity", "51")
    tab.type("Break 2 cost", "0")
    tab.double_click("Remove break 1")
    expect tab.value("Break 1 quantity") == "51" and not tab.screen().contains("You had typed")
    tab.click("Save")
    expect saved_costs(buyer, tote).breaks == [PriceBreak { quantity: 51, unit: 0 }]

    tab.visit("/samples/{tote}/edit")
    for field in ["Minimum order (optional)", "Break 1 quantity", "Break 1 cost"] {
      tab.type(field, "")
    }

    tab.click("Save")
    expect saved_costs(buyer, tote) == Costs { ..plain_tote, minimum: none }
  })
}

test "the form says which break is wrong and why, keeps what was typed, and saves nothing" {
  needs_quantity = "needs a quantity, as a whole number from 1 to 100,000,000."
  needs_cost = "needs a cost from 0 to 100,000, with up to two decimals."
  refusals: List<(List<(Str, Str)>, Text)> = [
    ([("50", "4")], "Break 1 needs a larger quantity than the minimum order of 50."),
    ([("250", "6")], "Break 1 needs a lower cost than the unit cost of $6.00."),
    (
      [("250", "4"), ("250", "3")],
      "Break 2 needs a larger quantity than break 1's quantity of 250.",
    ),
    (
      [("250", "4"), ("", ""), ("500", "4")],
      "Break 3 needs a lower cost than break 1's cost of $4.00.",
    ),
    ([("250", each("", "-1", "4.001"))], "Break 1 {needs_cost}"),
    ([("250", "4"), (each("", "300.5", "100000001"), "3")], "Break 2 {needs_quantity}"),
  ]

  play(() => {
    buyer = signed_in("buyer")
    tote = add_tote(buyer, plain_tote)
    for (rows, message) in refusals {
      tab = buyer.open_tab("/samples/{tote}/edit")
      add_breaks(tab, rows)
      tab.click("Save")
      expect tab.texts(css(".field-error, .form-error")) == [message]
      for at, row in rows {
        expect (tab.value("Break {at + 1} quantity")[..], tab.value("Break {at + 1} cost")[..])
          == row
      }

      expect saved_costs(buyer, tote) == plain_tote
    }
  })
}

test "a break that was refused can be mended at another field, and is then saved" {
  play(() => {
    buyer = signed_in("buyer")
    tote = add_tote(buyer, quoted_tote)
    tab = buyer.open_tab("/samples/{tote}/edit")
    tab.type("Unit cost", "4")
    tab.click("Save")
    expect tab.is_visible("Break 1 needs a lower cost than the unit cost of $4.00.")
    tab.type("Unit cost", "4.01")
    tab.click("Save")
    expect saved_costs(buyer, tote) == Costs { ..quoted_tote, unit: 4.01 }
  })
}

test "the form refuses a minimum that isn't a quantity, and offers no sixth break" {
  play(() => {
    buyer = signed_in("buyer")
    tote = add_tote(buyer, plain_tote)
    tab = buyer.open_tab("/samples/{tote}/edit")
    add_breaks(tab, [("60", "5"), ("70", "4"), ("80", "3"), ("90", "2"), ("100", "1")])
    expect not tab.is_visible("Add a price break")

    in_range = "Enter a whole number from 1 to 100,000,000."
    (minimum, message) =
      each(("0", in_range), ("2.5", "Enter a whole number."), ("100000001", in_range))
    tab.type("Minimum order (optional)", minimum)
    tab.click("Save")
    expect tab.texts(css(".field-error")) == [message]
    expect tab.value("Minimum order (optional)") == minimum
      and saved_costs(buyer, tote) == plain_tote
  })
}

test "two buyers' edits that are each valid aren't merged into a quote that isn't" {
  play(() => {
    (buyer, deputy) = (signed_in("buyer"), invited("di", :buyer))
    tote = add_tote(buyer, plain_tote)
    (tab, other_tab) =
      (buyer.open_tab("/samples/{tote}/edit"), deputy.open_tab("/samples/{tote}/edit"))
    add_breaks(tab, [("250", "4")])
    other_tab.type("Minimum order (optional)", "300")
    other_tab.click("Save")
    wait(each(0s, 15s))
    for _ in 0..3 { tab.click("Save") }
    expect tab.is_visible("Break 1 needs a larger quantity than the minimum order of 300.")
    expect saved_costs(buyer, tote) == Costs { ..plain_tote, minimum: 300 }
  })
}
