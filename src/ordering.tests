// Scenes that read back the order and the profit that a quote leads to, and compare them with
// answers worked out by hand.
import test_tabs { BrowserTab, css }
import server/scenarios { TestClient }
import ../share/costs { Costs, PriceBreak, Quantity, UnitCost }
import ./helpers {
  add_largest_loss, add_mug, add_sample, add_tote, change_costs, dot_position, downloaded_lines,
  headline, plain_tote, profit_tab, quoted_tote, report_all, signed_in, vase_costs,
}
import ./main { play }

with scenarios, test_tabs

fn with_break(costs: Costs, quantity: Quantity, unit: UnitCost) -> Costs {
  Costs { ..costs, breaks: costs.breaks + [PriceBreak { quantity, unit }] }
}

// How many to order, their unit cost, how many are unsold, and what's paid up front.
fn order(tab: BrowserTab) -> List<Text> { tab.texts(css(".order dd")) }

// The sums from the sales on: the order and the unsold, the margin on each, and then the profit.
fn sums_at(tab: BrowserTab, price: Str) -> Text {
  tab.type("Try a price", price)
  tab.texts(css(".sums dd"))[2..].join(" | ")
}

fn set_minimum(tab: BrowserTab, minimum: Str) {
  tab.click("Edit the costs")
  tab.type("Minimum order (optional)", minimum)
  tab.click("Save")
  tab.click("Profit")
}

test "a minimum order eats into the mug's profit, until it's emptied" {
  play(() => {
    buyer = signed_in("buyer")
    tab = profit_tab(buyer, add_mug(buyer))
    first_screen = tab.screen()
    expect headline(tab)[..2] == ["$10.00", "$300.00"]
    expect order(tab) == ["100", "$2.00", "0", "$700.00"]

    set_minimum(tab, "150")
    expect headline(tab) == ["$10.00", "$200.00", "100", "$8.00–$10.00"]
    expect order(tab) == ["150", "$2.00", "50", "$800.00"] and tab.is_visible("Best price")

    // The line starts from a loss of $600 at $2, on axes from $0 to $40 and from -$600 to $200.
    expect tab.attribute(css(".above polyline"), "points") == "5,100 25,0 25.03,93.72 75,31.25"
    expect sums_at(tab, "30")
      == "about 25 | 150 at $2.00 | 125 | $30.00 | $2.00 | $28.00 | $700.00 | $250.00 | $500.00 | -$50.00"
    expect sums_at(tab, "31")
      == "about 0 | 150 at $2.00 | 150 | $31.00 | $2.00 | $29.00 | $0.00 | $300.00 | $500.00 | -$800.00"
    tab.type("Try a price", "")

    set_minimum(tab, "300")
    expect tab.is_visible("Smallest loss at")
    expect headline(tab) == ["$10.00", "-$100.00", "100", "At no price"]

    set_minimum(tab, "")
    expect tab.screen() == first_screen
  })
}

test "breaks move the tote's best price, and it pays to order more than will sell" {
  play(() => {
    buyer = signed_in("buyer")
    tote = add_tote(buyer, plain_tote)
    expect headline(profit_tab(buyer, tote))[..2] == ["$16.00", "$900.00"]

    change_costs(buyer, tote, quoted_tote)
    tab = profit_tab(buyer, tote)
    expect headline(tab) == ["$9.00", "$1,500.00", "300", "$4.00–$16.00"]
    expect order(tab) == ["500", "$2.20", "200", "$1,200.00"]
    expect sums_at(tab, "9")
      == "about 300 | 500 at $2.20 | 200 | $9.00 | $2.20 | $6.80 | $2,040.00 | $440.00 | $100.00 | $1,500.00"
    expect sums_at(tab, "16")
      == "about 100 | 100 at $6.00 | 0 | $16.00 | $6.00 | $10.00 | $1,000.00 | $0.00 | $100.00 | $900.00"
  })
}

test "ties go to the smaller order, and to the lower price" {
  play(() => {
    buyer = signed_in("buyer")
    (costs, figures, ordered, at_9) = each(
      (
        with_break(with_break(plain_tote, 250, 4), 500, 2.40),
        "$9.00 $1,400.00",
        "300 $4.00 0",
        "$1,400.00",
      ),
      (with_break(plain_tote, 340, 5), "$9.00 $900.00", "340 $5.00 40", "$900.00"),
      (with_break(plain_tote, 341, 5), "$16.00 $900.00", "100 $6.00 0", "$895.00"),
    )
    tab = profit_tab(buyer, add_tote(buyer, costs))
    expect headline(tab)[..2].join(" ") == figures and order(tab)[..3].join(" ") == ordered
    expect sums_at(tab, "9").ends_with("| {at_9}")
  })
}

test "sales keep their fraction, and the sums still add up to the cent" {
  play(() => {
    (buyer, costs) = (signed_in("buyer"), Costs { setup: 0, unit: 2, audience: 250 })
    pin = add_sample(buyer, "Pin", with_break(costs, 100, 1.80))
    report_all(buyer, pin, [5], uninterested: 2)
    tab = profit_tab(buyer, pin)
    expect headline(tab)[..3] == ["$5.00", "$250.00", "83"]
    expect order(tab) == ["83", "$2.00", "0", "$166.00"]

    change_costs(buyer, pin, with_break(costs, 100, 1.60))
    tab.reload()
    expect headline(tab) == ["$5.00", "$256.66", "83", "$1.92–$5.00"]
    expect order(tab) == ["100", "$1.60", "17", "$160.00"]
    expect sums_at(tab, "5")
      == "about 83 | 100 at $1.60 | 17 | $5.00 | $1.60 | $3.40 | $283.33 | $26.67 | $0.00 | $256.66"
  })
}

test "sales of under half an item show an order of 0, beside the profit on that fraction" {
  play(() => {
    buyer = signed_in("buyer")
    pin = add_sample(buyer, "Pin", Costs { setup: 0, unit: 2, audience: 2 })
    report_all(buyer, pin, [10], uninterested: 4)
    tab = profit_tab(buyer, pin)
    expect tab.is_visible("Best price") and headline(tab)[..3] == ["$10.00", "$3.20", "0"]
    expect order(tab) == ["0", "$2.00", "0", "$0.00"]

    tab.click("Compare")
    expect tab.texts(css("td"))[5] == "0 at $2.00"
  })
}

test "an order that's rounded up onto a break keeps the cost that it had" {
  play(() => {
    (buyer, costs) = (signed_in("buyer"), Costs { setup: 0, unit: 10, audience: 498 })
    pin = add_sample(buyer, "Pin", with_break(costs, 100, 9.99))
    report_all(buyer, pin, [20], uninterested: 4)
    tab = profit_tab(buyer, pin)
    expect headline(tab)[..3] == ["$20.00", "$996.00", "100"]
    expect order(tab) == ["100", "$10.00", "0", "$1,000.00"]

    tab.click("Compare")
    expect tab.texts(css("td"))[5..7] == ["100 at $10.00", "$996.00"]
  })
}

fn add_vase(buyer: TestClient, costs: Costs) -> Text {
  vase = add_sample(buyer, "Vase", costs)
  report_all(buyer, vase, [5])
  vase
}

test "a break can name a price below the unit cost, and the chart takes it in with its range" {
  play(() => {
    buyer = signed_in("buyer")
    tab = profit_tab(buyer, add_vase(buyer, with_break(vase_costs, 1_000, 4)))
    expect headline(tab) == ["$5.00", "$500.00", "1,000", "$4.50–$5.00"]

    // The line runs from a loss of $500 at $4, on axes from $0 to $6 and from -$600 to $600.
    expect tab.attribute(css(".above polyline"), "points") == "66.67,91.67 83.33,8.33"
    expect tab.texts(css(".best")) == ["Best: $5"] and dot_position(tab, ".profit-card") == "83,8"
    (plot, band) = (tab.bounding_box(css(".profit-card .plot")), tab.bounding_box(css(".band")))
    expect [band.x, band.x + band.width].map(x => (6.0 * (x - plot.x) / plot.width).to_fixed(1))
      == ["4.5", "5.0"]
  })
}

test "no price is named if selling nothing does better, or every answer is below every cost" {
  play(() => {
    buyer = signed_in("buyer")
    costs = each(with_break(vase_costs, 2_000, 4), Costs { ..vase_costs, minimum: 1_000 })
    tab = profit_tab(buyer, add_vase(buyer, costs))
    expect tab.count(css(".stats, .profit-card, .sums, table")) == 0
    expect tab.texts(css(".below-cost p")) == [
      "The unit cost is $10.00, and the highest answer is $5.00. This sample breaks even at no price.",
    ]
  })
}

test "with a minimum to pay for anyway, the smallest loss can be below the unit cost" {
  play(() => {
    buyer = signed_in("buyer")
    vase = add_vase(buyer, Costs { ..vase_costs, minimum: 1_000 })
    report_all(buyer, vase, [5, 5, 10])
    tab = profit_tab(buyer, vase)
    expect headline(tab) == ["$5.00", "-$5,500.00", "1,000", "At no price"]
    expect tab.is_visible("Smallest loss at") and order(tab)[0] == "1,000"

    // The axes run from $0 to $12, and from -$10,000 to $2,000.
    expect dot_position(tab, ".profit-card") == "42,63"
  })
}

test "the largest loss is exact" {
  play(() => {
    buyer = signed_in("buyer")
    tab = profit_tab(buyer, add_largest_loss(buyer))
    expect tab.is_visible("Smallest loss at")
    expect headline(tab) == ["$100,000.00", "-$10,000,009,900,000.00", "1", "At no price"]
    expect order(tab) == ["100,000,000", "$100,000.00", "99,999,999", "$10,000,010,000,000.00"]
    expect sums_at(tab, "0.01")
      .ends_with("| -$99,999.99 | $9,999,999,900,000.00 | $10,000,000.00 | -$10,000,009,999,999.99")
  })
}

test "Compare and the spreadsheet give the order, unless no price is named" {
  play(() => {
    buyer = signed_in("buyer")
    _ = add_vase(buyer, with_break(Costs { ..vase_costs, minimum: 10 }, 3_000, 4))
    _ = add_tote(buyer, quoted_tote)
    tab = buyer.open_tab("/compare")
    expect tab.texts(css("td")).chunks(8).map(cells => cells[3..].join(" | "))
      == ["$9.00 | 300 | 500 at $2.20 | $1,500.00 | $4.00–$16.00", "– | – | – | – | At no price"]
    expect downloaded_lines(tab)[1..] == [
      "Tote,USD,100.00,6.00,400,4,9.00,300,1500.00,4.00 to 16.00,50,250 at 4.00 and 500 at 2.20,500,2.20,200",
      "Vase,USD,500.00,10.00,1000,1,,,,,10,3000 at 4.00,,,",
    ]
  })
}
