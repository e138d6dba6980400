// Scenes that read back the buyer's figures, and compare them with answers worked out by hand.
import test_tabs { css, role }
import server/scenarios { becomes_true }
import ./helpers {
  add_mug, add_sample, change_costs, dot_position, downloaded_lines, headline, id_of, invited,
  profit_tab, report_all, signed_in, vase_costs,
}
import ./main { play }
import ./people

with scenarios, test_tabs

test "the buyer sees the best price, and both ranges that break even" {
  play(() => {
    buyer = signed_in("buyer")
    tab = buyer.open_tab("/samples/{add_mug(buyer)}")
    tab.click(role(:tab, "Profit"))
    expect tab.is_visible("Best price")
    expect headline(tab) == ["$10.00", "$300.00", "100", "$7.00–$10.00, $22.00–$30.00"]
    expect tab.texts(css("td")) == [
      "Best $10.00", "4 of 5", "100", "100 at $2.00", "$300.00", "$30.00", "1 of 5", "25",
      "25 at $2.00", "$200.00",
    ]
  })
}

test "the chart draws profit as a sawtooth, with a band for each range" {
  play(() => {
    buyer = signed_in("buyer")
    tab = profit_tab(buyer, add_mug(buyer))

    // A dollar of price is 2.5 across, and $100 of profit is 10 up.
    expect tab.texts(css(".profit-card .x-tick")) == ["$0", "$10", "$20", "$30", "$40"]
    expect tab.texts(css(".profit-card .y-tick"))
      == ["-$600", "-$400", "-$200", "$0", "$200", "$400"]
    expect tab.attribute(css(".above polyline"), "points") == "5,90 25,10 25.03,69.98 75,20"
    expect tab.texts(css(".best")) == ["Best: $10"]
    expect dot_position(tab, ".profit-card") == "25,10"

    plot = tab.bounding_box(css(".profit-card .plot"))
    edges = tab.bounding_boxes(css(".band")).flat_map(band => [band.x, band.x + band.width])
    expect edges.map(x => (40.0 * (x - plot.x) / plot.width).to_fixed(1))
      == ["7.0", "10.0", "22.0", "30.0"]
  })
}

test "a new answer that makes two profits equal moves the best price to the lower" {
  play(() => {
    (buyer, ann) = (signed_in("buyer"), invited("ann"))
    tote = add_sample(buyer, "Tote", Costs { setup: 100, unit: 5, audience: 600 })
    report_all(ann, tote, [20, 10])
    tab = profit_tab(buyer, tote)
    expect headline(tab) == ["$20.00", "$4,400.00", "300", "$5.17–$20.00"]
    report_all(ann, tote, [10])
    expect becomes_true(15s, () => headline(tab) == ["$10.00", "$2,900.00", "600", "$5.17–$20.00"])
  })
}

test "a price that loses money isn't called the best" {
  play(() => {
    buyer = signed_in("buyer")
    tab = profit_tab(buyer, add_mug(buyer, setup: 900))
    expect headline(tab) == ["$10.00", "-$100.00", "100", "At no price"]
    expect tab.is_visible("Smallest loss at") and not tab.is_visible("Best price")
  })
}

test "the headline, the chart and the table all call a price the best until it loses a cent" {
  play(() => {
    buyer = signed_in("buyer")
    tab = profit_tab(buyer, add_mug(buyer, setup: 800))
    expect tab.is_visible("Best price") and headline(tab)[..2] == ["$10.00", "$0.00"]
    expect tab.texts(css(".best")) == ["Best: $10"]
    expect tab.texts(css("td:first-child")) == ["Best $10.00", "$30.00"]

    losing = profit_tab(buyer, add_mug(buyer, setup: 800.01))
    expect losing.is_visible("Smallest loss at") and headline(losing)[..2] == ["$10.00", "-$0.01"]
    expect losing.count(css(".best")) == 0
    expect losing.texts(css("td:first-child")) == ["$10.00", "$30.00"]
  })
}

test "no price is named while every answer is below the unit cost" {
  play(() => {
    buyer = signed_in("buyer")
    vase = add_sample(buyer, "Vase", vase_costs)
    (asked, cautions, name) = each(
      (
        1,
        ["Only 1 visitor has been asked. Aim for 30 or more before you order."],
        "Vase Needs more answers",
      ),
      (
        29,
        ["Only 29 visitors have been asked. Aim for 30 or more before you order."],
        "Vase Needs more answers",
      ),
      (30, List<Text>(), "Vase"),
    )
    for _ in 0..asked { report_all(buyer, vase, [5]) }

    tab = profit_tab(buyer, vase)
    expect not tab.is_visible("Smallest loss at") and not tab.is_visible("Best price")
    expect tab.count(css(".stats, .profit-card, .sums, table")) == 0
    expect tab.texts(css(".below-cost :is(h2, p)")) == [
      "Nobody who was asked would pay the unit cost",
      "The unit cost is $10.00, and the highest answer is $5.00. This sample breaks even at no price.",
    ]
    expect tab.texts(css(".alert")) == cautions
    expect tab.is_visible("Staircase of demand") and tab.is_visible("Edit the costs")

    tab.click("Compare")
    expect tab.texts(css("td")) == [name, "On", "{asked}", "–", "–", "–", "–", "At no price"]
    expect downloaded_lines(tab)[1] == "Vase,USD,500.00,10.00,1000,{asked},,,,,,,,,"
  })
}

test "an answer at the unit cost is named, until that cost rises by a cent" {
  play(() => {
    (buyer, ann) = (signed_in("buyer"), invited("ann"))
    vase = add_sample(buyer, "Vase", vase_costs)
    report_all(ann, vase, [5, 10])
    staff_screen = profit_tab(ann, vase).screen()

    tab = profit_tab(buyer, vase)
    expect tab.is_visible("Smallest loss at")
    expect headline(tab) == ["$10.00", "-$500.00", "500", "At no price"]

    no_setup = Costs { ..vase_costs, setup: 0 }
    change_costs(buyer, vase, no_setup)
    tab.reload()
    expect tab.is_visible("Best price") and headline(tab) == ["$10.00", "$0.00", "500", "$10.00"]
    expect profit_tab(ann, vase).screen() == staff_screen

    change_costs(buyer, vase, Costs { ..no_setup, unit: 10.01 })
    tab.reload()
    expect headline(tab).is_empty()
    expect tab.has_text(css(".below-cost"), "is $10.01, and the highest answer is $10.00.")
    expect profit_tab(ann, vase).screen() == staff_screen
  })
}

test "staff who open the buyer's link get the demand, and are refused the forecast" {
  play(() => {
    (ann, mug) = (invited("ann"), add_mug(signed_in("buyer")))
    tab = profit_tab(ann, mug)
    expect tab.texts(role(:tab)) == ["Demand", "Answers"] and tab.is_visible("Visitors asked")
    expect ann.send(Server.forecasts.one(mug)) fails e and e.kind is :forbidden
  })
}

test "a buyer who is made staff stops seeing profit, even on a screen that's open" {
  play(() => {
    (buyer, deputy) = (signed_in("buyer"), invited("di", :buyer))
    tab = profit_tab(deputy, add_mug(buyer))
    expect tab.is_visible("Estimated profit")
    _ = buyer.send(Server.people.set_role(id_of(buyer, "di"), :staff))
    expect becomes_true(1m, () => not tab.is_visible("Estimated profit"))
  })
}
