// Scenes in a shop with realistic data.
import test_tabs { css }
import server/scenarios
import ../share/costs { Costs }
import ../share/money { Price }
import ./helpers { add_sample, busy_shop, report_all, signed_in }
import ./main { play }

test "every screen fits a phone" with scenarios, test_tabs {
  set_time_limit(2m)
  play(() => {
    scarf = busy_shop()
    tab = signed_in("buyer").open_tab("/")
    tab.resize(360, 740)
    for address in [
      "/",
      "/samples/{scarf}",
      "/samples/{scarf}/edit",
      "/samples/{scarf}?tab=answers",
      "/samples/{scarf}?tab=profit",
      "/compare",
      "/people",
      "/account",
    ] {
      tab.visit(address)
      expect not tab.overflows_horizontally(css("html"))
    }
  })
}

test "the profit screen draws the smallest and largest amounts" with scenarios, test_tabs {
  play(() => {
    buyer = signed_in("buyer")
    costs = each(
      Costs { setup: 0, unit: 0, audience: 1 },
      Costs { setup: 0, unit: 0, audience: 100_000_000 },
      Costs { setup: 10_000_000, unit: 100_000, audience: 100_000_000 },
    )
    vase = add_sample(buyer, "Vase", costs)
    highest: Price = each(0.01, 100_000)
    report_all(buyer, vase, [0.01, highest])
    tab = buyer.open_tab("/samples/{vase}?tab=profit")
    drawn = (tab.count(css("polyline")), tab.count(css(".sums dd")), tab.count(css(".below-cost")))
    expect drawn == if highest < costs.unit { (1, 0, 1) } else { (3, 12, 0) }
  })
}

test "nothing that the buyer clicks or types makes the page panic" with scenarios, test_tabs {
  set_time_limit(2m)
  play(() => {
    scarf = busy_shop()
    tab = signed_in("buyer").open_tab("/samples/{scarf}?tab={each("demand", "answers", "profit")}")
    tab.run_random_steps(40)
  })
}
