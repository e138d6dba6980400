// The page keeps drawing, whatever the amounts are and whatever is pressed.
import test_tabs { css }
import server/scenarios
import ../share/costs { Costs }
import ../share/money { Price }
import ./helpers { add_sample, busy_shop, report_all, signed_in }
import ./main { play }

with scenarios, test_tabs

test "the profit screen draws the smallest and largest amounts" {
  play(() => {
    buyer = signed_in("buyer")
    costs = each(
      Costs { setup: 0, unit: 0, audience: 1 },
      Costs { setup: 0, unit: 0, audience: 100_000_000 },
      Costs { setup: 10_000_000, unit: 100_000, audience: 100_000_000 },
    )
    vase = add_sample(buyer, "Vase", costs)
    highest: Price = each(0.01, 100_000)
    report_all(buyer, vase, [0.01, highest])
    tab = buyer.open_tab("/samples/{vase}?tab=profit")
    drawn = (tab.count(css("polyline")), tab.count(css(".sums dd")), tab.count(css(".below-cost")))
    expect drawn == if highest < costs.unit { (1, 0, 1) } else { (3, 12, 0) }
  })
}

test "nothing that the buyer clicks or types makes the page panic" {
  set_time_limit(2m)
  play(() => {
    scarf = busy_shop()
    tab = signed_in("buyer").open_tab("/samples/{scarf}?tab={each("demand", "answers", "profit")}")
    tab.run_random_steps(40)
  })
}
