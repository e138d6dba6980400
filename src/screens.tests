// Scenes in a shop with realistic data. `busy_shop` also serves for taking screenshots.
import test_tabs { css }
import server/scenarios { TestClient }
import ../share/costs { Costs }
import ../share/money { Price }
import ../share/product { Category, Product }
import ./account { signed_in }
import ./answers { report_all }
import ./main { play }
import ./people { invited }
import ./samples { Details }

// Fills the shop, and returns the id of the sample that has the most answers.
pub fn busy_shop() -> Text {
  (buyer, amara, theo) = (signed_in("buyer"), invited("amara"), invited("theo"))

  cat = stock(buyer, "Bronze temple cat, half size", :replicas, Costs {
    setup: 9_500,
    unit: 38,
    audience: 900,
  })

  report_all(theo, cat, [30, 40, 40, 45, 50, 50, 60, 75], uninterested: 19)
  buyer.send(Server.samples.set_on_counter(cat, false))

  puzzle = stock(buyer, "Mappa Mundi jigsaw, 1,000 pieces", :toys, Costs {
    setup: 2_200,
    unit: 7.80,
    audience: 2_500,
  })

  report_all(amara, puzzle, [15, 20, 20, 25, 60], uninterested: 4)

  mug = stock(buyer, "Great Wave enamel mug", :homeware, Costs {
    setup: 650,
    unit: 4.10,
    audience: 3_000,
  })

  report_all(
    theo,
    mug,
    [6, 8, 8, 10, 10, 10, 10, 12, 12, 12, 12, 14, 15, 15, 15, 18],
    uninterested: 7,
  )

  _ = stock(buyer, "Botanical notebook", :stationery, Costs {
    setup: 300,
    unit: 2,
    audience: 4_000,
  })

  scarf = stock(buyer, "Water Lilies silk scarf", :clothing, Costs {
    setup: 8_400,
    unit: 14.50,
    audience: 1_500,
  })

  report_all(amara, scarf, [20, 25, 25, 30, 30, 30, 35, 35, 40, 40, 40, 40, 45], uninterested: 6)
  report_all(
    theo,
    scarf,
    [25, 30, 35, 38, 40, 40, 45, 45, 50, 50, 60, 60, 65, 65, 80],
    uninterested: 5,
  )
  scarf
}

fn stock(buyer: TestClient, name: Str, category: Category, costs: Costs) -> Text {
  description = "Made for the spring exhibition, from a work in our own collection."
  buyer.send(Server.samples.add(Details {
    product: Product { name, category, description },
    costs,
  }))
}

test "every screen fits a phone" with scenarios, test_tabs {
  set_time_limit(2m)
  play(() => {
    scarf = busy_shop()
    tab = signed_in("buyer").open_tab("/")
    tab.resize(360, 740)
    for address in [
      "/",
      "/samples/{scarf}",
      "/samples/{scarf}/edit",
      "/samples/{scarf}?tab=answers",
      "/samples/{scarf}?tab=profit",
      "/compare",
      "/people",
      "/account",
    ] {
      tab.visit(address)
      expect not tab.overflows_horizontally(css("html"))
    }
  })
}

test "the profit screen draws the smallest and largest amounts" with scenarios, test_tabs {
  play(() => {
    buyer = signed_in("buyer")
    costs = each(
      Costs { setup: 0, unit: 0, audience: 1 },
      Costs { setup: 0, unit: 0, audience: 100_000_000 },
      Costs { setup: 10_000_000, unit: 100_000, audience: 100_000_000 },
    )
    vase = stock(buyer, "Vase", :other, costs)
    highest: Price = each(0.01, 100_000)
    report_all(buyer, vase, [0.01, highest])
    tab = buyer.open_tab("/samples/{vase}?tab=profit")
    drawn = (tab.count(css("polyline")), tab.count(css(".sums dd")), tab.count(css(".below-cost")))
    expect drawn == if highest < costs.unit { (1, 0, 1) } else { (3, 12, 0) }
  })
}

test "nothing that the buyer clicks or types makes the page panic" with scenarios, test_tabs {
  set_time_limit(2m)
  play(() => {
    scarf = busy_shop()
    tab = signed_in("buyer").open_tab("/samples/{scarf}?tab={each("demand", "answers", "profit")}")
    tab.run_random_steps(40)
  })
}
