import ./demand { demand_of }
import ./orders { with_breaks }

fn written(demand: Demand, costs: Costs) -> List<Text> {
  ranges(demand, costs).map(range => "{range.low} to {range.high}")
}

test "a range starts partway along a step, and runs on over the next" {
  costs = Costs { setup: 100, unit: 2, audience: 100 }
  expect written(demand_of([10, 20]), costs) == ["3.00 to 20.00"]
}

test "a steep drop splits the range in two" {
  // 100 sales need a margin of 5, and 25 sales need one of 20.
  costs = Costs { setup: 500, unit: 2, audience: 100 }
  expect written(demand_of([10, 10, 10, 30]), costs) == ["7.00 to 10.00", "22.00 to 30.00"]
}

test "a loss at just one price splits the range, and breaking even there doesn't" {
  // From 10.01 on there are 100 sales, which pay for a setup of 1,001 at that very price.
  demand = demand_of([10, 20])
  expect written(demand, Costs { setup: 1_001, unit: 0, audience: 200 }) == ["5.01 to 20.00"]
  expect written(demand, Costs { setup: 1_001.01, unit: 0, audience: 200 })
    == ["5.01 to 10.00", "10.02 to 20.00"]
}

test "a profit of exactly zero breaks even, and a cent less doesn't" {
  expect written(demand_of([10]), Costs { setup: 800, unit: 2, audience: 100 })
    == ["10.00 to 10.00"]
  expect written(demand_of([10]), Costs { setup: 800.01, unit: 2, audience: 100 }).is_empty()
}

test "a range's start is rounded up" {
  expect written(demand_of([50]), Costs { setup: 100, unit: 0, audience: 3 }) == ["33.34 to 50.00"]
}

test "selling nothing doesn't count, even with no costs" {
  free = Costs { setup: 0, unit: 0, audience: 100 }
  expect written(demand_of([10], uninterested: 1), free) == ["0.01 to 10.00"]
  expect written(demand_of([], uninterested: each(0, 2)), free).is_empty()
}

test "a range has to pay for the unsold stock, and a break can take it below the unit cost" {
  costs = Costs { setup: 500, unit: 2, audience: 100, minimum: 150 }
  expect written(demand_of([10, 10, 10, 30]), costs) == ["8.00 to 10.00"]
  vase = with_breaks(Costs { setup: 500, unit: 10, audience: 1_000 }, [(1_000, 4)])
  expect written(demand_of([5]), vase) == ["4.50 to 5.00"]
}

test "ranges are in order, with a gap between each two" (prices: List<Price>, costs: Costs) {
  found = ranges(demand_of(prices), costs)
  for at in 1..found.size { expect found[at - 1].high.units + 1 < found[at].low.units }
}

// Work that grew with the square of the steps would take minutes here.
test "a staircase of 300,000 steps is built, checked and forecast in good time" {
  size = 300_000
  built = demand_of(List.filled_by(size, at => Price(Money.units(size - at))))

  // This tests the type's `where`, as reading one from a request does.
  checked = Demand { asked: built.asked, steps: built.steps }
  costs = Costs { setup: 720, unit: 0, audience: 1 }
  expect profit.best_price(checked, costs) == 1_500
  expect ranges(checked, costs) == [PriceRange { low: 1_199.99, high: 1_800.02 }]
}
