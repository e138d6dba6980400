import ./demand { demand_of }

const mug_costs = Costs { setup: 1_000, unit: 4, audience: 1_000 }

test "the uninterested shrink the estimate" {
  expect estimate(demand_of([8, 12, 12, 20]), mug_costs, 12)
    == Estimate { price: 12, buyers: 3, sales: 750, profit: 5_000 }
  expect estimate(demand_of([8, 12, 12, 20], uninterested: 4), mug_costs, 12)
    == Estimate { price: 12, buyers: 3, sales: 375, profit: 2_000 }
}

test "profit is rounded down, and sales to the nearest" {
  demand = demand_of([3, 5, 6])
  expect estimate(demand, mug_costs, 5)
    == Estimate { price: 5, buyers: 2, sales: 667, profit: -333.34 }
  expect estimate(demand, mug_costs, 3.50).profit == -1_333.34
  expect estimate(demand, mug_costs, 6).sales == 333
}

test "half a sale is rounded up, and a third of one down" {
  costs = Costs { ..mug_costs, audience: 1 }
  expect estimate(demand_of([5], uninterested: 1), costs, 5).sales == 1
  expect estimate(demand_of([5], uninterested: 2), costs, 5).sales == 0
}

test "a price that nobody would pay loses the setup cost" {
  expect estimate(demand_of([]), mug_costs, 9).profit == -1_000
  expect estimate(demand_of([8]), mug_costs, 9).profit == -1_000
}

test "the largest amounts don't overflow" {
  costs = Costs { setup: 0, unit: 0, audience: 100_000_000 }
  top: Price = 100_000
  expect estimate(demand_of(List.filled(20_000, top)), costs, top).profit == 10_000_000_000_000
}

test "the best price depends on the unit cost" {
  demand = demand_of([10, 10, 20])
  expect best_price(demand, Costs { ..mug_costs, unit: 4.99 }) == 10
  expect best_price(demand, Costs { ..mug_costs, unit: 5.01 }) == 20
}

test "equal profits favor the lower price" {
  // Three buyers at a margin of 5 earn as much as one at a margin of 15.
  expect best_price(demand_of([20, 10, 10]), Costs { ..mug_costs, unit: 5 }) == 10
}

test "if every price loses, the best loses least" {
  expect best_price(demand_of([1, 2, 3, 4]), mug_costs) == 4
}

test "there's no best price if every answer is below the unit cost" {
  expect best_price(demand_of([1, 2, each(3, 3.99)]), mug_costs) is none
}

test "there's no best price if nobody is interested" {
  expect best_price(demand_of([], uninterested: each(0, 5)), mug_costs) is none
}
