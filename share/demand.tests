// Builds the demand of visitors who gave these prices, and of some who had no interest.
pub fn demand_of(prices: [Price], uninterested: Size = 0) -> Demand {
  from_offers(
    prices.map(price => Offer.up_to(price)) + List.filled(uninterested, Offer.no_interest)
  )
}

test "unsorted and repeated answers make one step for each price" {
  demand = demand_of([12, 8, 20, 12], uninterested: 2)
  expect demand.steps.map(step => "{step.buyers} at {step.price}")
    == ["4 at 8.00", "3 at 12.00", "1 at 20.00"]
  expect (demand.asked, demand.interested(), demand.uninterested()) == (6, 4, 2)
}

test "a visitor buys at their own answer, and not at a cent more" {
  demand = demand_of([8, 12])
  prices: [Price] = [0.01, 8, 8.01, 12, 12.01]
  expect prices.map(price => demand.buyers_at(price)) == [2, 2, 1, 1, 0]
}

test "with no interest there are no steps" {
  demand = demand_of([], uninterested: each(0, 3))
  expect demand.steps.is_empty() and demand.buyers_at(0.01) == 0
  expect demand.highest_offer() is none and demand.half_would_pay() is none
}

test "what half would pay counts the uninterested" {
  expect demand_of([5, 10, 15, 20]).half_would_pay() == 15
  expect demand_of([5, 10, 15, 20], uninterested: 4).half_would_pay() == 5
  expect demand_of([5, 10, 15, 20], uninterested: 5).half_would_pay() is none
}
