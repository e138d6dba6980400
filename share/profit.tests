import ./break_even
import ./demand { demand_of }
import ./orders { Few, SmallCosts, order_by_trying, tote_costs, with_breaks }

const mug_costs = Costs { setup: 1_000, unit: 4, audience: 1_000 }

// With no quote, just what sells is ordered.
fn mugs(quantity: Int, up_front: Money) -> ShownOrder {
  ShownOrder { quantity, unit: 4, unsold: 0, unsold_cost: 0, up_front }
}

test "the uninterested shrink the estimate" {
  expect estimate(demand_of([8, 12, 12, 20]), mug_costs, 12)
    == Estimate { price: 12, buyers: 3, sales: 750, order: mugs(750, 4_000), profit: 5_000 }
  expect estimate(demand_of([8, 12, 12, 20], uninterested: 4), mug_costs, 12)
    == Estimate { price: 12, buyers: 3, sales: 375, order: mugs(375, 2_500), profit: 2_000 }
}

test "profit is rounded down, and sales to the nearest" {
  demand = demand_of([3, 5, 6])
  expect estimate(demand, mug_costs, 5)
    == Estimate { price: 5, buyers: 2, sales: 667, order: mugs(667, 3_668), profit: -333.34 }
  expect estimate(demand, mug_costs, 3.50).profit == -1_333.34
  expect estimate(demand, mug_costs, 6).sales == 333
}

test "half a sale is rounded up, and a third of one down" {
  costs = Costs { ..mug_costs, audience: 1 }
  expect estimate(demand_of([5], uninterested: 1), costs, 5).sales == 1
  expect estimate(demand_of([5], uninterested: 2), costs, 5).sales == 0
}

test "a price that nobody would pay loses the setup cost" {
  expect estimate(demand_of([]), mug_costs, 9).profit == -1_000
  expect estimate(demand_of([8]), mug_costs, 9).profit == -1_000
}

test "the largest amounts don't overflow" {
  costs = Costs { setup: 0, unit: 0, audience: 100_000_000 }
  top: Price = 100_000
  expect estimate(demand_of(List.filled(20_000, top)), costs, top).profit == 10_000_000_000_000
}

test "the best price depends on the unit cost" {
  demand = demand_of([10, 10, 20])
  expect best_price(demand, Costs { ..mug_costs, unit: 4.99 }) == 10
  expect best_price(demand, Costs { ..mug_costs, unit: 5.01 }) == 20
}

test "equal profits favor the lower price" {
  // Three buyers at a margin of 5 earn as much as one at a margin of 15.
  expect best_price(demand_of([20, 10, 10]), Costs { ..mug_costs, unit: 5 }) == 10
}

test "if every price loses, the best loses least" {
  expect best_price(demand_of([1, 2, 3, 4]), mug_costs) == 4
}

test "there's no best price if every answer is below the unit cost" {
  expect best_price(demand_of([1, 2, each(3, 3.99)]), mug_costs) is none
}

test "there's no best price if nobody is interested" {
  expect best_price(demand_of([], uninterested: each(0, 5)), mug_costs) is none
}

test "the minimum is paid for at a price that nobody would pay, and before anyone is asked" {
  shown = estimate(demand_of(each(List<Price>(), [8])), Costs { ..mug_costs, minimum: 300 }, 9)
  expect shown.profit == -2_200
    and shown.order
      == ShownOrder { quantity: 300, unit: 4, unsold: 300, unsold_cost: 1_200, up_front: 2_200 }
}

test "equal profits favor the lower price with a break too" {
  demand = demand_of([9, 9, 16], uninterested: 1)
  (level, dearer) = (with_breaks(tote_costs, [(340, 5)]), with_breaks(tote_costs, [(341, 5)]))
  expect estimate(demand, level, 9).profit == 900 and estimate(demand, level, 16).profit == 900
  expect best_price(demand, level) == 9 and estimate(demand, level, 9).order.quantity == 340
  expect best_price(demand, dearer) == 16 and estimate(demand, dearer, 9).profit == 895
}

test "a price that does just as well as selling nothing is named, and one that does worse isn't" {
  (demand, vase) = (demand_of([5]), Costs { setup: 500, unit: 10, audience: 1_000 })
  expect best_price(demand, with_breaks(vase, [(1_250, 4)])) == 5
  expect best_price(demand, with_breaks(vase, [(1_251, 4)])) is none
}

test "the largest minimum doesn't overflow" {
  costs = Costs { setup: 10_000_000, unit: 100_000, audience: 1, minimum: 100_000_000 }
  top: Price = 100_000
  expect estimate(demand_of(List.filled(20_000, top)), costs, top).profit == -10_000_009_900_000
}

type Cents = Int where 1 <= it <= 60
type Answers = List<Cents?> where 1 <= it.size <= 6

// The slow model, in cents times the number of answers.
fn profit_by_trying(answers: [Cents?], costs: Costs, cents: Int) -> i128 {
  sales = costs.audience * answers.count(most => cents <= (most else 0))
  order = order_by_trying(costs, answers.size, sales)
  sales * cents - order.parts * order.unit.units - costs.setup.units * answers.size
}

test "the figures are those that are found by trying every price and every order" (
  answers: Answers,
  small: SmallCosts,
) {
  costs = small.costs()
  prices = answers.filter_map(most => most.map(cents => Price(Money.units(cents))))
  demand = demand_of(prices, uninterested: answers.size - prices.size)
  highest = prices.max()?.units else 0
  ranges = break_even.ranges(demand, costs)

  // The last of these prices sells nothing.
  var best = (0, i128.min_value())
  for cents in 1..=highest + 1 {
    (price, exact) = (Price(Money.units(cents)), profit_by_trying(answers, costs, cents))
    expect estimate(demand, costs, price).profit.units == exact.floor_div(answers.size)
    expect ranges.any(range => range.has(price)) == (cents <= highest and exact >= 0)
    if exact > best.1 { best = (cents, exact) }
  }

  is_named = best.0 <= highest and highest >= small.lowest
  expect best_price(demand, costs)?.units == if is_named { some(best.0) } else { none }
}
