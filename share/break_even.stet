// Finds the prices at which a production run covers its costs. Profit climbs along each step of the
// staircase and drops at its edge, so there can be several ranges, with losses between them.
import ./costs { Costs }
import ./demand { Demand, Step, steps_are_in_order }
import ./money { Money, Price }
import ./profit { exact_profit, is_below_every_cost, order_for, scale_of }

// Both ends are in the range.
pub data PriceRange { low: Price, high: Price } where low <= high

pub fn PriceRange.has(self, price: Price) -> Bool { @low <= price <= @high }

spec fn breaks_even(demand: Demand, costs: Costs, price: Price) -> Bool {
  demand.buyers_at(price) > 0 and exact_profit(demand, costs, price) >= 0
}

// The ranges run from low to high, and at least one price lies between any two.
spec fn are_apart(found: [PriceRange]) -> Bool {
  every later in 0..found.size {
    every earlier in 0..later { found[earlier].high.units + 1 < found[later].low.units }
  }
}

pub fn ranges(demand: Demand, costs: Costs) -> List<PriceRange> {
  claim never panics
  claim every price: Price {
    result.any(range => range.has(price)) == breaks_even(demand, costs, price)
  }

  claim are_apart(result)

  // A range is only split where the buyer would lose money, at every price in the gap.
  claim every at in 1..result.size {
    every price: Price {
      if result[at - 1].high < price < result[at].low { exact_profit(demand, costs, price) < 0 }
    }
  }

  // The buyer is never told that a price below all of the unit costs breaks even.
  claim every range in result { not is_below_every_cost(costs, range.low) }

  var found = List<PriceRange>()
  for at in 0..demand.steps.size {
    invariant every price: Price {
      is_done = at > 0 and price <= demand.steps[at - 1].price
      found.any(range => range.has(price)) == (is_done and breaks_even(demand, costs, price))
    }

    invariant are_apart(found)

    if range_on_step(demand, costs, at) is some(range) { join(edit found, range) }
  }

  found
}

// Returns the part of a step that breaks even, which always reaches the step's own price.
fn range_on_step(demand: Demand, costs: Costs, at: Size) -> PriceRange? {
  require at < demand.steps.size
  claim if result is some(range) { not is_below_every_cost(costs, range.low) }
  claim every price: Price {
    is_on_step = price <= demand.steps[at].price and (at == 0 or demand.steps[at - 1].price < price)
    (result is some(range) and range.has(price))
      == (is_on_step and breaks_even(demand, costs, price))
  }

  proof steps_are_in_order(demand)
  step = demand.steps[at]
  step_start = if at == 0 { 1 } else { demand.steps[at - 1].price.units + 1 }
  lowest = max(i128(step_start), price_needed(demand, costs, step.buyers))
  if lowest > step.price.units { return none }
  PriceRange { low: Money.units(Int(lowest)), high: step.price }
}

// The cents that each sale has to bring in to pay for the order and the setup, rounded up.
fn price_needed(demand: Demand, costs: Costs, buyers: Size) -> i128 {
  require 0 < buyers <= demand.asked
  claim every cents: Int {
    (cents >= result)
      == (costs.audience * buyers * cents
        >= order_for(demand, costs, buyers).cost() + costs.setup.units * scale_of(demand))
  }

  sold = i128(costs.audience) * buyers
  paid = order_for(demand, costs, buyers).cost() + i128(costs.setup.units) * scale_of(demand)
  (paid + sold - 1) / sold
}

// Adds a range, or extends the last one if there's no price between them.
fn join(edit found: List<PriceRange>, range: PriceRange) {
  proved require are_apart(found) and found.all(it => it.high < range.low)
  claim are_apart(found)
  claim every price: Price {
    found.any(it => it.has(price)) == ((old found).any(it => it.has(price)) or range.has(price))
  }

  if found.last() is some(last) and last.high.units + 1 == range.low.units {
    found[found.size - 1].high = range.high
  } else {
    found.push(range)
  }
}
