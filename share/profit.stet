// Estimates what a production run would earn, if its audience answers as those who were asked did.
import ./costs { Costs }
import ./demand { Demand, steps_are_in_order }
import ./money { Money, Price }

// The profit in cents, times the number of visitors who were asked. That's a whole number, so the
// claims compare prices by it without any rounding.
pub spec fn exact_profit(demand: Demand, costs: Costs, price: Price) -> Int {
  costs.audience * demand.buyers_at(price) * (price.units - costs.unit.units)
    - costs.setup.units * demand.asked
}

// `buyers` are among those who were asked, and `sales` are to the whole audience.
pub data Estimate { price: Price, buyers: Size, sales: Int, profit: Money }

pub fn estimate(demand: Demand, costs: Costs, price: Price) -> Estimate {
  claim never panics
  claim result.price == price and result.buyers == demand.buyers_at(price)

  // Sales are the buyers' share of the audience, to the nearest item. A half is rounded up.
  claim if demand.asked > 0 {
    excess = result.sales * demand.asked - costs.audience * demand.buyers_at(price)
    -demand.asked < 2 * excess <= demand.asked
  }

  // Before anyone is asked nothing is expected to sell, and the setup cost is lost.
  claim if demand.asked == 0 {
    result.sales == 0 and result.profit.units == -costs.setup.units
  }

  // The buyer is never promised more sales than there are people.
  claim 0 <= result.sales <= costs.audience

  // A loss is never shown as breaking even, nor breaking even as a loss.
  claim if demand.asked > 0 {
    (result.profit >= 0) == (exact_profit(demand, costs, price) >= 0)
  }

  // The profit is the exact one, rounded down to the cent.
  claim if demand.asked > 0 {
    0 <= exact_profit(demand, costs, price) - result.profit.units * demand.asked < demand.asked
  }

  // Selling at or below the unit cost never looks profitable.
  claim if price <= costs.unit { result.profit.units <= -costs.setup.units }

  buyers = demand.buyers_at(price)
  if buyers == 0 {
    return Estimate { price, buyers, sales: 0, profit: Money.units(-costs.setup.units) }
  }

  asked = i128(demand.asked)
  scaled_sales = i128(costs.audience) * buyers
  earned = (scaled_sales * (price.units - costs.unit.units)).floor_div(asked)

  // No more can be won or lost than the largest audience times the highest price.
  spec most = 100_000_000 * 10_000_000
  prove scaled_sales <= 100_000_000 * asked
  prove -most * asked <= scaled_sales * (price.units - costs.unit.units) <= most * asked
  prove -most <= earned <= most
  Estimate {
    price,
    buyers,
    sales: Int((scaled_sales + asked / 2) / asked),
    profit: Money.units(Int(earned) - costs.setup.units),
  }
}

pub fn best_price(demand: Demand, costs: Costs) -> Price? {
  claim never panics

  // A price is named exactly when somebody would pay the unit cost.
  claim (result is none)
    == every price: Price { price < costs.unit or demand.buyers_at(price) == 0 }

  // The buyer is never told to charge a price that nobody would pay, or to lose money on each sale.
  claim if result is some(best) { demand.buyers_at(best) > 0 and best >= costs.unit }

  // No price earns more, not even one that sells nothing, and equal profits favor the lower price.
  claim if result is some(best) {
    every other: Price {
      lead = exact_profit(demand, costs, best) - exact_profit(demand, costs, other)
      if other < best { lead > 0 } else { lead >= 0 }
    }
  }

  proof steps_are_in_order(demand)

  // If every sale would lose money, selling nothing does better than any price.
  highest = try demand.highest_offer()
  if highest < costs.unit { return none }

  // Profit climbs along each step, so only a step's own price can be the best. The audience and the
  // setup cost are the same at every price, and `max_by` keeps the first of equals.
  demand.steps.max_by(step => i128(step.buyers) * (step.price.units - costs.unit.units))?.price
}
