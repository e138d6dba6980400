// Estimates what a production run would earn, if its audience answers as those who were asked did.
import ./costs { Costs, UnitCost }
import ./demand { Demand, Step, steps_are_in_order }
import ./money { Money, Price }
import ./orders
import ./orders { Order, Scale }

// Sales are a share of the audience. Times this they're whole, and so are orders and profits.
pub fn scale_of(demand: Demand) -> Scale {
  claim result == demand.asked or (demand.asked == 0 and result == 1)

  max(demand.asked, 1)
}

// The order for a price at which `buyers` of those who were asked would buy.
pub fn order_for(demand: Demand, costs: Costs, buyers: Size) -> Order {
  require buyers <= demand.asked
  claim result == orders.cheapest(costs, scale_of(demand), i128(costs.audience) * buyers)

  orders.cheapest(costs, scale_of(demand), i128(costs.audience) * buyers)
}

// The profit in cents, times the scale, so that the claims compare prices without any rounding.
pub spec fn exact_profit(demand: Demand, costs: Costs, price: Price) -> Int {
  buyers = demand.buyers_at(price)
  costs.audience * buyers * price.units
    - order_for(demand, costs, buyers).cost()
    - costs.setup.units * scale_of(demand)
}

// The same for selling nothing, which still pays for the minimum.
spec fn exact_profit_of_nothing(demand: Demand, costs: Costs) -> Int {
  -order_for(demand, costs, 0).cost() - costs.setup.units * scale_of(demand)
}

pub spec fn is_below_every_cost(costs: Costs, price: Price) -> Bool {
  price < costs.unit and costs.breaks.all(it => price < it.unit)
}

// An order as the buyer is shown it. Only `unsold_cost` keeps the fraction of an item.
pub data ShownOrder {
  quantity: Int,
  unit: UnitCost,
  unsold: Int,
  unsold_cost: Money,
  up_front: Money,
}

// `buyers` are among those who were asked, and `sales` are to the whole audience.
pub data Estimate { price: Price, buyers: Size, sales: Int, order: ShownOrder, profit: Money }

// A half is rounded up.
spec fn is_nearest(items: Int, parts: Int, scale: Int) -> Bool {
  -scale < 2 * (items * scale - parts) <= scale
}

pub fn estimate(demand: Demand, costs: Costs, price: Price) -> Estimate {
  spec exact = order_for(demand, costs, demand.buyers_at(price))
  claim never panics
  claim result.price == price and result.buyers == demand.buyers_at(price)

  // Sales are the buyers' share of the audience, to the nearest item, and the order is rounded
  // alike.
  claim is_nearest(result.sales, costs.audience * demand.buyers_at(price), scale_of(demand))
  claim is_nearest(result.order.quantity, exact.parts, scale_of(demand))
  claim result.order.unit == exact.unit
  claim result.order.unsold == result.order.quantity - result.sales
  claim result.order.up_front.units == result.order.quantity * exact.unit.units + costs.setup.units

  // Before anyone is asked nothing is expected to sell, and all that's paid up front is lost.
  claim if demand.asked == 0 {
    result.sales == 0 and result.profit.units == -result.order.up_front.units
  }

  // The buyer is never promised more sales than there are people, nor told to order too few.
  claim 0 <= result.sales <= costs.audience
  claim result.order.quantity >= result.sales and result.order.quantity >= (costs.minimum else 0)

  // A loss is never shown as breaking even, nor breaking even as a loss.
  claim (result.profit >= 0) == (exact_profit(demand, costs, price) >= 0)

  // The profit is the exact one, rounded down to the cent.
  claim 0
    <= exact_profit(demand, costs, price) - result.profit.units * scale_of(demand)
    < scale_of(demand)

  // With no quote, just what sells is ordered, and each sale earns the price less the unit cost.
  claim if costs.minimum is none and costs.breaks.is_empty() {
    margins = costs.audience * result.buyers * (price.units - costs.unit.units)
    result.order.unsold == 0
      and exact_profit(demand, costs, price) == margins - costs.setup.units * scale_of(demand)
  }

  // The unsold stock's cost is within a cent of the exact one.
  claim -scale_of(demand)
    < result.order.unsold_cost.units * scale_of(demand)
      - (exact.parts - costs.audience * result.buyers) * exact.unit.units
    < scale_of(demand)

  // Selling at or below the order's unit cost never looks profitable.
  claim if price <= result.order.unit { result.profit.units <= -costs.setup.units }

  (buyers, scale) = (demand.buyers_at(price), scale_of(demand))
  sold = i128(costs.audience) * buyers
  order = order_for(demand, costs, buyers)
  (sales, quantity) = (nearest_items(sold, scale), nearest_items(order.parts, scale))
  margin = whole_cents(sold * (price.units - order.unit.units), scale)
  earned = whole_cents(sold * price.units - order.cost(), scale)
  Estimate {
    price,
    buyers,
    sales,
    order: ShownOrder {
      quantity,
      unit: order.unit,
      unsold: quantity - sales,
      unsold_cost: Money.units(margin - earned),
      up_front: Money.units(quantity * order.unit.units + costs.setup.units),
    },
    profit: Money.units(earned - costs.setup.units),
  }
}

fn nearest_items(parts: i128, scale: Scale) -> Int {
  require 0 <= parts <= i128(100_000_000) * scale
  claim is_nearest(result, parts, scale) and 0 <= result <= 100_000_000

  Int((parts + scale / 2) / scale)
}

// No more can be won or lost than the largest order times the highest price.
const most_cents = 100_000_000 * 10_000_000

// Rounds down.
fn whole_cents(scaled: i128, scale: Scale) -> Int {
  require -i128(most_cents) * scale <= scaled <= i128(most_cents) * scale
  claim 0 <= scaled - result * scale < scale and -most_cents <= result <= most_cents

  Int(scaled.floor_div(scale))
}

pub fn best_price(demand: Demand, costs: Costs) -> Price? {
  spec is_too_dear = every price: Price {
    demand.buyers_at(price) == 0 or is_below_every_cost(costs, price)
  }

  spec is_nothing_better = every price: Price {
    demand.buyers_at(price) == 0
      or exact_profit(demand, costs, price) < exact_profit_of_nothing(demand, costs)
  }

  claim never panics
  claim (result is none) == (is_too_dear or is_nothing_better)

  // If no price is named, the buyer is told that nobody would pay the unit cost, and that it breaks
  // even at no price.
  claim if result is none {
    every price: Price {
      demand.buyers_at(price) == 0
        or (price < costs.unit and exact_profit(demand, costs, price) < 0)
    }
  }

  // The buyer is never told to charge a price that nobody would pay. Unless a minimum has to be
  // paid for anyway, nor are they told to lose money on each sale.
  claim if result is some(best) { demand.buyers_at(best) > 0 }
  claim if result is some(best) and costs.minimum is none {
    best >= order_for(demand, costs, demand.buyers_at(best)).unit
  }

  // No price earns more, not even one that sells nothing, and equal profits favor the lower price.
  claim if result is some(best) {
    every other: Price {
      lead = exact_profit(demand, costs, best) - exact_profit(demand, costs, other)
      if other < best { lead > 0 } else { lead >= 0 }
    }
  }

  highest = try demand.highest_offer()
  if highest < (costs.breaks.last()?.unit else costs.unit) {
    prove every price: Price { price > highest or exact_profit(demand, costs, price) < 0 } by {
      below_cost_loses(demand, costs, price)
    }

    return none
  }

  best = try best_step(demand, costs)
  proof unit_cost_beats_nothing(demand, costs, highest)
  if earnings(demand, costs, best.buyers, best.price) < -order_for(demand, costs, 0).cost() {
    return none
  }

  proof sales_pay_their_cost(demand, costs, best.price)
  best.price
}

// Finds the price that does best among those that sell.
fn best_step(demand: Demand, costs: Costs) -> Step? {
  claim (result is none) == demand.steps.is_empty()
  claim if result is some(best) {
    best.buyers == demand.buyers_at(best.price) and 0 < best.buyers <= demand.asked
  }

  claim if result is some(best) {
    every other: Price {
      lead = exact_profit(demand, costs, best.price) - exact_profit(demand, costs, other)
      demand.buyers_at(other) == 0 or if other < best.price { lead > 0 } else { lead >= 0 }
    }
  }

  proof steps_are_in_order(demand)

  // The order is the same all along a step, so only the step's own price can be the best. `max_by`
  // keeps the first of equals.
  demand.steps.max_by(step => earnings(demand, costs, step.buyers, step.price))
}

// The exact profit before the setup cost, which is the same at every price.
fn earnings(demand: Demand, costs: Costs, buyers: Size, price: Price) -> i128 {
  require buyers <= demand.asked

  i128(costs.audience) * buyers * price.units - order_for(demand, costs, buyers).cost()
}

// ## For the proof

proof fn below_cost_loses(demand: Demand, costs: Costs, price: Price) {
  claim if demand.buyers_at(price) > 0 and is_below_every_cost(costs, price) {
    exact_profit(demand, costs, price) < 0
  }
}

proof fn unit_cost_beats_nothing(demand: Demand, costs: Costs, price: Price) {
  claim if price >= costs.unit {
    exact_profit(demand, costs, price) >= exact_profit_of_nothing(demand, costs)
  }

  orders.sales_cost_at_most_unit(
    costs,
    scale_of(demand),
    i128(costs.audience) * demand.buyers_at(price),
  )
}

// With no minimum, selling nothing costs only the setup.
proof fn sales_pay_their_cost(demand: Demand, costs: Costs, price: Price) {
  require demand.buyers_at(price) > 0
  require exact_profit(demand, costs, price) >= exact_profit_of_nothing(demand, costs)
  claim if costs.minimum is none {
    price >= order_for(demand, costs, demand.buyers_at(price)).unit
  }
}

// A price with more buyers than the one that brings in the most has less coming in and no less to
// pay, so no costs can make it the best.
pub proof fn costs_add_no_buyers(demand: Demand, free: Costs, costs: Costs) {
  require free.unit == 0 and free.breaks.is_empty()
  claim if best_price(demand, free) is some(if_free) and best_price(demand, costs) is some(best) {
    demand.buyers_at(best) <= demand.buyers_at(if_free)
  }

  if best_price(demand, free) is some(if_free) and best_price(demand, costs) is some(best) {
    (fewer, more) = (demand.buyers_at(if_free), demand.buyers_at(best))
    if fewer < more {
      steps_are_in_order(demand)
      prove exact_profit(demand, free, best) < exact_profit(demand, free, if_free)
      prove free.audience * more * best.units < free.audience * fewer * if_free.units
      prove costs.audience * more * best.units < costs.audience * fewer * if_free.units
      orders.more_sales_cost_no_less(
        costs,
        scale_of(demand),
        i128(costs.audience) * fewer,
        i128(costs.audience) * more,
      )
    }
  }
}
