// Chooses how many to order from a supplier's quote. Estimated sales have a fraction, so quantities
// here are counted in parts, `scale` of which make one item.
import ./costs { Costs, UnitCost }

pub type Scale = Size where it >= 1
pub type Parts = i128 where 0 <= it <= 100_000_000 * (1 << 56)

pub data Order { parts: Parts, unit: UnitCost }

// In cents, times the scale.
pub fn Order.cost(self) -> i128 { @parts * @unit.units }

// What the quote charges for each item of an order, in cents.
spec fn quoted_unit(costs: Costs, scale: Int, parts: Int) -> Int {
  costs.breaks.last_where(it => parts >= it.quantity * scale)?.unit.units else costs.unit.units
}

spec fn quoted_cost(costs: Costs, scale: Int, parts: Int) -> Int {
  parts * quoted_unit(costs, scale, parts)
}

pub fn cheapest(costs: Costs, scale: Scale, sales: Parts) -> Order {
  claim never panics

  // It covers the sales and the minimum, and pays what the quote says.
  claim result.parts >= sales and result.parts >= (costs.minimum else 0) * scale
  claim result.unit.units == quoted_unit(costs, scale, result.parts)

  // No other such order costs less, and equal costs favor the smaller.
  claim every other: i128 {
    if other >= sales and other >= (costs.minimum else 0) * scale {
      extra = quoted_cost(costs, scale, other) - result.cost()
      if other < result.parts { extra > 0 } else { extra >= 0 }
    }
  }

  // A break never costs the buyer more than ignoring it would.
  claim result.cost() <= max(sales, (costs.minimum else 0) * scale) * costs.unit.units

  least = max(sales, i128(costs.minimum else 0) * scale)
  var best = Order { parts: least, unit: costs.unit }
  for price_break in costs.breaks {
    order = Order { parts: max(least, i128(price_break.quantity) * scale), unit: price_break.unit }
    if order.cost() < best.cost() { best = order }
  }

  best
}

// ## For the proof

// Either the order for no sales is enough, or the sales can be had for the unit cost at most.
pub proof fn sales_cost_at_most_unit(costs: Costs, scale: Scale, sales: Parts) {
  claim cheapest(costs, scale, sales).cost()
    <= cheapest(costs, scale, 0).cost() + sales * costs.unit.units
}

// An order that covers more sales covers fewer too.
pub proof fn more_sales_cost_no_less(costs: Costs, scale: Scale, fewer: Parts, more: Parts) {
  require fewer <= more
  claim cheapest(costs, scale, fewer).cost() <= cheapest(costs, scale, more).cost()
}
