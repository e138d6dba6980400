import ./costs { PriceBreak, Quantity }
import ./money { Money }

// Builds costs with these breaks, each of which is a quantity and a unit cost.
pub fn with_breaks(costs: Costs, breaks: [(Quantity, UnitCost)]) -> Costs {
  Costs { ..costs, breaks: breaks.map(((quantity, unit)) => PriceBreak { quantity, unit }) }
}

pub const tote_costs = Costs { setup: 100, unit: 6, audience: 400, minimum: 50 }

fn written(costs: Costs, sales: Parts) -> Text {
  order = cheapest(costs, 1, sales)
  "{order.parts} at {order.unit}"
}

test "the order is the sales, or else the minimum, even if nothing sells" {
  expect written(tote_costs, 51) == "51 at 6.00"
  expect written(tote_costs, each(0, 49, 50)) == "50 at 6.00"
}

test "with no minimum and no sales nothing is ordered, even if a break is free" {
  expect written(with_breaks(Costs { ..tote_costs, minimum: none }, [(1, 0)]), 0) == "0 at 6.00"
}

test "it can be cheaper to order up to a break, or past one to the next" {
  costs = with_breaks(tote_costs, [(250, 4), (500, 2.20)])
  sales: [Parts] = [166, 167, 250, 275, 276, 600]
  expect sales.map(it => written(costs, it))
    == ["166 at 6.00", "250 at 4.00", "250 at 4.00", "275 at 4.00", "500 at 2.20", "600 at 2.20"]
  expect written(with_breaks(tote_costs, [(250, 4), (500, 0.50)]), 0) == "500 at 0.50"
}

test "equal costs favor the smaller order" {
  expect written(with_breaks(tote_costs, [(250, 4), (500, 2.40)]), 300) == "300 at 4.00"
}

test "sales that fall a fraction short of a break don't get its cost" {
  costs = with_breaks(Costs { ..tote_costs, unit: 10 }, [(100, 9.99)])
  expect cheapest(costs, 10, 996) == Order { parts: 996, unit: 10 }
}

// Small numbers make ties likely, and let a model try every quantity and price.
pub type Few = Int where 0 <= it <= 8

// Each break is a rise in the quantity and a fall in the cents, beyond the least that's allowed.
pub data SmallCosts {
  setup: u8,
  lowest: Few,
  audience: Few,
  minimum: Few,
  breaks: List<(Few, Few)>,
}

pub fn SmallCosts.costs(self) -> Costs {
  changes = @breaks[..min(@breaks.size, 5)]
  unit = Money.units(@lowest + changes.sum(((_, fall)) => fall + 1))
  var breaks = List<PriceBreak>()
  for (rise, fall) in changes {
    breaks.push(PriceBreak {
      quantity: (breaks.last()?.quantity else @minimum) + rise + 1,
      unit: (breaks.last()?.unit else unit) - Money.units(fall + 1),
    })
  }

  Costs {
    setup: Money.units(@setup),
    unit,
    audience: 4 * @audience + 1,
    minimum: Quantity.of(@minimum),
    breaks,
  }
}

// The slow model, which prices every order up to 60 items.
pub fn order_by_trying(costs: Costs, scale: Int, sales: Int) -> Order {
  var allowed = List<Order>()
  for parts in sales..=60 * scale {
    if costs.minimum is some(minimum) and parts < minimum * scale { continue }
    reached = costs.breaks.filter(it => it.quantity * scale <= parts)
    allowed.push(Order { parts, unit: reached.last()?.unit else costs.unit })
  }

  allowed.min_by(it => (it.parts * it.unit.units, it.parts)) else panic("60 is always allowed")
}

test "the order is the one that's found by trying every quantity" (small: SmallCosts, scale: Few) {
  for sales in 0..=40 {
    expect cheapest(small.costs(), scale + 1, sales)
      == order_by_trying(small.costs(), scale + 1, sales)
  }
}
