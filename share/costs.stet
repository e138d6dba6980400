// What the buyer records about making a product. A form shows the message after each `where`.
import ./money { Money }

pub const max_breaks = 5

pub type SetupCost = Money where 0 <= it <= 10_000_000, "Enter a cost from 0 to 10,000,000."
pub type UnitCost = Money where 0 <= it <= 100_000, "Enter a cost from 0 to 100,000."
pub type Audience = Int where 1 <= it <= 100_000_000, "Enter a number from 1 to 100,000,000."
pub type Quantity = Int where 1 <= it <= 100_000_000, "Enter a whole number from 1 to 100,000,000."

// An order of `quantity` or more pays `unit` on every item.
pub data PriceBreak { quantity: Quantity, unit: UnitCost }

pub type PriceBreaks = List<PriceBreak> where it.size <= max_breaks, "Give at most five breaks."

// `minimum` and `breaks` are the supplier's quote, and `unit` applies below the first break.
pub data Costs {
  setup: SetupCost,
  unit: UnitCost,
  audience: Audience,
  minimum: Quantity? = none,
  breaks: PriceBreaks = [],
}
  where quantities_rise(minimum, breaks),
    "Each break needs a larger quantity than the minimum and the break before it.",
    costs_fall(unit, breaks), "Each break needs a lower cost than every unit cost before it."

fn quantities_rise(minimum: Quantity?, breaks: [PriceBreak]) -> Bool {
  every at, later in breaks {
    later.quantity > (minimum else 0) and breaks[..at].all(it => later.quantity > it.quantity)
  }
}

fn costs_fall(unit: UnitCost, breaks: [PriceBreak]) -> Bool {
  every at, later in breaks {
    later.unit < unit and breaks[..at].all(it => later.unit < it.unit)
  }
}
