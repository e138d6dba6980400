// What the buyer records about making a product. A form shows the message after each `where`.
import ./money { Money }

pub type SetupCost = Money where 0 <= it <= 10_000_000, "Enter a cost from 0 to 10,000,000."
pub type UnitCost = Money where 0 <= it <= 100_000, "Enter a cost from 0 to 100,000."
pub type Audience = Int where 1 <= it <= 100_000_000, "Enter a number from 1 to 100,000,000."

pub data Costs { setup: SetupCost, unit: UnitCost, audience: Audience }
