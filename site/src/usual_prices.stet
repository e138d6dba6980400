// What earlier answers suggest about the next one.
import ../../share/demand { Demand }
import ../../share/money { Price }

const round_prices: List<Price> = [10, 15, 20, 5, 25, 12, 8, 30]

// Gives the commonest answers, made up to a full set with round prices, from low to high.
pub fn quick_prices(demand: Demand) -> List<Price> {
  var prices = List
    .filled_by(demand.steps.size, at => at)
    .sorted_by(at => -times_given(demand, at))
    .map(at => demand.steps[at].price)
  for price in round_prices {
    if not prices.has(price) { prices.push(price) }
  }

  prices.truncate(round_prices.size)
  prices.sorted()
}

// How many visitors named exactly this step's price.
fn times_given(demand: Demand, at: Int) -> Int {
  demand.steps[at].buyers - (demand.steps.get(at + 1)?.buyers else 0)
}

// One missing decimal point, as in 1250 for 12.50, would be enough to decide the best price.
pub fn is_surprising(demand: Demand, price: Price) -> Bool {
  demand.interested() >= 3
    and demand.highest_offer() is some(highest)
    and price.units > 3 * highest.units
}
