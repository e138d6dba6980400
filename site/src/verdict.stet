// How the page reads a forecast, and puts it into words.
import ../../share/break_even { PriceRange }
import ../../share/doubts
import ../../share/money { Currency, Price }
import ../../share/profit
import ../../share/profit { Estimate }
import ../../src/forecasts { Forecast }
import ./amounts

pub fn estimate_at(forecast: Forecast, price: Price) -> Estimate {
  profit.estimate(forecast.sample.demand, forecast.costs, price)
}

// Returns the estimate at the price that's called the best, if any is. A named price that loses
// money is only the smallest loss.
pub fn called_best(forecast: Forecast) -> Estimate? {
  named = try forecast.best
  if named.profit >= 0 { named } else { none }
}

pub fn break_even_ranges(forecast: Forecast) -> List<Text> {
  if forecast.break_even.is_empty() { return ["At no price"] }
  forecast.break_even.map(range => range_text(range, forecast.sample.currency))
}

fn range_text(range: PriceRange, currency: Currency) -> Text {
  (low, high) = (amounts.full(range.low, currency), amounts.full(range.high, currency))
  if range.low == range.high { low } else { "{low}–{high}" }
}

// The badge on Compare and on the counter.
pub const needs_more_answers = "Needs more answers"

// Returns a reason not to trust a forecast yet, if there is one.
pub fn caution(forecast: Forecast) -> Text? {
  // Whatever a few visitors have said, the buyer isn't left to take it for the audience's verdict.
  claim if 1 <= forecast.sample.demand.asked < 30 { result is not none }
  claim if forecast.best is some(best) and best.buyers < 5 { result is not none }

  // The caution ends once there are enough answers.
  claim if forecast.sample.demand.asked >= 30 and (forecast.best?.buyers else 5) >= 5 {
    result is none
  }

  asked = forecast.sample.demand.asked
  match try doubts.about(asked, forecast.best?.buyers) {
    :few_buyers(buyers) => "This price rests on just {buyers.with_noun("visitor", "visitors")}, so one more answer could move it a long way."
    :few_asked => "Only {asked.with_noun("visitor has", "visitors have")} been asked. Aim for {doubts.enough_answers} or more before you order."
  }
}
