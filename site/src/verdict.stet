// Puts a forecast into words.
import ../../share/break_even { PriceRange }
import ../../share/money { Currency }
import ../../src/forecasts { Forecast }
import ./amounts

pub fn break_even_ranges(forecast: Forecast) -> List<Text> {
  if forecast.break_even.is_empty() { return ["At no price"] }
  forecast.break_even.map(range => range_text(range, forecast.sample.currency))
}

fn range_text(range: PriceRange, currency: Currency) -> Text {
  (low, high) = (amounts.full(range.low, currency), amounts.full(range.high, currency))
  if range.low == range.high { low } else { "{low}–{high}" }
}

const enough_answers = 30
const enough_buyers = 5

// Returns a reason not to trust the best price yet, if there is one.
pub fn caution(forecast: Forecast) -> Text? {
  (asked, buyers) = (forecast.sample.demand.asked, (try forecast.best).buyers)
  if buyers < enough_buyers {
    "This price rests on just {buyers.with_noun("visitor", "visitors")}, so one more answer could move it a long way."
  } else if asked < enough_answers {
    "Only {asked} visitors have been asked. Aim for {enough_answers} or more before you order."
  } else {
    none
  }
}
