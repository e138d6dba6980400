// Turns visitors' answers into a staircase of how many would buy at each price.
import ./money { Price }

// The most that a visitor would pay.
pub type Offer = up_to(Price) | no_interest

pub fn Offer.price(self) -> Price? {
  if self is :up_to(most) { most } else { none }
}

// `buyers` would buy at `price`, and at every price down to just above the step before.
pub data Step { price: Price, buyers: Size }

// `asked` counts every visitor, interested or not.
pub data Demand { asked: Size, steps: List<Step> } where is_staircase(steps, asked)

// Each step has some of the visitors, and a higher price has fewer of them. This runs on any
// staircase that a caller sends, so it compares only neighbors.
fn is_staircase(steps: [Step], asked: Size) -> Bool {
  steps.all(step => 1 <= step.buyers <= asked) and every at in 1..steps.size {
    steps[at - 1].price < steps[at].price and steps[at - 1].buyers > steps[at].buyers
  }
}

pub fn from_offers(offers: [Offer]) -> Demand {
  claim never panics

  // Uninterested visitors stay in the total.
  claim result.asked == offers.size

  // A visitor counts as buying at every price up to and including their answer.
  claim every price: Price {
    result.buyers_at(price) == offers.count(offer => offer is :up_to(most) and price <= most)
  }

  claim result.uninterested() == offers.count(offer => offer is :no_interest)

  prices = offers.filter_map(offer => offer.price()).sorted()
  prove every price: Price {
    prices.count(most => price <= most)
      == offers.count(offer => offer is :up_to(most) and price <= most)
  } by {
    count_interested(offers, price)
  }

  Demand { asked: offers.size, steps: steps_of(prices) }
}

fn steps_of(prices: [Price]) -> List<Step> {
  proved require is_ascending(prices)
  claim is_staircase(result, prices.size)
  claim every price: Price {
    height_at(result, price) == prices.count(most => price <= most)
  }

  var steps = List<Step>()
  for at, price in prices {
    invariant at == 0 or (steps.size > 0 and steps[steps.size - 1].price == prices[at - 1])

    // Each step comes from the first answer that's above the step before.
    invariant every i, step in steps {
      first = prices.size - step.buyers
      follows_on = i > 0 and first > 0 and prices[first - 1] == steps[i - 1].price
      prices[first] == step.price and (follows_on or (i == 0 and first == 0))
    }

    // Everyone from here on offered this much or more.
    if at == 0 or prices[at - 1] < price { steps.push(Step { price, buyers: prices.size - at }) }
  }

  prove every price: Price {
    height_at(steps, price) == prices.count(most => price <= most)
  } by {
    count_from(prices, price, prices.size - height_at(steps, price))
  }

  steps
}

fn height_at(steps: [Step], price: Price) -> Size {
  steps.first_where(step => price <= step.price)?.buyers else 0
}

pub fn Demand.buyers_at(self, price: Price) -> Size { height_at(@steps, price) }

pub fn Demand.interested(self) -> Size { @steps.first()?.buyers else 0 }

pub fn Demand.uninterested(self) -> Size { @asked - @interested() }

pub fn Demand.highest_offer(self) -> Price? {
  claim every price: Price {
    (result is some(most) and price <= most) == (@buyers_at(price) > 0)
  }

  @steps.last()?.price
}

// The highest price at which at least half of all who were asked would buy.
pub fn Demand.half_would_pay(self) -> Price? {
  claim every price: Price {
    (result is some(most) and price <= most) == (@asked > 0 and 2 * @buyers_at(price) >= @asked)
  }

  @steps.last_where(step => 2 * step.buyers >= @asked)?.price
}

// ## For the proof

// Since each step is in order with its neighbor, any two are in order.
pub proof fn steps_are_in_order(demand: Demand) {
  claim every later, high in demand.steps {
    every low in demand.steps[..later] { low.price < high.price and low.buyers > high.buyers }
  }
}

spec fn is_ascending(prices: [Price]) -> Bool {
  every later in 0..prices.size {
    every earlier in 0..later { prices[earlier] <= prices[later] }
  }
}

// If `first` is the first of the sorted answers that reaches a price, it and all after it do.
proof fn count_from(prices: [Price], price: Price, first: Int) {
  require is_ascending(prices) and 0 <= first <= prices.size
  require first == 0 or prices[first - 1] < price
  require first == prices.size or price <= prices[first]
  claim prices.count(most => price <= most) == prices.size - first
}

// Leaving out the uninterested loses no buyer.
proof fn count_interested(offers: [Offer], price: Price) {
  claim offers.filter_map(offer => offer.price()).count(most => price <= most)
    == offers.count(offer => offer is :up_to(most) and price <= most)

  if offers.size > 0 { count_interested(offers[..offers.size - 1], price) }
}
