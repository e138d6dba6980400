// The counter screen's cards, which say which samples need more answers.
import server/backend { User }
import ../share/costs { Costs }
import ../share/demand { Demand }
import ../share/doubts
import ../share/profit
import ./access
import ./roles
import ./samples
import ./samples { Sample }
import ./state { State }

// The buyer's `needs_answers` is worked out from the costs, so it mustn't go in a `Sample`.
pub data Card { sample: Sample, needs_answers: Bool }

// Staff's cards are judged by these, since a badge that followed the real best price would give the
// costs away. The audience makes no difference to the best price here.
const costing_nothing = Costs { setup: 0, unit: 0, audience: 1 }

spec fn rests_on_few(demand: Demand, costs: Costs) -> Bool {
  profit.best_price(demand, costs) is some(best) and demand.buyers_at(best) < 5
}

spec fn Card.is_judged_by(self, costs: Costs) -> Bool {
  @needs_answers
    == (@sample.is_on_counter
      and (@sample.demand.asked < 30 or rests_on_few(@sample.demand, costs)))
}

// The buyer's badge goes by the sample's own saved costs, and staff's by none.
spec fn Card.is_right_for(self, db: State, user: User) -> Bool {
  if roles.is_buyer(user.role) {
    any costs: Costs {
      access.has_costs(db, @sample.id, costs) and @is_judged_by(costs)
    }
  } else {
    @is_judged_by(Costs { setup: 0, unit: 0, audience: 1 })
  }
}

// The counter differs from Compare on purpose, since its badge tells staff where to ask next. So a
// sample that nobody has been asked about has it, though there's no estimate yet for Compare to
// doubt. One that's off the counter doesn't, since it can take no answers.
fn needs_answers(sample: Sample, costs: Costs) -> Bool {
  demand = sample.demand
  best_buyers = profit.best_price(demand, costs).map(price => demand.buyers_at(price))
  is_unasked = demand.asked == 0
  sample.is_on_counter and (is_unasked or doubts.about(demand.asked, best_buyers) is not none)
}

fn card_for(db: State, user: User, sample: Sample) -> Card {
  claim if succeeds { result.sample == sample and result.is_right_for(db, user) }

  costs = access.costs_if_buyer(db, user, sample.id) else costing_nothing
  Card { sample, needs_answers: needs_answers(sample, costs) }
}

// Cards that need answers come first, and each group is newest first.
export query list(user: User, db: State) -> List<Card> {
  claim if db.is_whole() { succeeds }
  claim if succeeds {
    every card in result { card.sample.is_true_to(db) and card.is_right_for(db, user) }
  }

  // Nobody is left to think that a few answers are enough, or sent to a sample that can't take any.
  claim if succeeds {
    every card in result {
      if card.sample.is_on_counter {
        card.needs_answers or db.answers_about(card.sample.id).size >= 30
      } else {
        not card.needs_answers
      }
    }
  }

  // There are as many cards as samples, and none is left out, so each has exactly one.
  claim if succeeds { result.size == db.samples.size() }
  claim if succeeds {
    every id: Text {
      db.samples.has(id) == result.any(card => card.sample.id == id)
    }
  }

  // No card without the badge comes before one with it.
  claim if succeeds {
    every at, card in result {
      not card.needs_answers or result[..at].all(earlier => earlier.needs_answers)
    }
  }

  samples.list(user, db)
    .map(sample => card_for(db, user, sample))
    .sorted_by(card => not card.needs_answers)
}

// Staff aren't sent to a sample that has plenty. If their badge is there because few would buy,
// then few would buy at any price that's named, whatever the real costs are.
pub proof fn staff_badge_is_no_false_alarm(demand: Demand, costs: Costs) {
  claim if rests_on_few(demand, costing_nothing) {
    profit.best_price(demand, costs) is none or rests_on_few(demand, costs)
  }

  profit.costs_add_no_buyers(demand, costing_nothing, costs)
}
