// The counter screen's cards, which say which samples need more answers.
import server/backend { User }
import ../share/costs { Costs }
import ../share/doubts
import ../share/profit
import ./access
import ./samples
import ./samples { Sample }
import ./state { State }

// The buyer's `needs_answers` is worked out from the costs, so it mustn't go in a `Sample`.
pub data Card { sample: Sample, needs_answers: Bool }

// Staff's cards are judged by these, since a badge that followed the real best price would give the
// costs away. The audience makes no difference to the best price here.
const costing_nothing = Costs { setup: 0, unit: 0, audience: 1 }

fn needs_answers(sample: Sample, costs: Costs) -> Bool {
  demand = sample.demand
  best_buyers = profit.best_price(demand, costs).map(price => demand.buyers_at(price))
  sample.is_on_counter
    and (demand.asked == 0 or doubts.about(demand.asked, best_buyers) is not none)
}

fn card_for(db: State, user: User, sample: Sample) -> Card {
  costs = access.costs_if_buyer(db, user, sample.id) else costing_nothing
  Card { sample, needs_answers: needs_answers(sample, costs) }
}

// Cards that need answers come first, and each group is newest first.
export query list(user: User, db: State) -> List<Card> {
  samples.list(user, db)
    .map(sample => card_for(db, user, sample))
    .sorted_by(card => not card.needs_answers)
}
