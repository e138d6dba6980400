// What each sample would earn. All of this is for the buyer alone.
import server/backend { User }
import ../share/break_even
import ../share/break_even { PriceRange }
import ../share/costs { Costs }
import ../share/profit
import ../share/profit { Estimate }
import ./access
import ./access { Buyer }
import ./samples
import ./samples { Sample }
import ./state { State }

// `best` is none until a visitor has named a price.
pub data Forecast { sample: Sample, costs: Costs, best: Estimate?, break_even: List<PriceRange> }

fn forecast_for(db: State, buyer: Buyer, sample: Sample) -> Forecast {
  costs = access.costs(db, buyer, sample.id)
  demand = sample.demand
  Forecast {
    sample,
    costs,
    best: profit.best_price(demand, costs).map(price => profit.estimate(demand, costs, price)),
    break_even: break_even.ranges(demand, costs),
  }
}

export query one(user: User, db: State, id: Text) -> Forecast {
  buyer = access.as_buyer(user)
  forecast_for(db, buyer, samples.one(user, db, id))
}

export query list(user: User, db: State) -> List<Forecast> {
  buyer = access.as_buyer(user)
  samples.list(user, db).map(sample => forecast_for(db, buyer, sample))
}
