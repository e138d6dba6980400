// What each sample would earn. All of this is for the buyer alone.
import server/backend { User }
import ../share/break_even
import ../share/break_even { PriceRange }
import ../share/costs { Costs }
import ../share/profit
import ../share/profit { Estimate }
import ./access
import ./access { Buyer }
import ./roles
import ./samples
import ./samples { Sample }
import ./state { State }

// `best` is none if no price is named, as when every answer is below all of the unit costs.
pub data Forecast { sample: Sample, costs: Costs, best: Estimate?, break_even: List<PriceRange> }

// Its figures come from its own sample's answers and costs, by the sums that share/ has claims
// about.
spec fn Forecast.is_true_to(self, db: State) -> Bool {
  demand = @sample.demand
  @sample.is_true_to(db)
    and access.has_costs(db, @sample.id, @costs)
    and @best?.price == profit.best_price(demand, @costs)
    and (@best is not some(best) or best == profit.estimate(demand, @costs, best.price))
    and @break_even == break_even.ranges(demand, @costs)
}

fn forecast_for(db: State, buyer: Buyer, sample: Sample) -> Forecast {
  claim if succeeds { result.sample == sample }
  claim if succeeds and sample.is_true_to(db) { result.is_true_to(db) }

  costs = access.costs(db, buyer, sample.id)
  demand = sample.demand
  Forecast {
    sample,
    costs,
    best: profit.best_price(demand, costs).map(price => profit.estimate(demand, costs, price)),
    break_even: break_even.ranges(demand, costs),
  }
}

export query one(user: User, db: State, id: Text) -> Forecast {
  claim if db.is_whole() {
    succeeds == (roles.is_buyer(user.role) and db.samples.has(id))
  }

  claim if succeeds { result.sample.id == id and result.is_true_to(db) }

  buyer = access.as_buyer(user)
  forecast_for(db, buyer, samples.one(user, db, id))
}

export query list(user: User, db: State) -> List<Forecast> {
  claim if db.is_whole() { succeeds == roles.is_buyer(user.role) }
  claim if succeeds {
    every forecast in result { forecast.is_true_to(db) }
  }

  claim if succeeds { result.map(it => it.sample) == samples.list(user, db) }

  buyer = access.as_buyer(user)
  samples.list(user, db).map(sample => forecast_for(db, buyer, sample))
}
