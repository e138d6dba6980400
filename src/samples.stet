// The samples of possible products that the buyer puts on the counter.
import calls { Edit, Seen }
import server/backend { Tx, User }
import ../share/costs { Costs }
import ../share/demand
import ../share/demand { Demand }
import ../share/money { Currency, Price }
import ../share/product { Product }
import ./access
import ./roles
import ./state { State }

// A sample as anyone in the shop may see it.
pub data Sample {
  key id: Text,
  product: Product,
  is_on_counter: Bool,
  demand: Demand,
  currency: Currency,
}

// All that the buyer records about a sample.
pub data Details { product: Product, costs: Costs }

// It's as it was saved, and its staircase counts each of its own answers once, and no others.
pub spec fn Sample.is_true_to(self, db: State) -> Bool {
  given = db.answers_about(@id)
  db.samples.row(@id) == state.Sample { product: @product, is_on_counter: @is_on_counter }
    and @currency == db.currency
    and @demand.asked == given.size
    and every price: Price {
      @demand.buyers_at(price)
        == given.count(((_, answer)) => answer.offer is :up_to(most) and price <= most)
    }
}

fn shown(db: State, user: User, id: Str, saved: state.Sample) -> Sample {
  claim result.id == id
  claim if db.samples.row(id) == saved { result.is_true_to(db) }

  offers = access.answers(db, user, id).map(((_, answer)) => answer.offer)
  Sample {
    id,
    product: saved.product,
    is_on_counter: saved.is_on_counter,
    demand: demand.from_offers(offers),
    currency: db.currency,
  }
}

export query list(user: User, db: State) -> List<Sample> {
  claim succeeds and every sample in result { sample.is_true_to(db) }
  claim succeeds and result.size == db.samples.size()
  claim succeeds and every id: Text { db.samples.has(id) == result.any(sample => sample.id == id) }

  access.samples(db, user).map(((id, saved)) => shown(db, user, id, saved))
}

export query one(user: User, db: State, id: Text) -> Sample {
  claim succeeds == db.samples.has(id)
  claim if succeeds { result.id == id and result.is_true_to(db) }

  shown(db, user, id, access.sample(db, user, id))
}

// ## For the buyer

spec fn Details.are_saved(self, db: State, id: Str) -> Bool {
  db.samples.row(id)?.product == @product and access.has_costs(db, id, @costs)
}

// Every other sample keeps its details, its costs and its answers.
spec fn leaves_others(before: State, after: State, id: Str) -> Bool {
  after.samples.differs_only_at(before.samples, id)
    and after.costs.differs_only_at(before.costs, id)
    and every key: (Text, Text) {
      key.0 == id or after.answers.row(key) == before.answers.row(key)
    }
}

fn details_of(db: State, user: User, id: Str) -> Details {
  costs = access.costs(db, access.as_buyer(user), id)
  Details { product: access.sample(db, user, id).product, costs }
}

export query details(user: User, db: State, id: Text) -> Details {
  claim if db.is_whole() {
    succeeds == (roles.is_buyer(user.role) and db.samples.has(id))
  }

  claim if succeeds { result.are_saved(db, id) }

  details_of(db, user, id)
}

// Returns the new sample's id.
export mutation add(user: User, edit db: State, edit tx: Tx, new: Details) -> Text {
  claim succeeds == roles.is_buyer(user.role)
  claim if succeeds {
    new.are_saved(db, result) and leaves_others(old db, db, result)
  }

  claim if succeeds { db.samples.row(result)?.is_on_counter == true }
  claim identical(db.answers, old db.answers)

  buyer = access.as_buyer(user)
  id = tx.new_id()
  db.samples.insert(id, state.Sample { product: new.product })
  access.set_costs(edit db, buyer, id, new.costs)
  id
}

export mutation update(user: User, edit db: State, id: Text, change: Edit<Details>) -> Details {
  claim if succeeds { result == change.over(details_of(old db, user, id)) }
  claim if succeeds { result.are_saved(db, id) and leaves_others(old db, db, id) }
  claim identical(db.answers, old db.answers)

  // Correcting a sample that was put away doesn't open it to answers again.
  claim db.samples.row(id)?.is_on_counter == old db.samples.row(id)?.is_on_counter

  buyer = access.as_buyer(user)
  edited = change.over(details_of(db, user, id))
  db.samples.put(id, state.Sample { ..access.sample(db, user, id), product: edited.product })
  access.set_costs(edit db, buyer, id, edited.costs)
  edited
}

export mutation set_on_counter(user: User, edit db: State, id: Text, is_on_counter: Bool) {
  claim succeeds == (roles.is_buyer(user.role) and old db.samples.has(id))
  claim if succeeds { db.samples.row(id)?.is_on_counter == is_on_counter }
  claim leaves_others(old db, db, id) and identical(db.answers, old db.answers)

  // It loses nothing that the buyer recorded.
  claim db.samples.row(id)?.product == old db.samples.row(id)?.product
  claim identical(db.costs, old db.costs)

  _ = access.as_buyer(user)
  db.samples.put(id, state.Sample { ..access.sample(db, user, id), is_on_counter })
}

// `seen` has the demand, so answers that the buyer hasn't been told of aren't deleted with it.
export mutation delete(user: User, edit db: State, seen: Seen<Sample>) {
  claim if succeeds { not db.samples.has(seen.value.id) }
  claim leaves_others(old db, db, seen.value.id)

  // The buyer was shown the number of answers that go with it.
  claim if succeeds {
    seen.value.demand.asked == (old db).answers_about(seen.value.id).size
  }

  _ = access.as_buyer(user)
  id = seen.value.id
  seen.check_unchanged(shown(db, user, id, access.sample(db, user, id)))
  _ = db.answers.remove_range(:under(id))
  db.costs.remove(id)
  db.samples.remove(id)
}
