// The samples of possible products that the buyer puts on the counter.
import calls { Edit }
import server/backend { Tx, User }
import ../share/costs { Costs }
import ../share/product { Product }
import ./access
import ./state { State }

// A sample as anyone in the shop may see it.
pub data Sample { key id: Text, product: Product, is_on_counter: Bool }

// All that the buyer records about a sample.
pub data Details { product: Product, costs: Costs }

fn shown(id: Str, saved: state.Sample) -> Sample {
  Sample { id, product: saved.product, is_on_counter: saved.is_on_counter }
}

export query list(user: User, db: State) -> List<Sample> {
  access.samples(db, user).map(((id, saved)) => shown(id, saved))
}

export query one(user: User, db: State, id: Text) -> Sample {
  shown(id, access.sample(db, user, id))
}

// ## For the buyer

fn details_of(db: State, user: User, id: Str) -> Details {
  costs = access.costs(db, access.as_buyer(user), id)
  Details { product: access.sample(db, user, id).product, costs }
}

export query details(user: User, db: State, id: Text) -> Details { details_of(db, user, id) }

// Returns the new sample's id.
export mutation add(user: User, edit db: State, edit tx: Tx, new: Details) -> Text {
  buyer = access.as_buyer(user)
  id = tx.new_id()
  db.samples.insert(id, state.Sample { product: new.product })
  access.set_costs(edit db, buyer, id, new.costs)
  id
}

export mutation update(user: User, edit db: State, id: Text, change: Edit<Details>) -> Details {
  buyer = access.as_buyer(user)
  edited = change.over(details_of(db, user, id))
  db.samples.put(id, state.Sample { ..access.sample(db, user, id), product: edited.product })
  access.set_costs(edit db, buyer, id, edited.costs)
  edited
}
