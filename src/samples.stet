// The samples of possible products that the buyer puts on the counter.
import server/backend { Tx, User }
import ../share/product { Product }
import ./access
import ./state { State }

// A sample as anyone in the shop may see it.
pub data Sample { key id: Text, product: Product, is_on_counter: Bool }

fn shown(id: Str, saved: state.Sample) -> Sample {
  Sample { id, product: saved.product, is_on_counter: saved.is_on_counter }
}

export query list(user: User, db: State) -> List<Sample> {
  access.samples(db, user).map(((id, saved)) => shown(id, saved))
}

// Returns the new sample's id.
export mutation add(user: User, edit db: State, edit tx: Tx, product: Product) -> Text {
  _ = access.as_buyer(user)
  id = tx.new_id()
  db.samples.insert(id, state.Sample { product })
  id
}
