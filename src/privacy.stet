// Proves that staff learn nothing of the costs. Nothing calls this code. Each proof makes a call in
// two shops that differ only in their costs, which include the quotes, and compares what comes of
// it.
import calls { Edit, Seen }
import server/backend { Tx, User }
import server/private_rows { Private }
import server/store
import ../share/costs { Costs }
import ../share/demand { Offer }
import ../share/money { Currency }
import ../share/product { Product }
import ./account
import ./answers
import ./cards
import ./forecasts
import ./samples
import ./samples { Details, Sample }
import ./shop
import ./state { Costing, State }

// This doesn't ask roles.stet, or a mistake there would change the rule along with the code.
fn is_staff(user: User) -> Bool { user.role < 5 }

pub type AllCosts = store.Table<Text, Private<Costing>>

fn with_costs(db: State, costs: AllCosts) -> State {
  var other = copy db
  other.costs = copy costs
  other
}

type Outcome<T, E> = replied(T) | refused(E)

fn outcome<T, E>(call: fn() -> T fails E) -> Outcome<T, E> {
  :replied(call() catch refusal { return :refused(refusal) })
}

// ## What staff read

// Every query that takes the State, with its arguments. Add a case for each new one.
pub type Query =
  | my_name
  | list_answers(sample_id: Text)
  | list_cards
  | list_forecasts
  | one_forecast(id: Text)
  | list_samples
  | one_sample(id: Text)
  | sample_details(id: Text)
  | currency

// No query gives staff a reply or a refusal that depends on any sample's costs.
pub fn staff_read_the_same(
  db: State,
  other_costs: AllCosts,
  user: User,
  query: Query,
) -> ProofOnly<Bool> fails nothing {
  claim result

  if not is_staff(user) { return proof_only(true) }
  other = with_costs(db, other_costs)
  match query {
    :my_name => reads_agree(db, other, it => account.my_name(user, it))
    :list_answers(id) => reads_agree(db, other, it => answers.list(user, it, id))
    :list_cards => reads_agree(db, other, it => cards.list(user, it))
    :list_forecasts => reads_agree(db, other, it => forecasts.list(user, it))
    :one_forecast(id) => reads_agree(db, other, it => forecasts.one(user, it, id))
    :list_samples => reads_agree(db, other, it => samples.list(user, it))
    :one_sample(id) => reads_agree(db, other, it => samples.one(user, it, id))
    :sample_details(id) => reads_agree(db, other, it => samples.details(user, it, id))
    :currency => reads_agree(db, other, it => shop.currency(user, it))
  }
}

fn reads_agree<T, E>(db: State, other: State, query: fn(State) -> T fails E) -> ProofOnly<Bool> {
  (first, second) = (outcome(() => query(db)), outcome(() => query(other)))
  proof_only(identical(first, second))
}

// ## What anyone changes

// Every mutation of a sample, an answer or the currency, with all of its arguments but the costs.
// Add a case for each new one.
pub type Mutation =
  | report_answer(sample_id: Text, offer: Offer)
  | remove_answer(sample_id: Text, id: Text)
  | add_sample(product: Product)
  | update_sample(id: Text, was: Product, now: Product)
  | set_on_counter(id: Text, is_on_counter: Bool)
  | delete_sample(seen: Seen<Sample>)
  | set_currency(change: Edit<Currency>)

// The costs that a form showed, and those that were typed in it.
pub data SentCosts { was: Costs, now: Costs }

// All that differs between two runs of a mutation is in `db.costs` and `sent`.
data Run { db: State, tx: Tx, sent: SentCosts }

// Nothing that staff send, even a guess at the costs, gets a reply or a refusal that depends on
// them. And no mutation, not even the buyer's, saves anything that depends on costs where staff
// could read it.
pub fn changes_leave_no_trace(
  db: State,
  other_costs: AllCosts,
  tx: Tx,
  user: User,
  mutation: Mutation,
  sent: SentCosts,
  other_sent: SentCosts,
) -> ProofOnly<Bool> fails nothing {
  claim result

  one = Run { db: copy db, tx: copy tx, sent }
  other = Run {
    db: with_costs(db, other_costs),
    tx: copy tx,
    sent: if is_staff(user) { sent } else { other_sent },
  }

  match mutation {
    :report_answer(id, offer) => changes_agree(user, one, other, run => {
      answers.report(user, edit run.db, edit run.tx, id, offer)
    })
    :remove_answer(sample_id, id) =>
      changes_agree(user, one, other, run => answers.remove(user, edit run.db, sample_id, id))
    :add_sample(product) => changes_agree(user, one, other, run => {
      samples.add(user, edit run.db, edit run.tx, Details { product, costs: run.sent.now })
    })
    :update_sample(id, was, now) => changes_agree(user, one, other, run => {
      change = Edit.of(
        Details { product: was, costs: run.sent.was },
        Details { product: now, costs: run.sent.now },
      )
      samples.update(user, edit run.db, id, change)
    })
    :set_on_counter(id, is_on) =>
      changes_agree(user, one, other, run => samples.set_on_counter(user, edit run.db, id, is_on))
    :delete_sample(seen) =>
      changes_agree(user, one, other, run => samples.delete(user, edit run.db, seen))
    :set_currency(change) =>
      changes_agree(user, one, other, run => shop.set_currency(user, edit run.db, change))
  }
}

fn changes_agree<T, E>(
  user: User,
  take one: Run,
  take other: Run,
  change: fn(edit Run) -> T fails E,
) -> ProofOnly<Bool> {
  (first, first_db) = attempt(one, change)
  (second, second_db) = attempt(other, change)
  are_saved = first is :replied(_) and second is :replied(_)
  proof_only(
    (not is_staff(user) or identical(first, second))
      and (not are_saved or identical(second_db, State { ..first_db, costs: second_db.costs }))
  )
}

// Returns what the caller is told, and the State that the mutation leaves.
fn attempt<T, E>(take run: Run, change: fn(edit Run) -> T fails E) -> (Outcome<T, E>, State) {
  reply = change(edit run) catch refusal { return (:refused(refusal), take run.db) }
  (:replied(reply), take run.db)
}
