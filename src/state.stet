// What the server saves, and the rules that every change has to follow.
import server/members
import server/private_rows { Private }
import server/saved_state
import server/store
import ../share/costs { Costs }
import ../share/demand { Offer }
import ../share/money { Currency }
import ../share/product { Product }
import ./roles { Role }

pub type UserName = Text
  where not it.is_blank() and it.char_count() <= 100, "Enter a name of up to 100 characters."

pub data Sample { product: Product, is_on_counter: Bool = true }

// The row is a type of its own, so that a field that's added to it isn't sent to the page.
pub data Costing { costs: Costs }

pub data Answer { offer: Offer, reporter_id: Text, reported_at: Moment }

pub type State {
  // By user id. Show these to others, and not email addresses.
  pub names: store.Table<Text, UserName> = store.Table(),
  pub samples: store.Table<Text, Sample> = store.Table(),

  // By sample id. Only `access.costs` can look inside these.
  pub costs: store.Table<Text, Private<Costing>> = store.Table(),

  // The key is the sample's id and then the answer's own, which sorts by age.
  pub answers: store.Table<(Text, Text), Answer> = store.Table(),
  pub currency: Currency = :usd,
}

pub State is store.Tables

// Every sample has costs, and no costs or answers outlive their sample.
pub spec fn State.is_whole(self) -> Bool {
  every id: Text { (@samples.row(id) is none) == (@costs.row(id) is none) }
    and every key: (Text, Text) { @answers.row(key) is none or @samples.row(key.0) is not none }
}

pub proof fn new_shop_is_whole() { claim State {}.is_whole() }

// A sample's answers with their ids. This looks through all that are saved, as the code never does.
pub spec fn State.answers_about(self, sample_id: Str) -> [(Text, Answer)] {
  @answers.entries()
    .filter(((key, _)) => key.0 == sample_id)
    .map(((key, answer)) => (key.1, answer))
}

pub const database = saved_state.Database<State>.new()

// Users sign in with an email address that they've shown is theirs. Their session is in a cookie.
pub const store_options: saved_state.Options = saved_state.Options {
  members: members.Options {
    token_transport: :cookie,
    names: :confirmed_emails,
    top_role: Role.buyer.rank(),  // A buyer who leaves can then be removed by another.
  },
}

pub State is saved_state.Stored {
  keeps_members = true
  keeps_jobs = true

  // Stet's `Staff` are those who manage accounts. In this shop that's the buyer.
  staff_role = Role.buyer.rank()

  // This runs after every change. If a rule is broken, nothing is saved.
  fn rules(before: State, after: State, edit tx: saved_state.Tx) {
    State { names, samples, costs, answers, currency } = after
    is_buyer = roles.is_buyer(tx.role)

    only_own_name = names.all_changes(before.names, (id, _, _) => id == tx.user_id)
    tx.guard_rule("only the buyer sets someone else's name", is_buyer or only_own_name)

    by_buyer = samples.all_changes(before.samples, (_, _, _) => is_buyer)
      and costs.all_changes(before.costs, (_, _, _) => is_buyer)
    kept_samples = tx.keeps_rule("only the buyer changes a sample or its costs", by_buyer)
    proved require kept_samples

    are_reported_fairly = answers.all_changes(before.answers, (key, old_answer, new_answer) => {
      answer = new_answer else return true
      if old_answer is some(previous) { return answer == previous }
      answer.reporter_id == tx.user_id and before.samples.get(key.0)?.is_on_counter == true
    })

    kept_reports = tx.keeps_rule(
      "an answer is its reporter's, needs a sample on the counter, and is never edited",
      are_reported_fairly,
    )
    proved require kept_reports

    are_removed_fairly = answers.all_changes(before.answers, (key, old_answer, _) => {
      answer = old_answer else return true
      is_buyer
        or (answer.reporter_id == tx.user_id and before.samples.get(key.0)?.is_on_counter == true)
    })

    kept_removals = tx.keeps_rule(
      "staff remove only their own answers, while the sample is on the counter",
      are_removed_fairly,
    )
    proved require kept_removals

    is_currency_safe = currency == before.currency or (is_buyer and answers.size() == 0)
    kept_currency =
      tx.keeps_rule("only the buyer sets the currency, before any answer", is_currency_safe)
    proved require kept_currency

    if not tx.skips_proof {
      proved require if before.is_whole() { after.is_whole() }
    }
  }

  fn invariants(before: State, after: State, edit checks: saved_state.Checks) {
    State { samples, costs, answers, .. } = after

    are_paired = samples.all_changes(before.samples, (id, _, _) => samples.has(id) == costs.has(id))
      and costs.all_changes(before.costs, (id, _, _) => samples.has(id) == costs.has(id))
    checks.guard_rule("a sample and its costs come and go together", are_paired)

    have_samples = answers.all_changes(
      before.answers,
      (key, _, answer) => answer is none or samples.has(key.0),
    )
      and samples.all_changes(
        before.samples,
        (id, _, _) => samples.has(id) or answers.count_under(id) == 0,
      )
    checks.guard_rule("no answer outlives its sample", have_samples)
    proved require if before.is_whole() and checks.have_passed() { after.is_whole() }
  }
}
