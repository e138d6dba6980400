// Who may see and do what. Queries and mutations get their rows from these functions, and don't
// test the user themselves. Every account belongs to the shop, so a `User` is at least staff.
import calls
import server/backend { User }
import server/private_rows { Private }
import ../share/costs { Costs }
import ./roles
import ./state { Answer, Costing, Sample, State }

// Only `as_buyer` can make one of these, so a function that takes one can't be called for staff.
pub check Buyer {}

pub fn as_buyer(user: User) -> Buyer {
  claim succeeds == (user.role >= roles.Role.buyer.rank())

  if not roles.is_buyer(user.role) { fail calls.forbidden("That's only for the shop's buyer.") }
  Buyer {}
}

// ## Samples

// Gives each sample with its id, newest first.
pub fn samples(db: State, _user: User) -> List<(Text, Sample)> {
  db.samples.all().reversed().to_list()
}

pub fn sample(db: State, _user: User, id: Str) -> Sample {
  db.samples.get(id) else fail calls.not_found(no_such_sample)
}

const no_such_sample = "That sample isn't here. The buyer may have deleted it."

// ## Costs

// Costs belong to the role and not to one person, so they outlast a change of buyer.
const costs_owner = "buyer"

pub spec fn has_costs(db: State, sample_id: Str, saved: Costs) -> Bool {
  db.costs.row(sample_id) == Private(costs_owner, Costing { costs: saved })
}

pub fn costs(db: State, _buyer: Buyer, sample_id: Str) -> Costs {
  claim if succeeds { has_costs(db, sample_id, result) }

  stored = db.costs.get(sample_id) else fail calls.not_found(no_such_sample)
  stored.read(private_rows.read_as(costs_owner))?.costs
    else panic("set_costs gives every row that owner")
}

// For a reply that staff get too. Theirs then has to do without the costs.
pub fn costs_if_buyer(db: State, user: User, sample_id: Str) -> Costs? {
  if roles.is_buyer(user.role) { costs(db, as_buyer(user), sample_id) } else { none }
}

pub fn set_costs(edit db: State, _buyer: Buyer, sample_id: Str, new_costs: Costs) {
  db.costs.put(sample_id, Private(costs_owner, Costing { costs: new_costs }))
}

// ## Answers

// Gives each of a sample's answers with its id, newest first.
pub fn answers(db: State, _user: User, sample_id: Str) -> List<(Text, Answer)> {
  claim is_permutation(result, db.answers_about(sample_id))

  rows = db.answers.all().under(sample_id).reversed().to_list()
  proof same_rows(rows, db.answers.entries().filter(((key, _)) => key.0 == sample_id))
  rows.map(((key, answer)) => (key.1, answer))
}

// Returns why `user` may not remove an answer, or none if they may. The list asks this too, so the
// page offers only what the server would allow.
pub fn removal_refusal(user: User, about: Sample, answer: Answer) -> Str? {
  removal_rules(
    roles.with_rank(user.role),
    is_own: answer.reporter_id == user.id,
    is_on_counter: about.is_on_counter,
  )
}

table removal_rules(role: roles.Role, is_own: Bool, is_on_counter: Bool) -> Str? {
  :buyer | _     | _     => none
  :staff | true  | true  => none
  :staff | true  | false => "This sample is off the counter, so only the buyer can remove its answers."
  :staff | false | _     => "Only the buyer can remove a colleague's answer."
}

pub fn answer_to_remove(db: State, user: User, sample_id: Str, id: Str) -> Answer {
  about = sample(db, user, sample_id)
  answer = db.answers.get((sample_id, id))
    else fail calls.not_found("That answer has already been removed.")
  if removal_refusal(user, about, answer) is some(reason) { fail calls.forbidden(reason) }
  answer
}

// ## For the proof

// If two lists have the same rows and neither has a key twice, they differ only in their order.
proof fn same_rows<K: Exact, V: Exact>(a: [(K, V)], b: [(K, V)]) {
  require a.all_distinct(row => row.0) and b.all_distinct(row => row.0)
  require every row in a {
    any other in b { identical(row, other) }
  }

  require every row in b {
    any other in a { identical(row, other) }
  }

  claim is_permutation(a, b)
}
