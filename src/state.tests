// These tests break each rule on purpose. The mutations never do, so nothing else would notice if
// one were weakened.

const mug = Sample { product: Product { name: "Mug" } }
const mug_costs = Costs { setup: 100, unit: 2, audience: 50 }
const anns_answer = Answer { offer: :up_to(9), reporter_id: "ann", reported_at: Moment.epoch() }

// The mug is on the counter and the vase is off it. Ann has reported an answer about each.
fn shop() -> State {
  var db = State {}
  db.samples.insert("mug", mug)
  db.samples.insert("vase", Sample { product: Product { name: "Vase" }, is_on_counter: false })
  for id in ["mug", "vase"] {
    db.costs.insert(id, Private("buyer", Costing { costs: mug_costs }))
    db.answers.insert((id, "1"), anns_answer)
  }

  db
}

// Returns the name of the rule that an edit of `shop` breaks. All but "buyer" are staff.
fn broken_rule(user_id: Str, make_edit: fn(edit State)) -> Text? {
  role: Role = if user_id == "buyer" { :buyer } else { :staff }
  before = shop()
  var after = copy before, tx = saved_state.fake_tx(user_id, Moment.epoch(), role.rank())
  make_edit(edit after)
  saved_state.run_rules(before, after, edit tx)
  tx.broken_rule.map(rule => "{rule.text()}")
}

test "only the buyer sets someone else's name" {
  expect broken_rule(each("ann", "buyer"), db => db.names.put("ann", "Ann")) is none
  expect broken_rule("bo", db => db.names.put("ann", "Ann"))
    == "only the buyer sets someone else's name"
}

test "only the buyer changes a sample or its costs" {
  rule = "only the buyer changes a sample or its costs"
  put_away = Sample { ..mug, is_on_counter: false }
  expect broken_rule("buyer", db => db.samples.put("mug", put_away)) is none
  expect broken_rule("ann", db => db.samples.put("mug", put_away)) == rule

  dearer = Private("buyer", Costing { costs: Costs { ..mug_costs, unit: 3 } })
  expect broken_rule("buyer", db => db.costs.put("mug", dearer)) is none
  expect broken_rule("ann", db => db.costs.put("mug", dearer)) == rule
}

test "a sample and its costs come and go together" {
  rule = "a sample and its costs come and go together"
  expect broken_rule("buyer", db => db.samples.put("cup", mug)) == rule
  expect broken_rule("buyer", db => db.costs.remove("mug")) == rule
  expect broken_rule("buyer", db => db.samples.remove("mug")) == rule
}

test "an answer is its reporter's, needs a sample on the counter, and is never edited" {
  rule = "an answer is its reporter's, needs a sample on the counter, and is never edited"
  expect broken_rule("ann", db => db.answers.put(("mug", "2"), anns_answer)) is none
  expect broken_rule(each("bo", "buyer"), db => db.answers.put(("mug", "2"), anns_answer)) == rule
  expect broken_rule("ann", db => db.answers.put(("vase", "2"), anns_answer)) == rule

  edited = Answer { ..anns_answer, offer: :no_interest }
  expect broken_rule(each("ann", "buyer"), db => db.answers.put(("mug", "1"), edited)) == rule
}

test "staff remove only their own answers, while the sample is on the counter" {
  rule = "staff remove only their own answers, while the sample is on the counter"
  expect broken_rule("ann", db => db.answers.remove(("mug", "1"))) is none
  expect broken_rule("buyer", db => db.answers.remove(("vase", "1"))) is none
  expect broken_rule("bo", db => db.answers.remove(("mug", "1"))) == rule
  expect broken_rule("ann", db => db.answers.remove(("vase", "1"))) == rule
}

test "no answer outlives its sample" {
  broken = broken_rule("buyer", db => {
    db.samples.remove("mug")
    db.costs.remove("mug")
  })

  expect broken == "no answer outlives its sample"
}

test "only the buyer sets the currency, before any answer" {
  broken = broken_rule(each("ann", "buyer"), db => { db.currency = :eur })
  expect broken == "only the buyer sets the currency, before any answer"
}
