// These tests break each rule on purpose. The mutations never do, so nothing else would notice if
// one were weakened.

const mug = Sample { product: Product { name: "Mug" } }

fn shop() -> State {
  var db = State {}
  db.samples.insert("mug", mug)
  db
}

// Returns the name of the rule that an edit of `shop` breaks. All but "buyer" are staff.
fn broken_rule(user_id: Str, make_edit: fn(edit State)) -> Text? {
  role: Role = if user_id == "buyer" { :buyer } else { :staff }
  before = shop()
  var after = copy before, tx = saved_state.fake_tx(user_id, Moment.epoch(), role.rank())
  make_edit(edit after)
  saved_state.run_rules(before, after, edit tx)
  tx.broken_rule.map(rule => "{rule.text()}")
}

test "only the buyer sets someone else's name" {
  expect broken_rule(each("ann", "buyer"), db => db.names.put("ann", "Ann")) is none
  expect broken_rule("bo", db => db.names.put("ann", "Ann"))
    == "only the buyer sets someone else's name"
}

test "only the buyer changes a sample" {
  put_away = Sample { ..mug, is_on_counter: false }
  expect broken_rule("buyer", db => db.samples.put("mug", put_away)) is none
  expect broken_rule("ann", db => db.samples.put("mug", put_away))
    == "only the buyer changes a sample"
}
