// These tests break each rule on purpose. The mutations never do, so nothing else would notice if a
// rule were weakened or removed.

fn sample_state() -> State {
  var sample = State {}
  sample.pens.insert("north", Pen { name: "North" })
  sample
}

// Returns the name of the rule that stops Ann, in this role, from making this edit.
fn broken_rule(role: Role, make_edit: fn(edit State)) -> Text? {
  before = sample_state()
  var after = copy before, tx = saved_state.fake_tx("ann", Moment.epoch(), role.rank())
  make_edit(edit after)
  saved_state.run_rules(before, after, edit tx)
  tx.broken_rule.map(error => "{error.text()}")
}

test "only an owner sets someone else's name" {
  expect broken_rule(:hand, db => db.names.put("ann", "Ann")) is none
  expect broken_rule(:owner, db => db.names.put("bo", "Bo")) is none
  expect broken_rule(each(:hand, :vet, :shipper), db => db.names.put("bo", "Bo")) is not none
}

test "only a hand changes a pen, and none is removed" {
  expect broken_rule(:hand, db => db.pens.put("north", Pen { name: "N" })) is none
  expect broken_rule(:vet, db => db.pens.put("north", Pen { name: "N" })) is not none
  expect broken_rule(:owner, db => db.pens.remove("north")) is not none
}

test "only an owner sets the time zone" {
  expect broken_rule(:owner, db => db.time_zone = "UTC") is none
  expect broken_rule(each(:hand, :vet, :shipper), db => db.time_zone = "UTC") is not none
}
