// These tests break each rule on purpose. The mutations never do, so nothing else would notice if a
// rule were weakened or removed.

fn sample_state() -> State {
  var sample = State {}
  sample.varieties.insert("apex", Variety { name: "Apex", species: "Tall fescue" })
  sample
}

// Returns the name of the rule that this edit breaks, or "" if it's allowed. Tom is a technician,
// and everyone else is a researcher.
fn broken_rule(user_id: Str, make_edit: fn(edit State)) -> Text {
  role: Role = if user_id == "tom" { :technician } else { :researcher }
  before = sample_state()
  var after = copy before, tx = saved_state.fake_tx(user_id, Moment.epoch(), role.rank())
  make_edit(edit after)
  saved_state.run_rules(before, after, edit tx)
  if tx.broken_rule is some(broken) { "{broken.text()}" } else { "" }
}

test "only staff can set someone else's name" {
  expect broken_rule(each("ann", "tom"), db => db.names.put("ann", "Ann")) == ""
  expect broken_rule("bo", db => db.names.put("ann", "Ann")).contains("someone else's name")
}

test "only a technician can change a variety" {
  renamed = Variety { name: "Zenith", species: "Tall fescue" }
  id = each("apex", "another")
  expect broken_rule("tom", db => db.varieties.put(id, renamed)) == ""
  expect broken_rule("ann", db => db.varieties.put(id, renamed)).contains("only a technician")
}
