// These tests break each rule in rules.stet on purpose. The mutations never do, so nothing else
// would notice if a rule were weakened or removed.

const some_details = Details {
  recorded_on: time.Date { year: 2026, month: 12, day: 1 },
  magnitude: none,
  summary: "",
}

fn sample_state() -> State {
  var sample = State {}
  sample.quakes.insert("S0001a", Quake { details: some_details })
  sample
}

// Returns the name of the rule that refuses this edit, if any does. Mia is the data manager.
fn refusal(user_id: Str, make_edit: fn(edit State)) -> Text? {
  role = if user_id == "mia" { Role.manager } else { Role.scientist }
  before = sample_state()
  var after = copy before, tx = saved_state.fake_tx(user_id, Moment.epoch(), role.rank())
  make_edit(edit after)
  saved_state.run_rules(before, after, edit tx)
  tx.broken_rule.map(rule => "{rule.text()}")
}

test "only a data manager can set someone else's name" {
  expect refusal(each("ann", "mia"), db => db.names.put("ann", "Ann")) is none
  expect refusal("bo", db => db.names.put("ann", "Ann"))
    == "only a data manager can set someone else's name"
}

test "only a data manager changes the catalog" {
  rule = "only a data manager changes the catalog"
  expect refusal("mia", db => db.quakes.put("S0009a", Quake { details: some_details })) is none
  expect refusal("ann", db => db.quakes.put("S0009a", Quake { details: some_details })) == rule
  expect refusal("ann", db => db.quakes.remove("S0001a")) == rule
}
