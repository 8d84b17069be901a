// These tests break each rule in `State.rules` on purpose. The mutations never do, so nothing else
// would notice if a rule were weakened or removed.

// Returns whether the rules let `user_id` make this edit, starting from a State that has one spot.
fn is_allowed(user_id: Str, role: Int = 0, make_edit: fn(edit State)) -> Bool {
  var before = State {}
  before.spots.insert("ford", Spot { name: "Mill Ford", km: 20 })
  var after = copy before, tx = saved_state.fake_tx(user_id, Moment.epoch(), role)
  make_edit(edit after)
  saved_state.run_rules(before, after, edit tx)
  tx.broken_rule is none  // It's an Error, whose text() is the rule's message, or else its name.
}

test "only an officer can set someone else's name" {
  expect is_allowed("ann", current => current.names.put("ann", "Ann"))
  expect not is_allowed("bo", current => current.names.put("ann", "Ann"))
  expect is_allowed("bo", Role.officer.rank(), current => current.names.put("ann", "Ann"))
}

test "only an officer can change the spots" {
  bar = Spot { name: "Heron Bar", km: 12 }
  expect is_allowed("olga", Role.officer.rank(), current => current.spots.put("bar", bar))
  expect not is_allowed("ann", current => current.spots.put(each("bar", "ford"), bar))
  expect not is_allowed("ann", current => current.spots.remove("ford"))
}
