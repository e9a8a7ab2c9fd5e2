// These tests break each rule in `State.rules` on purpose. The mutations never do, so nothing else
// would notice if a rule were weakened or removed.

// Returns the name of the rule that stops `user_id` from making this edit, or "" if none does.
fn broken_rule(before: State, user_id: Str, role: Role, make_edit: fn(edit State)) -> Text {
  var after = copy before, tx = saved_state.fake_tx(user_id, Moment.epoch(), role.rank())
  make_edit(edit after)
  saved_state.run_rules(before, after, edit tx)
  "{tx.broken_rule?.text() else ""}"
}

test "only a manager can set someone else's name" {
  rule = "only a manager can set someone else's name"
  expect broken_rule(State {}, "ann", :researcher, db => db.names.put("ann", "Ann")) == ""
  expect broken_rule(State {}, "tom", :technician, db => db.names.put("ann", "Ann")) == rule
  expect broken_rule(State {}, "max", :manager, db => db.names.put("ann", "Ann")) == ""
}

test "researchers can't change the list, and nobody deletes from it" {
  rule = "researchers can't change the list, and nobody deletes from it"
  soft = Variant { kind: :spring, description: Description { name: "Soft", specification: "" } }
  expect broken_rule(State {}, "tom", :technician, db => db.variants.put("soft", soft)) == ""
  expect broken_rule(State {}, "ann", :researcher, db => db.variants.put("soft", soft)) == rule

  var listed = State {}
  listed.variants.put("soft", soft)
  expect broken_rule(listed, "max", :manager, db => db.variants.remove("soft")) == rule
}
