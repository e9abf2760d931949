// These tests break each rule on purpose. The mutations never do, so nothing else would notice if a
// rule were weakened or removed.

// Returns whether the rules let `user_id` make this edit.
fn is_allowed(user_id: Str, role: Role, make_edit: fn(edit State)) -> Bool {
  var before = State {}
  before.districts.insert("mill", District { name: "Mill" })
  var after = copy before, tx = saved_state.fake_tx(user_id, Moment.epoch(), role.rank())
  make_edit(edit after)
  saved_state.run_rules(before, after, edit tx)
  tx.broken_rule is none
}

test "only a supervisor can set someone else's name" {
  expect is_allowed("ann", :waiting, db => db.names.put("ann", "Ann"))
  expect not is_allowed("bo", :dispatcher, db => db.names.put("ann", "Ann"))
  expect is_allowed("bo", :supervisor, db => db.names.put("ann", "Ann"))
}

test "only a supervisor sets up the valley" {
  role = each(Role.waiting, Role.crew, Role.dispatcher, Role.supervisor)
  may = role is :supervisor
  expect may == is_allowed("bo", role, db => db.districts.put("weir", District { name: "Weir" }))
  expect may == is_allowed("bo", role, db => db.districts.remove("mill"))
}
