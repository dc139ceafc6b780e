// These tests break each rule in `State.rules` on purpose. The mutations never do, so nothing else
// would notice if a rule were weakened or removed.

fn is_allowed(user_id: Str, role: Int = 0, make_edit: fn(edit State)) -> Bool {
  before = State {}
  var after = copy before, tx = saved_state.fake_tx(user_id, Moment.epoch(), role)
  make_edit(edit after)
  saved_state.run_rules(before, after, edit tx)
  tx.broken_rule is none
}

test "only a director sets someone else's contact details" {
  ann = Profile { contact: Contact { name: "Ann" } }
  expect is_allowed("ann", current => current.profiles.put("ann", ann))
  expect not is_allowed("bo", current => current.profiles.put("ann", ann))
  expect is_allowed("bo", Role.director.rank(), current => current.profiles.put("ann", ann))
}

test "only a director arranges a funeral" {
  row = Private("1", Funeral { name: "Edith Marsh", director_id: "ann" })
  expect is_allowed("ann", Role.director.rank(), current => current.funerals.put("1", row))
  expect not is_allowed("ann", current => current.funerals.put("1", row))
}
