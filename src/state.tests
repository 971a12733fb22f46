// These tests break each rule in `State.rules` on purpose. The mutations never do, so nothing else
// would notice if a rule were weakened or removed. The same works for a rule that you add.

// Returns whether the rules let `user_id` make this edit, starting from an empty State.
fn is_allowed(user_id: Str, role: Int = 0, make_edit: fn(edit State)) -> Bool {
  before = State {}
  var after = copy before, tx = saved_state.fake_tx(user_id, Moment.epoch(), role)
  make_edit(edit after)
  saved_state.run_rules(before, after, edit tx)
  tx.broken_rule is none  // It's an Error, whose text() is the rule's message, or else its name.
}

test "only the coordinator can set someone else's name" {
  expect is_allowed("ann", current => current.names.put("ann", "Ann"))
  expect not is_allowed("bo", current => current.names.put("ann", "Ann"))
  expect is_allowed("bo", Role.coordinator.rank(), current => current.names.put("ann", "Ann"))
}

test "only the coordinator draws beds" {
  bed = Bed { name: "Oak", area: Area { left: 0, top: 0, width: 4, depth: 2 } }
  expect is_allowed("ann", Role.coordinator.rank(), current => current.beds.put("oak", bed))
  expect not is_allowed("ann", current => current.beds.put("oak", bed))
}

test "only the coordinator assigns beds" {
  expect is_allowed(
    "ann",
    Role.coordinator.rank(),
    current => current.assignments.put(("oak", 2030), "ann"),
  )
  expect not is_allowed("ann", current => current.assignments.put(("oak", 2030), "ann"))
}

test "no two beds share any ground" {
  bed = Bed { name: "Oak", area: Area { left: 0, top: 0, width: 4, depth: 2 } }
  expect not is_allowed("ann", Role.coordinator.rank(), current => {
    for id in ["oak", "elm"] { current.beds.put(id, bed) }
  })
}
