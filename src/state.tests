// These tests break each rule in `State.rules` on purpose. The mutations never do, so nothing else
// would notice if a rule were weakened or removed. The same works for a rule that you add.

// Returns whether the rules let `user_id` make this edit, starting from a State in which Ann and
// Bo are in a class.
fn is_allowed(user_id: Str, role: Int = 0, make_edit: fn(edit State)) -> Bool {
  var before = State {}
  before.classes.insert("yoga", class_of(["ann", "bo"]))
  var after = copy before, tx = saved_state.fake_tx(user_id, Moment.epoch(), role)
  make_edit(edit after)
  saved_state.run_rules(before, after, edit tx)
  tx.broken_rule is none  // It's an Error, whose text() is the rule's message, or else its name.
}

test "only staff can set someone else's name" {
  expect is_allowed("ann", current => current.names.put("ann", "Ann"))
  expect not is_allowed("bo", current => current.names.put("ann", "Ann"))
  expect is_allowed("bo", Role.staff.rank(), current => current.names.put("ann", "Ann"))
}

test "nobody is put in a class by someone else" {
  expect is_allowed("cy", current => current.classes.put("yoga", class_of(["ann", "bo", "cy"])))
  expect not is_allowed("bo", current => current.classes.put("yoga", class_of(["ann", "bo", "cy"])))
}

fn class_of(parent_ids: List<Text>) -> Class {
  Class { name: "Yoga", code: "CODE", time_zone: "UTC", parent_ids }
}
