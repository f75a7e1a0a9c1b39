// The tests of the rules break each one on purpose. The mutations never do, so nothing else would
// notice if a rule were weakened or removed.
import time

// Returns whether the rules let `user_id` make this edit.
pub fn allows(before: State, user_id: Str, role: Int = 0, make_edit: fn(edit State)) -> Bool {
  broken_rule(before, user_id, role, make_edit) is none
}

// Names the first rule that the edit breaks, for when another might refuse it too.
pub fn broken_rule(before: State, user_id: Str, role: Int = 0, make_edit: fn(edit State)) -> Text? {
  var tx = saved_state.fake_tx(user_id, Moment.epoch(), role)
  broken_rule_in(before, edit tx, make_edit)
}

// The same, for a rule that reads the accounts in `tx`.
pub fn broken_rule_in(before: State, edit tx: saved_state.Tx, make_edit: fn(edit State)) -> Text? {
  var after = copy before
  make_edit(edit after)
  saved_state.run_rules(before, after, edit tx)
  tx.broken_rule.map(broken => "{broken.text()}")
}

test "nobody uses up someone else's allowance" {
  used = Starts { day: time.date(Moment.epoch()), count: 1 }
  expect allows(State {}, "ann", db => db.starts.put("ann", used))
  expect not allows(State {}, "bo", db => db.starts.put("ann", used))
}

test "only staff can set someone else's name" {
  expect allows(State {}, "ann", db => db.names.put("ann", "Ann"))
  expect not allows(State {}, "bo", db => db.names.put("ann", "Ann"))
  expect allows(State {}, "bo", Role.staff.rank(), db => db.names.put("ann", "Ann"))
}
