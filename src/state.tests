// These tests break each rule in `State.rules` on purpose. The routes never do, so nothing else
// would notice if a rule were weakened or removed.
import ./roles { Role }

// Returns whether the rules let someone in `role` make this edit to a lab with one thermometer.
fn is_allowed(role: Role, make_edit: fn(edit State)) -> Bool {
  var before = State {}
  add_thermometer(edit before, "t1")
  var after = copy before, tx = saved_state.fake_tx("ann", Moment.epoch(), role: role.level)
  make_edit(edit after)
  saved_state.run_rules(before, after, edit tx)
  tx.broken_rule is none
}

fn add_thermometer(edit state: State, id: Str) {
  state.thermometers.put(id, Private("ann", Thermometer { serial: "S-1" }))
}

test "only staff change the lab's records" {
  role = each(Role.all)
  expect is_allowed(role, state => add_thermometer(edit state, "t2")) == (role is not :customer)
}
