// These tests break each rule in `State.rules` on purpose. The routes never do, so nothing else
// would notice if a rule were weakened or removed.
import ./roles { Role }

// Returns whether the rules let someone in `role` make this edit to a lab with one thermometer,
// which has one reading and one certificate.
fn is_allowed(role: Role, make_edit: fn(edit State)) -> Bool {
  var before = State {}
  add_thermometer(edit before, "t1")
  add_reading(edit before, "t1", 1)
  add_certificate(edit before, "t1", "t1", "c0")
  var after = copy before, tx = saved_state.fake_tx("ann", Moment.epoch(), role: role.level)
  make_edit(edit after)
  saved_state.run_rules(before, after, edit tx)
  tx.broken_rule is none
}

fn add_thermometer(edit state: State, id: Str) {
  state.thermometers.put(id, Private("ann", Thermometer { serial: "S-1" }))
}

fn reading(owner: Str, ratio: Ratio) -> Private<Reading> {
  Private(owner, Reading { point: :tin, ratio, recorded_by: "ann", recorded_at: Moment.epoch() })
}

fn add_reading(edit state: State, id: Str, revision: Int, ratio: Ratio = 1.89) {
  state.readings.put((id, revision), reading(id, ratio))
}

fn add_certificate(edit state: State, id: Str, owner: Str, key: Str = "c1") {
  certificate = Certificate {
    file: attachments.fake_file(),
    name: "scan.pdf",
    media_type: "application/pdf",
    attached_by: "ann",
    attached_at: Moment.epoch(),
  }

  state.certificates.put((id, key), Private(owner, certificate))
}

test "only staff change the lab's records" {
  role = each(Role.all)
  expect is_allowed(role, state => add_thermometer(edit state, "t2")) == (role is not :customer)
  expect is_allowed(role, state => add_reading(edit state, "t1", 2)) == (role is not :customer)
  expect is_allowed(role, state => add_certificate(edit state, "t1", "t1"))
    == (role is not :customer)
}

test "only staff give a thermometer to someone else, or remove a certificate" {
  role = each(Role.all)
  bos = Private("bo", Thermometer { serial: "S-1" })
  expect is_allowed(role, state => state.thermometers.put("t1", bos)) == (role is not :customer)
  expect is_allowed(role, state => state.certificates.remove(("t1", "c0")))
    == (role is not :customer)
}

test "a reading is never changed or removed, and nor is its thermometer" {
  expect not is_allowed(:admin, state => add_reading(edit state, "t1", 1, ratio: 1.9))
  expect not is_allowed(:admin, state => state.readings.remove(("t1", 1)))
  expect not is_allowed(:admin, state => state.thermometers.remove("t1"))
}

test "a reading's ohms are never changed, and nor is what they were divided by" {
  (ohms, water_ohms) = each<(Ohms?, Ohms?)>((48.2, none), (none, 25.5))
  changed = Reading {
    point: :tin,
    ratio: 1.89,
    ohms,
    water_ohms,
    recorded_by: "ann",
    recorded_at: Moment.epoch(),
  }

  expect not is_allowed(:admin, state => state.readings.put(("t1", 1), Private("t1", changed)))
}

test "a new reading takes the next revision" {
  expect not is_allowed(:admin, state => add_reading(edit state, "t1", each(0, 3)))
}

test "a record belongs to the thermometer that it's filed under" {
  expect not is_allowed(:admin, state => add_reading(edit state, "t2", 1))
  expect not is_allowed(:admin, state => state.readings.put(("t1", 2), reading("t2", 1.89)))
  expect not is_allowed(:admin, state => add_certificate(edit state, "t2", "t2"))
  expect not is_allowed(:admin, state => add_certificate(edit state, "t1", "t2"))
}
