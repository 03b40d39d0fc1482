// These tests break each rule in `State.rules` on purpose. The routes never do, so nothing else
// would notice if a rule were weakened or removed.
import json
import ./access { Stamp }
import ./criteria { Criteria }
import ./scenes { dry_100, real_stop, run_of, usual_criteria }

fn is_allowed(before: State, user_id: Str, make_edit: fn(edit State), rank: Int = 0) -> Bool {
  var after = copy before, tx = saved_state.fake_tx(user_id, Moment.epoch(), rank)
  make_edit(edit after)
  saved_state.run_rules(before, after, edit tx)
  tx.broken_rule is none
}

test "only an admin grants roles" {
  expect is_allowed(State {}, "admin", state => state.roles.put("ann", [:lead]), rank: 1)
  expect not is_allowed(State {}, "ann", state => state.roles.put("ann", [:lead]))
}

fn stamp_of(member: Str) -> Stamp { Stamp { member, name: member, at: Moment.epoch() } }

// Each member is named after their one role.
fn staffed() -> State {
  var state = State {}
  for role in Role.all { state.roles.put(role.name, [role]) }
  state
}

fn standard_by(member: Str) -> Standard {
  Standard { criteria: json.decode<Criteria>(usual_criteria), set: stamp_of(member) }
}

test "only a specialist sets criteria, under their own name" {
  (author, named) = (each(Role.all).name, each(Role.all).name)
  standard = standard_by(named)
  expect is_allowed(staffed(), author, state => state.standards.put("braking", standard))
    == (author == "specialist" and named == author)
}

test "a recording is never changed or removed" {
  var before = staffed()
  recording = Recording { vehicle: "P1", condition: dry_100, uploaded: stamp_of("modeler") }
  before.recordings.put("r", recording)
  before.recorded_series.put("r", Series(run_of(real_stop)))

  other = Series(run_of([0.0, 0.0]))
  expect is_allowed(before, "modeler", state => state.recorded_series.put("new", other))
  expect not is_allowed(before, "modeler", state => state.recorded_series.put("r", other))
  expect not is_allowed(before, "modeler", state => state.recordings.remove("r"))
}

test "a model is never changed or removed" {
  var before = staffed()
  model = Model { name: "sedan", version: "1", vehicle: "P1", registered: stamp_of("modeler") }
  before.models.put("m", model)
  next_version = Model { ..model, version: "2" }
  expect not is_allowed(before, "modeler", state => state.models.put("m", next_version))
  expect not is_allowed(before, "modeler", state => state.models.remove("m"))
}
