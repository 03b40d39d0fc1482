// These tests break each rule in `State.rules` on purpose. The routes never do, so nothing else
// would notice if a rule were weakened or removed.
import server/members
import ./access { Stamp }
import ./approvals { Ending }
import ./evidence { Ruling, Verdict }
import ./findings
import ./tests/helpers/runs { dry_100, long_stop, run_of, two_misses, usual_criteria }
import ./units { Reason }
import ./withdrawals { Retraction, Withdrawal }

fn is_allowed(before: State, user_id: Str, make_edit: fn(edit State), rank: Int = 0) -> Bool {
  var after = copy before, tx = saved_state.fake_tx(user_id, Moment.epoch(), rank)
  make_edit(edit after)
  saved_state.run_rules(before, after, edit tx)
  tx.broken_rule is none
}

test "only an admin grants roles" {
  expect is_allowed(State {}, "admin", state => state.roles.put("ann", [:lead]), rank: 1)
  expect not is_allowed(State {}, "ann", state => state.roles.put("ann", [:lead]))
}

fn stamp_of(member: Str) -> Stamp { Stamp { member, name: member, at: Moment.epoch() } }

// Each member is named after their one role.
fn staffed() -> State {
  var state = State {}
  for role in Role.all { state.roles.put(role.name, [role]) }
  state
}

fn standard_by(member: Str) -> Standard {
  Standard { criteria: usual_criteria, set: stamp_of(member) }
}

test "only a specialist sets criteria, under their own name" {
  (author, named) = (each(Role.all).name, each(Role.all).name)
  standard = standard_by(named)
  expect is_allowed(staffed(), author, state => state.standards.put("braking", standard))
    == (author == "specialist" and named == author)
}

test "a recording is never changed or removed" {
  var before = staffed()
  recording = Recording { vehicle: "P1", condition: dry_100, uploaded: stamp_of("modeler") }
  before.recordings.put("r", recording)
  before.recorded_series.put("r", Series(run_of(long_stop)))

  other = Series(run_of([0.0, 0.0]))
  expect is_allowed(before, "modeler", state => state.recorded_series.put("new", other))
  expect not is_allowed(before, "modeler", state => state.recorded_series.put("r", other))
  expect not is_allowed(before, "modeler", state => state.recordings.remove("r"))
}

test "a model is never changed or removed" {
  var before = staffed()
  model = Model { name: "sedan", version: "1", vehicle: "P1", registered: stamp_of("modeler") }
  before.models.put("m", model)
  next_version = Model { ..model, version: "2" }
  expect not is_allowed(before, "modeler", state => state.models.put("m", next_version))
  expect not is_allowed(before, "modeler", state => state.models.remove("m"))
}

// A comparison of model "m" with recording "r", which has two stretches outside the band.
fn unruled() -> Comparison {
  criteria = standard_by("specialist").criteria
  Comparison {
    model: "m",
    recording: "r",
    condition: dry_100,
    criteria,
    findings: findings.compare(Series(run_of(long_stop)), Series(run_of(two_misses)), criteria),
    submitted: stamp_of("modeler"),
  }
}

// Has `comparison` as "c", and its model and recording.
fn state_with(comparison: Comparison) -> State {
  var state = staffed()
  stamp = stamp_of("modeler")
  state.models.put("m", Model { name: "sedan", version: "1", vehicle: "P1", registered: stamp })
  state.models.put("van", Model { name: "van", version: "1", vehicle: "P2", registered: stamp })
  state.recordings.put("r", Recording { vehicle: "P1", condition: dry_100, uploaded: stamp })
  state.standards.put("braking", standard_by("specialist"))
  state.comparisons.put("c", comparison)
  state
}

fn may_save(before: State, author: Str, id: Str, comparison: Comparison) -> Bool {
  is_allowed(before, author, state => {
    if not state.comparisons.has(id) { state.simulated_series.put(id, Series(run_of(two_misses))) }
    state.comparisons.put(id, comparison)
  })
}

test "each upload needs its role, and is under its author's name" {
  (author, named) = (each(Role.all).name, each(Role.all).name)
  (before, stamp) = (state_with(unruled()), stamp_of(named))
  model = Model { name: "sedan", version: "2", vehicle: "P1", registered: stamp }
  expect is_allowed(before, author, state => state.models.put("new", model))
    == (author == "modeler" and named == author)
  expect may_save(before, author, "new", Comparison { ..unruled(), submitted: stamp })
    == (author == "modeler" and named == author)

  may_record = is_allowed(before, author, state => {
    state.recordings.put("new", Recording { vehicle: "P1", condition: dry_100, uploaded: stamp })
    state.recorded_series.put("new", Series(run_of(long_stop)))
  })

  expect may_record == (author is "modeler" | "specialist" and named == author)
}

test "a run isn't saved without its samples" {
  before = state_with(unruled())
  recording = Recording { vehicle: "P1", condition: dry_100, uploaded: stamp_of("modeler") }
  expect not is_allowed(before, "modeler", state => state.recordings.put("new", recording))
  expect not is_allowed(before, "modeler", state => state.comparisons.put("new", unruled()))
}

test "a simulation's samples are never changed or removed" {
  var before = state_with(unruled())
  before.simulated_series.put("c", Series(run_of(two_misses)))
  better = Series(run_of(long_stop))
  expect not is_allowed(before, "modeler", state => state.simulated_series.put("c", better))
  expect not is_allowed(before, "modeler", state => state.simulated_series.remove("c"))
}

test "a new comparison has its own maneuver's criteria, as they are now" {
  var before = state_with(unruled()), lenient = unruled()
  lenient.criteria.max_step_s = 60
  expect not may_save(before, "modeler", "new", lenient)

  before.standards.remove("braking")
  before.standards.put("steering", standard_by("specialist"))
  expect not may_save(before, "modeler", "new", unruled())
  expect may_save(before, "specialist", "c", ruled([:accept]))
}

test "a comparison has its recording's vehicle and condition" {
  (before, icy) = (state_with(unruled()), Condition { ..dry_100, surface: "ice" })
  expect may_save(before, "modeler", "new", unruled())
  expect not may_save(before, "modeler", "new", Comparison { ..unruled(), condition: icy })
  expect not may_save(before, "modeler", "new", Comparison { ..unruled(), model: "van" })
}

test "findings are never changed or removed" {
  var cleaned = unruled()
  cleaned.findings.items.clear()
  expect not may_save(state_with(unruled()), "specialist", "c", cleaned)
  expect not is_allowed(state_with(unruled()), "lead", state => state.comparisons.remove("c"))
}

fn ruled(verdicts: [Verdict], by: Str = "specialist") -> Comparison {
  var comparison = unruled()
  for number, verdict in verdicts {
    comparison.rule(
      number,
      Ruling { verdict, reason: "why", by: stamp_of(by) },
      State {}.recordings,
    )
  }

  comparison
}

test "only a specialist rules, under their own name" {
  (author, named, id) = (each(Role.all).name, each(Role.all).name, each("c", "new"))
  var before = state_with(unruled()), comparison = ruled([:accept], named)
  if id == "new" {
    // They may submit it, so that only its ruling is in question.
    for role in Role.all { before.roles.put(role.name, [role, :modeler]) }
    comparison.submitted = stamp_of(author)
  }

  expect may_save(before, author, id, comparison) == (author == "specialist" and named == author)
}

test "a ruling is never changed or removed" {
  before = state_with(ruled([:reject]))
  expect may_save(before, "specialist", "c", ruled([:reject, :accept]))
  expect not may_save(before, "specialist", "c", ruled([:accept]))
  expect not may_save(before, "specialist", "c", unruled())
}

fn approval_by(lead: Str) -> Approval {
  Approval { model: "m", condition: dry_100, comparisons: ["c"], signed: stamp_of(lead) }
}

fn may_sign(before: State, author: Str, approval: Approval) -> Bool {
  is_allowed(before, author, state => state.approvals.put("a", approval))
}

test "only a lead signs, under their own name" {
  (author, named) = (each(Role.all).name, each(Role.all).name)
  expect may_sign(state_with(ruled([:accept, :accept])), author, approval_by(named))
    == (author == "lead" and named == author)
}

test "an approval needs an accepted comparison of its own model and condition" {
  (before, good) = (state_with(ruled([:accept, :accept])), approval_by("lead"))
  expect not may_sign(state_with(ruled([:accept])), "lead", good)
  expect not may_sign(before, "lead", Approval { ..good, model: "van" })
  expect not may_sign(before, "lead", Approval { ..good, comparisons: [] })
  faster = Condition { ..dry_100, speed_kmh: 101 }
  expect not may_sign(before, "lead", Approval { ..good, condition: faster })
}

test "an approval can be ended by a lead, and not edited, revived or removed" {
  var before = staffed()
  signed = approval_by("lead")
  ended = Approval { ..signed, ended: Ending { reason: "why", by: stamp_of("lead") } }
  before.approvals.put("a", signed)
  expect may_sign(before, "lead", ended) and not may_sign(before, "modeler", ended)
  expect not may_sign(before, "lead", Approval { ..ended, model: "van" })
  expect not is_allowed(before, "lead", state => state.approvals.remove("a"))

  before.approvals.put("a", ended)
  expect not may_sign(before, "lead", signed)
}

test "only a lead withdraws a comparison, and that's final" {
  (author, named) = (each(Role.all).name, each(Role.all).name)
  withdrawn = Comparison {
    ..unruled(),
    own_withdrawal: Withdrawal { reason: "why", by: stamp_of(named) },
  }

  expect may_save(state_with(unruled()), author, "c", withdrawn)
    == (author == "lead" and named == author)
  expect not may_save(state_with(withdrawn), author, "c", unruled())
}

fn withdraw_recording(edit state: State, by: Str = "lead", reason: Reason = "why") {
  _ = state.recordings.update("r", recording => {
    recording.withdrawn = Withdrawal { reason, by: stamp_of(by) }
  })
}

test "only a lead withdraws a recording, under their own name" {
  (author, named) = (each(Role.all).name, each(Role.all).name)
  expect is_allowed(state_with(unruled()), author, state => withdraw_recording(edit state, named))
    == (author == "lead" and named == author)
}

test "a recording's withdrawal is final, and changes nothing else about it" {
  var before = state_with(unruled())
  expect not is_allowed(before, "lead", state => {
    withdraw_recording(edit state)
    _ = state.recordings.update("r", recording => { recording.vehicle = "P2" })
  })

  withdraw_recording(edit before)
  expect not is_allowed(before, "lead", state => withdraw_recording(edit state, reason: "another"))
  expect not is_allowed(before, "lead", state => {
    _ = state.recordings.update("r", recording => { recording.withdrawn = none })
  })
}

test "a withdrawn recording gains no comparison, ruling or signature" {
  var open = state_with(unruled()), accepted = state_with(ruled([:accept, :accept]))
  withdraw_recording(edit open)
  withdraw_recording(edit accepted)
  expect not may_save(open, "modeler", "new", unruled())
  expect not may_save(open, "specialist", "c", ruled([:accept]))
  expect not may_sign(accepted, "lead", approval_by("lead"))
}

fn retracted(comparison: Comparison, by: Str = "modeler") -> Comparison {
  Comparison { ..comparison, retracted: Retraction { reason: "why", by: stamp_of(by) } }
}

test "only the modeler who submitted a comparison retracts it, under their own name" {
  (author, named) = (each(Role.all).name, each(Role.all).name)
  submitter = each("colleague", "modeler", "lead")
  submitted = Comparison { ..unruled(), submitted: stamp_of(submitter) }
  expect may_save(state_with(submitted), author, "c", retracted(submitted, named))
    == (author == "modeler" and named == author and submitter == author)
}

test "a retraction is final, and takes nothing with it" {
  rejected = ruled([:reject])
  expect may_save(state_with(rejected), "modeler", "c", retracted(rejected))
  expect not may_save(state_with(rejected), "modeler", "c", retracted(unruled()))

  before = state_with(retracted(rejected))
  reworded = Retraction { reason: "another", by: stamp_of("modeler") }
  expect not may_save(before, "modeler", "c", rejected)
  expect not may_save(before, "modeler", "c", Comparison { ..rejected, retracted: reworded })
}

test "an approval can't name a retracted comparison" {
  accepted = ruled([:accept, :accept])
  var before = state_with(retracted(accepted))
  expect not may_sign(before, "lead", approval_by("lead"))

  before.comparisons.put("d", accepted)
  expect not may_sign(before, "lead", Approval { ..approval_by("lead"), comparisons: ["c", "d"] })
  expect may_sign(before, "lead", Approval { ..approval_by("lead"), comparisons: ["d"] })
}

test "an approval can't name a comparison that was judged by other criteria" {
  accepted = ruled([:accept, :accept])
  var lenient = copy accepted
  lenient.criteria.max_step_s = 60
  var before = state_with(lenient)
  expect not may_sign(before, "lead", approval_by("lead"))

  before.comparisons.put("d", accepted)
  expect not may_sign(before, "lead", Approval { ..approval_by("lead"), comparisons: ["c", "d"] })
  expect may_sign(before, "lead", Approval { ..approval_by("lead"), comparisons: ["d"] })
}

test "a stamp shows its author's own name" {
  var joining = saved_state.fake_tx("", Moment.epoch())
  id = members.add_account(edit joining, "lee", members.no_password(), database).id
  var tx = saved_state.fake_tx(id, Moment.epoch()), state = State {}
  tx.members = joining.members
  state.roles.put(id, [:lead])

  stamp = access.stamp(state, tx, :sign)
  expect stamp.name == "lee" and access.is_true_stamp(stamp, state, tx, :sign)
  expect not access.is_true_stamp(Stamp { ..stamp, name: "sam" }, state, tx, :sign)
  expect not access.is_true_stamp(Stamp { ..stamp, at: stamp.at - 1h }, state, tx, :sign)
}

test "a new approval can't say that someone else has ended it" {
  ended = Approval {
    ..approval_by("lead"),
    ended: Ending { reason: "why", by: stamp_of("reader") },
  }

  expect not may_sign(state_with(ruled([:accept, :accept])), "lead", ended)
}
