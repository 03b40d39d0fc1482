// Takes generated steps on both the server and a plain version of the documented rules. The proofs
// say what is never saved. This says that what should be saved is, under the model that was named.
import json
import server/scenarios { power_loss, start }
import /src/conditions { Condition }
import /src/units { Magnitude }
import ./helpers/benches { Bench }
import ./helpers/runs {
  dry_100, long_stop, run_of, stop_with_dropout, two_misses, usual_with_tolerance,
}
import ./helpers/scenes {
  Team, ask, lone_admin, register, retract, revoke, rule, scope, set_criteria, sign, submit,
  with_server, withdraw, withdraw_recording,
}

with scenarios

// A model and a speed. The first comes up most, so that its steps build on each other.
const places: List<(Int, Int)> = [(0, 100), (0, 100), (0, 100), (0, 60), (1, 100)]
type Place = Int where 0 <= it < 5
type Age = Int where 0 <= it < 3  // 0 is the latest comparison.

type Step =
  | good_run(Place)
  | run(Place, has_misses: Bool, has_gap: Bool)
  | reuse_recording(Age, for_first_model: Bool)
  | accept_all(Age)
  | rule(Age, is_first: Bool, accepts: Bool)
  | withdraw(Age)
  | withdraw_recording(Age)
  | retract(Age)
  | sign(Place)
  | sign_both_speeds
  | revoke(Place)
  | switch_criteria

data PlainRun {
  id: Text,
  recording: Text,
  place: (Int, Int),
  has_gap: Bool,
  verdicts: List<Bool?>,
  tolerance: Magnitude,
  is_withdrawn: Bool = false,
  is_retracted: Bool = false,
}

data PlainSignature { id: Text, runs: List<Text> }

data Plain {
  models: List<Text>,
  tolerance: Magnitude = 1,
  runs: List<PlainRun> = [],
  withdrawn_recordings: List<Text> = [],
  signatures: Map<(Int, Int), PlainSignature> = Map(),
}

fn Plain.accepted(self, place: (Int, Int)) -> List<Text> {
  @runs
    .filter(run => run.place == place and not run.is_withdrawn and not run.has_gap)
    .filter(run => not run.is_retracted and run.verdicts.all(verdict => verdict == true))
    .map(run => copy run.id)
}

fn Plain.signable(self, place: (Int, Int)) -> List<Text> {
  @accepted(place).filter(id => @runs.any(run => run.id == id and run.tolerance == @tolerance))
}

// Why this can't be signed, if it can't.
fn Plain.objection(self, place: (Int, Int)) -> Text? {
  standing = @standing(place)
  if standing is not "approved" | "not_signed" { return standing }
  if @signable(place).is_empty() { "outdated_criteria" } else { none }
}

fn Plain.standing(self, place: (Int, Int)) -> Text {
  runs = @runs.filter(run => run.place == place and not run.is_withdrawn)
  if runs.any(run => run.verdicts.has(false)) { return "rejected_comparison" }
  if runs.any(run => run.verdicts.has(none)) { return "awaiting_rulings" }

  accepted = @accepted(place)
  if accepted.is_empty() { return "no_accepted_comparison" }
  signature = @signatures.get(place) else return "not_signed"
  if signature.runs.any(id => accepted.has(id)) { "approved" } else { "not_signed" }
}

fn Plain.follow(edit self, team: Team, step: Step) {
  match step {
    :good_run(place) => @compare(team, places[place], has_misses: false, has_gap: false)
    :run(place, has_misses, has_gap) => @compare(team, places[place], has_misses, has_gap)
    :reuse_recording(age, for_first_model) =>
      @reuse_recording(team, age, if for_first_model { 0 } else { 1 })
    :accept_all(age) => for is_first in [true, false] {
      @rule_on(team, age, is_first, accepts: true)
    }
    :rule(age, is_first, accepts) => @rule_on(team, age, is_first, accepts)
    :withdraw(age) => if edit @runs.get(@runs.size - 1 - age) is some(run) {
      expect withdraw(team.lead, run.id).status() == if run.is_withdrawn { 409 } else { 200 }
      run.is_withdrawn = true
    }
    :withdraw_recording(age) => @withdraw_recording(team, age)
    :retract(age) => if edit @runs.get(@runs.size - 1 - age) is some(run) {
      is_open = not run.is_withdrawn and not run.is_retracted
      expect retract(team.modeler, run.id).status() == if is_open { 200 } else { 409 }
      if is_open { run.is_retracted = true }
    }
    :sign(place) => @sign_for(team, places[place].0, [places[place].1])
    :sign_both_speeds => @sign_for(team, 0, [100, 60])
    :revoke(place) => {
      (model, speed) = places[place]
      was_signed = @signatures.swap_remove((model, speed)) is not none
      expect revoke(team.lead, @models[model], scope([speed])).status()
        == if was_signed { 200 } else { 409 }
    }
    :switch_criteria => {
      @tolerance = if @tolerance == 1 { 1.2 } else { 1 }  // Both find the same stretches.
      expect set_criteria(team.specialist, usual_with_tolerance(@tolerance)).status() == 200
    }
  }
}

fn Plain.compare(edit self, team: Team, place: (Int, Int), has_misses: Bool, has_gap: Bool) {
  report = Bench { team, model: @models[place.0] }.compare(
    recorded: if has_gap { stop_with_dropout } else { long_stop },
    simulated: if has_misses { two_misses } else { long_stop },
    at: Condition { ..dry_100, speed_kmh: place.1 },
  )
  verdicts = List.filled<Bool?>(if has_misses { 2 } else { 0 }, none)
  (id, recording) = (report.text_at("id"), report.text_at("recording"))
  @runs.push(PlainRun { id, recording, place, has_gap, verdicts, tolerance: @tolerance })
}

// Submits a good run against an earlier run's recording.
fn Plain.reuse_recording(edit self, team: Team, age: Age, model: Int) {
  earlier = @runs.get(@runs.size - 1 - age) else return
  condition = Condition { ..dry_100, speed_kmh: earlier.place.1 }
  reply = submit(team.modeler, @models[model], earlier.recording, condition, run_of(long_stop))
  is_open = not @withdrawn_recordings.has(earlier.recording)
  expect reply.status() == if is_open { 201 } else { 422 }
  if not is_open { return }

  @runs.push(PlainRun {
    id: reply.text_at("id"),
    recording: earlier.recording,
    place: (model, earlier.place.1),
    has_gap: earlier.has_gap,
    verdicts: [],
    tolerance: @tolerance,
  })
}

fn Plain.withdraw_recording(edit self, team: Team, age: Age) {
  recording = copy @runs.get(@runs.size - 1 - age)?.recording else return
  is_open = not @withdrawn_recordings.has(recording)
  expect withdraw_recording(team.lead, recording).status() == if is_open { 200 } else { 409 }
  @withdrawn_recordings.push(recording)
  for edit run in @runs {
    if run.recording == recording { run.is_withdrawn = true }
  }
}

fn Plain.rule_on(edit self, team: Team, age: Age, is_first: Bool, accepts: Bool) {
  edit run = @runs.get(@runs.size - 1 - age) else return
  miss = if is_first { 0 } else { 1 }
  earlier = run.verdicts.get(miss) else return
  number = if run.has_gap { 2 * miss } else { miss }  // The gap is between the two misses.
  is_open = earlier is none and not run.is_withdrawn
  reply = rule(team.specialist, run.id, number, if accepts { "accept" } else { "reject" })
  expect reply.status() == if is_open { 201 } else { 409 }
  if is_open { run.verdicts[miss] = accepts }
}

fn Plain.sign_for(edit self, team: Team, model: Int, speeds: [Int]) {
  objections = speeds.filter_map(speed => @objection((model, speed)))
  reply = sign(team.lead, @models[model], scope(speeds))
  expect reply.status() == if objections.is_empty() { 201 } else { 409 }
  for i, reason in objections { expect reply.text_at("unsupported.{i}.reason") == reason }
  if not objections.is_empty() { return }

  for i, speed in speeds {
    runs = @signable((model, speed))
    expect reply.json_at("approvals.{i}.comparisons") == json.encode(runs)
    @signatures[(model, speed)] = PlainSignature { id: reply.text_at("approvals.{i}.id"), runs }
  }
}

fn Plain.check_coverage(self, team: Team) {
  speeds = [100, 60, 80]
  for model, id in @models {
    answer = ask(team.reader, id, scope(speeds))
    for i, speed in speeds {
      standing = @standing((model, speed))
      expect answer.int_at("conditions.{i}.condition.speed_kmh") == speed
      expect answer.text_at("conditions.{i}.standing") == standing
      if standing == "approved" {
        expect @signatures.get((model, speed))?.id == answer.text_at("conditions.{i}.approval")
      }
    }
  }
}

test "coverage follows a plain version of the rules, whatever is done" (steps: [Step; 14]) {
  set_time_limit(5m)
  with_server(() => {
    team = lone_admin().as_team()
    var plain = Plain {
      models: ["1", "2"].map(version => register(team.modeler, version).text_at("id")),
    }

    for step in steps {
      plain.follow(team, step)
      plain.check_coverage(team)
    }

    power_loss()
    start([])
    plain.check_coverage(team)
  })
}
