// A team with one model, from which most scenes start. Its steps are taken by whoever has the
// role, for braking from 100 km/h on a dry road unless they're given another condition.
import server/scenarios { Reply }
import /src/conditions { Condition }
import /src/criteria { Criteria }
import /src/series { Upload }
import ./runs { dry_100, run_of, short_stop }
import ./scenes {
  Team, ask, lone_admin, new_team, record, register, rule, scope, set_criteria, sign, submit,
  with_server,
}

pub data Bench { team: Team, model: Text }

pub fn Bench.new(team: Team, version: Str = "1") -> Bench {
  Bench { team, model: register(team.modeler, version).text_at("id") }
}

pub fn with_bench(scene: fn(Bench)) { with_server(() => scene(Bench(new_team()))) }

// The admin takes every role. That's for a race, since the shorter a scene is, the more orders of
// its tasks are tried.
pub fn with_lone_admin(scene: fn(Bench)) { with_server(() => scene(Bench(lone_admin().as_team()))) }

pub fn Bench.set_criteria(self, criteria: Criteria) {
  expect set_criteria(@team.specialist, criteria).status() == 200
}

// Returns the recording's id.
pub fn Bench.record(self, run: Upload = run_of(short_stop), at: Condition = dry_100) -> Text {
  record(@team.modeler, at, run).text_at("id")
}

pub fn Bench.submit(
  self,
  recording: Str,
  run: Upload = run_of(short_stop),
  at: Condition = dry_100,
) -> Reply {
  submit(@team.modeler, @model, recording, at, run)
}

// Uploads a recording and a simulation of it, and returns the comparison's report.
pub fn Bench.compare_runs(
  self,
  recorded: Upload = run_of(short_stop),
  simulated: Upload = run_of(short_stop),
  at: Condition = dry_100,
) -> Reply {
  report = @submit(@record(recorded, at), simulated, at)
  expect report.status() == 201
  report
}

// The same, given each run's decel. The recording's clock is 30 s ahead of the simulation's.
pub fn Bench.compare(
  self,
  recorded: [F64?] = short_stop,
  simulated: [F64?] = short_stop,
  at: Condition = dry_100,
) -> Reply {
  @compare_runs(run_of(recorded, start: 30.0), run_of(simulated), at)
}

// Returns the comparison's status afterwards.
pub fn Bench.rule(self, id: Str, number: Int, verdict: Str = "accept") -> Text {
  rule(@team.specialist, id, number, verdict).text_at("comparison_status")
}

pub fn Bench.sign(self, conditions: Str = scope([100])) -> Reply {
  sign(@team.lead, @model, conditions)
}

// Signs on a new comparison that matches, and returns its report.
pub fn Bench.approve(self, at: Condition = dry_100) -> Reply {
  report = @compare(at: at)
  expect report.text_at("status") == "accepted"
  expect @sign(scope([at.speed_kmh], [at.surface], [at.maneuver.name])).status() == 201
  report
}

pub fn Bench.report(self, id: Str) -> Reply { @team.lead.get("/comparisons/{id}") }

pub fn Bench.status(self, id: Str) -> Text { @report(id).text_at("status") }

pub fn Bench.comparisons(self) -> Reply { @team.lead.get("/models/{@model}/comparisons") }

pub fn Bench.approvals(self) -> Reply { @team.lead.get("/models/{@model}/approvals") }

pub fn Bench.standing(self, speed_kmh: Int = 100) -> Text {
  answer = ask(@team.reader, @model, scope([speed_kmh]))
  standing = answer.text_at("conditions.0.standing")
  expect answer.json_at("covered") == "{standing == "approved"}"
  standing
}
