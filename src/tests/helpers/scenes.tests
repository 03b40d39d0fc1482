// Steps that the scenes share. A scene runs the real server on a simulated network, disk and clock.
import json { Json }
import server/scenarios { Reply, TestClient, anonymous, as_user }
import /src/conditions { Condition }
import /src/criteria { Criteria }
import /src/main
import /src/series { Upload }
import ./runs { usual_criteria }

pub const admin_settings: List<Text> = ["ADMIN_NAME=admin", "ADMIN_PASSWORD=admin password"]

pub fn with_server(scene: fn()) { scenarios.run(main.main, settings: admin_settings, scene) }

pub data Person { id: Text, client: TestClient }

fn enter(path: Str, name: Str) -> Person {
  reply = anonymous().post(path, "name={name}&password={name}+password", :form)
  Person { id: reply.text_at("id"), client: as_user(name).with_login(reply) }
}

pub fn join(name: Str) -> Person { enter("/join", name) }

pub fn log_in(name: Str) -> TestClient { enter("/login", name).client }

pub fn keyed(by: TestClient, key: Str) -> TestClient { by.with_header("idempotency-key", key) }

pub fn grant(by: TestClient, person: Person, roles: [Str]) -> Reply {
  by.put("/members/{person.id}/roles", json.object().put("roles", roles).finish())
}

pub data Team { modeler: TestClient, specialist: TestClient, lead: TestClient, reader: TestClient }

pub fn hire(admin: TestClient, name: Str, roles: [Str]) -> Person {
  person = join(name)
  expect grant(admin, person, roles).status() == 200
  person
}

pub fn set_criteria(by: TestClient, criteria: Criteria, maneuver: Str = "braking") -> Reply {
  by.put("/criteria/{maneuver}", json.encode(criteria))
}

// One person in each role, with the usual criteria in place.
pub fn new_team(prefix: Str = "") -> Team {
  admin = log_in("admin")
  team = Team {
    modeler: hire(admin, "{prefix}mo", ["modeler"]).client,
    specialist: hire(admin, "{prefix}sam", ["specialist"]).client,
    lead: hire(admin, "{prefix}lee", ["lead"]).client,
    reader: hire(admin, "{prefix}rita", ["reader"]).client,
  }

  for maneuver in ["braking", "steering"] {
    expect set_criteria(team.specialist, usual_criteria, maneuver).status() == 200
  }

  team
}

pub fn record(by: TestClient, condition: Condition, series: Upload, vehicle: Str = "P1") -> Reply {
  body = json.object().put("vehicle", vehicle).put("condition", condition).put("series", series)
  by.post("/recordings", body.finish())
}

pub fn register(by: TestClient, version: Str = "1", name: Str = "sedan") -> Reply {
  by.post(
    "/models",
    json.object().put("name", name).put("version", version).put("vehicle", "P1").finish(),
  )
}

pub fn submit(
  by: TestClient,
  model: Str,
  recording: Str,
  condition: Condition,
  series: Upload,
) -> Reply {
  body = json.object().put("recording", recording).put("condition", condition).put("series", series)
  by.post("/models/{model}/comparisons", body.finish())
}

data Listed is Json { channel: Text, kind: Text, from_s: F64, to_s: F64, worst_difference: F64? }

pub fn stretches_in(report: Reply) -> List<Text> {
  json.decode<List<Listed>>(report.json_at("stretches")).map(it => {
    worst = it.worst_difference.map(difference => " by {difference}") else ""
    "{it.channel} {it.kind} {it.from_s} to {it.to_s}{worst}"
  })
}

// A report's status, and how long its window is.
pub fn outcome(report: Reply) -> Text {
  "{report.text_at("status")} over {report.json_at("duration_s").trim_suffix(".000000")} s"
}

pub fn refusal(reply: Reply) -> Text { "{reply.status()} {reply.text_at("error")}" }

pub fn rule(by: TestClient, comparison: Str, number: Int, verdict: Str) -> Reply {
  body = json.object().put("verdict", verdict).put("reason", "looked at the plot").finish()
  by.post("/comparisons/{comparison}/stretches/{number}/ruling", body)
}

pub fn scope(speeds: [Int], surfaces: [Str] = ["dry"], maneuvers: [Str] = ["braking"]) -> Text {
  json.object()
    .put("maneuvers", maneuvers)
    .put("surfaces", surfaces)
    .put("speeds_kmh", speeds)
    .finish()
}

pub fn sign(by: TestClient, model: Str, conditions: Str = scope([100])) -> Reply {
  by.post("/models/{model}/approvals", conditions)
}

pub fn ask(by: TestClient, model: Str, study: Str = scope([100])) -> Reply {
  by.post("/models/{model}/coverage", study)
}

pub fn revoke(by: TestClient, model: Str, conditions: Str = scope([100])) -> Reply {
  by.post("/models/{model}/revocations", `{"reason": "new tires", "scope": ` + conditions + "}")
}

pub fn withdraw(by: TestClient, comparison: Str, reason: Str = "the sensor was loose") -> Reply {
  by.post("/comparisons/{comparison}/withdrawal", json.object().put("reason", reason).finish())
}

pub fn withdraw_recording(by: TestClient, recording: Str, reason: Str = "Faulty sensor.") -> Reply {
  by.post("/recordings/{recording}/withdrawal", json.object().put("reason", reason).finish())
}

pub fn retract(by: TestClient, comparison: Str, reason: Str = "Wrong file.") -> Reply {
  by.post("/comparisons/{comparison}/retraction", json.object().put("reason", reason).finish())
}

// The admin, with every role and the usual criteria for braking.
pub fn lone_admin() -> Person {
  admin = enter("/login", "admin")
  expect grant(admin.client, admin, ["modeler", "specialist", "lead"]).status() == 200
  expect set_criteria(admin.client, usual_criteria).status() == 200
  admin
}

pub fn Person.as_team(self) -> Team {
  Team { modeler: @client, specialist: @client, lead: @client, reader: @client }
}
