// A new signature stands only on comparisons that were judged by the criteria in force.
import server/scenarios { Reply }
import ./benches { Bench, refusal, too_weak, track_criteria, with_model }
import ./scenes { sign, withdraw }

with scenarios

fn Bench.set_criteria(self, criteria: Str) {
  expect @team.specialist.put("/criteria/braking", criteria).status() == 200
}

fn Bench.set_tolerance(self, tolerance: Int) {
  @set_criteria(track_criteria().replace(`"tolerance": 1`, "\"tolerance\": {tolerance}"))
}

fn Bench.sign(self) -> Reply { sign(@team.lead, @model) }

// Tries to sign, and returns the reason that it's refused for.
fn Bench.objection(self) -> Text {
  reply = @sign()
  expect reply.status() == 409 and refusal(reply) == "409 beyond_evidence"
  reply.text_at("unsupported.0.reason")
}

test "a run that was accepted under a wider band can't be signed on, or named beside a good one" {
  with_model(bench => {
    bench.set_tolerance(100)
    never_brakes = bench.submit([0.0, 0.0, 0.0, 0.0, 0.0])
    bench.set_tolerance(1)
    expect bench.objection() == "outdated_criteria"
    expect bench.status(never_brakes) == "accepted" and bench.standing() == "not_signed"

    matching = bench.submit()
    signed = bench.sign()
    expect signed.status() == 201
    expect signed.json_at("approvals.0.comparisons") == "[\"{matching}\"]"
    expect withdraw(bench.team.lead, matching).status() == 200
    expect bench.standing() == "not_signed"
  })
}

test "new criteria refuse a new signature, and leave earlier signatures and blocks alone" {
  with_model(bench => {
    _ = bench.submit()
    expect bench.sign().status() == 201
    bench.set_tolerance(2)
    expect bench.standing() == "approved"
    expect bench.objection() == "outdated_criteria" and bench.standing() == "approved"

    bench.set_tolerance(1)
    expect bench.sign().status() == 201
    _ = bench.submit(too_weak)
    bench.set_tolerance(2)
    expect bench.objection() == "awaiting_rulings"
  })
}

test "criteria that differ in any field, or in the order of their bands, are other criteria" {
  with_model(bench => {
    decel = `{"channel": "decel", "tolerance": 1, "average": {"over_s": 2, "tolerance": 0.3}}`
    pedal = `{"channel": "pedal", "tolerance": 4}`
    finish = `, "finish": {"channel": "decel", "threshold": 3}`
    judged_by =
      track_criteria().replace(`{"channel": "decel", "tolerance": 1}]`, "{decel}, {pedal}]{finish}")
    bench.set_criteria(judged_by)
    _ = bench.submit()

    changes: List<(Text, Text)> = [
      (`"pedal", "threshold"`, `"decel", "threshold"`),
      (`"threshold": 0.5`, `"threshold": 0.500001`),
      (`"min_duration_s": 3`, `"min_duration_s": 2`),
      (`"max_step_s": 1`, `"max_step_s": 2`),
      (`"pedal", "tolerance"`, `"yaw", "tolerance"`),
      (`"tolerance": 4`, `"tolerance": 5`),
      (`"over_s": 2`, `"over_s": 3`),
      (`"tolerance": 0.3`, `"tolerance": 0.4`),
      (`"decel", "threshold"`, `"pedal", "threshold"`),
      (`"threshold": 3`, `"threshold": 4`),
      (finish, ""),
      (", {pedal}", ""),
      ("{decel}, {pedal}", "{pedal}, {decel}"),
    ]

    for (was, now) in changes {
      bench.set_criteria(judged_by.replace(was, now))
      expect bench.objection() == "outdated_criteria"
    }

    // The same number may be written another way.
    bench.set_criteria(judged_by.replace("0.5", "0.500"))
    expect bench.sign().status() == 201
  })
}
