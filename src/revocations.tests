// A revocation ends what it can, and says what it couldn't.
import json
import server/scenarios
import ./benches { Bench, refusal, track, with_model }
import ./conditions { Condition }
import ./scenes { dry_100, revoke, scope, sign }

with scenarios

fn Bench.sign_for(self, condition: Condition) {
  _ = @team.compare(@model, condition, track, recorded: track)
  just_that = scope([condition.speed_kmh], [condition.surface], [condition.maneuver.name])
  expect sign(@team.lead, @model, just_that).status() == 201
}

test "a revocation lists a mistyped surface as not signed" {
  with_model(bench => {
    for surface in ["dry", "wet"] { bench.sign_for(Condition { ..dry_100, surface }) }

    typo = revoke(bench.team.lead, bench.model, scope([100], ["dry", "wett"]))
    expect typo.status() == 200 and typo.int_at("approvals.size") == 1
    expect typo.json_at("approvals.0.condition") == json.encode(dry_100)
    expect typo.json_at("not_signed") == `[{"maneuver":"braking","surface":"wett","speed_kmh":100}]`

    wet = revoke(bench.team.lead, bench.model, scope([100], ["wet"]))
    expect wet.status() == 200 and wet.json_at("not_signed") == "[]"
    expect refusal(revoke(bench.team.lead, bench.model, scope([100], ["wet"]))) == "409 not_signed"
  })
}
