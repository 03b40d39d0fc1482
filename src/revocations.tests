// A revocation ends what it can, and says what it couldn't.
import json { Json }
import server/scenarios { Reply }
import ./conditions { Condition, Scope }
import ./tests/helpers/benches { with_bench }
import ./tests/helpers/runs { dry_100 }
import ./tests/helpers/scenes { ask, refusal, revoke, scope }

with scenarios

test "a revocation lists a mistyped surface as not signed" {
  with_bench(bench => {
    for surface in ["dry", "wet"] { _ = bench.approve(Condition { ..dry_100, surface }) }

    typo = revoke(bench.team.lead, bench.model, scope([100], ["dry", "wett"]))
    expect typo.status() == 200 and typo.int_at("approvals.size") == 1
    expect typo.json_at("approvals.0.condition") == json.encode(dry_100)
    expect typo.json_at("not_signed") == `[{"maneuver":"braking","surface":"wett","speed_kmh":100}]`

    wet = revoke(bench.team.lead, bench.model, scope([100], ["wet"]))
    expect wet.status() == 200 and wet.json_at("not_signed") == "[]"
    expect refusal(revoke(bench.team.lead, bench.model, scope([100], ["wet"]))) == "409 not_signed"
  })
}

// One of two things, or both in either order.
type Choice = first | second | both | both_reversed

fn Choice.of<T: Copy>(self, one: T, other: T) -> List<T> {
  match self {
    :first => [one]
    :second => [other]
    :both => [one, other]
    :both_reversed => [other, one]
  }
}

fn scope_of(speeds: Choice, surfaces: Choice, maneuvers: Choice) -> Text {
  scope(speeds.of(60, 100), surfaces.of("dry", "wet"), maneuvers.of("braking", "steering"))
}

data Listed is Json { condition: Condition, standing: Text = "" }

fn listed(reply: Reply, field: Str) -> List<Listed> {
  json.decode<List<Listed>>(reply.json_at(field))
}

test "a revocation accounts for each condition of its scope once, in coverage's order" (
  is_signed: [Bool; 8],
  speeds: Choice,
  surfaces: Choice,
  maneuvers: Choice,
) {
  set_time_limit(5m)
  with_bench(bench => {
    (team, model) = (bench.team, bench.model)
    for i, condition in json.decode<Scope>(scope_of(:both, :both, :both)).conditions() {
      if is_signed[i] { _ = bench.approve(condition) }
    }

    asked = scope_of(speeds, surfaces, maneuvers)
    before = listed(ask(team.reader, model, asked), "conditions")
    covered = before.filter(it => it.standing == "approved").map(it => copy it.condition)
    others = before.filter(it => it.standing != "approved").map(it => copy it.condition)

    reply = revoke(team.lead, model, asked)
    if covered.is_empty() {
      expect refusal(reply) == "409 not_signed"
    } else {
      expect listed(reply, "approvals").map(it => copy it.condition) == covered
      expect reply.json_at("not_signed") == json.encode(others)
    }

    expect listed(ask(team.reader, model, asked), "conditions").all(it => it.standing != "approved")
  })
}
