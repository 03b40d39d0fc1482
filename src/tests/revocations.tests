// A revocation ends what it can, and says what it couldn't.
import json { Json }
import sim
import server/scenarios { Reply }
import /src/conditions { Condition, Scope }
import ./helpers/benches { Bench, with_bench, with_lone_admin }
import ./helpers/races { race }
import ./helpers/runs { dry_100 }
import ./helpers/scenes { ask, refusal, revoke, scope }

with scenarios

test "a lead can revoke part of a signature, and no earlier one takes its place" {
  with_bench(bench => {
    team = bench.team
    for speed_kmh in [60, 100] { _ = bench.compare(at: Condition { ..dry_100, speed_kmh }) }

    for _ in 0..2 { _ = bench.sign(scope([60, 100])) }
    expect revoke(team.specialist, bench.model).status() == 403
    expect revoke(team.lead, bench.model).text_at("approvals.0.ended.reason") == "new tires"
    expect bench.standing() == "not_signed"
    expect ask(team.reader, bench.model, scope([60])).json_at("covered") == "true"
    expect revoke(team.lead, bench.model).text_at("error") == "not_signed"

    _ = bench.sign()
    expect bench.standing() == "approved"
  })
}

test "a revocation ends every signature in its scope, and none of another model" {
  with_bench(first => {
    (team, second) = (first.team, Bench(first.team, version: "2"))
    tested = scope([60, 100], ["dry", "wet"])
    for bench in [first, second] {
      for condition in json.decode<Scope>(tested).conditions() { _ = bench.compare(at: condition) }

      expect bench.sign(tested).status() == 201
    }

    // Some of these conditions were never signed.
    wider = scope([30, 60, 80, 100], ["ice", "dry", "wet"], ["steering", "braking"])
    expect revoke(team.lead, first.model, wider).int_at("approvals.size") == 4

    answer = ask(team.reader, first.model, tested)
    for i in 0..4 {
      expect answer.text_at("conditions.{i}.standing") == "not_signed"
    }

    expect ask(team.reader, second.model, tested).json_at("covered") == "true"
  })
}

test "a revocation lists a mistyped surface as not signed" {
  with_bench(bench => {
    for surface in ["dry", "wet"] { _ = bench.approve(Condition { ..dry_100, surface }) }

    typo = revoke(bench.team.lead, bench.model, scope([100], ["dry", "wett"]))
    expect typo.status() == 200 and typo.int_at("approvals.size") == 1
    expect typo.json_at("approvals.0.condition") == json.encode(dry_100)
    expect typo.json_at("not_signed") == `[{"maneuver":"braking","surface":"wett","speed_kmh":100}]`

    wet = revoke(bench.team.lead, bench.model, scope([100], ["wet"]))
    expect wet.status() == 200 and wet.json_at("not_signed") == "[]"
    expect refusal(revoke(bench.team.lead, bench.model, scope([100], ["wet"]))) == "409 not_signed"
  })
}

// One of two things, or both in either order.
type Choice = first | second | both | both_reversed

fn Choice.of<T: Copy>(self, one: T, other: T) -> List<T> {
  match self {
    :first => [one]
    :second => [other]
    :both => [one, other]
    :both_reversed => [other, one]
  }
}

fn scope_of(speeds: Choice, surfaces: Choice, maneuvers: Choice) -> Text {
  scope(speeds.of(60, 100), surfaces.of("dry", "wet"), maneuvers.of("braking", "steering"))
}

data Listed is Json { condition: Condition, standing: Text = "" }

fn listed(reply: Reply, field: Str) -> List<Listed> {
  json.decode<List<Listed>>(reply.json_at(field))
}

test "a revocation accounts for each condition of its scope once, in coverage's order" (
  is_signed: [Bool; 8],
  speeds: Choice,
  surfaces: Choice,
  maneuvers: Choice,
) {
  set_time_limit(5m)
  with_bench(bench => {
    (team, model) = (bench.team, bench.model)
    for i, condition in json.decode<Scope>(scope_of(:both, :both, :both)).conditions() {
      if is_signed[i] { _ = bench.approve(condition) }
    }

    asked = scope_of(speeds, surfaces, maneuvers)
    before = listed(ask(team.reader, model, asked), "conditions")
    covered = before.filter(it => it.standing == "approved").map(it => copy it.condition)
    others = before.filter(it => it.standing != "approved").map(it => copy it.condition)

    reply = revoke(team.lead, model, asked)
    if covered.is_empty() {
      expect refusal(reply) == "409 not_signed"
    } else {
      expect listed(reply, "approvals").map(it => copy it.condition) == covered
      expect reply.json_at("not_signed") == json.encode(others)
    }

    expect listed(ask(team.reader, model, asked), "conditions").all(it => it.standing != "approved")
  })
}

test "one revocation is enough for two signatures that were given at once" (seed: sim.Seed) {
  with_lone_admin(bench => {
    _ = bench.compare()
    replies = race(seed, 2, _ => bench.sign())

    expect replies.all(reply => reply.status() == 201)
    expect revoke(bench.team.lead, bench.model).int_at("approvals.size") == 1
    expect bench.standing() == "not_signed"
  })
}
