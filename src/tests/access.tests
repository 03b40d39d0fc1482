// Every route is tried as each kind of caller.
import json
import server/access_test { Customer }
import server/request_search
import server/scenarios { TestClient, anonymous }
import server/two_worlds
import /src/conditions { Condition, Scope }
import ./helpers/benches { Bench }
import ./helpers/runs { dry_100, long_stop, run_of, two_misses }
import ./helpers/scenes {
  ask, join, log_in, new_team, record, register, retract, revoke, scope, sign, submit, with_server,
  withdraw, withdraw_recording,
}

with scenarios

// The writes whose bodies two_worlds can't make up.
fn try_writes(outsider: TestClient, model: Str) {
  _ = record(outsider, dry_100, run_of(long_stop))
  _ = submit(outsider, model, "unknown", dry_100, run_of(long_stop))
  _ = sign(outsider, model)
  _ = revoke(outsider, model)
}

test "someone with no role can't tell that a model exists" {
  set_time_limit(5m)
  two_worlds.run(with_server, worlds => {
    team = new_team()
    outsiders = [join("stranger").client, anonymous()]
    model =
      worlds.secretly(owner: team.modeler, outsiders, () => register(team.modeler)).text_at("id")
    for outsider in outsiders { try_writes(outsider, model) }
  })
}

test "a reader learns how a condition stands, and nothing of its samples or stretches" {
  set_time_limit(5m)
  two_worlds.run(with_server, worlds => {
    bench = Bench(new_team())
    team = bench.team
    _ = worlds.secretly_either(
      owner: team.modeler,
      outsiders: [team.reader],
      () => bench.compare(long_stop, two_misses),
      () => bench.compare([0.0, 2.0, 3.0, none, 8.0, 3.0], long_stop),
    )
    try_writes(team.reader, bench.model)
    expect bench.standing() == "awaiting_rulings"
  })
}

// A team that has used every route. The next two tests find new routes by themselves.
fn set_up_team(name: Str) -> Customer {
  (team, admin) = (new_team(name), log_in("admin"))
  bench = Bench(team, version: name)
  model = bench.model
  id = bench.compare(long_stop, two_misses).text_at("id")
  for number in 0..2 { _ = bench.rule(id, number) }

  wide = scope([60, 100], ["dry", "ice"], ["braking", "steering"])
  conditions = json.try_decode<Scope>(wide)?.conditions() else panic("that's a scope")
  for condition in conditions { _ = bench.compare(at: condition) }
  _ = bench.sign(wide)
  _ = revoke(team.lead, model, wide)
  _ = bench.sign(wide)
  _ = ask(team.reader, model, wide)
  _ = withdraw(team.lead, bench.compare(long_stop, two_misses).text_at("id"))
  _ = withdraw_recording(team.lead, bench.compare(long_stop, two_misses).text_at("recording"))
  _ = retract(team.modeler, bench.compare().text_at("id"))
  _ = bench.compare(long_stop, two_misses, at: Condition { ..dry_100, surface: "wet" })

  people: List<TestClient> = [team.lead, team.specialist, team.modeler, team.reader]
  var refused: List<(TestClient, Text)> = [
    (join("{name}stranger").client, "/* except /me /join /login /logout /healthz"),
    (team.reader, "/* except /me /join /login /logout /healthz /models/*"),
    (team.reader, "/models/:id/comparisons"),
    (team.lead, "POST /recordings"),
  ]

  for (owner, route) in [
    (team.modeler, "POST /models"),
    (team.modeler, "POST /models/:id/comparisons"),
    (team.modeler, "POST /comparisons/:id/retraction"),
    (team.specialist, "PUT /criteria/:maneuver"),
    (team.specialist, "POST /comparisons/:id/stretches/:number/ruling"),
    (team.lead, "POST /comparisons/:id/withdrawal"),
    (team.lead, "POST /recordings/:id/withdrawal"),
    (team.lead, "POST /models/:id/approvals"),
    (team.lead, "POST /models/:id/revocations"),
  ] {
    for other in people {
      if other.name != owner.name { refused.push((other, route)) }
    }
  }

  Customer { people, staff: [admin], staff_only: ["/members/*"], refused }
}

test "each route refuses the roles that may not use it" {
  set_time_limit(5m)
  access_test.run(with_server, set_up_team, [:shared("/*")])
}

test "no sequence of requests breaks a rule or causes a panic" (seed: request_search.Seed) {
  set_time_limit(5m)
  request_search.run(with_server, seed, set_up_team)
}
