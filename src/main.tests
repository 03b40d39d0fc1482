import json
import tasks
import server/access_test { Customer }
import server/request_search
import server/scenarios { Reply, TestClient, anonymous, power_loss, start }
import server/two_worlds
import ./conditions { Condition, Scope }
import ./criteria { Band }
import ./tests/helpers/benches { Bench, with_bench }
import ./tests/helpers/races { overtaken }
import ./tests/helpers/runs { decel_band, dry_100, long_stop, run_of, two_misses, usual_with_bands }
import ./tests/helpers/scenes {
  ask, grant, hire, join, keyed, log_in, lone_admin, new_team, record, register, retract, revoke,
  rule, scope, sign, submit, with_server, withdraw, withdraw_recording,
}

with scenarios

test "only the admin grants roles" {
  with_server(() => {
    (admin, ann) = (log_in("admin"), join("ann"))
    expect grant(anonymous(), ann, ["lead"]).status() == 401
    expect grant(ann.client, ann, ["lead"]).status() == 403
    expect grant(admin, ann, ["king"]).status() == 400
    expect admin.put("/members/nobody/roles", `{"roles":[]}`).status() == 404
    expect grant(admin, ann, ["lead", "modeler", "lead"]).json_at("roles") == `["modeler","lead"]`
  })
}

test "members see their own roles, and the admin sees everyone's" {
  with_server(() => {
    admin = log_in("admin")
    ann = hire(admin, "ann", ["lead"])
    expect ann.client.get("/me").json_at("roles") == `["lead"]`
    expect ann.client.get("/members").status() == 403

    next = admin.get("/members?limit=1").text_at("next")
    expect admin.get("/members?from={next}").text_at("items.0.name") == "ann"
  })
}

test "a recording is kept with its dropouts, and outlasts a power loss" {
  with_server(() => {
    team = new_team()
    id = record(team.modeler, dry_100, run_of([0.0, none, 8.5])).text_at("id")
    power_loss()
    start([])

    expect team.lead.get("/recordings").text_at("items.0.id") == id
    expect team.lead.get("/recordings/{id}").int_at("condition.speed_kmh") == 100
    expect team.lead.get("/recordings/{id}/series").json_at("channels.decel")
      == "[0.000000,null,8.500000]"
    expect team.reader.get("/recordings/{id}/series").status() == 403
  })
}

test "a bad recording is refused, and the reply says where it's wrong" {
  with_server(() => {
    team = new_team()
    expect record(team.reader, dry_100, run_of(long_stop)).status() == 403

    refused = record(team.specialist, dry_100, run_of([0.0, 1e12]))
    expect refused.status() == 400 and refused.text_at("field") == "series.channels.decel"
    expect team.lead.get("/recordings").int_at("items.size") == 0
  })
}

test "each version of a model is registered once, and every role can find it" {
  with_server(() => {
    team = new_team()
    id = register(team.modeler).text_at("id")
    expect register(team.modeler).status() == 409
    expect register(team.modeler, "2").status() == 201
    expect register(team.modeler, " ").status() == 400
    expect register(team.lead, "3").status() == 403

    expect team.reader.get("/models").int_at("items.size") == 2
    expect team.reader.get("/models/{id}").text_at("vehicle") == "P1"
    expect join("stranger").client.get("/models").status() == 403
  })
}

test "a comparison shows its alignment, and each stretch outside the band" {
  with_bench(bench => {
    team = bench.team
    id = bench.compare(long_stop, two_misses).text_at("id")

    report = team.specialist.get("/comparisons/{id}")
    expect report.json_at("recording_onset_s") == "31.000000"
    expect report.json_at("simulation_onset_s") == "1.000000"
    expect report.json_at("channels.0.agreeing_s") == "1.000000"
    expect report.int_at("stretches.size") == 2
    expect report.json_at("stretches.1")
      == `{"number":1,"channel":"decel","kind":"outside_band","from_s":3.000000,"to_s":4.000000,"worst_difference":1.500000}`

    expect bench.comparisons().text_at("items.0.id") == id
    expect team.lead.get("/comparisons/{id}/series").json_at("channels.decel.5") == "4.500000"
    expect team.reader.get("/comparisons/{id}").status() == 403
  })
}

test "a report gives each stretch its own channel, and accounts for all of each channel's time" {
  with_bench(bench => {
    bench.set_criteria(usual_with_bands([decel_band, Band { channel: "pedal", tolerance: 0 }]))

    // The recording has a dropout at 5 s after the trigger, and outlasts the simulation by 3 s.
    recorded: List<F64?> = [0.0, 2.0, 8.0, 8.0, 8.0, 3.0, none] + List.filled<F64?>(5, 0.0)
    report = bench.compare(recorded, [0.0, 5.0, 8.0, 8.0, 8.0, 3.0, 1.0, 0.0, 0.0])

    expect report.json_at("duration_s") == "10.000000"
    expect report.json_at("channels.0")
      == `{"channel":"decel","agreeing_s":4.000000,"outside_band_s":1.000000,"outside_average_s":0.000000,"gap_s":2.000000,"not_simulated_s":3.000000}`
    expect report.json_at("channels.1")
      == `{"channel":"pedal","agreeing_s":7.000000,"outside_band_s":0.000000,"outside_average_s":0.000000,"gap_s":0.000000,"not_simulated_s":3.000000}`
    expect report.int_at("stretches.size") == 4
    expect report.json_at("stretches.3")
      == `{"number":3,"channel":"pedal","kind":"not_simulated","from_s":7.000000,"to_s":10.000000}`
  })
}

test "a simulation is only compared with a recording of its vehicle and condition" {
  with_bench(bench => {
    team = bench.team
    run = run_of(long_stop)
    ours = bench.record(run)
    theirs = record(team.modeler, dry_100, run, vehicle: "P2").text_at("id")
    faster = Condition { ..dry_100, speed_kmh: 130 }

    expect bench.submit(ours, run, at: faster).text_at("error") == "other_condition"
    expect bench.submit(theirs, run).text_at("error") == "other_vehicle"
    expect bench.submit("no", run).text_at("error") == "unknown_recording"
    expect submit(team.modeler, "no", ours, dry_100, run).status() == 404
    expect submit(team.specialist, bench.model, ours, dry_100, run).status() == 403
    expect bench.comparisons().int_at("items.size") == 0
  })
}

test "nothing is compared until its maneuver has criteria" {
  with_server(() => {
    (modeler, run) = (hire(log_in("admin"), "mo", ["modeler"]).client, run_of(long_stop))
    (model, recording) =
      (register(modeler).text_at("id"), record(modeler, dry_100, run).text_at("id"))
    expect submit(modeler, model, recording, dry_100, run).text_at("error") == "no_criteria"
  })
}

test "a retry of a saved submission gets its first reply, though the criteria have gained a channel" {
  with_bench(bench => {
    team = bench.team
    recording = bench.record(run_of(long_stop))
    (with_key, run) = (keyed(team.modeler, "first"), run_of(two_misses))
    first = submit(with_key, bench.model, recording, dry_100, run)
    bench.set_criteria(usual_with_bands([decel_band, Band { channel: "yaw", tolerance: 1 }]))

    retry = submit(with_key, bench.model, recording, dry_100, run)
    expect retry.status() == 201 and retry.body == first.body

    // A new submission is still refused, with or without a key.
    for by in [team.modeler, keyed(team.modeler, "second")] {
      refused = submit(by, bench.model, recording, dry_100, run)
      expect refused.status() == 422 and refused.text_at("field") == "series.channels.yaw"
    }

    expect bench.comparisons().int_at("items.size") == 1
  })
}

test "a model lists its own comparisons and approvals, and no other model's" {
  with_bench(first => {
    signed = [first, Bench(first.team, version: "2")].map(bench => {
      (bench, bench.compare().text_at("id"), bench.sign().text_at("approvals.0.id"))
    })

    for (bench, comparison, approval) in signed {
      for (page, id) in [(bench.comparisons(), comparison), (bench.approvals(), approval)] {
        expect page.int_at("items.size") == 1 and page.text_at("items.0.id") == id
      }
    }
  })
}

test "a run isn't saved if its modeler lost the role while it was compared" {
  with_server(() => {
    admin = lone_admin()
    bench = Bench(admin.as_team())
    recording = bench.record(run_of(long_stop))

    refused = overtaken(
      () => grant(admin.client, admin, ["lead"]),
      () => bench.submit(recording, run_of(two_misses)),
    )
    expect refused.status() == 403
    expect bench.comparisons().int_at("items.size") == 0
  })
}

test "someone who loses their roles can't fetch an old reply, but their decisions stand" {
  with_bench(bench => {
    admin = log_in("admin")
    ann = hire(admin, "ann", ["specialist", "lead"])
    with_key = keyed(ann.client, "first-ruling")
    id = bench.compare(long_stop, two_misses).text_at("id")
    expect rule(with_key, id, 0, "accept").contains("looked at the plot")
    _ = rule(ann.client, id, 1, "accept")
    _ = sign(ann.client, bench.model)

    expect grant(admin, ann, []).status() == 200
    expect not rule(with_key, id, 0, "accept").contains("looked at the plot")
    expect revoke(ann.client, bench.model).status() == 403
    expect bench.standing() == "approved"
  })
}

// The writes whose bodies two_worlds can't make up.
fn try_writes(outsider: TestClient, model: Str) {
  _ = record(outsider, dry_100, run_of(long_stop))
  _ = submit(outsider, model, "unknown", dry_100, run_of(long_stop))
  _ = sign(outsider, model)
  _ = revoke(outsider, model)
}

test "someone with no role can't tell that a model exists" {
  set_time_limit(5m)
  two_worlds.run(with_server, worlds => {
    team = new_team()
    outsiders = [join("stranger").client, anonymous()]
    model =
      worlds.secretly(owner: team.modeler, outsiders, () => register(team.modeler)).text_at("id")
    for outsider in outsiders { try_writes(outsider, model) }
  })
}

test "a reader learns how a condition stands, and nothing of its samples or stretches" {
  set_time_limit(5m)
  two_worlds.run(with_server, worlds => {
    bench = Bench(new_team())
    team = bench.team
    _ = worlds.secretly_either(
      owner: team.modeler,
      outsiders: [team.reader],
      () => bench.compare(long_stop, two_misses),
      () => bench.compare([0.0, 2.0, 3.0, none, 8.0, 3.0], long_stop),
    )
    try_writes(team.reader, bench.model)
    expect bench.standing() == "awaiting_rulings"
  })
}

// This runs many times, with a crash, a power loss, a full disk or a failed sync at each write.
test "whatever fails, what was acknowledged is kept and a retry doesn't save it twice" {
  set_time_limit(5m)
  with_bench(bench => {
    team = bench.team
    _ = bench.compare()
    wet = Condition { ..dry_100, surface: "wet" }
    open = bench.compare(long_stop, two_misses, at: wet)
    (id, recording) = (open.text_at("id"), open.text_at("recording"))

    replies = simulate(() => tasks.map_index(3, i => keyed_write(bench, i, recording, id)))
    for i, reply in replies {
      retry = keyed_write(bench, i, recording, id)
      expect retry.status() == 201
      if reply.end is :status(201) { expect retry.body == reply.body }
    }

    comparisons = bench.comparisons()
    expect comparisons.int_at("items.size") == 3
    expect team.lead.get("/comparisons/{comparisons.text_at("items.2.id")}/series").status() == 200
    expect bench.status(id) == "rejected"
    expect bench.approvals().int_at("items.size") == 1
    expect bench.standing() == "approved"
  })
}

// A submission, a ruling or a signature, each with its own idempotency key.
fn keyed_write(bench: Bench, which: Int, recording: Str, comparison: Str) -> Reply {
  (team, model) = (bench.team, bench.model)
  by = keyed([team.modeler, team.specialist, team.lead][which], "key-{which}")
  match which {
    0 => submit(by, model, recording, Condition { ..dry_100, surface: "wet" }, run_of(long_stop))
    1 => rule(by, comparison, 0, "reject")
    else => sign(by, model)
  }
}

// A team that has used every route. The next two tests find new routes by themselves.
fn set_up_team(name: Str) -> Customer {
  (team, admin) = (new_team(name), log_in("admin"))
  bench = Bench(team, version: name)
  model = bench.model
  id = bench.compare(long_stop, two_misses).text_at("id")
  for number in 0..2 { _ = bench.rule(id, number) }

  wide = scope([60, 100], ["dry", "ice"], ["braking", "steering"])
  conditions = json.try_decode<Scope>(wide)?.conditions() else panic("that's a scope")
  for condition in conditions { _ = bench.compare(at: condition) }
  _ = bench.sign(wide)
  _ = revoke(team.lead, model, wide)
  _ = bench.sign(wide)
  _ = ask(team.reader, model, wide)
  _ = withdraw(team.lead, bench.compare(long_stop, two_misses).text_at("id"))
  _ = withdraw_recording(team.lead, bench.compare(long_stop, two_misses).text_at("recording"))
  _ = retract(team.modeler, bench.compare().text_at("id"))
  _ = bench.compare(long_stop, two_misses, at: Condition { ..dry_100, surface: "wet" })

  people: List<TestClient> = [team.lead, team.specialist, team.modeler, team.reader]
  var refused: List<(TestClient, Text)> = [
    (join("{name}stranger").client, "/* except /me /join /login /logout /healthz"),
    (team.reader, "/* except /me /join /login /logout /healthz /models/*"),
    (team.reader, "/models/:id/comparisons"),
    (team.lead, "POST /recordings"),
  ]

  for (owner, route) in [
    (team.modeler, "POST /models"),
    (team.modeler, "POST /models/:id/comparisons"),
    (team.modeler, "POST /comparisons/:id/retraction"),
    (team.specialist, "PUT /criteria/:maneuver"),
    (team.specialist, "POST /comparisons/:id/stretches/:number/ruling"),
    (team.lead, "POST /comparisons/:id/withdrawal"),
    (team.lead, "POST /recordings/:id/withdrawal"),
    (team.lead, "POST /models/:id/approvals"),
    (team.lead, "POST /models/:id/revocations"),
  ] {
    for other in people {
      if other.name != owner.name { refused.push((other, route)) }
    }
  }

  Customer { people, staff: [admin], staff_only: ["/members/*"], refused }
}

test "each route refuses the roles that may not use it" {
  set_time_limit(5m)
  access_test.run(with_server, set_up_team, [:shared("/*")])
}

test "no sequence of requests breaks a rule or causes a panic" (seed: request_search.Seed) {
  set_time_limit(5m)
  request_search.run(with_server, seed, set_up_team)
}
