import json
import tasks
import server/access_test { Customer }
import server/request_search
import server/scenarios { Reply, TestClient, anonymous, power_loss, start }
import server/two_worlds
import ./conditions { Condition, Scope }
import ./criteria { Band }
import ./tests/helpers/benches { Bench, with_bench }
import ./tests/helpers/runs {
  decel_band, dry_100, long_stop, run_of, stop_with_dropout, two_misses, usual_criteria,
  usual_with_bands, usual_with_tolerance,
}
import ./tests/helpers/scenes {
  ask, grant, hire, join, keyed, log_in, new_team, record, register, retract, revoke, rule, scope,
  set_criteria, sign, submit, with_server, withdraw, withdraw_recording,
}

with scenarios

test "only the admin grants roles" {
  with_server(() => {
    (admin, ann) = (log_in("admin"), join("ann"))
    expect grant(anonymous(), ann, ["lead"]).status() == 401
    expect grant(ann.client, ann, ["lead"]).status() == 403
    expect grant(admin, ann, ["king"]).status() == 400
    expect admin.put("/members/nobody/roles", `{"roles":[]}`).status() == 404
    expect grant(admin, ann, ["lead", "modeler", "lead"]).json_at("roles") == `["modeler","lead"]`
  })
}

test "members see their own roles, and the admin sees everyone's" {
  with_server(() => {
    admin = log_in("admin")
    ann = hire(admin, "ann", ["lead"])
    expect ann.client.get("/me").json_at("roles") == `["lead"]`
    expect ann.client.get("/members").status() == 403

    next = admin.get("/members?limit=1").text_at("next")
    expect admin.get("/members?from={next}").text_at("items.0.name") == "ann"
  })
}

test "only a specialist sets criteria" {
  with_server(() => {
    team = new_team()
    expect set_criteria(team.modeler, usual_criteria).status() == 403
    expect set_criteria(team.specialist, usual_criteria, "parking").status() == 404
    expect team.modeler.get("/criteria/braking").text_at("set.name") == "sam"
    expect team.reader.get("/criteria/braking").status() == 403
  })
}

test "each maneuver shows its own criteria" {
  with_server(() => {
    team = new_team()
    expect set_criteria(team.specialist, usual_with_tolerance(2), "steering").status() == 200
    for (maneuver, tolerance) in [("braking", "1.000000"), ("steering", "2.000000")] {
      shown = team.modeler.get("/criteria/{maneuver}")
      expect shown.json_at("criteria.bands.0.tolerance") == tolerance
    }
  })
}

test "a recording is kept with its dropouts, and outlasts a power loss" {
  with_server(() => {
    team = new_team()
    id = record(team.modeler, dry_100, run_of([0.0, none, 8.5])).text_at("id")
    power_loss()
    start([])

    expect team.lead.get("/recordings").text_at("items.0.id") == id
    expect team.lead.get("/recordings/{id}").int_at("condition.speed_kmh") == 100
    expect team.lead.get("/recordings/{id}/series").json_at("channels.decel")
      == "[0.000000,null,8.500000]"
    expect team.reader.get("/recordings/{id}/series").status() == 403
  })
}

test "a bad recording is refused, and the reply says where it's wrong" {
  with_server(() => {
    team = new_team()
    expect record(team.reader, dry_100, run_of(long_stop)).status() == 403

    refused = record(team.specialist, dry_100, run_of([0.0, 1e12]))
    expect refused.status() == 400 and refused.text_at("field") == "series.channels.decel"
    expect team.lead.get("/recordings").int_at("items.size") == 0
  })
}

test "each version of a model is registered once, and every role can find it" {
  with_server(() => {
    team = new_team()
    id = register(team.modeler).text_at("id")
    expect register(team.modeler).status() == 409
    expect register(team.modeler, "2").status() == 201
    expect register(team.modeler, " ").status() == 400
    expect register(team.lead, "3").status() == 403

    expect team.reader.get("/models").int_at("items.size") == 2
    expect team.reader.get("/models/{id}").text_at("vehicle") == "P1"
    expect join("stranger").client.get("/models").status() == 403
  })
}

test "a comparison shows its alignment, and each stretch outside the band" {
  with_bench(bench => {
    team = bench.team
    id = bench.compare(long_stop, two_misses).text_at("id")

    report = team.specialist.get("/comparisons/{id}")
    expect report.json_at("recording_onset_s") == "31.000000"
    expect report.json_at("simulation_onset_s") == "1.000000"
    expect report.json_at("channels.0.agreeing_s") == "1.000000"
    expect report.int_at("stretches.size") == 2
    expect report.json_at("stretches.1")
      == `{"number":1,"channel":"decel","kind":"outside_band","from_s":3.000000,"to_s":4.000000,"worst_difference":1.500000}`

    expect bench.comparisons().text_at("items.0.id") == id
    expect team.lead.get("/comparisons/{id}/series").json_at("channels.decel.5") == "4.500000"
    expect team.reader.get("/comparisons/{id}").status() == 403
  })
}

test "a report gives each stretch its own channel, and accounts for all of each channel's time" {
  with_bench(bench => {
    bench.set_criteria(usual_with_bands([decel_band, Band { channel: "pedal", tolerance: 0 }]))

    // The recording has a dropout at 5 s after the trigger, and outlasts the simulation by 3 s.
    recorded: List<F64?> = [0.0, 2.0, 8.0, 8.0, 8.0, 3.0, none] + List.filled<F64?>(5, 0.0)
    report = bench.compare(recorded, [0.0, 5.0, 8.0, 8.0, 8.0, 3.0, 1.0, 0.0, 0.0])

    expect report.json_at("duration_s") == "10.000000"
    expect report.json_at("channels.0")
      == `{"channel":"decel","agreeing_s":4.000000,"outside_band_s":1.000000,"outside_average_s":0.000000,"gap_s":2.000000,"not_simulated_s":3.000000}`
    expect report.json_at("channels.1")
      == `{"channel":"pedal","agreeing_s":7.000000,"outside_band_s":0.000000,"outside_average_s":0.000000,"gap_s":0.000000,"not_simulated_s":3.000000}`
    expect report.int_at("stretches.size") == 4
    expect report.json_at("stretches.3")
      == `{"number":3,"channel":"pedal","kind":"not_simulated","from_s":7.000000,"to_s":10.000000}`
  })
}

test "a simulation is only compared with a recording of its vehicle and condition" {
  with_bench(bench => {
    team = bench.team
    run = run_of(long_stop)
    ours = bench.record(run)
    theirs = record(team.modeler, dry_100, run, vehicle: "P2").text_at("id")
    faster = Condition { ..dry_100, speed_kmh: 130 }

    expect bench.submit(ours, run, at: faster).text_at("error") == "other_condition"
    expect bench.submit(theirs, run).text_at("error") == "other_vehicle"
    expect bench.submit("no", run).text_at("error") == "unknown_recording"
    expect submit(team.modeler, "no", ours, dry_100, run).status() == 404
    expect submit(team.specialist, bench.model, ours, dry_100, run).status() == 403
    expect bench.comparisons().int_at("items.size") == 0
  })
}

test "nothing is compared until its maneuver has criteria" {
  with_server(() => {
    (modeler, run) = (hire(log_in("admin"), "mo", ["modeler"]).client, run_of(long_stop))
    (model, recording) =
      (register(modeler).text_at("id"), record(modeler, dry_100, run).text_at("id"))
    expect submit(modeler, model, recording, dry_100, run).text_at("error") == "no_criteria"
  })
}

test "new criteria apply to later comparisons alone" {
  with_bench(bench => {
    earlier = bench.compare(long_stop, two_misses)
    bench.set_criteria(usual_with_tolerance(2))

    expect bench.compare(long_stop, two_misses).int_at("stretches.size") == 1
    expect bench.report(earlier.text_at("id")).body == earlier.body
  })
}

test "a retry of a saved submission gets its first reply, though the criteria have gained a channel" {
  with_bench(bench => {
    team = bench.team
    recording = bench.record(run_of(long_stop))
    (with_key, run) = (keyed(team.modeler, "first"), run_of(two_misses))
    first = submit(with_key, bench.model, recording, dry_100, run)
    bench.set_criteria(usual_with_bands([decel_band, Band { channel: "yaw", tolerance: 1 }]))

    retry = submit(with_key, bench.model, recording, dry_100, run)
    expect retry.status() == 201 and retry.body == first.body

    // A new submission is still refused, with or without a key.
    for by in [team.modeler, keyed(team.modeler, "second")] {
      refused = submit(by, bench.model, recording, dry_100, run)
      expect refused.status() == 422 and refused.text_at("field") == "series.channels.yaw"
    }

    expect bench.comparisons().int_at("items.size") == 1
  })
}

test "a comparison is accepted once each stretch has its own ruling" {
  with_bench(bench => {
    expect bench.compare().text_at("status") == "accepted"

    id = bench.compare(long_stop, two_misses).text_at("id")
    expect bench.rule(id, 1) == "awaiting_rulings"
    expect rule(bench.team.specialist, id, 1, "accept").text_at("error") == "already_ruled"
    expect bench.rule(id, 0) == "accepted"
    expect bench.team.modeler.get("/comparisons/{id}").text_at("stretches.0.ruling.by.name")
      == "sam"
  })
}

test "accepting a stretch above the band doesn't accept the one below it that follows" {
  with_bench(bench => {
    report = bench.compare(long_stop, [0.0, 2.0, 11.0, 5.1, 8.0, 3.0])
    id = report.text_at("id")

    expect bench.rule(id, 0) == "awaiting_rulings"
    expect bench.sign().status() == 409
    expect report.json_at("stretches.0.worst_difference") == "3.000000"
    expect report.json_at("stretches.1.worst_difference") == "-2.900000"
  })
}

test "one rejection rejects the comparison for good" {
  with_bench(bench => {
    id = bench.compare(long_stop, two_misses).text_at("id")
    expect bench.rule(id, 1, "reject") == "rejected"
    expect rule(bench.team.specialist, id, 1, "accept").status() == 409
    expect bench.rule(id, 0) == "rejected"
  })
}

test "a ruling needs a specialist, a stretch and a reason" {
  with_bench(bench => {
    team = bench.team
    id = bench.compare(long_stop, two_misses).text_at("id")
    for other in [team.modeler, team.lead, team.reader] {
      expect rule(other, id, 0, "accept").status() == 403
    }

    for number in [-1, 2] {
      expect rule(team.specialist, id, number, "accept").status() == 404
    }

    no_reason = `{"verdict": "accept", "reason": " "}`
    expect team.specialist.post("/comparisons/{id}/stretches/0/ruling", no_reason).status() == 400
  })
}

test "a lead signs for the conditions that have accepted comparisons" {
  with_bench(bench => {
    team = bench.team
    id = bench.compare().text_at("id")
    _ = bench.compare(at: Condition { ..dry_100, speed_kmh: 60 })
    expect sign(team.specialist, bench.model).status() == 403
    expect sign(team.lead, "no").status() == 404

    signed = bench.sign(scope([60, 100]))
    expect signed.status() == 201 and signed.text_at("approvals.1.comparisons.0") == id
    expect bench.sign().status() == 201

    listed = team.reader.get("/models/{bench.model}/approvals")
    expect listed.int_at("items.size") == 3 and listed.text_at("items.2.signed.name") == "lee"
    expect listed.text_at("items.1.ended.reason") == "signed again"
  })
}

test "a model lists its own comparisons and approvals, and no other model's" {
  with_bench(first => {
    signed = [first, Bench(first.team, version: "2")].map(bench => {
      (bench, bench.compare().text_at("id"), bench.sign().text_at("approvals.0.id"))
    })

    for (bench, comparison, approval) in signed {
      for (page, id) in [(bench.comparisons(), comparison), (bench.approvals(), approval)] {
        expect page.int_at("items.size") == 1 and page.text_at("items.0.id") == id
      }
    }
  })
}

test "a signature that reaches beyond the evidence signs nothing" {
  with_bench(bench => {
    _ = bench.compare()
    _ = bench.compare(at: Condition { ..dry_100, speed_kmh: 60 })
    _ = bench.compare(at: Condition { ..dry_100, surface: "wet" })

    for (asked, missing) in [
      (scope([60, 80, 100]), Condition { ..dry_100, speed_kmh: 80 }),
      (scope([100, 101]), Condition { ..dry_100, speed_kmh: 101 }),
      (scope([60, 100], ["dry", "wet"]), Condition { ..dry_100, surface: "wet", speed_kmh: 60 }),
      (
        scope([100], maneuvers: ["braking", "steering"]),
        Condition { ..dry_100, maneuver: :steering },
      ),
    ] {
      refused = bench.sign(asked)
      expect refused.status() == 409 and refused.int_at("unsupported.size") == 1
      expect refused.json_at("unsupported.0.condition") == json.encode(missing)
    }

    for bad in [scope([]), scope([100, 100]), scope([100], [])] {
      expect bench.sign(bad).status() == 400
    }

    expect Bench(bench.team, version: "2").sign().status() == 409
    expect bench.approvals().int_at("items.size") == 0
  })
}

test "a run with a gap supports no signature, and a good run doesn't hide a bad one" {
  with_bench(bench => {
    _ = bench.compare(stop_with_dropout, long_stop)
    expect bench.sign().text_at("unsupported.0.reason") == "no_accepted_comparison"

    _ = bench.compare()
    bad = bench.compare(stop_with_dropout, two_misses).text_at("id")
    expect bench.sign().text_at("unsupported.0.reason") == "awaiting_rulings"
    _ = bench.rule(bad, 0, "reject")
    expect bench.sign().text_at("unsupported.0.reason") == "rejected_comparison"
  })
}

test "a study is covered once every stretch is accepted and a lead has signed" {
  with_bench(bench => {
    expect bench.standing() == "no_accepted_comparison"

    id = bench.compare(long_stop, two_misses).text_at("id")
    for number in 0..2 {
      expect bench.standing() == "awaiting_rulings"
      _ = bench.rule(id, number)
    }

    expect bench.standing() == "not_signed"
    approval = bench.sign().text_at("approvals.0.id")
    expect bench.standing() == "approved"
    expect ask(bench.team.reader, bench.model).text_at("conditions.0.approval") == approval
    expect Bench(bench.team, version: "2").standing() == "no_accepted_comparison"
  })
}

test "a study isn't covered if any one of its conditions isn't" {
  with_bench(bench => {
    team = bench.team
    for speed_kmh in [60, 100] { _ = bench.compare(at: Condition { ..dry_100, speed_kmh }) }

    _ = bench.sign(scope([60, 100]))
    expect ask(team.reader, bench.model, scope([100, 60])).json_at("covered") == "true"
    for study in [
      scope([60, 80]),
      scope([100], ["dry", "ice"]),
      scope([100], maneuvers: ["braking", "steering"]),
    ] {
      answer = ask(team.reader, bench.model, study)
      expect answer.json_at("covered") == "false"
      expect answer.text_at("conditions.0.standing") == "approved"
      expect answer.text_at("conditions.1.standing") == "no_accepted_comparison"
    }

    expect ask(team.reader, bench.model, scope([])).status() == 400
    expect ask(team.reader, "no").status() == 404
  })
}

test "a later comparison suspends a signature until its stretches are accepted" {
  with_bench(bench => {
    _ = bench.approve()

    id = bench.compare(long_stop, two_misses).text_at("id")
    _ = bench.rule(id, 0)
    expect bench.standing() == "awaiting_rulings"

    (verdict, standing) = each(("accept", "approved"), ("reject", "rejected_comparison"))
    _ = bench.rule(id, 1, verdict)
    expect bench.standing() == standing
  })
}

test "a lead can revoke part of a signature, and no earlier one takes its place" {
  with_bench(bench => {
    team = bench.team
    for speed_kmh in [60, 100] { _ = bench.compare(at: Condition { ..dry_100, speed_kmh }) }

    for _ in 0..2 { _ = bench.sign(scope([60, 100])) }
    expect revoke(team.specialist, bench.model).status() == 403
    expect revoke(team.lead, bench.model).text_at("approvals.0.ended.reason") == "new tires"
    expect bench.standing() == "not_signed"
    expect ask(team.reader, bench.model, scope([60])).json_at("covered") == "true"
    expect revoke(team.lead, bench.model).text_at("error") == "not_signed"

    _ = bench.sign()
    expect bench.standing() == "approved"
  })
}

test "a revocation ends every signature in its scope, and none of another model" {
  with_bench(first => {
    (team, second) = (first.team, Bench(first.team, version: "2"))
    tested = scope([60, 100], ["dry", "wet"])
    for bench in [first, second] {
      for condition in json.decode<Scope>(tested).conditions() { _ = bench.compare(at: condition) }

      expect bench.sign(tested).status() == 201
    }

    // Some of these conditions were never signed.
    wider = scope([30, 60, 80, 100], ["ice", "dry", "wet"], ["steering", "braking"])
    expect revoke(team.lead, first.model, wider).int_at("approvals.size") == 4

    answer = ask(team.reader, first.model, tested)
    for i in 0..4 {
      expect answer.text_at("conditions.{i}.standing") == "not_signed"
    }

    expect ask(team.reader, second.model, tested).json_at("covered") == "true"
  })
}

test "a withdrawn comparison stops counting against a model, and stays on record" {
  with_bench(bench => {
    team = bench.team
    _ = bench.compare()
    bad = bench.compare(long_stop, two_misses).text_at("id")
    _ = bench.rule(bad, 0, "reject")

    expect withdraw(team.modeler, bad).status() == 403
    expect withdraw(team.lead, bad).text_at("status") == "withdrawn"
    expect withdraw(team.lead, bad).status() == 409
    expect rule(team.specialist, bad, 1, "accept").text_at("error") == "withdrawn"
    expect bench.sign().status() == 201
    expect bench.report(bad).text_at("stretches.0.ruling.verdict") == "reject"
  })
}

test "a signature lapses with its evidence, and doesn't pass to a later comparison" {
  with_bench(bench => {
    signed_for = bench.compare().text_at("id")
    _ = bench.sign()
    _ = withdraw(bench.team.lead, signed_for)
    expect bench.standing() == "no_accepted_comparison"

    _ = bench.compare()
    expect bench.standing() == "not_signed"
  })
}

test "someone who loses their roles can't fetch an old reply, but their decisions stand" {
  with_bench(bench => {
    admin = log_in("admin")
    ann = hire(admin, "ann", ["specialist", "lead"])
    with_key = keyed(ann.client, "first-ruling")
    id = bench.compare(long_stop, two_misses).text_at("id")
    expect rule(with_key, id, 0, "accept").contains("looked at the plot")
    _ = rule(ann.client, id, 1, "accept")
    _ = sign(ann.client, bench.model)

    expect grant(admin, ann, []).status() == 200
    expect not rule(with_key, id, 0, "accept").contains("looked at the plot")
    expect revoke(ann.client, bench.model).status() == 403
    expect bench.standing() == "approved"
  })
}

// The writes whose bodies two_worlds can't make up.
fn try_writes(outsider: TestClient, model: Str) {
  _ = record(outsider, dry_100, run_of(long_stop))
  _ = submit(outsider, model, "unknown", dry_100, run_of(long_stop))
  _ = sign(outsider, model)
  _ = revoke(outsider, model)
}

test "someone with no role can't tell that a model exists" {
  set_time_limit(5m)
  two_worlds.run(with_server, worlds => {
    team = new_team()
    outsiders = [join("stranger").client, anonymous()]
    model =
      worlds.secretly(owner: team.modeler, outsiders, () => register(team.modeler)).text_at("id")
    for outsider in outsiders { try_writes(outsider, model) }
  })
}

test "a reader learns how a condition stands, and nothing of its samples or stretches" {
  set_time_limit(5m)
  two_worlds.run(with_server, worlds => {
    bench = Bench(new_team())
    team = bench.team
    _ = worlds.secretly_either(
      owner: team.modeler,
      outsiders: [team.reader],
      () => bench.compare(long_stop, two_misses),
      () => bench.compare([0.0, 2.0, 3.0, none, 8.0, 3.0], long_stop),
    )
    try_writes(team.reader, bench.model)
    expect bench.standing() == "awaiting_rulings"
  })
}

// This runs many times, with a crash, a power loss, a full disk or a failed sync at each write.
test "whatever fails, what was acknowledged is kept and a retry doesn't save it twice" {
  set_time_limit(5m)
  with_bench(bench => {
    team = bench.team
    _ = bench.compare()
    wet = Condition { ..dry_100, surface: "wet" }
    open = bench.compare(long_stop, two_misses, at: wet)
    (id, recording) = (open.text_at("id"), open.text_at("recording"))

    replies = simulate(() => tasks.map_index(3, i => keyed_write(bench, i, recording, id)))
    for i, reply in replies {
      retry = keyed_write(bench, i, recording, id)
      expect retry.status() == 201
      if reply.end is :status(201) { expect retry.body == reply.body }
    }

    comparisons = bench.comparisons()
    expect comparisons.int_at("items.size") == 3
    expect team.lead.get("/comparisons/{comparisons.text_at("items.2.id")}/series").status() == 200
    expect bench.status(id) == "rejected"
    expect bench.approvals().int_at("items.size") == 1
    expect bench.standing() == "approved"
  })
}

// A submission, a ruling or a signature, each with its own idempotency key.
fn keyed_write(bench: Bench, which: Int, recording: Str, comparison: Str) -> Reply {
  (team, model) = (bench.team, bench.model)
  by = keyed([team.modeler, team.specialist, team.lead][which], "key-{which}")
  match which {
    0 => submit(by, model, recording, Condition { ..dry_100, surface: "wet" }, run_of(long_stop))
    1 => rule(by, comparison, 0, "reject")
    else => sign(by, model)
  }
}

// A team that has used every route. The next two tests find new routes by themselves.
fn set_up_team(name: Str) -> Customer {
  (team, admin) = (new_team(name), log_in("admin"))
  bench = Bench(team, version: name)
  model = bench.model
  id = bench.compare(long_stop, two_misses).text_at("id")
  for number in 0..2 { _ = bench.rule(id, number) }

  wide = scope([60, 100], ["dry", "ice"], ["braking", "steering"])
  conditions = json.try_decode<Scope>(wide)?.conditions() else panic("that's a scope")
  for condition in conditions { _ = bench.compare(at: condition) }
  _ = bench.sign(wide)
  _ = revoke(team.lead, model, wide)
  _ = bench.sign(wide)
  _ = ask(team.reader, model, wide)
  _ = withdraw(team.lead, bench.compare(long_stop, two_misses).text_at("id"))
  _ = withdraw_recording(team.lead, bench.compare(long_stop, two_misses).text_at("recording"))
  _ = retract(team.modeler, bench.compare().text_at("id"))
  _ = bench.compare(long_stop, two_misses, at: Condition { ..dry_100, surface: "wet" })

  people: List<TestClient> = [team.lead, team.specialist, team.modeler, team.reader]
  var refused: List<(TestClient, Text)> = [
    (join("{name}stranger").client, "/* except /me /join /login /logout /healthz"),
    (team.reader, "/* except /me /join /login /logout /healthz /models/*"),
    (team.reader, "/models/:id/comparisons"),
    (team.lead, "POST /recordings"),
  ]

  for (owner, route) in [
    (team.modeler, "POST /models"),
    (team.modeler, "POST /models/:id/comparisons"),
    (team.modeler, "POST /comparisons/:id/retraction"),
    (team.specialist, "PUT /criteria/:maneuver"),
    (team.specialist, "POST /comparisons/:id/stretches/:number/ruling"),
    (team.lead, "POST /comparisons/:id/withdrawal"),
    (team.lead, "POST /recordings/:id/withdrawal"),
    (team.lead, "POST /models/:id/approvals"),
    (team.lead, "POST /models/:id/revocations"),
  ] {
    for other in people {
      if other.name != owner.name { refused.push((other, route)) }
    }
  }

  Customer { people, staff: [admin], staff_only: ["/members/*"], refused }
}

test "each route refuses the roles that may not use it" {
  set_time_limit(5m)
  access_test.run(with_server, set_up_team, [:shared("/*")])
}

test "no sequence of requests breaks a rule or causes a panic" (seed: request_search.Seed) {
  set_time_limit(5m)
  request_search.run(with_server, seed, set_up_team)
}
