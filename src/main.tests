import json
import tasks
import server/access_test { Customer }
import server/request_search
import server/scenarios { Reply, TestClient, anonymous, power_loss, start }
import server/two_worlds
import ./conditions { Condition, Scope }
import ./criteria { Band }
import ./tests/helpers/runs {
  decel_band, dry_100, long_stop, run_of, stop_with_dropout, two_misses, usual_criteria,
  usual_with_bands, usual_with_tolerance,
}
import ./tests/helpers/scenes {
  Team, ask, grant, hire, join, log_in, new_team, record, register, retract, revoke, rule, scope,
  set_criteria, sign, submit, with_server, withdraw, withdraw_recording,
}

with scenarios

test "only the admin grants roles" {
  with_server(() => {
    (admin, ann) = (log_in("admin"), join("ann"))
    expect grant(anonymous(), ann, ["lead"]).status() == 401
    expect grant(ann.client, ann, ["lead"]).status() == 403
    expect grant(admin, ann, ["king"]).status() == 400
    expect admin.put("/members/nobody/roles", `{"roles":[]}`).status() == 404
    expect grant(admin, ann, ["lead", "modeler", "lead"]).json_at("roles") == `["modeler","lead"]`
  })
}

test "members see their own roles, and the admin sees everyone's" {
  with_server(() => {
    admin = log_in("admin")
    ann = hire(admin, "ann", ["lead"])
    expect ann.client.get("/me").json_at("roles") == `["lead"]`
    expect ann.client.get("/members").status() == 403

    next = admin.get("/members?limit=1").text_at("next")
    expect admin.get("/members?from={next}").text_at("items.0.name") == "ann"
  })
}

test "only a specialist sets criteria" {
  with_server(() => {
    team = new_team()
    expect set_criteria(team.modeler, usual_criteria).status() == 403
    expect set_criteria(team.specialist, usual_criteria, "parking").status() == 404
    expect team.modeler.get("/criteria/braking").text_at("set.name") == "sam"
    expect team.reader.get("/criteria/braking").status() == 403
  })
}

test "each maneuver shows its own criteria" {
  with_server(() => {
    team = new_team()
    expect set_criteria(team.specialist, usual_with_tolerance(2), "steering").status() == 200
    for (maneuver, tolerance) in [("braking", "1.000000"), ("steering", "2.000000")] {
      shown = team.modeler.get("/criteria/{maneuver}")
      expect shown.json_at("criteria.bands.0.tolerance") == tolerance
    }
  })
}

test "a recording is kept with its dropouts, and outlasts a power loss" {
  with_server(() => {
    team = new_team()
    id = record(team.modeler, dry_100, run_of([0.0, none, 8.5])).text_at("id")
    power_loss()
    start([])

    expect team.lead.get("/recordings").text_at("items.0.id") == id
    expect team.lead.get("/recordings/{id}").int_at("condition.speed_kmh") == 100
    expect team.lead.get("/recordings/{id}/series").json_at("channels.decel")
      == "[0.000000,null,8.500000]"
    expect team.reader.get("/recordings/{id}/series").status() == 403
  })
}

test "a bad recording is refused, and the reply says where it's wrong" {
  with_server(() => {
    team = new_team()
    expect record(team.reader, dry_100, run_of(long_stop)).status() == 403

    refused = record(team.specialist, dry_100, run_of([0.0, 1e12]))
    expect refused.status() == 400 and refused.text_at("field") == "series.channels.decel"
    expect team.lead.get("/recordings").int_at("items.size") == 0
  })
}

test "each version of a model is registered once, and every role can find it" {
  with_server(() => {
    team = new_team()
    id = register(team.modeler).text_at("id")
    expect register(team.modeler).status() == 409
    expect register(team.modeler, "2").status() == 201
    expect register(team.modeler, " ").status() == 400
    expect register(team.lead, "3").status() == 403

    expect team.reader.get("/models").int_at("items.size") == 2
    expect team.reader.get("/models/{id}").text_at("vehicle") == "P1"
    expect join("stranger").client.get("/models").status() == 403
  })
}

test "a comparison shows its alignment, and each stretch outside the band" {
  with_server(() => {
    team = new_team()
    model = register(team.modeler).text_at("id")
    id = team.compare(model, dry_100, two_misses).text_at("id")

    report = team.specialist.get("/comparisons/{id}")
    expect report.json_at("recording_onset_s") == "31.000000"
    expect report.json_at("simulation_onset_s") == "1.000000"
    expect report.json_at("channels.0.agreeing_s") == "1.000000"
    expect report.int_at("stretches.size") == 2
    expect report.json_at("stretches.1")
      == `{"number":1,"channel":"decel","kind":"outside_band","from_s":3.000000,"to_s":4.000000,"worst_difference":1.500000}`

    expect team.lead.get("/models/{model}/comparisons").text_at("items.0.id") == id
    expect team.lead.get("/comparisons/{id}/series").json_at("channels.decel.5") == "4.500000"
    expect team.reader.get("/comparisons/{id}").status() == 403
  })
}

test "a gap is reported apart from the time that agrees" {
  with_server(() => {
    team = new_team()
    report =
      team.compare(register(team.modeler).text_at("id"), dry_100, long_stop, stop_with_dropout)
    expect report.text_at("stretches.0.kind") == "gap"
    expect report.json_at("channels.0.gap_s") == "2.000000"
    expect report.json_at("channels.0.agreeing_s") == "2.000000"
  })
}

test "a report gives each stretch its own channel, and accounts for all of each channel's time" {
  with_server(() => {
    team = new_team()
    with_pedal = usual_with_bands([decel_band, Band { channel: "pedal", tolerance: 0 }])
    expect set_criteria(team.specialist, with_pedal).status() == 200

    // The recording has a dropout at 5 s after the trigger, and outlasts the simulation by 3 s.
    model = register(team.modeler).text_at("id")
    recorded: List<F64?> = [0.0, 2.0, 8.0, 8.0, 8.0, 3.0, none] + List.filled<F64?>(5, 0.0)
    report = team.compare(model, dry_100, [0.0, 5.0, 8.0, 8.0, 8.0, 3.0, 1.0, 0.0, 0.0], recorded)

    expect report.json_at("duration_s") == "10.000000"
    expect report.json_at("channels.0")
      == `{"channel":"decel","agreeing_s":4.000000,"outside_band_s":1.000000,"outside_average_s":0.000000,"gap_s":2.000000,"not_simulated_s":3.000000}`
    expect report.json_at("channels.1")
      == `{"channel":"pedal","agreeing_s":7.000000,"outside_band_s":0.000000,"outside_average_s":0.000000,"gap_s":0.000000,"not_simulated_s":3.000000}`
    expect report.int_at("stretches.size") == 4
    expect report.json_at("stretches.3")
      == `{"number":3,"channel":"pedal","kind":"not_simulated","from_s":7.000000,"to_s":10.000000}`
  })
}

test "a simulation is only compared with a recording of its vehicle and condition" {
  with_server(() => {
    (team, run) = (new_team(), run_of(long_stop))
    model = register(team.modeler).text_at("id")
    ours = record(team.modeler, dry_100, run).text_at("id")
    theirs = record(team.modeler, dry_100, run, vehicle: "P2").text_at("id")
    faster = Condition { ..dry_100, speed_kmh: 130 }

    expect submit(team.modeler, model, ours, faster, run).text_at("error") == "other_condition"
    expect submit(team.modeler, model, theirs, dry_100, run).text_at("error") == "other_vehicle"
    expect submit(team.modeler, model, "no", dry_100, run).text_at("error") == "unknown_recording"
    expect submit(team.modeler, "no", ours, dry_100, run).status() == 404
    expect submit(team.specialist, model, ours, dry_100, run).status() == 403
    expect team.lead.get("/models/{model}/comparisons").int_at("items.size") == 0
  })
}

test "nothing is compared until its maneuver has criteria" {
  with_server(() => {
    (modeler, run) = (hire(log_in("admin"), "mo", ["modeler"]).client, run_of(long_stop))
    (model, recording) =
      (register(modeler).text_at("id"), record(modeler, dry_100, run).text_at("id"))
    expect submit(modeler, model, recording, dry_100, run).text_at("error") == "no_criteria"
  })
}

test "new criteria apply to later comparisons alone" {
  with_server(() => {
    team = new_team()
    model = register(team.modeler).text_at("id")
    earlier = team.compare(model, dry_100, two_misses)
    expect set_criteria(team.specialist, usual_with_tolerance(2)).status() == 200

    expect team.compare(model, dry_100, two_misses).int_at("stretches.size") == 1
    expect team.lead.get("/comparisons/{earlier.text_at("id")}").body == earlier.body
  })
}

test "a retry of a saved submission gets its first reply, though the criteria have gained a channel" {
  with_server(() => {
    team = new_team()
    model = register(team.modeler).text_at("id")
    recording = record(team.modeler, dry_100, run_of(long_stop)).text_at("id")
    (keyed, run) = (team.modeler.with_header("idempotency-key", "first"), run_of(two_misses))
    first = submit(keyed, model, recording, dry_100, run)
    with_yaw = usual_with_bands([decel_band, Band { channel: "yaw", tolerance: 1 }])
    expect set_criteria(team.specialist, with_yaw).status() == 200

    retry = submit(keyed, model, recording, dry_100, run)
    expect retry.status() == 201 and retry.body == first.body

    // A new submission is still refused, with or without a key.
    for by in [team.modeler, team.modeler.with_header("idempotency-key", "second")] {
      refused = submit(by, model, recording, dry_100, run)
      expect refused.status() == 422 and refused.text_at("field") == "series.channels.yaw"
    }

    expect team.lead.get("/models/{model}/comparisons").int_at("items.size") == 1
  })
}

test "a comparison is accepted once each stretch has its own ruling" {
  with_server(() => {
    team = new_team()
    model = register(team.modeler).text_at("id")
    expect team.compare(model, dry_100, long_stop).text_at("status") == "accepted"

    id = team.compare(model, dry_100, two_misses).text_at("id")
    expect rule(team.specialist, id, 1, "accept").text_at("comparison_status") == "awaiting_rulings"
    expect rule(team.specialist, id, 1, "accept").text_at("error") == "already_ruled"
    expect rule(team.specialist, id, 0, "accept").text_at("comparison_status") == "accepted"
    expect team.modeler.get("/comparisons/{id}").text_at("stretches.0.ruling.by.name") == "sam"
  })
}

test "accepting a stretch above the band doesn't accept the one below it that follows" {
  with_server(() => {
    team = new_team()
    model = register(team.modeler).text_at("id")
    report = team.compare(model, dry_100, [0.0, 2.0, 11.0, 5.1, 8.0, 3.0])
    id = report.text_at("id")

    expect rule(team.specialist, id, 0, "accept").text_at("comparison_status") == "awaiting_rulings"
    expect sign(team.lead, model).status() == 409
    expect report.json_at("stretches.0.worst_difference") == "3.000000"
    expect report.json_at("stretches.1.worst_difference") == "-2.900000"
  })
}

test "one rejection rejects the comparison for good" {
  with_server(() => {
    team = new_team()
    id = team.compare(register(team.modeler).text_at("id"), dry_100, two_misses).text_at("id")
    expect rule(team.specialist, id, 1, "reject").text_at("comparison_status") == "rejected"
    expect rule(team.specialist, id, 1, "accept").status() == 409
    expect rule(team.specialist, id, 0, "accept").text_at("comparison_status") == "rejected"
  })
}

test "a ruling needs a specialist, a stretch and a reason" {
  with_server(() => {
    team = new_team()
    id = team.compare(register(team.modeler).text_at("id"), dry_100, two_misses).text_at("id")
    for other in [team.modeler, team.lead, team.reader] {
      expect rule(other, id, 0, "accept").status() == 403
    }

    for number in [-1, 2] {
      expect rule(team.specialist, id, number, "accept").status() == 404
    }

    no_reason = `{"verdict": "accept", "reason": " "}`
    expect team.specialist.post("/comparisons/{id}/stretches/0/ruling", no_reason).status() == 400
  })
}

test "no ruling turns a gap into agreement" {
  with_server(() => {
    team = new_team()
    model = register(team.modeler).text_at("id")
    id = team.compare(model, dry_100, two_misses, stop_with_dropout).text_at("id")
    expect rule(team.specialist, id, 0, "accept").status() == 201
    expect rule(team.specialist, id, 1, "accept").text_at("error") == "no_data"
    expect rule(team.specialist, id, 2, "accept").text_at("comparison_status") == "incomplete"
  })
}

test "a gap that hides the start of a maneuver doesn't leave the rest to be accepted" {
  with_server(() => {
    team = new_team()
    model = register(team.modeler).text_at("id")

    // The driver brakes twice, and only the second stop is like the simulated one.
    var track = run_of([0.0, 2.0, 3.0] + long_stop)
    track.channels["pedal"] = [0.0, 0.5, 1.0, 0.0, 0.5, 1.0, 1.0, 1.0, 1.0]
    whole = record(team.modeler, dry_100, track).text_at("id")
    track.channels["pedal"] = [0.0, none, none, 0.0, 0.5, 1.0, 1.0, 1.0, 1.0]
    damaged = record(team.modeler, dry_100, track).text_at("id")

    run = run_of(long_stop)
    expect submit(team.modeler, model, whole, dry_100, run).text_at("status") == "awaiting_rulings"
    refused = submit(team.modeler, model, damaged, dry_100, run)
    expect refused.status() == 422 and refused.text_at("error") == "no_onset"
  })
}

test "a lead signs for the conditions that have accepted comparisons" {
  with_server(() => {
    team = new_team()
    model = register(team.modeler).text_at("id")
    id = team.compare(model, dry_100, long_stop).text_at("id")
    _ = team.compare(model, Condition { ..dry_100, speed_kmh: 60 }, long_stop)
    expect sign(team.specialist, model).status() == 403 and sign(team.lead, "no").status() == 404

    signed = sign(team.lead, model, scope([60, 100]))
    expect signed.status() == 201 and signed.text_at("approvals.1.comparisons.0") == id
    expect sign(team.lead, model).status() == 201

    listed = team.reader.get("/models/{model}/approvals")
    expect listed.int_at("items.size") == 3 and listed.text_at("items.2.signed.name") == "lee"
    expect listed.text_at("items.1.ended.reason") == "signed again"
  })
}

test "a model lists its own comparisons and approvals, and no other model's" {
  with_server(() => {
    team = new_team()
    signed = ["1", "2"].map(version => {
      model = register(team.modeler, version).text_at("id")
      comparison = team.compare(model, dry_100, long_stop).text_at("id")
      (model, comparison, sign(team.lead, model).text_at("approvals.0.id"))
    })

    for (model, comparison, approval) in signed {
      for (list, id) in [("comparisons", comparison), ("approvals", approval)] {
        page = team.lead.get("/models/{model}/{list}")
        expect page.int_at("items.size") == 1 and page.text_at("items.0.id") == id
      }
    }
  })
}

test "a signature that reaches beyond the evidence signs nothing" {
  with_server(() => {
    team = new_team()
    model = register(team.modeler).text_at("id")
    _ = team.compare(model, dry_100, long_stop)
    _ = team.compare(model, Condition { ..dry_100, speed_kmh: 60 }, long_stop)
    _ = team.compare(model, Condition { ..dry_100, surface: "wet" }, long_stop)

    for (asked, missing) in [
      (scope([60, 80, 100]), Condition { ..dry_100, speed_kmh: 80 }),
      (scope([100, 101]), Condition { ..dry_100, speed_kmh: 101 }),
      (scope([60, 100], ["dry", "wet"]), Condition { ..dry_100, surface: "wet", speed_kmh: 60 }),
      (
        scope([100], maneuvers: ["braking", "steering"]),
        Condition { ..dry_100, maneuver: :steering },
      ),
    ] {
      refused = sign(team.lead, model, asked)
      expect refused.status() == 409 and refused.int_at("unsupported.size") == 1
      expect refused.json_at("unsupported.0.condition") == json.encode(missing)
    }

    for bad in [scope([]), scope([100, 100]), scope([100], [])] {
      expect sign(team.lead, model, bad).status() == 400
    }

    expect sign(team.lead, register(team.modeler, "2").text_at("id")).status() == 409
    expect team.lead.get("/models/{model}/approvals").int_at("items.size") == 0
  })
}

test "a run with a gap supports no signature, and a good run doesn't hide a bad one" {
  with_server(() => {
    team = new_team()
    model = register(team.modeler).text_at("id")
    _ = team.compare(model, dry_100, long_stop, stop_with_dropout)
    expect sign(team.lead, model).text_at("unsupported.0.reason") == "no_accepted_comparison"

    _ = team.compare(model, dry_100, long_stop)
    bad = team.compare(model, dry_100, two_misses, stop_with_dropout).text_at("id")
    expect sign(team.lead, model).text_at("unsupported.0.reason") == "awaiting_rulings"
    _ = rule(team.specialist, bad, 0, "reject")
    expect sign(team.lead, model).text_at("unsupported.0.reason") == "rejected_comparison"
  })
}

test "a study is covered once every stretch is accepted and a lead has signed" {
  with_server(() => {
    team = new_team()
    model = register(team.modeler).text_at("id")
    expect team.standing(model) == "no_accepted_comparison"

    id = team.compare(model, dry_100, two_misses).text_at("id")
    for number in 0..2 {
      expect team.standing(model) == "awaiting_rulings"
      _ = rule(team.specialist, id, number, "accept")
    }

    expect team.standing(model) == "not_signed"
    approval = sign(team.lead, model).text_at("approvals.0.id")
    expect team.standing(model) == "approved"
    expect ask(team.reader, model).text_at("conditions.0.approval") == approval
    expect team.standing(register(team.modeler, "2").text_at("id")) == "no_accepted_comparison"
  })
}

test "a study isn't covered if any one of its conditions isn't" {
  with_server(() => {
    team = new_team()
    model = register(team.modeler).text_at("id")
    for speed_kmh in [60, 100] {
      _ = team.compare(model, Condition { ..dry_100, speed_kmh }, long_stop)
    }

    _ = sign(team.lead, model, scope([60, 100]))
    expect ask(team.reader, model, scope([100, 60])).json_at("covered") == "true"
    for study in [
      scope([60, 80]),
      scope([100], ["dry", "ice"]),
      scope([100], maneuvers: ["braking", "steering"]),
    ] {
      answer = ask(team.reader, model, study)
      expect answer.json_at("covered") == "false"
      expect answer.text_at("conditions.0.standing") == "approved"
      expect answer.text_at("conditions.1.standing") == "no_accepted_comparison"
    }

    expect ask(team.reader, model, scope([])).status() == 400
    expect ask(team.reader, "no").status() == 404
  })
}

test "a later comparison suspends a signature until its stretches are accepted" {
  with_server(() => {
    team = new_team()
    model = register(team.modeler).text_at("id")
    _ = team.compare(model, dry_100, long_stop)
    _ = sign(team.lead, model)

    id = team.compare(model, dry_100, two_misses).text_at("id")
    _ = rule(team.specialist, id, 0, "accept")
    expect team.standing(model) == "awaiting_rulings"

    (verdict, standing) = each(("accept", "approved"), ("reject", "rejected_comparison"))
    _ = rule(team.specialist, id, 1, verdict)
    expect team.standing(model) == standing
  })
}

test "a lead can revoke part of a signature, and no earlier one takes its place" {
  with_server(() => {
    team = new_team()
    model = register(team.modeler).text_at("id")
    for speed_kmh in [60, 100] {
      _ = team.compare(model, Condition { ..dry_100, speed_kmh }, long_stop)
    }

    for _ in 0..2 { _ = sign(team.lead, model, scope([60, 100])) }
    expect revoke(team.specialist, model).status() == 403
    expect revoke(team.lead, model).text_at("approvals.0.ended.reason") == "new tires"
    expect team.standing(model) == "not_signed"
    expect ask(team.reader, model, scope([60])).json_at("covered") == "true"
    expect revoke(team.lead, model).text_at("error") == "not_signed"

    _ = sign(team.lead, model)
    expect team.standing(model) == "approved"
  })
}

test "a revocation ends every signature in its scope, and none of another model" {
  with_server(() => {
    team = new_team()
    models = ["1", "2"].map(version => register(team.modeler, version).text_at("id"))
    tested = scope([60, 100], ["dry", "wet"])
    for model in models {
      for condition in json.decode<Scope>(tested).conditions() {
        _ = team.compare(model, condition, long_stop)
      }

      expect sign(team.lead, model, tested).status() == 201
    }

    // Some of these conditions were never signed.
    wider = scope([30, 60, 80, 100], ["ice", "dry", "wet"], ["steering", "braking"])
    expect revoke(team.lead, models[0], wider).int_at("approvals.size") == 4

    answer = ask(team.reader, models[0], tested)
    for i in 0..4 {
      expect answer.text_at("conditions.{i}.standing") == "not_signed"
    }

    expect ask(team.reader, models[1], tested).json_at("covered") == "true"
  })
}

test "a withdrawn comparison stops counting against a model, and stays on record" {
  with_server(() => {
    team = new_team()
    model = register(team.modeler).text_at("id")
    _ = team.compare(model, dry_100, long_stop)
    bad = team.compare(model, dry_100, two_misses).text_at("id")
    _ = rule(team.specialist, bad, 0, "reject")

    expect withdraw(team.modeler, bad).status() == 403
    expect withdraw(team.lead, bad).text_at("status") == "withdrawn"
    expect withdraw(team.lead, bad).status() == 409
    expect rule(team.specialist, bad, 1, "accept").text_at("error") == "withdrawn"
    expect sign(team.lead, model).status() == 201
    expect team.lead.get("/comparisons/{bad}").text_at("stretches.0.ruling.verdict") == "reject"
  })
}

test "a signature lapses with its evidence, and doesn't pass to a later comparison" {
  with_server(() => {
    team = new_team()
    model = register(team.modeler).text_at("id")
    signed_for = team.compare(model, dry_100, long_stop).text_at("id")
    _ = sign(team.lead, model)
    _ = withdraw(team.lead, signed_for)
    expect team.standing(model) == "no_accepted_comparison"

    _ = team.compare(model, dry_100, long_stop)
    expect team.standing(model) == "not_signed"
  })
}

test "someone who loses their roles can't fetch an old reply, but their decisions stand" {
  with_server(() => {
    (team, admin) = (new_team(), log_in("admin"))
    ann = hire(admin, "ann", ["specialist", "lead"])
    keyed = ann.client.with_header("idempotency-key", "first-ruling")
    model = register(team.modeler).text_at("id")
    id = team.compare(model, dry_100, two_misses).text_at("id")
    expect rule(keyed, id, 0, "accept").contains("looked at the plot")
    _ = rule(ann.client, id, 1, "accept")
    _ = sign(ann.client, model)

    expect grant(admin, ann, []).status() == 200
    expect not rule(keyed, id, 0, "accept").contains("looked at the plot")
    expect revoke(ann.client, model).status() == 403
    expect team.standing(model) == "approved"
  })
}

// The writes whose bodies two_worlds can't make up.
fn try_writes(outsider: TestClient, model: Str) {
  _ = record(outsider, dry_100, run_of(long_stop))
  _ = submit(outsider, model, "unknown", dry_100, run_of(long_stop))
  _ = sign(outsider, model)
  _ = revoke(outsider, model)
}

test "someone with no role can't tell that a model exists" {
  set_time_limit(5m)
  two_worlds.run(with_server, worlds => {
    team = new_team()
    outsiders = [join("stranger").client, anonymous()]
    model =
      worlds.secretly(owner: team.modeler, outsiders, () => register(team.modeler)).text_at("id")
    for outsider in outsiders { try_writes(outsider, model) }
  })
}

test "a reader learns how a condition stands, and nothing of its samples or stretches" {
  set_time_limit(5m)
  two_worlds.run(with_server, worlds => {
    team = new_team()
    model = register(team.modeler).text_at("id")
    _ = worlds.secretly_either(
      owner: team.modeler,
      outsiders: [team.reader],
      () => team.compare(model, dry_100, two_misses),
      () => team.compare(model, dry_100, long_stop, recorded: [0.0, 2.0, 3.0, none, 8.0, 3.0]),
    )
    try_writes(team.reader, model)
    expect team.standing(model) == "awaiting_rulings"
  })
}

// This runs many times, with a crash, a power loss, a full disk or a failed sync at each write.
test "whatever fails, what was acknowledged is kept and a retry doesn't save it twice" {
  set_time_limit(5m)
  with_server(() => {
    team = new_team()
    model = register(team.modeler).text_at("id")
    _ = team.compare(model, dry_100, long_stop)
    wet = Condition { ..dry_100, surface: "wet" }
    open = team.compare(model, wet, two_misses)
    (id, recording) = (open.text_at("id"), open.text_at("recording"))

    replies = simulate(() => tasks.map_index(3, i => keyed_write(team, i, model, recording, id)))
    for i, reply in replies {
      retry = keyed_write(team, i, model, recording, id)
      expect retry.status() == 201
      if reply.end is :status(201) { expect retry.body == reply.body }
    }

    comparisons = team.lead.get("/models/{model}/comparisons")
    expect comparisons.int_at("items.size") == 3
    expect team.lead.get("/comparisons/{comparisons.text_at("items.2.id")}/series").status() == 200
    expect team.lead.get("/comparisons/{id}").text_at("status") == "rejected"
    expect team.lead.get("/models/{model}/approvals").int_at("items.size") == 1
    expect team.standing(model) == "approved"
  })
}

// A submission, a ruling or a signature, each with its own idempotency key.
fn keyed_write(team: Team, which: Int, model: Str, recording: Str, comparison: Str) -> Reply {
  by = [team.modeler, team.specialist, team.lead][which].with_header(
    "idempotency-key",
    "key-{which}",
  )
  match which {
    0 => submit(by, model, recording, Condition { ..dry_100, surface: "wet" }, run_of(long_stop))
    1 => rule(by, comparison, 0, "reject")
    else => sign(by, model)
  }
}

// A team that has used every route. The next two tests find new routes by themselves.
fn set_up_team(name: Str) -> Customer {
  (team, admin) = (new_team(name), log_in("admin"))
  model = register(team.modeler, name).text_at("id")
  id = team.compare(model, dry_100, two_misses).text_at("id")
  for number in 0..2 { _ = rule(team.specialist, id, number, "accept") }

  wide = scope([60, 100], ["dry", "ice"], ["braking", "steering"])
  conditions = json.try_decode<Scope>(wide)?.conditions() else panic("that's a scope")
  for condition in conditions { _ = team.compare(model, condition, long_stop) }
  _ = sign(team.lead, model, wide)
  _ = revoke(team.lead, model, wide)
  _ = sign(team.lead, model, wide)
  _ = ask(team.reader, model, wide)
  _ = withdraw(team.lead, team.compare(model, dry_100, two_misses).text_at("id"))
  _ = withdraw_recording(team.lead, team.compare(model, dry_100, two_misses).text_at("recording"))
  _ = retract(team.modeler, team.compare(model, dry_100, long_stop).text_at("id"))
  _ = team.compare(model, Condition { ..dry_100, surface: "wet" }, two_misses)

  people: List<TestClient> = [team.lead, team.specialist, team.modeler, team.reader]
  var refused: List<(TestClient, Text)> = [
    (join("{name}stranger").client, "/* except /me /join /login /logout /healthz"),
    (team.reader, "/* except /me /join /login /logout /healthz /models/*"),
    (team.reader, "/models/:id/comparisons"),
    (team.lead, "POST /recordings"),
  ]

  for (owner, route) in [
    (team.modeler, "POST /models"),
    (team.modeler, "POST /models/:id/comparisons"),
    (team.modeler, "POST /comparisons/:id/retraction"),
    (team.specialist, "PUT /criteria/:maneuver"),
    (team.specialist, "POST /comparisons/:id/stretches/:number/ruling"),
    (team.lead, "POST /comparisons/:id/withdrawal"),
    (team.lead, "POST /recordings/:id/withdrawal"),
    (team.lead, "POST /models/:id/approvals"),
    (team.lead, "POST /models/:id/revocations"),
  ] {
    for other in people {
      if other.name != owner.name { refused.push((other, route)) }
    }
  }

  Customer { people, staff: [admin], staff_only: ["/members/*"], refused }
}

test "each route refuses the roles that may not use it" {
  set_time_limit(5m)
  access_test.run(with_server, set_up_team, [:shared("/*")])
}

test "no sequence of requests breaks a rule or causes a panic" (seed: request_search.Seed) {
  set_time_limit(5m)
  request_search.run(with_server, seed, set_up_team)
}
