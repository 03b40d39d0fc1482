// Requests that overlap. The shorter a scene is, the more orders of its tasks are tried, so here
// the admin takes every role, and sets up no more than the race needs.
import random
import sim
import tasks
import server/scenarios { Reply, set_disk_fault, wait }
import ./criteria { Average, Band, Criteria, Finish }
import ./tests/helpers/runs {
  decel_band, dry_100, long_stop, run_of, two_misses, usual_criteria, usual_with_bands,
  usual_with_tolerance,
}
import ./tests/helpers/scenes {
  Team, grant, hire, lone_admin, record, register, retract, revoke, rule, set_criteria, sign,
  submit, with_server, withdraw, withdraw_recording,
}

with scenarios

// Makes the calls together, with the server's tasks in many orders. The seed staggers their starts
// by about as long as a write takes, so that each seed's orders are new ones.
fn race(seed: sim.Seed, count: Int, call: concurrent fn(Int) -> Reply) -> List<Reply> {
  var rng = random.new(seed)
  delays = List.filled_by(count, _ => 1ms * rng.below(4))
  simulate(only: [], () => tasks.map_index(count, i => {
    sim.sleep(delays[i])
    call(i)
  }))
}

test "when specialists rule at once, each stretch keeps the one ruling that was acknowledged" (
  seed: sim.Seed,
) {
  with_server(() => {
    team = lone_admin().as_team()
    id = team.compare(register(team.modeler).text_at("id"), dry_100, two_misses).text_at("id")
    specialists = [team.specialist, hire(team.lead, "sue", ["specialist"]).client]
    replies = race(seed, 4, i => rule(specialists[i % 2], id, i / 2, ["accept", "reject"][i % 2]))

    report = team.lead.get("/comparisons/{id}")
    expect replies.map(reply => reply.status()).sorted() == [201, 201, 409, 409]
    for i, reply in replies {
      if reply.status() == 201 {
        expect report.json_at("stretches.{i / 2}.ruling") == reply.json_at("ruling")
      }
    }
  })
}

test "a signature that races with the withdrawal of its evidence covers nothing" (seed: sim.Seed) {
  with_server(() => {
    team = lone_admin().as_team()
    model = register(team.modeler).text_at("id")
    id = team.compare(model, dry_100, long_stop).text_at("id")
    replies =
      race(seed, 2, i => if i == 0 { sign(team.lead, model) } else { withdraw(team.lead, id) })

    approvals = team.lead.get("/models/{model}/approvals").int_at("items.size")
    expect replies[0].status() == [409, 201][approvals] and replies[1].status() == 200
    expect team.standing(model) == "no_accepted_comparison"
  })
}

test "a signature that races with the retraction of its evidence covers nothing" (seed: sim.Seed) {
  with_server(() => {
    team = lone_admin().as_team()
    model = register(team.modeler).text_at("id")
    id = team.compare(model, dry_100, long_stop).text_at("id")
    replies =
      race(seed, 2, i => if i == 0 { sign(team.lead, model) } else { retract(team.modeler, id) })

    approvals = team.lead.get("/models/{model}/approvals").int_at("items.size")
    expect replies[0].status() == [409, 201][approvals] and replies[1].status() == 200
    expect team.standing(model) == "no_accepted_comparison"
  })
}

test "when two retractions race with a withdrawal, just what was acknowledged is kept" (
  seed: sim.Seed,
) {
  with_server(() => {
    team = lone_admin().as_team()
    id = team.compare(register(team.modeler).text_at("id"), dry_100, long_stop).text_at("id")
    replies = race(seed, 3, i => if i == 0 {
      withdraw(team.lead, id)
    } else {
      retract(team.modeler, id, "reason {i}")
    })

    report = team.lead.get("/comparisons/{id}")
    expect replies[0].status() == 200 and report.text_at("status") == "withdrawn"
    expect replies.count(reply => reply.status() == 409)
      == if report.contains("retracted") { 1 } else { 2 }
    for i in 1..3 {
      expect (replies[i].status() == 200) == report.contains("reason {i}")
    }
  })
}

test "a signature that races with a bad run doesn't hide it" (seed: sim.Seed) {
  with_server(() => {
    team = lone_admin().as_team()
    model = register(team.modeler).text_at("id")
    recording = team.compare(model, dry_100, long_stop).text_at("recording")
    replies = race(seed, 2, i => if i == 0 {
      sign(team.lead, model)
    } else {
      submit_misses(team, model, recording)
    })

    (signed, submitted) = (replies[0], replies[1])
    approvals = team.lead.get("/models/{model}/approvals").int_at("items.size")
    expect signed.status() == [409, 201][approvals] and submitted.status() == 201
    expect team.standing(model) == "awaiting_rulings"
  })
}

test "one revocation is enough for two signatures that were given at once" (seed: sim.Seed) {
  with_server(() => {
    team = lone_admin().as_team()
    model = register(team.modeler).text_at("id")
    _ = team.compare(model, dry_100, long_stop)
    replies = race(seed, 2, _ => sign(team.lead, model))

    expect replies.all(reply => reply.status() == 201)
    expect revoke(team.lead, model).int_at("approvals.size") == 1
    expect team.standing(model) == "not_signed"
  })
}

fn submit_misses(team: Team, model: Str, recording: Str) -> Reply {
  submit(team.modeler, model, recording, dry_100, run_of(two_misses))
}

// After this, just one of the two misses is outside the band.
fn widen_band(team: Team) -> Reply { set_criteria(team.specialist, usual_with_tolerance(2)) }

// Makes `call` while `change` is on its way to a slow disk. So the call reads the data as it was,
// and is saved after the change.
fn overtaken(change: concurrent fn() -> Reply, call: concurrent fn() -> Reply) -> Reply {
  set_disk_fault(:slow(2s))
  (changed, reply) = tasks.all(change, () => {
    wait(1s)
    call()
  })

  set_disk_fault(:ok)
  expect changed.status() == 200
  reply
}

test "a run that was compared while its criteria changed isn't saved, and can be sent again" {
  with_server(() => {
    var team = lone_admin().as_team()
    model = register(team.modeler).text_at("id")
    recording = record(team.modeler, dry_100, run_of(long_stop)).text_at("id")
    team.modeler = team.modeler.with_header("idempotency-key", "same-both-times")

    refused = overtaken(() => widen_band(team), () => submit_misses(team, model, recording))
    expect refused.status() == 409 and refused.text_at("error") == "try_again"
    expect team.lead.get("/models/{model}/comparisons").int_at("items.size") == 0
    expect submit_misses(team, model, recording).int_at("stretches.size") == 1
  })
}

test "a new average or finish is a change of criteria too" {
  with_server(() => {
    team = lone_admin().as_team()
    model = register(team.modeler).text_at("id")
    recording = record(team.modeler, dry_100, run_of(long_stop)).text_at("id")
    criteria = each(
      usual_with_bands([Band { ..decel_band, average: Average { over_s: 2, tolerance: 1 } }]),
      Criteria { ..usual_criteria, finish: Finish { channel: "decel", threshold: 3 } },
    )

    refused = overtaken(
      () => set_criteria(team.specialist, criteria),
      () => submit_misses(team, model, recording),
    )

    expect refused.status() == 409 and refused.text_at("error") == "try_again"
  })
}

test "criteria that are set again unchanged, or for another maneuver, refuse no run" {
  with_server(() => {
    team = lone_admin().as_team()
    model = register(team.modeler).text_at("id")
    recording = record(team.modeler, dry_100, run_of(long_stop)).text_at("id")
    (maneuver, channel) = each(("braking", "decel"), ("steering", "yaw"))
    criteria = usual_with_bands([Band { ..decel_band, channel }])

    report = overtaken(
      () => set_criteria(team.specialist, criteria, maneuver),
      () => submit_misses(team, model, recording),
    )
    expect report.int_at("stretches.size") == 2
  })
}

test "a run isn't saved if its recording was withdrawn while it was compared" {
  with_server(() => {
    team = lone_admin().as_team()
    model = register(team.modeler).text_at("id")
    recording = record(team.modeler, dry_100, run_of(long_stop)).text_at("id")

    refused = overtaken(
      () => withdraw_recording(team.lead, recording),
      () => submit_misses(team, model, recording),
    )
    expect refused.status() == 422 and refused.text_at("error") == "recording_withdrawn"
    expect team.lead.get("/models/{model}/comparisons").int_at("items.size") == 0
  })
}

test "however a run and a signature race with a recording's withdrawal, nothing is covered" (
  seed: sim.Seed,
) {
  with_server(() => {
    team = lone_admin().as_team()
    model = register(team.modeler).text_at("id")
    recording = team.compare(model, dry_100, long_stop).text_at("recording")
    replies = race(seed, 3, i => match i {
      0 => submit(team.modeler, model, recording, dry_100, run_of(long_stop))
      1 => sign(team.lead, model)
      else => withdraw_recording(team.lead, recording)
    })

    listed = team.lead.get("/models/{model}/comparisons")
    saved = listed.int_at("items.size")
    for i in 0..saved { expect listed.text_at("items.{i}.status") == "withdrawn" }

    approvals = team.lead.get("/models/{model}/approvals").int_at("items.size")
    expect replies.map(reply => reply.status())
      == [[422, 201][saved - 1], [409, 201][approvals], 200]
    expect team.standing(model) == "no_accepted_comparison"
      and sign(team.lead, model).status() == 409
  })
}

test "a run isn't saved if its modeler lost the role while it was compared" {
  with_server(() => {
    admin = lone_admin()
    team = admin.as_team()
    model = register(team.modeler).text_at("id")
    recording = record(team.modeler, dry_100, run_of(long_stop)).text_at("id")

    refused = overtaken(
      () => grant(admin.client, admin, ["lead"]),
      () => submit_misses(team, model, recording),
    )
    expect refused.status() == 403
    expect team.lead.get("/models/{model}/comparisons").int_at("items.size") == 0
  })
}

test "however a run races with new criteria, its stretches are those of the criteria that it shows" (
  seed: sim.Seed,
) {
  with_server(() => {
    team = lone_admin().as_team()
    model = register(team.modeler).text_at("id")
    recording = record(team.modeler, dry_100, run_of(long_stop)).text_at("id")
    replies = race(seed, 2, i => if i == 0 {
      widen_band(team)
    } else {
      submit_misses(team, model, recording)
    })

    reply = replies[1]
    expect replies[0].status() == 200
    saved = team.lead.get("/models/{model}/comparisons").int_at("items.size")
    if reply.status() == 201 {
      found = (reply.json_at("criteria.bands.0.tolerance"), reply.int_at("stretches.size"))
      expect saved == 1 and found is ("1.000000", 2) | ("2.000000", 1)
    } else {
      expect saved == 0 and reply.text_at("error") == "try_again"
    }
  })
}
