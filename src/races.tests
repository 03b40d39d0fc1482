// Requests that overlap. The shorter a scene is, the more orders of its tasks are tried, so here
// the admin takes every role, and sets up no more than the race needs.
import random
import sim
import tasks
import server/scenarios { Reply, set_disk_fault, wait }
import ./criteria { Average, Band, Criteria, Finish }
import ./tests/helpers/benches { Bench, with_lone_admin }
import ./tests/helpers/runs {
  decel_band, long_stop, run_of, two_misses, usual_criteria, usual_with_bands, usual_with_tolerance,
}
import ./tests/helpers/scenes {
  Team, grant, hire, keyed, lone_admin, retract, revoke, rule, set_criteria, with_server, withdraw,
  withdraw_recording,
}

with scenarios

// Makes the calls together, with the server's tasks in many orders. The seed staggers their starts
// by about as long as a write takes, so that each seed's orders are new ones.
fn race(seed: sim.Seed, count: Int, call: concurrent fn(Int) -> Reply) -> List<Reply> {
  var rng = random.new(seed)
  delays = List.filled_by(count, _ => 1ms * rng.below(4))
  simulate(only: [], () => tasks.map_index(count, i => {
    sim.sleep(delays[i])
    call(i)
  }))
}

test "when specialists rule at once, each stretch keeps the one ruling that was acknowledged" (
  seed: sim.Seed,
) {
  with_lone_admin(bench => {
    id = bench.compare(long_stop, two_misses).text_at("id")
    specialists = [bench.team.specialist, hire(bench.team.lead, "sue", ["specialist"]).client]
    replies = race(seed, 4, i => rule(specialists[i % 2], id, i / 2, ["accept", "reject"][i % 2]))

    report = bench.report(id)
    expect replies.map(reply => reply.status()).sorted() == [201, 201, 409, 409]
    for i, reply in replies {
      if reply.status() == 201 {
        expect report.json_at("stretches.{i / 2}.ruling") == reply.json_at("ruling")
      }
    }
  })
}

test "a signature that races with the withdrawal of its evidence covers nothing" (seed: sim.Seed) {
  with_lone_admin(bench => {
    id = bench.compare().text_at("id")
    replies = race(seed, 2, i => if i == 0 { bench.sign() } else { withdraw(bench.team.lead, id) })

    approvals = bench.approvals().int_at("items.size")
    expect replies[0].status() == [409, 201][approvals] and replies[1].status() == 200
    expect bench.standing() == "no_accepted_comparison"
  })
}

test "a signature that races with the retraction of its evidence covers nothing" (seed: sim.Seed) {
  with_lone_admin(bench => {
    id = bench.compare().text_at("id")
    replies =
      race(seed, 2, i => if i == 0 { bench.sign() } else { retract(bench.team.modeler, id) })

    approvals = bench.approvals().int_at("items.size")
    expect replies[0].status() == [409, 201][approvals] and replies[1].status() == 200
    expect bench.standing() == "no_accepted_comparison"
  })
}

test "when two retractions race with a withdrawal, just what was acknowledged is kept" (
  seed: sim.Seed,
) {
  with_lone_admin(bench => {
    id = bench.compare().text_at("id")
    replies = race(seed, 3, i => if i == 0 {
      withdraw(bench.team.lead, id)
    } else {
      retract(bench.team.modeler, id, "reason {i}")
    })

    report = bench.report(id)
    expect replies[0].status() == 200 and report.text_at("status") == "withdrawn"
    expect replies.count(reply => reply.status() == 409)
      == if report.contains("retracted") { 1 } else { 2 }
    for i in 1..3 {
      expect (replies[i].status() == 200) == report.contains("reason {i}")
    }
  })
}

test "a signature that races with a bad run doesn't hide it" (seed: sim.Seed) {
  with_lone_admin(bench => {
    recording = bench.compare(long_stop, long_stop).text_at("recording")
    replies = race(seed, 2, i => if i == 0 {
      bench.sign()
    } else {
      bench.submit(recording, run_of(two_misses))
    })

    (signed, submitted) = (replies[0], replies[1])
    approvals = bench.approvals().int_at("items.size")
    expect signed.status() == [409, 201][approvals] and submitted.status() == 201
    expect bench.standing() == "awaiting_rulings"
  })
}

test "one revocation is enough for two signatures that were given at once" (seed: sim.Seed) {
  with_lone_admin(bench => {
    _ = bench.compare()
    replies = race(seed, 2, _ => bench.sign())

    expect replies.all(reply => reply.status() == 201)
    expect revoke(bench.team.lead, bench.model).int_at("approvals.size") == 1
    expect bench.standing() == "not_signed"
  })
}

// After this, just one of the two misses is outside the band.
fn widen_band(team: Team) -> Reply { set_criteria(team.specialist, usual_with_tolerance(2)) }

// Makes `call` while `change` is on its way to a slow disk. So the call reads the data as it was,
// and is saved after the change.
fn overtaken(change: concurrent fn() -> Reply, call: concurrent fn() -> Reply) -> Reply {
  set_disk_fault(:slow(2s))
  (changed, reply) = tasks.all(change, () => {
    wait(1s)
    call()
  })

  set_disk_fault(:ok)
  expect changed.status() == 200
  reply
}

test "a run that was compared while its criteria changed isn't saved, and can be sent again" {
  with_lone_admin(bench => {
    recording = bench.record(run_of(long_stop))
    var retrying = copy bench
    retrying.team.modeler = keyed(bench.team.modeler, "same-both-times")

    refused =
      overtaken(() => widen_band(bench.team), () => retrying.submit(recording, run_of(two_misses)))
    expect refused.status() == 409 and refused.text_at("error") == "try_again"
    expect bench.comparisons().int_at("items.size") == 0
    expect retrying.submit(recording, run_of(two_misses)).int_at("stretches.size") == 1
  })
}

test "a new average or finish is a change of criteria too" {
  with_lone_admin(bench => {
    recording = bench.record(run_of(long_stop))
    criteria = each(
      usual_with_bands([Band { ..decel_band, average: Average { over_s: 2, tolerance: 1 } }]),
      Criteria { ..usual_criteria, finish: Finish { channel: "decel", threshold: 3 } },
    )

    refused = overtaken(
      () => set_criteria(bench.team.specialist, criteria),
      () => bench.submit(recording, run_of(two_misses)),
    )

    expect refused.status() == 409 and refused.text_at("error") == "try_again"
  })
}

test "criteria that are set again unchanged, or for another maneuver, refuse no run" {
  with_lone_admin(bench => {
    recording = bench.record(run_of(long_stop))
    (maneuver, channel) = each(("braking", "decel"), ("steering", "yaw"))
    criteria = usual_with_bands([Band { ..decel_band, channel }])

    report = overtaken(
      () => set_criteria(bench.team.specialist, criteria, maneuver),
      () => bench.submit(recording, run_of(two_misses)),
    )
    expect report.int_at("stretches.size") == 2
  })
}

test "a run isn't saved if its recording was withdrawn while it was compared" {
  with_lone_admin(bench => {
    recording = bench.record(run_of(long_stop))

    refused = overtaken(
      () => withdraw_recording(bench.team.lead, recording),
      () => bench.submit(recording, run_of(two_misses)),
    )
    expect refused.status() == 422 and refused.text_at("error") == "recording_withdrawn"
    expect bench.comparisons().int_at("items.size") == 0
  })
}

test "however a run and a signature race with a recording's withdrawal, nothing is covered" (
  seed: sim.Seed,
) {
  with_lone_admin(bench => {
    recording = bench.compare().text_at("recording")
    replies = race(seed, 3, i => match i {
      0 => bench.submit(recording)
      1 => bench.sign()
      else => withdraw_recording(bench.team.lead, recording)
    })

    listed = bench.comparisons()
    saved = listed.int_at("items.size")
    for i in 0..saved { expect listed.text_at("items.{i}.status") == "withdrawn" }

    approvals = bench.approvals().int_at("items.size")
    expect replies.map(reply => reply.status())
      == [[422, 201][saved - 1], [409, 201][approvals], 200]
    expect bench.standing() == "no_accepted_comparison" and bench.sign().status() == 409
  })
}

test "a run isn't saved if its modeler lost the role while it was compared" {
  with_server(() => {
    admin = lone_admin()
    bench = Bench(admin.as_team())
    recording = bench.record(run_of(long_stop))

    refused = overtaken(
      () => grant(admin.client, admin, ["lead"]),
      () => bench.submit(recording, run_of(two_misses)),
    )
    expect refused.status() == 403
    expect bench.comparisons().int_at("items.size") == 0
  })
}

test "however a run races with new criteria, its stretches are those of the criteria that it shows" (
  seed: sim.Seed,
) {
  with_lone_admin(bench => {
    recording = bench.record(run_of(long_stop))
    replies = race(seed, 2, i => if i == 0 {
      widen_band(bench.team)
    } else {
      bench.submit(recording, run_of(two_misses))
    })

    reply = replies[1]
    expect replies[0].status() == 200
    saved = bench.comparisons().int_at("items.size")
    if reply.status() == 201 {
      found = (reply.json_at("criteria.bands.0.tolerance"), reply.int_at("stretches.size"))
      expect saved == 1 and found is ("1.000000", 2) | ("2.000000", 1)
    } else {
      expect saved == 0 and reply.text_at("error") == "try_again"
    }
  })
}
