// A lead signs only where there are accepted comparisons, judged by the criteria in force.
import json
import sim
import server/scenarios
import /src/conditions { Condition }
import /src/criteria { Average, Band, Criteria, Finish, Trigger }
import ./helpers/benches { Bench, with_bench, with_lone_admin }
import ./helpers/races { race }
import ./helpers/runs {
  decel_band, dry_100, long_stop, run_of, stop_with_dropout, too_weak, two_misses, usual_criteria,
  usual_with_tolerance,
}
import ./helpers/scenes { refusal, scope, sign, withdraw }

with scenarios

test "a lead signs for the conditions that have accepted comparisons" {
  with_bench(bench => {
    team = bench.team
    id = bench.compare().text_at("id")
    _ = bench.compare(at: Condition { ..dry_100, speed_kmh: 60 })
    expect sign(team.specialist, bench.model).status() == 403
    expect sign(team.lead, "no").status() == 404

    signed = bench.sign(scope([60, 100]))
    expect signed.status() == 201 and signed.text_at("approvals.1.comparisons.0") == id
    expect bench.sign().status() == 201

    listed = team.reader.get("/models/{bench.model}/approvals")
    expect listed.int_at("items.size") == 3 and listed.text_at("items.2.signed.name") == "lee"
    expect listed.text_at("items.1.ended.reason") == "signed again"
  })
}

test "a signature that reaches beyond the evidence signs nothing" {
  with_bench(bench => {
    _ = bench.compare()
    _ = bench.compare(at: Condition { ..dry_100, speed_kmh: 60 })
    _ = bench.compare(at: Condition { ..dry_100, surface: "wet" })

    for (asked, missing) in [
      (scope([60, 80, 100]), Condition { ..dry_100, speed_kmh: 80 }),
      (scope([100, 101]), Condition { ..dry_100, speed_kmh: 101 }),
      (scope([60, 100], ["dry", "wet"]), Condition { ..dry_100, surface: "wet", speed_kmh: 60 }),
      (
        scope([100], maneuvers: ["braking", "steering"]),
        Condition { ..dry_100, maneuver: :steering },
      ),
    ] {
      refused = bench.sign(asked)
      expect refused.status() == 409 and refused.int_at("unsupported.size") == 1
      expect refused.json_at("unsupported.0.condition") == json.encode(missing)
    }

    for bad in [scope([]), scope([100, 100]), scope([100], [])] {
      expect bench.sign(bad).status() == 400
    }

    expect Bench(bench.team, version: "2").sign().status() == 409
    expect bench.approvals().int_at("items.size") == 0
  })
}

test "a run with a gap supports no signature, and a good run doesn't hide a bad one" {
  with_bench(bench => {
    _ = bench.compare(stop_with_dropout, long_stop)
    expect bench.sign().text_at("unsupported.0.reason") == "no_accepted_comparison"

    _ = bench.compare()
    bad = bench.compare(stop_with_dropout, two_misses).text_at("id")
    expect bench.sign().text_at("unsupported.0.reason") == "awaiting_rulings"
    _ = bench.rule(bad, 0, "reject")
    expect bench.sign().text_at("unsupported.0.reason") == "rejected_comparison"
  })
}

// Tries to sign, and returns the reason that it's refused for.
fn Bench.objection(self) -> Text {
  reply = @sign()
  expect reply.status() == 409 and refusal(reply) == "409 beyond_evidence"
  reply.text_at("unsupported.0.reason")
}

test "a run that was accepted under a wider band can't be signed on, or named beside a good one" {
  with_bench(bench => {
    bench.set_criteria(usual_with_tolerance(100))
    never_brakes = bench.compare(simulated: [0.0, 0.0, 0.0, 0.0, 0.0]).text_at("id")
    bench.set_criteria(usual_with_tolerance(1))
    expect bench.objection() == "outdated_criteria"
    expect bench.status(never_brakes) == "accepted" and bench.standing() == "not_signed"

    matching = bench.compare().text_at("id")
    signed = bench.sign()
    expect signed.status() == 201
    expect signed.json_at("approvals.0.comparisons") == "[\"{matching}\"]"
    expect withdraw(bench.team.lead, matching).status() == 200
    expect bench.standing() == "not_signed"
  })
}

test "new criteria refuse a new signature, and leave earlier signatures and blocks alone" {
  with_bench(bench => {
    _ = bench.approve()
    bench.set_criteria(usual_with_tolerance(2))
    expect bench.standing() == "approved"
    expect bench.objection() == "outdated_criteria" and bench.standing() == "approved"

    bench.set_criteria(usual_with_tolerance(1))
    expect bench.sign().status() == 201
    _ = bench.compare(simulated: too_weak)
    bench.set_criteria(usual_with_tolerance(2))
    expect bench.objection() == "awaiting_rulings"
  })
}

test "signing again under new criteria drops the earlier comparison for good" {
  with_bench(bench => {
    earlier = bench.approve().text_at("id")
    bench.set_criteria(usual_with_tolerance(2))
    later = bench.compare().text_at("id")

    signed = bench.sign()
    expect signed.status() == 201 and signed.json_at("approvals.0.comparisons") == "[\"{later}\"]"
    expect bench.approvals().text_at("items.0.ended.reason") == "signed again"

    expect withdraw(bench.team.lead, later).status() == 200
    expect bench.status(earlier) == "accepted" and bench.standing() == "not_signed"
  })
}

test "a refused signature gives each condition its own reason, in the scope's order" {
  with_bench(bench => {
    _ = bench.compare(at: Condition { ..dry_100, speed_kmh: 60 })
    bench.set_criteria(usual_with_tolerance(1.2))
    _ = bench.compare(simulated: too_weak, at: Condition { ..dry_100, speed_kmh: 80 })
    _ = bench.compare()

    speeds = [120, 100, 80, 60]
    refused = bench.sign(scope(speeds))
    expect refusal(refused) == "409 beyond_evidence"
    reasons = List.filled_by(refused.int_at("unsupported.size"), i => {
      speed = refused.int_at("unsupported.{i}.condition.speed_kmh")
      "{speed} {refused.text_at("unsupported.{i}.reason")}"
    })

    expect reasons == ["120 no_accepted_comparison", "80 awaiting_rulings", "60 outdated_criteria"]
    expect speeds.map(speed => bench.standing(speed))
      == ["no_accepted_comparison", "not_signed", "awaiting_rulings", "not_signed"]
  })
}

test "criteria that differ in any field, or in the order of their bands, are other criteria" {
  with_bench(bench => {
    average = Average { over_s: 2, tolerance: 0.3 }
    (decel, pedal) = (Band { ..decel_band, average }, Band { channel: "pedal", tolerance: 4 })
    finish = Finish { channel: "decel", threshold: 3 }
    was = Criteria { ..usual_criteria, bands: [decel, pedal], finish }
    bench.set_criteria(was)
    _ = bench.compare()

    longer = Band { ..decel, average: Average { ..average, over_s: 3 } }
    looser = Band { ..decel, average: Average { ..average, tolerance: 0.4 } }
    for changed in [
      Criteria { ..was, trigger: Trigger { ..was.trigger, channel: "decel" } },
      Criteria { ..was, trigger: Trigger { ..was.trigger, threshold: 0.500001 } },
      Criteria { ..was, min_duration_s: 2 },
      Criteria { ..was, max_step_s: 2 },
      Criteria { ..was, bands: [decel, Band { ..pedal, channel: "yaw" }] },
      Criteria { ..was, bands: [decel, Band { ..pedal, tolerance: 5 }] },
      Criteria { ..was, bands: [longer, pedal] },
      Criteria { ..was, bands: [looser, pedal] },
      Criteria { ..was, finish: Finish { ..finish, channel: "pedal" } },
      Criteria { ..was, finish: Finish { ..finish, threshold: 4 } },
      Criteria { ..was, finish: none },
      Criteria { ..was, bands: [decel] },
      Criteria { ..was, bands: [pedal, decel] },
    ] {
      bench.set_criteria(changed)
      expect bench.objection() == "outdated_criteria"
    }

    // The same number may be written another way.
    respelled = """
      \{"trigger": \{"channel": "pedal", "threshold": 0.500}, "min_duration_s": 3, "max_step_s": 1,
       "bands": [\{"channel": "decel", "tolerance": 1, "average": \{"over_s": 2, "tolerance": 0.3}},
                 \{"channel": "pedal", "tolerance": 4}],
       "finish": \{"channel": "decel", "threshold": 3}}
      """
    expect bench.team.specialist.put("/criteria/braking", respelled).status() == 200
    expect bench.sign().status() == 201
  })
}

test "a signature that races with a bad run doesn't hide it" (seed: sim.Seed) {
  with_lone_admin(bench => {
    recording = bench.compare(long_stop, long_stop).text_at("recording")
    replies = race(seed, 2, i => if i == 0 {
      bench.sign()
    } else {
      bench.submit(recording, run_of(two_misses))
    })

    (signed, submitted) = (replies[0], replies[1])
    approvals = bench.approvals().int_at("items.size")
    expect signed.status() == [409, 201][approvals] and submitted.status() == 201
    expect bench.standing() == "awaiting_rulings"
  })
}
