// A new signature stands only on comparisons that were judged by the criteria in force.
import server/scenarios
import ./criteria { Average, Band, Criteria, Finish, Trigger }
import ./tests/helpers/benches { Bench, with_bench }
import ./tests/helpers/runs { decel_band, too_weak, usual_criteria, usual_with_tolerance }
import ./tests/helpers/scenes { refusal, withdraw }

with scenarios

// Tries to sign, and returns the reason that it's refused for.
fn Bench.objection(self) -> Text {
  reply = @sign()
  expect reply.status() == 409 and refusal(reply) == "409 beyond_evidence"
  reply.text_at("unsupported.0.reason")
}

test "a run that was accepted under a wider band can't be signed on, or named beside a good one" {
  with_bench(bench => {
    bench.set_criteria(usual_with_tolerance(100))
    never_brakes = bench.compare(simulated: [0.0, 0.0, 0.0, 0.0, 0.0]).text_at("id")
    bench.set_criteria(usual_with_tolerance(1))
    expect bench.objection() == "outdated_criteria"
    expect bench.status(never_brakes) == "accepted" and bench.standing() == "not_signed"

    matching = bench.compare().text_at("id")
    signed = bench.sign()
    expect signed.status() == 201
    expect signed.json_at("approvals.0.comparisons") == "[\"{matching}\"]"
    expect withdraw(bench.team.lead, matching).status() == 200
    expect bench.standing() == "not_signed"
  })
}

test "new criteria refuse a new signature, and leave earlier signatures and blocks alone" {
  with_bench(bench => {
    _ = bench.approve()
    bench.set_criteria(usual_with_tolerance(2))
    expect bench.standing() == "approved"
    expect bench.objection() == "outdated_criteria" and bench.standing() == "approved"

    bench.set_criteria(usual_with_tolerance(1))
    expect bench.sign().status() == 201
    _ = bench.compare(simulated: too_weak)
    bench.set_criteria(usual_with_tolerance(2))
    expect bench.objection() == "awaiting_rulings"
  })
}

test "criteria that differ in any field, or in the order of their bands, are other criteria" {
  with_bench(bench => {
    average = Average { over_s: 2, tolerance: 0.3 }
    (decel, pedal) = (Band { ..decel_band, average }, Band { channel: "pedal", tolerance: 4 })
    finish = Finish { channel: "decel", threshold: 3 }
    was = Criteria { ..usual_criteria, bands: [decel, pedal], finish }
    bench.set_criteria(was)
    _ = bench.compare()

    longer = Band { ..decel, average: Average { ..average, over_s: 3 } }
    looser = Band { ..decel, average: Average { ..average, tolerance: 0.4 } }
    for changed in [
      Criteria { ..was, trigger: Trigger { ..was.trigger, channel: "decel" } },
      Criteria { ..was, trigger: Trigger { ..was.trigger, threshold: 0.500001 } },
      Criteria { ..was, min_duration_s: 2 },
      Criteria { ..was, max_step_s: 2 },
      Criteria { ..was, bands: [decel, Band { ..pedal, channel: "yaw" }] },
      Criteria { ..was, bands: [decel, Band { ..pedal, tolerance: 5 }] },
      Criteria { ..was, bands: [longer, pedal] },
      Criteria { ..was, bands: [looser, pedal] },
      Criteria { ..was, finish: Finish { ..finish, channel: "pedal" } },
      Criteria { ..was, finish: Finish { ..finish, threshold: 4 } },
      Criteria { ..was, finish: none },
      Criteria { ..was, bands: [decel] },
      Criteria { ..was, bands: [pedal, decel] },
    ] {
      bench.set_criteria(changed)
      expect bench.objection() == "outdated_criteria"
    }

    // The same number may be written another way.
    respelled = """
      \{"trigger": \{"channel": "pedal", "threshold": 0.500}, "min_duration_s": 3, "max_step_s": 1,
       "bands": [\{"channel": "decel", "tolerance": 1, "average": \{"over_s": 2, "tolerance": 0.3}},
                 \{"channel": "pedal", "tolerance": 4}],
       "finish": \{"channel": "decel", "threshold": 3}}
      """
    expect bench.team.specialist.put("/criteria/braking", respelled).status() == 200
    expect bench.sign().status() == 201
  })
}
