// A band's average catches a steady error, and hides nothing. src/averages.tests has its
// arithmetic.
import server/scenarios { Reply, power_loss, start }
import /src/criteria { Band }
import /src/findings { Findings }
import ./helpers/benches { with_bench }
import ./helpers/comparing { DrawnRun, averaged_band, compared }
import ./helpers/runs {
  decel_from_trigger, steady, usual_with_average, usual_with_bands, usual_with_tolerance,
}
import ./helpers/scenes { set_criteria, stretches_in, withdraw }

// The seconds that agree, are outside the band, are outside the average alone, and are a gap.
fn figures(report: Reply) -> Text {
  ["agreeing_s", "outside_band_s", "outside_average_s", "gap_s"]
    .map(name => copy report.json_at("channels.0.{name}").trim_suffix(".000000"))
    .join(" ")
}

test "ripple passes an average, and so does a steady error on its tolerance" with scenarios {
  with_bench(bench => {
    bench.set_criteria(usual_with_average())
    ripple = decel_from_trigger([1.5, -1.5, 1.5, -1.5, 1.5, -1.5, 1.5])
    expect bench.compare_runs(ripple, steady(0.0)).text_at("status") == "accepted"
    expect bench.compare_runs(steady(0.0), steady(0.5)).text_at("status") == "accepted"
  })
}

test "a steady error inside the band blocks its condition until it's accepted" with scenarios {
  with_bench(bench => {
    bench.set_criteria(usual_with_average())
    report = bench.compare_runs(steady(0.0), steady(1.0))
    expect report.text_at("status") == "awaiting_rulings"
    expect stretches_in(report) == ["decel outside_average 0 to 6 by 1"]
    expect figures(report) == "0 0 6 0"
    expect bench.sign().status() == 409
    expect bench.standing() == "awaiting_rulings"

    expect bench.rule(report.text_at("id"), 0) == "accepted"
    expect bench.sign().status() == 201
    expect bench.standing() == "approved"
  })
}

test "a rejected average outlasts a restart and new criteria, until it's withdrawn" with scenarios {
  with_bench(bench => {
    bench.set_criteria(usual_with_average())
    report = bench.compare_runs(steady(0.0), steady(1.0))
    expect bench.rule(report.text_at("id"), 0, "reject") == "rejected"
    expect bench.standing() == "rejected_comparison"

    power_loss()
    start([])
    shown = `{"over_s":2.000000,"tolerance":0.500000}`
    expect bench.team.lead.get("/criteria/braking").json_at("criteria.bands.0.average") == shown
    expect not set_criteria(bench.team.specialist, usual_with_tolerance(2)).contains("average")
    saved = bench.report(report.text_at("id"))
    expect saved.json_at("criteria.bands.0.average") == shown
    expect bench.standing() == "rejected_comparison"

    expect withdraw(bench.team.lead, report.text_at("id")).status() == 200
    expect bench.standing() == "no_accepted_comparison"
  })
}

test "a spike that's outside both the band and the average needs both rulings" with scenarios {
  with_bench(bench => {
    bench.set_criteria(usual_with_average())
    for first in [0, 1] {
      report =
        bench.compare_runs(steady(0.0), decel_from_trigger([0.0, 0.0, 3.0, 0.0, 0.0, 0.0, 0.0]))
      expect stretches_in(report)
        == ["decel outside_band 1 to 3 by 3", "decel outside_average 0 to 4 by 1.5"]
      expect figures(report) == "2 2 2 0"
      expect bench.rule(report.text_at("id"), first) == "awaiting_rulings"
      expect bench.rule(report.text_at("id"), 1 - first) == "accepted"
    }
  })
}

test "swings that cancel out are still outside the band" with scenarios {
  with_bench(bench => {
    bench.set_criteria(usual_with_average())
    swinging = decel_from_trigger([3.0, -3.0, 3.0, -3.0, 3.0, -3.0, 3.0])
    listed = stretches_in(bench.compare_runs(steady(0.0), swinging))
    expect listed.size == 7 and listed.all(stretch => stretch.contains("outside_band"))

    bench.set_criteria(usual_with_tolerance(2))
    expect stretches_in(bench.compare_runs(steady(0.0), swinging)) == listed
  })
}

test "spans join only on the same side, and time that's on both is counted once" with scenarios {
  with_bench(bench => {
    bench.set_criteria(usual_with_average())
    both =
      bench.compare_runs(steady(0.0), decel_from_trigger([2.0, 2.0, 2.0, -2.0, -2.0, -2.0, 0.0]))
    expect stretches_in(both)
      == ["decel outside_average 0 to 3 by 2", "decel outside_average 2 to 6 by -2"]
    expect figures(both) == "0 0 6 0"

    dip = decel_from_trigger([2.0, 1.0, 0.0, 0.0, 0.0, 1.0, 2.0])
    expect stretches_in(bench.compare_runs(steady(0.0), dip))
      == ["decel outside_average 0 to 2 by 1", "decel outside_average 4 to 6 by 1"]

    bench.set_criteria(usual_with_average(tolerance: 0.2))
    expect stretches_in(bench.compare_runs(steady(0.0), dip))
      == ["decel outside_average 0 to 6 by 1"]
  })
}

test "a mean is taken over time, and not over samples" with scenarios {
  with_bench(bench => {
    bench.set_criteria(usual_with_average())
    var uneven = decel_from_trigger(List.filled_by<F64?>(12, i => if i == 6 { 2.0 } else { 0.0 }))
    uneven.times_s = [-1.0, 0.0, 0.1, 0.2, 0.3, 0.4, 0.5, 1.5, 2.5, 3.0, 4.0, 5.0, 6.0]
    expect stretches_in(bench.compare_runs(steady(0.0), uneven))
      == ["decel outside_average 0 to 3 by 1"]
  })
}

test "a span with data missing isn't used, and the gap stays" with scenarios {
  with_bench(bench => {
    bench.set_criteria(usual_with_average())
    report =
      bench.compare_runs(decel_from_trigger([0.0, 0.0, 0.0, none, 0.0, 0.0, 0.0]), steady(1.0))
    expect stretches_in(report) == [
      "decel gap 2 to 4",
      "decel outside_average 0 to 2 by 1",
      "decel outside_average 4 to 6 by 1",
    ]

    expect report.text_at("status") == "awaiting_rulings" and figures(report) == "0 0 4 2"
    expect bench.rule(report.text_at("id"), 1) == "awaiting_rulings"
    expect bench.rule(report.text_at("id"), 2) == "incomplete"

    early =
      bench.compare_runs(decel_from_trigger([0.0, 0.0, none, 0.0, 0.0, 0.0, 0.0]), steady(1.0))
    expect stretches_in(early) == ["decel gap 1 to 3", "decel outside_average 3 to 6 by 1"]
  })
}

test "averages come last in the bands' order, and change no other stretch" (
  real: DrawnRun,
  model: DrawnRun,
) {
  (recorded, simulated) = (real.with_lost_pedal(), model.with_lost_pedal())
  bands: List<Band> = [
    averaged_band("c2"),
    Band { channel: "c1", tolerance: 1 },
    averaged_band("c0"),
  ]
  plain_bands = bands.map(band => Band { ..band, average: none })
  without = compared(recorded, simulated, usual_with_bands(plain_bands))
  found = compared(recorded, simulated, usual_with_bands(bands))

  added = ["c2", "c0"].flat_map(channel => {
    alone = compared(recorded, simulated, usual_with_bands([averaged_band(channel)]))
    alone.items.filter(item => item.stretch.kind is :outside_average)
  })

  expect found == Findings { ..without, items: without.items + added }
}
