// Missing data never counts as agreement, and hides nothing that's known around it.
import server/scenarios
import /src/criteria { Band }
import ./helpers/benches { with_bench }
import ./helpers/comparing { DrawnRun, compared, in_both }
import ./helpers/runs {
  long_stop, run_of, run_with_pedal, stop_with_dropout, two_misses, usual_criteria,
  usual_with_bands, with_pedal_band,
}
import ./helpers/scenes { rule, stretches_in }

test "samples that are left out make a gap, as nulls do" {
  var sparse = run_of(long_stop)
  _ = sparse.times_s.remove(3)
  for _, edit values in sparse.channels { _ = values.remove(3) }
  expect compared(sparse, run_of(long_stop)).items == in_both(:gap, 1, 3)
}

test "a trigger channel with no band comes last, with the stretches of a band that it can't leave" (
  real: DrawnRun,
  model: DrawnRun,
) {
  (recorded, simulated) = (real.with_lost_pedal(), model.with_lost_pedal())
  band = Band { channel: "c1", tolerance: 1 }
  unbanded = usual_with_bands([band])
  banded = usual_with_bands([band, Band { channel: "pedal", tolerance: 4 }])
  expect compared(recorded, simulated, unbanded) == compared(recorded, simulated, banded)
}

test "a gap is reported apart from the time that agrees" with scenarios {
  with_bench(bench => {
    report = bench.compare(stop_with_dropout, long_stop)
    expect report.text_at("stretches.0.kind") == "gap"
    expect report.json_at("channels.0.gap_s") == "2.000000"
    expect report.json_at("channels.0.agreeing_s") == "2.000000"
  })
}

test "no ruling turns a gap into agreement" with scenarios {
  with_bench(bench => {
    id = bench.compare(stop_with_dropout, two_misses).text_at("id")
    expect rule(bench.team.specialist, id, 0, "accept").status() == 201
    expect rule(bench.team.specialist, id, 1, "accept").text_at("error") == "no_data"
    expect bench.rule(id, 2) == "incomplete"
  })
}

test "a recording that loses the driver's input is incomplete" with scenarios {
  with_bench(bench => {
    (criteria, band_count) = each((usual_criteria, 1), (with_pedal_band, 2))
    bench.set_criteria(criteria)
    _ = bench.approve()
    report = bench.compare_runs(recorded: run_with_pedal([0.0, 0.5, 1.0, none, none]))
    expect report.text_at("status") == "incomplete"
    expect stretches_in(report) == ["pedal gap 1 to 3"]
    expect report.text_at("channels.0.channel") == "decel"
    expect report.int_at("channels.size") == band_count
    expect bench.standing() == "approved"
  })
}

test "a trigger channel with no band has to be simulated, but needn't match" with scenarios {
  with_bench(bench => {
    _ = bench.approve()
    lost = run_with_pedal([0.0, 0.5, 1.0, 1.0, none], decel: [0.0, 2.0, 6.5, 8.0, 3.0])
    report = bench.compare_runs(simulated: lost)
    expect stretches_in(report)
      == ["decel outside_band 0 to 2 by -1.5", "pedal not_simulated 2 to 3"]
    expect report.text_at("status") == "awaiting_rulings"
    expect bench.rule(report.text_at("id"), 0) == "incomplete"

    softer = run_with_pedal([0.0, 0.5, 0.7, 0.7, 0.7])
    expect bench.compare_runs(simulated: softer).text_at("status") == "accepted"
  })
}

test "each wrong sample of a sparse simulation needs a ruling" with scenarios {
  with_bench(bench => {
    _ = bench.approve()
    var sparse = run_with_pedal([0.0, 0.5, 1.0, 1.0], decel: [0.0, 2.0, 50.0, 50.0])
    sparse.times_s = [0.0, 1.0, 2.5, 4.0]
    report = bench.compare_runs(simulated: sparse)
    expect stretches_in(report) == [
      "decel not_simulated 0 to 1.5",
      "decel outside_band 1.5 to 1.5 by 42",
      "decel not_simulated 1.5 to 3",
      "decel outside_band 3 to 3 by 47",
      "pedal not_simulated 0 to 3",
    ]

    expect report.text_at("status") == "awaiting_rulings"
    expect bench.standing() == "awaiting_rulings"
    expect bench.rule(report.text_at("id"), 1) == "awaiting_rulings"
    expect bench.rule(report.text_at("id"), 3) == "incomplete" and bench.standing() == "approved"
  })
}

test "a recorded sample between two gaps counts if it's outside the band, and never as agreement"
    with scenarios {
  with_bench(bench => {
    _ = bench.approve()
    recorded = run_of([0.0, 2.0, none, 8.0, none])
    outside = bench.compare_runs(recorded, run_of([0.0, 2.0, 8.0, 6.5, 3.0]))
    expect outside.text_at("status") == "awaiting_rulings"
    expect stretches_in(outside)
      == ["decel gap 0 to 2", "decel outside_band 2 to 2 by -1.5", "decel gap 2 to 3"]

    inside = bench.compare_runs(recorded, run_of([0.0, 2.0, 8.0, 7.0, 3.0]))
    expect inside.text_at("status") == "incomplete"
    expect stretches_in(inside) == ["decel gap 0 to 3"]
    expect inside.json_at("channels.0.agreeing_s") == "0.000000"
  })
}
