// A doubtful run is submitted for a model that's already signed, and mustn't go unnoticed.
import server/scenarios { power_loss, start }
import ./series { Upload }
import ./tests/helpers/benches { with_bench }
import ./tests/helpers/runs { run_of, run_with_pedal, usual_criteria, with_pedal_band }
import ./tests/helpers/scenes { refusal, retract, rule, stretches_in, withdraw }

with scenarios

test "runs that were triggered in opposite directions aren't compared" {
  with_bench(bench => {
    bench.set_criteria(each(usual_criteria, with_pedal_band))
    _ = bench.approve()
    mirrored = run_with_pedal([0.0, -0.5, -1.0, -1.0, -1.0])
    expect refusal(bench.submit(bench.record(), mirrored)) == "422 other_direction"
    expect refusal(bench.submit(bench.record(mirrored))) == "422 other_direction"

    expect bench.comparisons().int_at("items.size") == 1 and bench.standing() == "approved"
    expect bench.compare_runs(mirrored, mirrored).text_at("status") == "accepted"
  })
}

test "a recording that loses the driver's input is incomplete" {
  with_bench(bench => {
    (criteria, band_count) = each((usual_criteria, 1), (with_pedal_band, 2))
    bench.set_criteria(criteria)
    _ = bench.approve()
    report = bench.compare_runs(recorded: run_with_pedal([0.0, 0.5, 1.0, none, none]))
    expect report.text_at("status") == "incomplete"
    expect stretches_in(report) == ["pedal gap 1 to 3"]
    expect report.text_at("channels.0.channel") == "decel"
    expect report.int_at("channels.size") == band_count
    expect bench.standing() == "approved"
  })
}

test "a trigger channel with no band has to be simulated, but needn't match" {
  with_bench(bench => {
    _ = bench.approve()
    lost = run_with_pedal([0.0, 0.5, 1.0, 1.0, none], decel: [0.0, 2.0, 6.5, 8.0, 3.0])
    report = bench.compare_runs(simulated: lost)
    expect stretches_in(report)
      == ["decel outside_band 0 to 2 by -1.5", "pedal not_simulated 2 to 3"]
    expect report.text_at("status") == "awaiting_rulings"
    expect bench.rule(report.text_at("id"), 0) == "incomplete"

    softer = run_with_pedal([0.0, 0.5, 0.7, 0.7, 0.7])
    expect bench.compare_runs(simulated: softer).text_at("status") == "accepted"
  })
}

// Its decel is 0, but for `count` samples that are `spacing` apart.
fn long_run(size: Int, odd_value: F64? = 0.0, spacing: Int = 1, count: Int = 0) -> Upload {
  var decel = List.filled<F64?>(size, 0.0)
  for i in 1..=count { decel[i * spacing] = odd_value }
  run_of(decel)
}

test "a run that leaves the band 2,001 times is rejected, and blocks until it's withdrawn" {
  with_bench(bench => {
    _ = bench.approve()
    report = bench.compare_runs(long_run(4_004), long_run(4_004, 3.0, spacing: 2, count: 2_001))
    expect report.status() == 201 and report.text_at("status") == "rejected"
    expect report.json_at("too_many_stretches") == "true"
    expect report.json_at("stretches") == "[]" and report.json_at("channels") == "[]"

    (team, id) = (bench.team, report.text_at("id"))
    for _ in 0..2 {
      expect rule(team.specialist, id, 0, "accept").status() == 404
      expect bench.sign().status() == 409
      expect bench.standing() == "rejected_comparison"
      expect bench.report(id).body == report.body
      expect team.lead.get("/comparisons/{id}/series").int_at("times_s.size") == 4_004
      power_loss()
      start([])
    }

    expect retract(team.modeler, id).text_at("status") == "retracted"
    expect bench.standing() == "rejected_comparison"
    expect withdraw(team.lead, id).text_at("status") == "withdrawn"
    expect bench.standing() == "approved"
  })
}

test "2,000 stretches await their rulings" {
  with_bench(bench => {
    _ = bench.approve()
    report = bench.compare_runs(long_run(4_004), long_run(4_004, 3.0, spacing: 2, count: 2_000))
    expect report.text_at("status") == "awaiting_rulings"
    expect report.int_at("stretches.size") == 2_000
    expect report.json_at("too_many_stretches") == "false"
  })
}

test "2,001 gaps and nothing else are refused, and don't count against the model" {
  with_bench(bench => {
    _ = bench.approve()
    recording = bench.record(long_run(6_005, none, spacing: 3, count: 2_001))
    expect refusal(bench.submit(recording, long_run(6_005))) == "422 too_many_stretches"
    expect bench.comparisons().int_at("items.size") == 1 and bench.standing() == "approved"
  })
}

test "each wrong sample of a sparse simulation needs a ruling" {
  with_bench(bench => {
    _ = bench.approve()
    var sparse = run_with_pedal([0.0, 0.5, 1.0, 1.0], decel: [0.0, 2.0, 50.0, 50.0])
    sparse.times_s = [0.0, 1.0, 2.5, 4.0]
    report = bench.compare_runs(simulated: sparse)
    expect stretches_in(report) == [
      "decel not_simulated 0 to 1.5",
      "decel outside_band 1.5 to 1.5 by 42",
      "decel not_simulated 1.5 to 3",
      "decel outside_band 3 to 3 by 47",
      "pedal not_simulated 0 to 3",
    ]

    expect report.text_at("status") == "awaiting_rulings"
    expect bench.standing() == "awaiting_rulings"
    expect bench.rule(report.text_at("id"), 1) == "awaiting_rulings"
    expect bench.rule(report.text_at("id"), 3) == "incomplete" and bench.standing() == "approved"
  })
}

test "a recorded sample between two gaps counts if it's outside the band, and never as agreement" {
  with_bench(bench => {
    _ = bench.approve()
    recorded = run_of([0.0, 2.0, none, 8.0, none])
    outside = bench.compare_runs(recorded, run_of([0.0, 2.0, 8.0, 6.5, 3.0]))
    expect outside.text_at("status") == "awaiting_rulings"
    expect stretches_in(outside)
      == ["decel gap 0 to 2", "decel outside_band 2 to 2 by -1.5", "decel gap 2 to 3"]

    inside = bench.compare_runs(recorded, run_of([0.0, 2.0, 8.0, 7.0, 3.0]))
    expect inside.text_at("status") == "incomplete"
    expect stretches_in(inside) == ["decel gap 0 to 3"]
    expect inside.json_at("channels.0.agreeing_s") == "0.000000"
  })
}
