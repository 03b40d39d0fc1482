// A comparison lists at most 2,000 stretches, and a run can't hide behind having more.
import server/scenarios { power_loss, start }
import /src/criteria { Band }
import /src/series { Upload }
import ./helpers/benches { with_bench }
import ./helpers/comparing { averaged_band, compared, refusal_code }
import ./helpers/runs { decel_from_trigger, run_of, steady, usual_with_average, usual_with_bands }
import ./helpers/scenes { refusal, retract, rule, withdraw }

test "too many stretches are never listed in part" {
  for (count, listed) in [(2_000, 2_000), (2_001, 0)] {
    flat = List.filled<F64?>(2 * count + 2, 0.0)
    noisy = List.filled_by<F64?>(flat.size, i => if i % 2 == 0 { 5.0 } else { 0.0 })
    found = compared(run_of(flat), run_of(noisy))
    expect found.items.size == listed and found.too_many_stretches == (count > 2_000)
  }
}

test "the limit on stretches is for all of the channels together" {
  bands: List<Band> = [
    Band { channel: "decel", tolerance: 1 },
    Band { channel: "yaw", tolerance: 1 },
  ]
  var flat = run_of(List.filled<F64?>(2_004, 0.0)), noisy = copy flat
  for band in bands {
    flat.channels[band.channel] = List.filled<F64?>(2_004, 0.0)
    noisy.channels[band.channel] =
      List.filled_by<F64?>(2_004, i => if i % 2 == 0 { 5.0 } else { 0.0 })
  }

  expect compared(flat, noisy, usual_with_bands(bands)).too_many_stretches
}

test "one stretch outside the band is noticed wherever it lies among too many gaps" {
  bands: List<Band> = ["decel", "yaw"].map(channel => Band { channel, tolerance: 1 })
  criteria = usual_with_bands(bands)
  var flat = run_of(List.filled<F64?>(6_010, 0.0))
  flat.channels["yaw"] = List.filled<F64?>(6_010, 0.0)

  (lost, gap_count) = (each("decel", "yaw", "pedal"), each(1_999, 2_000, 2_001))
  var recorded = copy flat
  edit values = recorded.channels.get(lost) else panic("it has that channel")
  for i in 1..=gap_count { values[2 + 3 * i] = none }
  expect refusal_code(recorded, flat, criteria)
    == if gap_count > 2_000 { "too_many_stretches" } else { "none" }

  var simulated = copy flat
  edit spiked = simulated.channels.get(each("decel", "yaw")) else panic("it has that channel")
  spiked[each(2, 6_008)] = 5.0
  found = compared(recorded, simulated, criteria)
  expect found.too_many_stretches == (gap_count >= 2_000)
  expect found.items.size == if gap_count >= 2_000 { 0 } else { 2_000 }
}

test "a stretch outside an average counts towards the limit, and is noticed among too many gaps" {
  criteria = usual_with_bands([averaged_band("decel"), averaged_band("yaw")])
  var flat = run_of(List.filled<F64?>(6_020, 0.0))
  flat.channels["yaw"] = List.filled<F64?>(6_020, 0.0)

  (lost, gap_count) = (each("decel", "yaw", "pedal"), each(1_999, 2_000, 2_001))
  var recorded = copy flat
  edit values = recorded.channels.get(lost) else panic("it has that channel")
  for i in 1..=gap_count { values[2 + 3 * i] = none }

  var simulated = copy flat
  edit drifting = simulated.channels.get(each("decel", "yaw")) else panic("it has that channel")
  for i in 6_015..6_020 { drifting[i] = 1.0 }
  found = compared(recorded, simulated, criteria)
  expect found.too_many_stretches == (gap_count >= 2_000)
  expect found.items.size == if gap_count >= 2_000 { 0 } else { 2_000 }
}

// Its decel is 0, but for `count` samples that are `spacing` apart.
fn long_run(size: Int, odd_value: F64? = 0.0, spacing: Int = 1, count: Int = 0) -> Upload {
  var decel = List.filled<F64?>(size, 0.0)
  for i in 1..=count { decel[i * spacing] = odd_value }
  run_of(decel)
}

test "a run that leaves the band 2,001 times is rejected, and blocks until it's withdrawn"
    with scenarios {
  with_bench(bench => {
    _ = bench.approve()
    report = bench.compare_runs(long_run(4_004), long_run(4_004, 3.0, spacing: 2, count: 2_001))
    expect report.status() == 201 and report.text_at("status") == "rejected"
    expect report.json_at("too_many_stretches") == "true"
    expect report.json_at("stretches") == "[]" and report.json_at("channels") == "[]"

    (team, id) = (bench.team, report.text_at("id"))
    for _ in 0..2 {
      expect rule(team.specialist, id, 0, "accept").status() == 404
      expect bench.sign().status() == 409
      expect bench.standing() == "rejected_comparison"
      expect bench.report(id).body == report.body
      expect team.lead.get("/comparisons/{id}/series").int_at("times_s.size") == 4_004
      power_loss()
      start([])
    }

    expect retract(team.modeler, id).text_at("status") == "retracted"
    expect bench.standing() == "rejected_comparison"
    expect withdraw(team.lead, id).text_at("status") == "withdrawn"
    expect bench.standing() == "approved"
  })
}

test "2,000 stretches await their rulings" with scenarios {
  with_bench(bench => {
    _ = bench.approve()
    report = bench.compare_runs(long_run(4_004), long_run(4_004, 3.0, spacing: 2, count: 2_000))
    expect report.text_at("status") == "awaiting_rulings"
    expect report.int_at("stretches.size") == 2_000
    expect report.json_at("too_many_stretches") == "false"
  })
}

test "2,001 gaps and nothing else are refused, and don't count against the model" with scenarios {
  with_bench(bench => {
    _ = bench.approve()
    recording = bench.record(long_run(6_005, none, spacing: 3, count: 2_001))
    expect refusal(bench.submit(recording, long_run(6_005))) == "422 too_many_stretches"
    expect bench.comparisons().int_at("items.size") == 1 and bench.standing() == "approved"
  })
}

fn bumpy(end: Int) -> Upload {
  decel_from_trigger(List.filled_by<F64?>(end + 1, at => if at % 3 == 1 { 2.0 } else { 0.0 }))
}

test "2,001 stretches outside the average are rejected, and 2,000 await their rulings"
    with scenarios {
  with_bench(bench => {
    bench.set_criteria(usual_with_average(over_s: 1))
    worst = bench.compare_runs(steady(0.0, size: 6_004), bumpy(6_003))
    expect worst.text_at("status") == "rejected" and worst.json_at("too_many_stretches") == "true"
    expect bench.standing() == "rejected_comparison"

    most = bench.compare_runs(steady(0.0, size: 6_001), bumpy(6_000))
    expect most.text_at("status") == "awaiting_rulings" and most.int_at("stretches.size") == 2_000
  })
}
