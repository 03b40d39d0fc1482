// Runs are aligned at the trigger, and aren't compared if they can't be.
import server/scenarios
import /src/criteria { Band }
import /src/findings { Findings }
import ./helpers/benches { with_bench }
import ./helpers/comparing { compared, in_decel, one_second, refusal_code }
import ./helpers/runs {
  long_stop, run_of, run_with_pedal, usual_criteria, usual_with_bands, with_pedal_band,
}
import ./helpers/scenes { refusal }

test "runs on different clocks are aligned at the trigger" {
  found = compared(run_of(long_stop, start: 1_800_000_000.0), run_of(long_stop, start: -7.25))
  expect found == Findings {
    recorded_onset: 1_800_000_001 * one_second,
    simulated_onset: -6_250_000,
    duration: 4 * one_second,
    items: [],
  }
}

test "a model that responds late isn't shifted until it fits" {
  found = compared(run_of(long_stop), run_of([0.0, 0.0, 2.0, 8.0, 8.0, 8.0, 3.0]))
  expect found.items
    == [in_decel(:outside_band, 0, 2, -6_000_000), in_decel(:outside_band, 3, 4, 5_000_000)]
}

test "runs that can't be aligned or lack a channel aren't compared" {
  var lost_onset = run_of(long_stop), no_decel = run_of(long_stop)
  var early_gap = run_of([0.0] + long_stop)
  early_gap.channels["pedal"] = [none, 0.0, 0.5, 1.0, 1.0, 1.0, 1.0]
  lost_onset.channels["pedal"] = [0.0, none, 1.0, 1.0, 1.0, 1.0]
  _ = no_decel.channels.swap_remove("decel")
  for (bad, code) in [
    (lost_onset, "no_onset"),
    (early_gap, "no_onset"),
    (no_decel, "missing_channel"),
  ] {
    expect refusal_code(bad, run_of(long_stop)) == code
      and refusal_code(run_of(long_stop), bad) == code
  }
}

type Input = Int where -3 <= it <= 3  // in quarters, so the threshold is 2

test "runs are compared just when they first reach the threshold in the same direction" (
  real: [Input; 5],
  model: [Input; 5],
) {
  runs = [real, model].map(inputs => {
    var run = run_of(long_stop)
    run.channels["pedal"] = [some(0.0)] + inputs.map(input => some(F64(input) / 4.0))
    run
  })

  expected = match (real.first_where(it => it.abs() >= 2), model.first_where(it => it.abs() >= 2)) {
    (some(a), some(b)) => if a.sign() == b.sign() { "none" } else { "other_direction" }
    else => "no_onset"
  }

  expect refusal_code(runs[0], runs[1]) == expected
}

test "a missing channel or onset is refused first, and then the other direction" {
  bands: List<Band> = [
    Band { channel: "decel", tolerance: 1 },
    Band { channel: "yaw", tolerance: 1 },
  ]
  criteria = usual_with_bands(bands)
  var flat = run_of(List.filled<F64?>(4_004, 0.0))
  flat.channels["yaw"] = List.filled<F64?>(4_004, 0.0)

  // It has too many stretches throughout, and gains one more fault at a time.
  var bad = copy flat
  bad.channels["decel"] = List.filled_by<F64?>(4_004, i => if i % 2 == 0 { 5.0 } else { 0.0 })
  bad.channels["pedal"] = List.filled_by<F64?>(4_004, i => F64(-i.sign()))
  expect refusal_code(flat, bad, criteria) == "other_direction"

  _ = bad.channels.swap_remove("yaw")
  expect refusal_code(flat, bad, criteria) == "missing_channel"

  bad.channels["pedal"] = List.filled<F64?>(4_004, -1.0)
  expect refusal_code(flat, bad, criteria) == "no_onset"
}

test "runs that were triggered in opposite directions aren't compared" with scenarios {
  with_bench(bench => {
    bench.set_criteria(each(usual_criteria, with_pedal_band))
    _ = bench.approve()
    mirrored = run_with_pedal([0.0, -0.5, -1.0, -1.0, -1.0])
    expect refusal(bench.submit(bench.record(), mirrored)) == "422 other_direction"
    expect refusal(bench.submit(bench.record(mirrored))) == "422 other_direction"

    expect bench.comparisons().int_at("items.size") == 1 and bench.standing() == "approved"
    expect bench.compare_runs(mirrored, mirrored).text_at("status") == "accepted"
  })
}

test "a gap that hides the start of a maneuver doesn't leave the rest to be accepted"
    with scenarios {
  with_bench(bench => {
    // The driver brakes twice, and only the second stop is like the simulated one.
    decel: List<F64?> = [0.0, 2.0, 3.0] + long_stop
    whole = bench.record(run_with_pedal([0.0, 0.5, 1.0, 0.0, 0.5, 1.0, 1.0, 1.0, 1.0], decel))
    damaged = bench.record(run_with_pedal([0.0, none, none, 0.0, 0.5, 1.0, 1.0, 1.0, 1.0], decel))

    run = run_of(long_stop)
    expect bench.submit(whole, run).text_at("status") == "awaiting_rulings"
    expect refusal(bench.submit(damaged, run)) == "422 no_onset"
  })
}
