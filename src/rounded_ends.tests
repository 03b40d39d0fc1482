// Each run's times and time 0 are rounded to a microsecond, so two that end together may seem not
// to.
import server/scenarios
import ./series { Upload }
import ./tests/helpers/benches { with_bench }
import ./tests/helpers/runs { run_of, sampled_stop, short_stop }
import ./tests/helpers/scenes { outcome, stretches_in }

with scenarios

test "a perfect run at 128 Hz is accepted" {
  with_bench(bench => {
    report = bench.compare_runs(sampled_stop(128, start: 30.000001), sampled_stop(128, start: 0.0))
    expect stretches_in(report) == [] and outcome(report) == "accepted over 4.285714 s"
  })
}

// Its last row is at `end`, and the others are a second apart.
fn ending_at(end: F64, decel: [F64?] = short_stop + [3.0]) -> Upload {
  var run = run_of(decel)
  run.times_s[decel.size - 1] = end
  run
}

test "a simulation may end two microseconds early, and not three" {
  with_bench(bench => {
    expect outcome(bench.compare_runs(ending_at(5.0), ending_at(4.999998)))
      == "accepted over 3.999998 s"

    report = bench.compare_runs(ending_at(5.0), ending_at(4.999997))
    expect outcome(report) == "incomplete over 4 s"
    expect stretches_in(report)
      == ["decel not_simulated 3.999997 to 4", "pedal not_simulated 3.999997 to 4"]
  })
}

test "a simulation that ends early doesn't hide a null in the recording's last row" {
  with_bench(bench => {
    report = bench.compare_runs(ending_at(5.0, short_stop + [none]), ending_at(4.999999))
    expect outcome(report) == "incomplete over 3.999999 s"
    expect stretches_in(report) == ["decel gap 3 to 3.999999"]
  })
}

test "a simulation that ends early doesn't shorten the least duration" {
  with_bench(bench => {
    report = bench.compare_runs(run_of(short_stop), ending_at(3.999999, short_stop))
    expect outcome(report) == "incomplete over 3 s"
    expect stretches_in(report)
      == ["decel not_simulated 2.999999 to 3", "pedal not_simulated 2.999999 to 3"]
  })
}
