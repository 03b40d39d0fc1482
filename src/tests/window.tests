// Where the time that's judged ends.
import server/scenarios { power_loss, start }
import /src/criteria { Band, Criteria, Finish }
import /src/series { Upload }
import /src/units { Fixed }
import ./helpers/benches { with_bench }
import ./helpers/comparing { DrawnRun, Few, compared, in_both, one_second }
import ./helpers/runs {
  long_stop, run_from_trigger, run_of, sampled_stop, short_stop, usual_criteria, usual_with_bands,
}
import ./helpers/scenes { outcome, set_criteria, stretches_in }

// With no finish, it ends with the recording. Each run's times and time 0 are rounded to a
// microsecond, so two that end together may seem not to.

test "all of a long recording has to be simulated" {
  long = run_of(long_stop + [0.0, 0.0])
  expect compared(long, run_of(long_stop)).items == in_both(:not_simulated, 4, 6)
  expect compared(run_of(long_stop), long).items.is_empty()
}

test "two runs that both stop early don't agree about the rest" {
  criteria = Criteria { ..usual_criteria, min_duration_s: 4 }
  found = compared(run_of(long_stop[..3]), run_of(long_stop[..3]), criteria)
  expect found.items == in_both(:gap, 1, 4)
  expect found.time_in("decel", :gap) == 3 * one_second
    and found.time_agreeing("decel") == one_second
}

type Rate = Int where 1 <= it <= 1_024
type Micros = Int where 0 <= it < 1_000_000

test "a run agrees with itself at any rate, whatever the two clocks are" (
  rate: Rate,
  real: (i16, Micros),
  model: (i16, Micros),
) {
  starts = [real, model].map(((seconds, micros)) => F64(seconds) + F64(micros) / 1e6)

  // At 128 Hz, every other time is halfway between two microseconds.
  for hertz in [rate, 128] {
    expect compared(sampled_stop(hertz, starts[0]), sampled_stop(hertz, starts[1])).items == []
  }
}

test "only with no finish does a simulation that's one or two microseconds short end the window" {
  (short_by, spare, has_finish) = (each(-3..=4), each(-1..=4), each(false, true))
  var simulated = run_of(long_stop), criteria = usual_criteria
  simulated.times_s[5] -= F64(short_by) / 1e6
  criteria.max_step_s = 2
  criteria.min_duration_s = Fixed.units(4 * one_second - spare)
  if has_finish { criteria.finish = Finish { channel: "decel", threshold: 3 } }

  found = compared(run_of(long_stop), simulated, criteria)
  cut = if has_finish { min(short_by, 0) } else if short_by is 1 | 2 { short_by } else { 0 }
  expect found.duration == 4 * one_second - min(cut, spare)
  expect found.items.is_empty() == (found.duration <= 4 * one_second - max(short_by, 0))
}

test "a perfect run at 128 Hz is accepted" with scenarios {
  with_bench(bench => {
    report = bench.compare_runs(sampled_stop(128, start: 30.000001), sampled_stop(128, start: 0.0))
    expect stretches_in(report) == [] and outcome(report) == "accepted over 4.285714 s"
  })
}

// Its last row is at `end`, and the others are a second apart.
fn ending_at(end: F64, decel: [F64?] = short_stop + [3.0]) -> Upload {
  var run = run_of(decel)
  run.times_s[decel.size - 1] = end
  run
}

test "a simulation may end two microseconds early, and not three" with scenarios {
  with_bench(bench => {
    expect outcome(bench.compare_runs(ending_at(5.0), ending_at(4.999998)))
      == "accepted over 3.999998 s"

    report = bench.compare_runs(ending_at(5.0), ending_at(4.999997))
    expect outcome(report) == "incomplete over 4 s"
    expect stretches_in(report)
      == ["decel not_simulated 3.999997 to 4", "pedal not_simulated 3.999997 to 4"]
  })
}

test "a simulation that ends early doesn't hide a null in the recording's last row" with scenarios {
  with_bench(bench => {
    report = bench.compare_runs(ending_at(5.0, short_stop + [none]), ending_at(4.999999))
    expect outcome(report) == "incomplete over 3.999999 s"
    expect stretches_in(report) == ["decel gap 3 to 3.999999"]
  })
}

test "a null after a row at the window's very end isn't judged, unless the simulation reaches it"
    with scenarios {
  with_bench(bench => {
    var recorded = run_of(short_stop + [3.0, none])
    recorded.times_s = [0.0, 1.0, 2.0, 3.0, 4.0, 4.999999, 5.0]

    early = bench.compare_runs(recorded, ending_at(4.999999))
    expect outcome(early) == "accepted over 3.999999 s" and stretches_in(early) == []

    whole = bench.compare_runs(recorded, ending_at(5.0))
    expect outcome(whole) == "incomplete over 4 s"
    expect stretches_in(whole) == ["decel gap 3.999999 to 4"]
  })
}

test "a simulation that ends early doesn't shorten the least duration" with scenarios {
  with_bench(bench => {
    report = bench.compare_runs(run_of(short_stop), ending_at(3.999999, short_stop))
    expect outcome(report) == "incomplete over 3 s"
    expect stretches_in(report)
      == ["decel not_simulated 2.999999 to 3", "pedal not_simulated 2.999999 to 3"]
  })
}

// With a finish, it ends with the maneuver.

const on_speed = usual_with_bands([Band { channel: "speed", tolerance: 10 }])
const until_standstill = Criteria { ..on_speed, finish: Finish { channel: "speed", threshold: 5 } }

fn speed(values: [F64?]) -> Upload { run_from_trigger("speed", values) }

const slowing: List<F64?> = [100.0, 75.0, 50.0, 25.0, 5.0, 0.0, none, 30.0]

test "what follows the finish isn't judged, but is stored" with scenarios {
  with_bench(bench => {
    bench.set_criteria(until_standstill)
    report = bench.compare_runs(speed(slowing), speed(slowing[..5]))
    expect outcome(report) == "accepted over 4 s"

    recording = bench.team.lead.get("/recordings/{report.text_at("recording")}/series")
    expect recording.json_at("channels.speed.8") == "30.000000"

    early =
      bench.compare_runs(speed([100.0, 0.0, 0.0, 0.0, 0.0]), speed([100.0, 0.0, 0.0, 0.0, 50.0]))
    expect outcome(early) == "accepted over 3 s"

    simulation = bench.team.lead.get("/comparisons/{early.text_at("id")}/series")
    expect simulation.json_at("channels.speed.5") == "50.000000"
  })
}

test "the window ends when the later run finishes" with scenarios {
  with_bench(bench => {
    bench.set_criteria(until_standstill)
    weak = bench.compare_runs(speed(slowing), speed([100.0, 80.0, 60.0, 35.0, 20.0, 0.0]))
    expect outcome(weak) == "awaiting_rulings over 5 s"
    expect stretches_in(weak) == ["speed outside_band 3 to 5 by 15"]

    strong = bench.compare_runs(speed(slowing), speed([100.0, 75.0, 50.0, 0.0, 0.0]))
    expect outcome(strong) == "awaiting_rulings over 4 s"
    expect stretches_in(strong) == ["speed outside_band 2 to 4 by -25"]
  })
}

test "a run that never finishes has data missing" with scenarios {
  with_bench(bench => {
    bench.set_criteria(until_standstill)
    cut_off = bench.compare_runs(speed(slowing[..4]), speed(slowing[..5]))
    expect outcome(cut_off) == "incomplete over 4 s"
    expect stretches_in(cut_off) == ["speed gap 3 to 4", "pedal gap 3 to 4"]

    recorded = speed([100.0, 75.0, 50.0, 25.0, 5.0, 0.0, 0.0])
    creeping = bench.compare_runs(recorded, speed([100.0, 75.0, 50.0, 25.0, 6.0, 6.0]))
    expect outcome(creeping) == "incomplete over 6 s"
    expect stretches_in(creeping) == ["speed not_simulated 5 to 6", "pedal not_simulated 5 to 6"]
  })
}

test "a finish is shown with its criteria, and setting or dropping one reopens nothing"
    with scenarios {
  with_bench(bench => {
    bench.set_criteria(on_speed)
    whole = bench.compare_runs(speed(slowing), speed(slowing[..5]))
    expect outcome(whole) == "incomplete over 7 s" and not whole.contains("finish")

    shown = `{"channel":"speed","threshold":5.000000}`
    expect set_criteria(bench.team.specialist, until_standstill).json_at("criteria.finish") == shown
    ended = bench.compare_runs(speed(slowing), speed(slowing[..5]))
    expect ended.json_at("criteria.finish") == shown

    power_loss()
    start([])
    expect bench.team.modeler.get("/criteria/braking").json_at("criteria.finish") == shown
    expect not set_criteria(bench.team.specialist, on_speed).contains("finish")
    for report in [whole, ended] {
      expect bench.report(report.text_at("id")).body == report.body
    }
  })
}

fn DrawnRun.plain_finish(self, channel: Int, threshold: Int) -> Int {
  for at in 1..@rows.size {
    if @level(channel, at) is some(level) and -threshold <= level <= threshold { return at }
  }

  @rows.size
}

test "a finish ends the window as in a plain version, and the rest is judged as before" (
  real: DrawnRun,
  model: DrawnRun,
  least: Few,
) {
  criteria = Criteria {
    ..usual_criteria,
    bands: ["c0", "c1"].map(channel => Band { channel, tolerance: 1 }),
    min_duration_s: Fixed.units(least * one_second),
  }

  for threshold in 0..=2 {
    finish = Finish { channel: "c1", threshold: Fixed.units(threshold * one_second) }
    found = compared(real.upload(), model.upload(), Criteria { ..criteria, finish })
    seconds = max(max(real.plain_finish(1, threshold), model.plain_finish(1, threshold)), least)

    trimmed = DrawnRun { ..real, rows: copy real.rows.first_items(seconds + 1) }
    fixed = Criteria { ..criteria, min_duration_s: Fixed.units(seconds * one_second) }
    expect found == compared(trimmed.upload(), model.upload(), fixed)
  }
}
