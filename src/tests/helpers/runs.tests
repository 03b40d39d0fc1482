// The criteria and the runs that tests start from.
import /src/conditions { Condition }
import /src/criteria { Average, Band, Criteria, Trigger }
import /src/series { Upload }
import /src/units { Magnitude, Seconds }

pub const dry_100 = Condition { maneuver: :braking, surface: "dry", speed_kmh: 100 }

pub const decel_band = Band { channel: "decel", tolerance: 1 }

// These are README.md's.
pub const usual_criteria = Criteria {
  trigger: Trigger { channel: "pedal", threshold: 0.5 },
  bands: [decel_band],
  min_duration_s: 3,
  max_step_s: 1,
}

pub fn usual_with_bands(bands: [Band]) -> Criteria {
  Criteria { ..usual_criteria, bands: copy bands }
}

pub fn usual_with_tolerance(tolerance: Magnitude) -> Criteria {
  usual_with_bands([Band { ..decel_band, tolerance }])
}

// The band is wide enough for noise, at 2.
pub fn usual_with_average(over_s: Seconds = 2, tolerance: Magnitude = 0.5) -> Criteria {
  usual_with_bands([
    Band { channel: "decel", tolerance: 2, average: Average { over_s, tolerance } },
  ])
}

// The driver's input has to match too.
pub const with_pedal_band =
  usual_with_bands([decel_band, Band { channel: "pedal", tolerance: 0.1 }])

// README.md's recording, which lasts for 3 s after the trigger, and its simulation.
pub const short_stop: List<F64?> = [0.0, 2.0, 8.0, 8.0, 3.0]
pub const too_weak: List<F64?> = [0.0, 2.0, 6.5, 8.0, 3.0]

// This lasts for 4 s, which leaves room for a gap between two stretches.
pub const long_stop: List<F64?> = [0.0, 2.0, 8.0, 8.0, 8.0, 3.0]
pub const stop_with_dropout: List<F64?> = [0.0, 2.0, 8.0, none, 8.0, 3.0]

// It's outside `long_stop`'s band around 1 s after the trigger, and again at 4 s.
pub const two_misses: List<F64?> = [0.0, 2.0, 5.0, 8.0, 8.0, 4.5]

// A run with a sample each second, whose pedal reaches its threshold at the second one.
pub fn run_of(decel: [F64?], start: F64 = 0.0) -> Upload {
  pedal = List.filled_by<F64?>(decel.size, i => min(F64(i) / 2.0, 1.0))
  Upload {
    times_s: List.filled_by(decel.size, i => start + F64(i)),
    channels: Map.of_pairs([("pedal", pedal), ("decel", copy decel)]),
  }
}

pub fn run_with_pedal(pedal: [F64?], decel: [F64?] = short_stop) -> Upload {
  var run = run_of(decel)
  run.channels["pedal"] = copy pedal
  run
}

// The channel has these values at 0 s, 1 s and so on, and the first of them at -1 s too.
pub fn run_from_trigger(channel: Str, values: [F64?]) -> Upload {
  rows = [values[0]] + values
  pedal = List.filled_by<F64?>(rows.size, i => min(F64(i) / 2.0, 1.0))
  Upload {
    times_s: List.filled_by(rows.size, i => F64(i - 1)),
    channels: Map.of_pairs([("pedal", pedal), (copy channel, rows)]),
  }
}

pub fn decel_from_trigger(values: [F64?]) -> Upload { run_from_trigger("decel", values) }

pub fn steady(value: F64, size: Int = 7) -> Upload {
  decel_from_trigger(List.filled<F64?>(size, value))
}

// Five seconds of braking, with `rate` samples in each, on a clock that begins at `start`.
pub fn sampled_stop(rate: Int, start: F64) -> Upload {
  times = List.filled_by(5 * rate + 1, i => F64(i) / F64(rate))
  Upload {
    times_s: times.map(t => start + t),
    channels: Map.of_pairs([
      ("pedal", times.map(t => some(min(1.0, 0.7 * t)))),
      ("decel", times.map(t => some(min(8.0, 4.0 * t)))),
    ]),
  }
}
