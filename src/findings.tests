import json
import ./criteria { Band }
import ./series { Upload }
import ./tests/helpers/comparing { DrawnRun, Few, averaged_band, compared, in_decel, one_second }
import ./tests/helpers/runs { long_stop, run_of, usual_criteria, usual_with_bands, with_pedal_band }
import ./units { Fixed }

test "a spike between two recorded samples is found" {
  simulated = json.decode<Upload>(
    `{"times_s": [0, 1, 2, 2.5, 3, 4, 5], "channels": {"pedal": [0, 0.5, 1, 1, 1, 1, 1], "decel": [0, 2, 8, 20, 8, 8, 3]}}`
  )
  expect compared(run_of(long_stop), simulated).items == [in_decel(:outside_band, 1, 2, 12_000_000)]
}

test "a stretch that's only just outside the band isn't reported as inside it" {
  var simulated = run_of([0.0, 0.0, 0.0, -1.0, 0.0, 0.0, 0.0])
  simulated.times_s = [0.0, 1.0, 2.0, 2.5, 3.0, 4.0, 5.0]
  expect compared(run_of([0.0, 0.0, 0.0, 0.000001, 0.0, 0.0]), simulated).items
    == [in_decel(:outside_band, 1, 2, -1_000_001)]
}

test "each channel has its own band and its own stretches" {
  var simulated = run_of([0.0, 2.0, 8.0, 8.5, 8.0, 3.0])
  simulated.channels["pedal"] = [0.0, 0.5, 1.0, 1.5, 1.0, 1.0]
  found = compared(run_of(long_stop), simulated, with_pedal_band)
  expect found.items == [Finding { ..in_decel(:outside_band, 1, 3, 500_000), channel: "pedal" }]
  expect found.time_agreeing("decel") == 4 * one_second
    and found.time_agreeing("pedal") == 2 * one_second
}

test "the extremes of every range can be compared" {
  criteria = Criteria {
    ..usual_criteria,
    bands: [Band { channel: "decel", tolerance: 1_000_000_000 }],
    min_duration_s: 3_600,
    max_step_s: 3_600,
  }

  var high = run_of([1e9, 1e9, 1e9]), low = run_of([-1e9, -1e9, -1e9])
  high.times_s = [-4e9, -4e9 + 3600.0, -4e9 + 7200.0]
  low.times_s = [4e9 - 7200.0, 4e9 - 3600.0, 4e9]
  expect compared(high, low, criteria).items
    == [in_decel(:outside_band, 0, 3_600, -2_000_000_000_000_000)]
}

// A plain version, from the uploads to the findings.

// The kind of stretch that the second from `at` belongs in, if any.
fn plain_kind(real: DrawnRun, model: DrawnRun, channel: Int, tolerance: Int, at: Int) -> Kind? {
  (some(a), some(b)) = (real.level(channel, at), real.level(channel, at + 1)) else return :gap
  (some(c), some(d)) =
    (model.level(channel, at), model.level(channel, at + 1)) else return :not_simulated
  if (c - a).abs() > tolerance or (d - b).abs() > tolerance { :outside_band } else { none }
}

test "findings match a plain version" (real: DrawnRun, model: DrawnRun, least: Few) {
  tolerances = [(2, 0), (0, 2), (1, 1)]
  criteria = Criteria {
    ..usual_criteria,
    bands: tolerances.map(((channel, tolerance)) => Band {
      channel: "c{channel}",
      tolerance: Fixed.units(tolerance * one_second),
    }),
    min_duration_s: Fixed.units(least * one_second),
  }

  found = compared(real.upload(), model.upload(), criteria)
  seconds = max(real.rows.size - 1, least)
  expect found.recorded_onset == (real.lead_in + real.start) * one_second
  expect found.simulated_onset == (model.lead_in + model.start) * one_second
  expect found.duration == seconds * one_second

  for (channel, tolerance) in tolerances {
    name = "c{channel}"
    kinds = List.filled_by(seconds, at => plain_kind(real, model, channel, tolerance, at))
    for at, kind in kinds {
      item = found.items.first_where(
        it => it.channel == name and it.stretch.from <= at * one_second < it.stretch.to
      )
      expect item?.stretch.kind == kind
    }

    expect found.time_agreeing(name) == kinds.count(kind => kind is none) * one_second
    for kind in Kind.all {
      expect found.time_in(name, kind) == kinds.count(it => it == kind) * one_second
    }
  }
}

test "each moment counts towards one of a channel's five figures" (
  real: DrawnRun,
  model: DrawnRun,
) {
  found = compared(real.upload(), model.upload(), usual_with_bands([averaged_band("c0", 2)]))

  // Here the kind only changes on a whole second. Averages are listed last, so others come first.
  kinds = List.filled_by(found.duration / one_second, at => {
    found.items
      .first_where(it => it.channel == "c0" and it.stretch.from <= at * one_second < it.stretch.to)
      .map(item => item.stretch.kind)
  })

  expect found.time_agreeing("c0") == kinds.count(kind => kind is none) * one_second
  for kind in Kind.all {
    expect found.time_in("c0", kind) == kinds.count(it => it == kind) * one_second
  }
}
