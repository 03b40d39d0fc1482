import json
import ./criteria { Band }
import ./series { Upload }
import ./tests/helpers/runs { long_stop, run_of, sampled_stop, usual_criteria }
import ./units { Fixed }

const second = 1_000_000

fn compared(recorded: Upload, simulated: Upload, criteria: Criteria = usual_criteria) -> Findings {
  compare(Series(recorded), Series(simulated), criteria)
}

fn in_decel(kind: Kind, from: Int, to: Int, worst: Int? = none) -> Finding {
  Finding {
    channel: "decel",
    stretch: Stretch { kind, from: from * second, to: to * second, worst },
  }
}

// Rows that are missing take the driver's input with them.
fn in_both(kind: Kind, from: Int, to: Int) -> List<Finding> {
  missing = in_decel(kind, from, to)
  [missing, Finding { ..missing, channel: "pedal" }]
}

test "runs on different clocks are aligned at the trigger" {
  found = compared(run_of(long_stop, start: 1_800_000_000.0), run_of(long_stop, start: -7.25))
  expect found == Findings {
    recorded_onset: 1_800_000_001 * second,
    simulated_onset: -6_250_000,
    duration: 4 * second,
    items: [],
  }
}

type Rate = Int where 1 <= it <= 1_024
type Micros = Int where 0 <= it < 1_000_000

test "a run agrees with itself at any rate, whatever the two clocks are" (
  rate: Rate,
  real: (i16, Micros),
  model: (i16, Micros),
) {
  starts = [real, model].map(((seconds, micros)) => F64(seconds) + F64(micros) / 1e6)

  // At 128 Hz, every other time is halfway between two microseconds.
  for hertz in [rate, 128] {
    expect compared(sampled_stop(hertz, starts[0]), sampled_stop(hertz, starts[1])).items == []
  }
}

test "only with no finish does a simulation that's one or two microseconds short end the window" {
  (short_by, spare, has_finish) = (each(-3..=4), each(-1..=4), each(false, true))
  var simulated = run_of(long_stop), criteria = usual_criteria
  simulated.times_s[5] -= F64(short_by) / 1e6
  criteria.max_step_s = 2
  criteria.min_duration_s = Fixed.units(4 * second - spare)
  if has_finish { criteria.finish = Finish { channel: "decel", threshold: 3 } }

  found = compared(run_of(long_stop), simulated, criteria)
  cut = if has_finish { min(short_by, 0) } else if short_by is 1 | 2 { short_by } else { 0 }
  expect found.duration == 4 * second - min(cut, spare)
  expect found.items.is_empty() == (found.duration <= 4 * second - max(short_by, 0))
}

test "a model that responds late isn't shifted until it fits" {
  found = compared(run_of(long_stop), run_of([0.0, 0.0, 2.0, 8.0, 8.0, 8.0, 3.0]))
  expect found.items
    == [in_decel(:outside_band, 0, 2, -6_000_000), in_decel(:outside_band, 3, 4, 5_000_000)]
}

test "a spike between two recorded samples is found" {
  simulated = json.decode<Upload>(
    `{"times_s": [0, 1, 2, 2.5, 3, 4, 5], "channels": {"pedal": [0, 0.5, 1, 1, 1, 1, 1], "decel": [0, 2, 8, 20, 8, 8, 3]}}`
  )
  expect compared(run_of(long_stop), simulated).items == [in_decel(:outside_band, 1, 2, 12_000_000)]
}

test "a stretch that's only just outside the band isn't reported as inside it" {
  var simulated = run_of([0.0, 0.0, 0.0, -1.0, 0.0, 0.0, 0.0])
  simulated.times_s = [0.0, 1.0, 2.0, 2.5, 3.0, 4.0, 5.0]
  expect compared(run_of([0.0, 0.0, 0.0, 0.000001, 0.0, 0.0]), simulated).items
    == [in_decel(:outside_band, 1, 2, -1_000_001)]
}

test "two runs that both stop early don't agree about the rest" {
  criteria = Criteria { ..usual_criteria, min_duration_s: 4 }
  found = compared(run_of(long_stop[..3]), run_of(long_stop[..3]), criteria)
  expect found.items == in_both(:gap, 1, 4)
  expect found.time_in("decel", :gap) == 3 * second and found.time_agreeing("decel") == second
}

test "samples that are left out make a gap, as nulls do" {
  var sparse = run_of(long_stop)
  _ = sparse.times_s.remove(3)
  for _, edit values in sparse.channels { _ = values.remove(3) }
  expect compared(sparse, run_of(long_stop)).items == in_both(:gap, 1, 3)
}

test "all of a long recording has to be simulated" {
  long = run_of(long_stop + [0.0, 0.0])
  expect compared(long, run_of(long_stop)).items == in_both(:not_simulated, 4, 6)
  expect compared(run_of(long_stop), long).items.is_empty()
}

test "each channel has its own band and its own stretches" {
  bands = [Band { channel: "decel", tolerance: 1 }, Band { channel: "pedal", tolerance: 0.1 }]
  var simulated = run_of([0.0, 2.0, 8.0, 8.5, 8.0, 3.0])
  simulated.channels["pedal"] = [0.0, 0.5, 1.0, 1.5, 1.0, 1.0]
  found = compare(Series(run_of(long_stop)), Series(simulated), Criteria {
    ..usual_criteria,
    bands: copy bands,
  })

  expect found.items == [Finding { ..in_decel(:outside_band, 1, 3, 500_000), channel: "pedal" }]
  expect found.time_agreeing("decel") == 4 * second and found.time_agreeing("pedal") == 2 * second
}

fn refusal(recorded: Upload, simulated: Upload, criteria: Criteria = usual_criteria) -> Text {
  _ = compared(recorded, simulated, criteria) catch error.Error(e) { return copy e.client_code() }
  "none"
}

test "runs that can't be aligned or lack a channel aren't compared" {
  var lost_onset = run_of(long_stop), no_decel = run_of(long_stop)
  var early_gap = run_of([0.0] + long_stop)
  early_gap.channels["pedal"] = [none, 0.0, 0.5, 1.0, 1.0, 1.0, 1.0]
  lost_onset.channels["pedal"] = [0.0, none, 1.0, 1.0, 1.0, 1.0]
  _ = no_decel.channels.swap_remove("decel")
  for (bad, code) in [
    (lost_onset, "no_onset"),
    (early_gap, "no_onset"),
    (no_decel, "missing_channel"),
  ] {
    expect refusal(bad, run_of(long_stop)) == code and refusal(run_of(long_stop), bad) == code
  }
}

type Input = Int where -3 <= it <= 3  // in quarters, so the threshold is 2

test "runs are compared just when they first reach the threshold in the same direction" (
  real: [Input; 5],
  model: [Input; 5],
) {
  runs = [real, model].map(inputs => {
    var run = run_of(long_stop)
    run.channels["pedal"] = [some(0.0)] + inputs.map(input => some(F64(input) / 4.0))
    run
  })

  expected = match (real.first_where(it => it.abs() >= 2), model.first_where(it => it.abs() >= 2)) {
    (some(a), some(b)) => if a.sign() == b.sign() { "none" } else { "other_direction" }
    else => "no_onset"
  }

  expect refusal(runs[0], runs[1]) == expected
}

test "too many stretches are never listed in part" {
  for (count, listed) in [(2_000, 2_000), (2_001, 0)] {
    flat = List.filled<F64?>(2 * count + 2, 0.0)
    noisy = List.filled_by<F64?>(flat.size, i => if i % 2 == 0 { 5.0 } else { 0.0 })
    found = compared(run_of(flat), run_of(noisy))
    expect found.items.size == listed and found.too_many_stretches == (count > 2_000)
  }
}

test "a missing channel or onset is refused first, and then the other direction" {
  bands: List<Band> = [
    Band { channel: "decel", tolerance: 1 },
    Band { channel: "yaw", tolerance: 1 },
  ]
  criteria = Criteria { ..usual_criteria, bands }
  var flat = run_of(List.filled<F64?>(4_004, 0.0))
  flat.channels["yaw"] = List.filled<F64?>(4_004, 0.0)

  // It has too many stretches throughout, and gains one more fault at a time.
  var bad = copy flat
  bad.channels["decel"] = List.filled_by<F64?>(4_004, i => if i % 2 == 0 { 5.0 } else { 0.0 })
  bad.channels["pedal"] = List.filled_by<F64?>(4_004, i => F64(-i.sign()))
  expect refusal(flat, bad, criteria) == "other_direction"

  _ = bad.channels.swap_remove("yaw")
  expect refusal(flat, bad, criteria) == "missing_channel"

  bad.channels["pedal"] = List.filled<F64?>(4_004, -1.0)
  expect refusal(flat, bad, criteria) == "no_onset"
}

test "the extremes of every range can be compared" {
  criteria = Criteria {
    ..usual_criteria,
    bands: [Band { channel: "decel", tolerance: 1_000_000_000 }],
    min_duration_s: 3_600,
    max_step_s: 3_600,
  }

  var high = run_of([1e9, 1e9, 1e9]), low = run_of([-1e9, -1e9, -1e9])
  high.times_s = [-4e9, -4e9 + 3600.0, -4e9 + 7200.0]
  low.times_s = [4e9 - 7200.0, 4e9 - 3600.0, 4e9]
  expect compare(Series(high), Series(low), criteria).items
    == [in_decel(:outside_band, 0, 3_600, -2_000_000_000_000_000)]
}

test "the limit on stretches is for all of the channels together" {
  bands: List<Band> = [
    Band { channel: "decel", tolerance: 1 },
    Band { channel: "yaw", tolerance: 1 },
  ]
  var flat = run_of(List.filled<F64?>(2_004, 0.0)), noisy = copy flat
  for band in bands {
    flat.channels[band.channel] = List.filled<F64?>(2_004, 0.0)
    noisy.channels[band.channel] =
      List.filled_by<F64?>(2_004, i => if i % 2 == 0 { 5.0 } else { 0.0 })
  }

  expect compared(flat, noisy, Criteria { ..usual_criteria, bands }).too_many_stretches
}

test "one stretch outside the band is noticed wherever it lies among too many gaps" {
  bands: List<Band> = ["decel", "yaw"].map(channel => Band { channel, tolerance: 1 })
  criteria = Criteria { ..usual_criteria, bands }
  var flat = run_of(List.filled<F64?>(6_010, 0.0))
  flat.channels["yaw"] = List.filled<F64?>(6_010, 0.0)

  (lost, gap_count) = (each("decel", "yaw", "pedal"), each(1_999, 2_000, 2_001))
  var recorded = copy flat
  edit values = recorded.channels.get(lost) else panic("it has that channel")
  for i in 1..=gap_count { values[2 + 3 * i] = none }
  expect refusal(recorded, flat, criteria)
    == if gap_count > 2_000 { "too_many_stretches" } else { "none" }

  var simulated = copy flat
  edit spiked = simulated.channels.get(each("decel", "yaw")) else panic("it has that channel")
  spiked[each(2, 6_008)] = 5.0
  found = compared(recorded, simulated, criteria)
  expect found.too_many_stretches == (gap_count >= 2_000)
  expect found.items.size == if gap_count >= 2_000 { 0 } else { 2_000 }
}

// A plain version, from the uploads to the findings, for runs with a sample each second.

type Level = Int where -2 <= it <= 3  // 3 stands for a null.
type Few = Int where 1 <= it <= 8
type Rows = List<[Level; 3]> where 1 <= it.size <= 10

// `rows` start at the trigger, which comes `lead_in` seconds after `start`.
data Run { start: i16, lead_in: Few, rows: Rows }

fn Run.level(self, channel: Int, at: Int) -> Int? {
  level = (try @rows.get(at))[channel]
  if level == 3 { none } else { level }
}

fn Run.upload(self) -> Upload {
  times = List.filled_by(@lead_in + @rows.size, i => i - @lead_in)
  var upload = Upload { times_s: times.map(at => F64(@lead_in + at + @start)), channels: Map() }
  upload.channels["pedal"] = times.map(at => some(F64(at.sign() + 1) / 2.0))
  for channel in 0..3 {
    upload.channels["c{channel}"] = times.map(at => @level(channel, at).map(level => F64(level)))
  }

  upload
}

// The kind of stretch that the second from `at` belongs in, if any.
fn plain_kind(real: Run, model: Run, channel: Int, tolerance: Int, at: Int) -> Kind? {
  (some(a), some(b)) = (real.level(channel, at), real.level(channel, at + 1)) else return :gap
  (some(c), some(d)) =
    (model.level(channel, at), model.level(channel, at + 1)) else return :not_simulated
  if (c - a).abs() > tolerance or (d - b).abs() > tolerance { :outside_band } else { none }
}

test "findings match a plain version" (real: Run, model: Run, least: Few) {
  tolerances = [(2, 0), (0, 2), (1, 1)]
  criteria = Criteria {
    ..usual_criteria,
    bands: tolerances.map(((channel, tolerance)) => Band {
      channel: "c{channel}",
      tolerance: Fixed.units(tolerance * second),
    }),
    min_duration_s: Fixed.units(least * second),
  }

  found = compare(Series(real.upload()), Series(model.upload()), criteria)
  seconds = max(real.rows.size - 1, least)
  expect found.recorded_onset == (real.lead_in + real.start) * second
  expect found.simulated_onset == (model.lead_in + model.start) * second
  expect found.duration == seconds * second

  for (channel, tolerance) in tolerances {
    name = "c{channel}"
    kinds = List.filled_by(seconds, at => plain_kind(real, model, channel, tolerance, at))
    for at, kind in kinds {
      item = found.items.first_where(
        it => it.channel == name and it.stretch.from <= at * second < it.stretch.to
      )
      expect item?.stretch.kind == kind
    }

    expect found.time_agreeing(name) == kinds.count(kind => kind is none) * second
    for kind in Kind.all {
      expect found.time_in(name, kind) == kinds.count(it => it == kind) * second
    }
  }
}

// The run with its pedal lost wherever its first channel is, from 1 s after the trigger.
fn Run.with_lost_pedal(self) -> Upload {
  var upload = @upload()
  edit pedal = upload.channels.get("pedal") else panic("a run has a pedal")
  for at in 1..@rows.size {
    pedal[@lead_in + at] = @level(0, at).map(level => F64(level))
  }

  upload
}

test "a trigger channel with no band comes last, with the stretches of a band that it can't leave" (
  real: Run,
  model: Run,
) {
  (recorded, simulated) = (real.with_lost_pedal(), model.with_lost_pedal())
  band = Band { channel: "c1", tolerance: 1 }
  unbanded = Criteria { ..usual_criteria, bands: [band] }
  banded = Criteria { ..usual_criteria, bands: [band, Band { channel: "pedal", tolerance: 4 }] }
  expect compared(recorded, simulated, unbanded) == compared(recorded, simulated, banded)
}

fn Run.plain_finish(self, channel: Int, threshold: Int) -> Int {
  for at in 1..@rows.size {
    if @level(channel, at) is some(level) and -threshold <= level <= threshold { return at }
  }

  @rows.size
}

test "a finish ends the window as in a plain version, and the rest is judged as before" (
  real: Run,
  model: Run,
  least: Few,
) {
  criteria = Criteria {
    ..usual_criteria,
    bands: ["c0", "c1"].map(channel => Band { channel, tolerance: 1 }),
    min_duration_s: Fixed.units(least * second),
  }

  for threshold in 0..=2 {
    finish = Finish { channel: "c1", threshold: Fixed.units(threshold * second) }
    found = compared(real.upload(), model.upload(), Criteria { ..criteria, finish })
    seconds = max(max(real.plain_finish(1, threshold), model.plain_finish(1, threshold)), least)

    trimmed = Run { ..real, rows: copy real.rows.first_items(seconds + 1) }
    fixed = Criteria { ..criteria, min_duration_s: Fixed.units(seconds * second) }
    expect found == compared(trimmed.upload(), model.upload(), fixed)
  }
}

fn averaged(channel: Str, tolerance: Int = 1) -> Band {
  Band {
    channel,
    tolerance: Fixed.units(tolerance * second),
    average: Average { over_s: 2, tolerance: 0.5 },
  }
}

test "averages come last in the bands' order, and change no other stretch" (real: Run, model: Run) {
  (recorded, simulated) = (real.with_lost_pedal(), model.with_lost_pedal())
  bands: List<Band> = [averaged("c2"), Band { channel: "c1", tolerance: 1 }, averaged("c0")]
  plain_bands = bands.map(band => Band { ..band, average: none })
  without = compared(recorded, simulated, Criteria { ..usual_criteria, bands: plain_bands })
  found = compared(recorded, simulated, Criteria { ..usual_criteria, bands })

  added = ["c2", "c0"].flat_map(channel => {
    alone = compared(recorded, simulated, Criteria { ..usual_criteria, bands: [averaged(channel)] })
    alone.items.filter(item => item.stretch.kind is :outside_average)
  })

  expect found == Findings { ..without, items: without.items + added }
}

test "each moment counts towards one of a channel's five figures" (real: Run, model: Run) {
  found = compared(real.upload(), model.upload(), Criteria {
    ..usual_criteria,
    bands: [averaged("c0", 2)],
  })

  // Here the kind only changes on a whole second. Averages are listed last, so others come first.
  kinds = List.filled_by(found.duration / second, at => {
    found.items
      .first_where(it => it.channel == "c0" and it.stretch.from <= at * second < it.stretch.to)
      .map(item => item.stretch.kind)
  })

  expect found.time_agreeing("c0") == kinds.count(kind => kind is none) * second
  for kind in Kind.all {
    expect found.time_in("c0", kind) == kinds.count(it => it == kind) * second
  }
}

test "a stretch outside an average counts towards the limit, and is noticed among too many gaps" {
  criteria = Criteria { ..usual_criteria, bands: [averaged("decel"), averaged("yaw")] }
  var flat = run_of(List.filled<F64?>(6_020, 0.0))
  flat.channels["yaw"] = List.filled<F64?>(6_020, 0.0)

  (lost, gap_count) = (each("decel", "yaw", "pedal"), each(1_999, 2_000, 2_001))
  var recorded = copy flat
  edit values = recorded.channels.get(lost) else panic("it has that channel")
  for i in 1..=gap_count { values[2 + 3 * i] = none }

  var simulated = copy flat
  edit drifting = simulated.channels.get(each("decel", "yaw")) else panic("it has that channel")
  for i in 6_015..6_020 { drifting[i] = 1.0 }
  found = compared(recorded, simulated, criteria)
  expect found.too_many_stretches == (gap_count >= 2_000)
  expect found.items.size == if gap_count >= 2_000 { 0 } else { 2_000 }
}
