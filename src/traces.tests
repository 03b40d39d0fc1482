// A sample every 10 µs from time 100.
fn trace_of(values: [Int?]) -> Trace {
  Trace { samples: List.filled_by(values.size, i => Sample { at: 100 + 10 * i, value: values[i] }) }
}

test "the onset is where the line between two samples reaches the threshold" {
  expect trace_of([0, 0, 10, 0, 10]).onset(4, 10) == Onset { at: 114, is_upward: true }
  expect trace_of([0, 4]).onset(4, 10) == Onset { at: 110, is_upward: true }
  expect trace_of([2, -8]).onset(4, 10) == Onset { at: 106, is_upward: false }
  expect trace_of([0, 3]).onset(2, 10) == Onset { at: 106, is_upward: true }
}

test "an onset that nobody saw isn't guessed" {
  expect trace_of([]).onset(4, 10) is none
  expect trace_of([0, 3, -3]).onset(4, 10) is none
  expect trace_of([5, 0, 5]).onset(4, 10) is none
  expect trace_of([0, none, 5]).onset(4, 10) is none
  expect trace_of([0, 5]).onset(4, 9) is none
}

test "a gap before the onset could hide an earlier one, and a gap after it can't" {
  expect trace_of([none, 0, 8]).onset(4, 10) is none
  expect trace_of([0, none, 0, 8]).onset(4, 10) is none
  expect trace_of([0, 8, none]).onset(4, 10) == Onset { at: 105, is_upward: true }
}

// A plain version, which walks from the last sample below the threshold a microsecond at a time.
fn plain_onset(samples: [Sample], threshold: Int, max_step: Int) -> Onset? {
  var previous: Sample? = none
  for sample in samples {
    last = try sample.value
    if previous is some(earlier) and sample.at - earlier.at > max_step { return none }
    if not (-threshold < last < threshold) {
      (from, first) = (try previous?.at, try previous?.value)
      wait = sample.at - from
      var at = from, scaled = first * wait
      while (scaled + last - first).abs() <= threshold * wait {
        at += 1
        scaled += last - first
      }

      return Onset { at, is_upward: last >= threshold }
    }

    previous = sample
  }

  none
}

type Small = Int where 1 <= it <= 9
type Level = Int where -9 <= it <= 9

test "the onset matches a plain version" (drawn: List<(Small, Level?)>, start: Level) {
  var samples = List<Sample>(), at = 10 * start
  for (wait, level) in drawn {
    at += wait
    samples.push(Sample { at, value: level })
  }

  trace = Trace { samples }
  for threshold in 1..=9 {
    for max_step in [5, 9] {
      expect trace.onset(threshold, max_step) == plain_onset(trace.samples, threshold, max_step)
    }
  }
}

type Fate = kept | nulled | left_out

test "losing samples never moves the onset" (drawn: List<(Level, Fate)>, threshold: Small) {
  whole = trace_of([some(0)] + drawn.map(((level, _)) => some(level)))

  // The first time stays, since a run that's been trimmed looks like one that began later.
  for first in [some(0), none] {
    var samples: List<Sample> = [Sample { ..whole.samples[0], value: first }]
    for i, (_, fate) in drawn {
      match fate {
        :kept => samples.push(whole.samples[i + 1])
        :nulled => samples.push(Sample { ..whole.samples[i + 1], value: none })
        :left_out => {}
      }
    }

    damaged = Trace { samples }
    if damaged.onset(threshold, 10) is some(onset) { expect whole.onset(threshold, 10) == onset }
  }
}

test "a run finishes at its first sample after time 0 that's within the threshold" {
  values: List<Int?> = [0, 0, 6, none, -6, each(5, -5, 0), 0]
  samples = List.filled_by(values.size, i => Sample { at: 10 * i - 10, value: values[i] })
  expect Trace { samples }.finish(5, 7) == 40
}

test "a run that passes the threshold only between samples finishes a step after its last row" {
  expect trace_of([6, -6, each<Int?>(6, none)]).finish(5, 7) == 127
}
