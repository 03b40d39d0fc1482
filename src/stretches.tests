import ./traces { Sample }

// A sample every 10 µs from time 0.
fn trace_of(values: [Int?]) -> Trace {
  Trace { samples: List.filled_by(values.size, i => Sample { at: 10 * i, value: values[i] }) }
}

fn found_in(recorded: [Int?], simulated: [Int?]) -> List<Stretch> {
  find(Pair {
    recorded: trace_of(recorded),
    simulated: trace_of(simulated),
    end: 40,
    tolerance: 2,
    max_step: 10,
  })
}

test "the band's edge is inside it" {
  expect found_in([0, 0, 0, 0, 0], [2, -2, 2, -2, 2]).is_empty()
}

test "an excursion is one stretch, with its worst difference" {
  expect found_in([0, 0, 0, 0, 0], [0, 3, -9, 4, 0])
    == [Stretch { kind: :outside_band, from: 0, to: 40, worst: -9 }]
}

test "one sample inside the band separates two stretches" {
  expect found_in([0, 0, 0, 0, 0], [0, 3, 0, 4, 0]) == [
    Stretch { kind: :outside_band, from: 0, to: 20, worst: 3 },
    Stretch { kind: :outside_band, from: 20, to: 40, worst: 4 },
  ]
}

test "a dropout is a gap, even if the simulation has the same one" {
  expect found_in([0, 0, none, 0, 0], [0, 0, each<Int?>(0, none), 0, 0])
    == [Stretch { kind: :gap, from: 10, to: 30 }]
}

test "a trace that ends early leaves the rest unmatched" {
  expect found_in([0, 0], [0, 0, 0, 0, 0]) == [Stretch { kind: :gap, from: 10, to: 40 }]
  expect found_in([0, 0, 0, 0, 0], [0, 0]) == [Stretch { kind: :not_simulated, from: 10, to: 40 }]
  expect found_in([], []) == [Stretch { kind: :gap, from: 0, to: 40 }]
}

// A plain version, which looks at every microsecond.

type Wait = Int where 1 <= it <= 5
type Level = Int where -4 <= it <= 4
data Drawn { wait: Wait, level: Level, is_lost: (Bool, Bool, Bool) }

fn drawn_trace(drawn: [Drawn]) -> Trace {
  var samples = List<Sample>(), at = -3
  for each_one in drawn {
    at += each_one.wait
    value: Int? = if each_one.is_lost == (true, true, true) { none } else { each_one.level }
    samples.push(Sample { at, value })
  }

  Trace { samples }
}

// The values at `at` and `at + 1`, in twelfths, which is exact for steps of up to 4.
fn plain_values(trace: Trace, at: Int) -> (Int, Int)? {
  earlier = try trace.samples.last_where(sample => sample.at <= at)
  later = try trace.samples.first_where(sample => sample.at > at)
  (low, high, wait) = (try earlier.value, try later.value, later.at - earlier.at)
  if wait > 4 { return none }
  rise = 12 * (high - low) / wait
  start = 12 * low + rise * (at - earlier.at)
  (start, start + rise)
}

test "stretches match a plain version" (recorded: List<Drawn>, simulated: List<Drawn>) {
  pair = Pair {
    recorded: drawn_trace(recorded),
    simulated: drawn_trace(simulated),
    end: 30,
    tolerance: 2,
    max_step: 4,
  }

  found = find(pair)
  for i in 1..found.size { expect found[i - 1].to <= found[i].from }

  var differences = List.filled(found.size, List<Int>())
  for at in 0..30 {
    index = found.find_where(stretch => stretch.from <= at < stretch.to)
    kind = index.map(i => found[i].kind)
    match (plain_values(pair.recorded, at), plain_values(pair.simulated, at)) {
      (none, _) => expect kind == :gap
      (_, none) => expect kind == :not_simulated
      (some(real), some(model)) => {
        ends = [model.0 - real.0, model.1 - real.1]
        if ends.any(end => end.abs() > 24) { expect kind == :outside_band }
        if index is some(i) { differences[i].extend(ends) }
      }
    }
  }

  // There are no false alarms, and `worst` is the largest difference.
  for i, stretch in found {
    expect 0 <= stretch.from < stretch.to <= 30
    if stretch.kind is :outside_band {
      largest = differences[i].map(difference => difference.abs()).max() else 0
      expect largest > 24 and stretch.worst?.abs() == largest / 12
    } else {
      expect differences[i].is_empty() and stretch.worst is none
    }
  }
}
