import ./traces { Sample }

// A sample every 10 µs from time 0.
fn trace_of(values: [Int?]) -> Trace {
  Trace { samples: List.filled_by(values.size, i => Sample { at: 10 * i, value: values[i] }) }
}

fn found_in(recorded: [Int?], simulated: [Int?]) -> List<Stretch> {
  find(Pair {
    recorded: trace_of(recorded),
    simulated: trace_of(simulated),
    end: 40,
    tolerance: 2,
    max_step: 10,
  })
}

test "the band's edge is inside it" {
  expect found_in([0, 0, 0, 0, 0], [2, -2, 2, -2, 2]).is_empty()
}

test "an excursion is one stretch, with its worst difference" {
  expect found_in([0, 0, 0, 0, 0], [0, 3, -9, 4, 0])
    == [Stretch { kind: :outside_band, from: 0, to: 40, worst: -9 }]
}

test "one sample inside the band separates two stretches" {
  expect found_in([0, 0, 0, 0, 0], [0, 3, 0, 4, 0]) == [
    Stretch { kind: :outside_band, from: 0, to: 20, worst: 3 },
    Stretch { kind: :outside_band, from: 20, to: 40, worst: 4 },
  ]
}

test "a dropout is a gap, even if the simulation has the same one" {
  expect found_in([0, 0, none, 0, 0], [0, 0, each<Int?>(0, none), 0, 0])
    == [Stretch { kind: :gap, from: 10, to: 30 }]
}

test "a trace that ends early leaves the rest unmatched" {
  expect found_in([0, 0], [0, 0, 0, 0, 0]) == [Stretch { kind: :gap, from: 10, to: 40 }]
  expect found_in([0, 0, 0, 0, 0], [0, 0]) == [Stretch { kind: :not_simulated, from: 10, to: 40 }]
  expect found_in([], []) == [Stretch { kind: :gap, from: 0, to: 40 }]
}

// A plain version, which looks at every microsecond.

type Wait = Int where 1 <= it <= 5
type Level = Int where -4 <= it <= 4
data Drawn { wait: Wait, level: Level, is_lost: (Bool, Bool, Bool) }

fn drawn_trace(drawn: [Drawn]) -> Trace {
  var samples = List<Sample>(), at = -3
  for each_one in drawn {
    at += each_one.wait
    value: Int? = if each_one.is_lost == (true, true, true) { none } else { each_one.level }
    samples.push(Sample { at, value })
  }

  Trace { samples }
}

// The values at `at` and `at + 1`, in twelfths, which is exact for steps of up to 4.
fn plain_values(trace: Trace, at: Int) -> (Int, Int)? {
  earlier = try trace.samples.last_where(sample => sample.at <= at)
  later = try trace.samples.first_where(sample => sample.at > at)
  (low, high, wait) = (try earlier.value, try later.value, later.at - earlier.at)
  if wait > 4 { return none }
  rise = 12 * (high - low) / wait
  start = 12 * low + rise * (at - earlier.at)
  (start, start + rise)
}

test "stretches match a plain version" (recorded: List<Drawn>, simulated: List<Drawn>) {
  pair = Pair {
    recorded: drawn_trace(recorded),
    simulated: drawn_trace(simulated),
    end: 30,
    tolerance: 2,
    max_step: 4,
  }

  found = find(pair)
  for i in 1..found.size { expect found[i - 1].to <= found[i].from }

  var differences = List.filled(found.size, List<Int>())
  for at in 0..30 {
    index = found.find_where(stretch => stretch.from <= at < stretch.to)
    kind = index.map(i => found[i].kind)
    match (plain_values(pair.recorded, at), plain_values(pair.simulated, at)) {
      (none, _) => expect kind == :gap
      (_, none) => expect kind == :not_simulated
      (some(real), some(model)) => {
        ends = [model.0 - real.0, model.1 - real.1]
        if ends.any(end => end.abs() > 24) { expect kind == :outside_band }
        if index is some(i) { differences[i].extend(ends) }
      }
    }
  }

  // There are no false alarms, and `worst` is the largest difference.
  for i, stretch in found {
    expect 0 <= stretch.from < stretch.to <= 30
    if stretch.kind is :outside_band {
      largest = differences[i].map(difference => difference.abs()).max() else 0
      expect largest > 24 and stretch.worst?.abs() == largest / 12
    } else {
      expect differences[i].is_empty() and stretch.worst is none
    }
  }
}

// The stretches, from NOTES.md's words: each microsecond that doesn't agree is in a stretch,
// which reaches both ways until its kind changes or a sample is inside the band.
fn plain_stretches(pair: Pair) -> List<Stretch> {
  limit = 12 * pair.tolerance
  kinds = List.filled_by(pair.end, at => plain_kind(pair, at))
  differences = List.filled_by(pair.end, at => plain_differences(pair, at))
  samples = pair.recorded.samples + pair.simulated.samples

  var all = List<Stretch>(), from = 0
  for to in 1..=pair.end {
    is_cut = to == pair.end
      or kinds[to] != kinds[from]
      or (samples.any(sample => sample.at == to)
        and differences[to].first() is some(d)
        and d.abs() <= limit)
    if not is_cut { continue }

    is_far = differences[from..to].any(ends => ends.any(difference => difference.abs() > limit))
    if is_far or kinds[from] is not :outside_band {
      all.push(Stretch { kind: kinds[from], from, to })
    }

    from = to
  }

  all
}

fn plain_kind(pair: Pair, at: Int) -> Kind {
  if plain_values(pair.recorded, at) is none { return :gap }
  if plain_values(pair.simulated, at) is none { :not_simulated } else { :outside_band }
}

// The differences at both ends of a microsecond, if both traces have it.
fn plain_differences(pair: Pair, at: Int) -> List<Int> {
  real = plain_values(pair.recorded, at) else return []
  model = plain_values(pair.simulated, at) else return []
  [model.0 - real.0, model.1 - real.1]
}

type End = Int where 0 <= it <= 40

test "each stretch starts and ends where a plain version's does" (
  recorded: [Drawn; 12],
  simulated: [Drawn; 12],
  end: End,
) {
  for tolerance in 0..=4 {
    pair = Pair {
      recorded: drawn_trace(recorded),
      simulated: drawn_trace(simulated),
      end,
      tolerance,
      max_step: 4,
    }

    found = find(pair)
    expect found.map(stretch => Stretch { ..stretch, worst: none }) == plain_stretches(pair)

    // Two differences of opposite signs may tie once they're rounded. Either is then the worst.
    for stretch in found {
      var seen = List<Int>()
      for at in stretch.from..stretch.to {
        seen.append(plain_differences(pair, at).map(twelfths => twelfths / 12))
      }

      expect stretch.worst?.abs() == seen.map(difference => difference.abs()).max()
      if stretch.worst is some(worst) { expect seen.has(worst) }
    }
  }
}

test "a sample on the band's edge separates two stretches" {
  expect found_in([0, 0, 0, 0, 0], [0, 3, 2, 3, 0]).map(stretch => stretch.to) == [20, 40]
}

test "an excursion beside a gap keeps a stretch of its own" {
  expect found_in([0, 0, none, 0, 0], [9, 9, 9, 9, 9]).map(stretch => (stretch.kind, stretch.to))
    == [(:outside_band, 10), (:gap, 30), (:outside_band, 40)]
}
