import ./tests/helpers/plain_traces {
  Drawn, End, drawn_trace, plain_difference, plain_kind, plain_values,
}
import ./traces { Sample, Trace }

// A sample every 10 µs from time 0.
fn trace_of(values: [Int?]) -> Trace {
  Trace { samples: List.filled_by(values.size, i => Sample { at: 10 * i, value: values[i] }) }
}

fn found_in(recorded: [Int?], simulated: [Int?]) -> List<Stretch> {
  find(Pair {
    recorded: trace_of(recorded),
    simulated: trace_of(simulated),
    end: 40,
    tolerance: 2,
    max_step: 10,
  })
}

test "the band's edge is inside it" {
  expect found_in([0, 0, 0, 0, 0], [2, -2, 2, -2, 2]).is_empty()
}

test "an excursion is one stretch, with its worst difference" {
  expect found_in([0, 0, 0, 0, 0], [0, -3, -9, -4, 0])
    == [Stretch { kind: :outside_band, from: 0, to: 40, worst: -9 }]
}

test "a swing across the band is cut where the traces cross" {
  expect found_in([0, 0, 0, 0, 0], [0, 3, -9, 4, 0]) == [
    Stretch { kind: :outside_band, from: 0, to: 12, worst: 3 },
    Stretch { kind: :outside_band, from: 12, to: 26, worst: -9 },
    Stretch { kind: :outside_band, from: 26, to: 40, worst: 4 },
  ]
}

test "an excursion that swings away within its first microsecond still has a stretch" {
  expect found_in([0, 0, 0, 0, 0], [3, -99, 0, 0, 0]) == [
    Stretch { kind: :outside_band, from: 0, to: 0, worst: 3 },
    Stretch { kind: :outside_band, from: 0, to: 20, worst: -99 },
  ]
}

test "one sample inside the band separates two stretches" {
  expect found_in([0, 0, 0, 0, 0], [0, 3, 0, 4, 0]) == [
    Stretch { kind: :outside_band, from: 0, to: 20, worst: 3 },
    Stretch { kind: :outside_band, from: 20, to: 40, worst: 4 },
  ]
}

test "a dropout is a gap, even if the simulation has the same one" {
  expect found_in([0, 0, none, 0, 0], [0, 0, each<Int?>(0, none), 0, 0])
    == [Stretch { kind: :gap, from: 10, to: 30 }]
}

test "a trace that ends early leaves the rest unmatched" {
  expect found_in([0, 0], [0, 0, 0, 0, 0]) == [Stretch { kind: :gap, from: 10, to: 40 }]
  expect found_in([0, 0, 0, 0, 0], [0, 0]) == [Stretch { kind: :not_simulated, from: 10, to: 40 }]
  expect found_in([], []) == [Stretch { kind: :gap, from: 0, to: 40 }]
}

// A plain version, which looks at every microsecond.

test "stretches match a plain version" (recorded: List<Drawn>, simulated: List<Drawn>) {
  pair = Pair {
    recorded: drawn_trace(recorded),
    simulated: drawn_trace(simulated),
    end: 30,
    tolerance: 2,
    max_step: 4,
  }

  found = find(pair)
  for i in 1..found.size { expect found[i - 1].to <= found[i].from }

  for at in 0..30 {
    index = found.find_where(stretch => stretch.from <= at < stretch.to)
    kind = index.map(i => found[i].kind)
    match (plain_values(pair.recorded, at), plain_values(pair.simulated, at)) {
      (none, _) => expect kind == :gap
      (_, none) => expect kind == :not_simulated
      (some(real), some(model)) => {
        ends = [model.0 - real.0, model.1 - real.1]
        if kind is not none or ends.any(end => end.abs() > 24) { expect kind == :outside_band }
      }
    }
  }

  var differences = List.filled(found.size, List<Int>())
  for moment in 0..=30 {
    difference = plain_difference(pair, moment) else continue
    owner = found.find_where(stretch => {
      stretch.from <= moment <= stretch.to and stretch.worst?.sign() == difference.sign()
    })

    if difference.abs() > 24 {
      differences[owner else panic("an excursion isn't shown")].push(difference)
    }
  }

  // There are no false alarms, and `worst` is the largest difference.
  for i, stretch in found {
    expect 0 <= stretch.from <= stretch.to <= 30
    if stretch.kind is :outside_band {
      expect not differences[i].is_empty() and stretch.worst == plain_worst(differences[i])
    } else {
      expect stretch.from < stretch.to and stretch.worst is none
    }
  }
}

fn plain_worst(twelfths: [Int]) -> Int? {
  largest = try twelfths.max_by(difference => difference.abs())
  largest.sign() * largest.abs().ceil_div(12)
}

// The stretches, from README.md and NOTES.md: each microsecond that doesn't agree is in a stretch,
// which reaches both ways until its kind or its side changes, or a sample is inside the band.
fn plain_stretches(pair: Pair) -> List<Stretch> {
  limit = pair.tolerance.map(tolerance => 12 * tolerance) else Int.max_value()
  kinds = List.filled_by(pair.end, at => plain_kind(pair, at))
  differences = List.filled_by(pair.end, at => plain_differences(pair, at))
  samples = pair.recorded.samples + pair.simulated.samples

  var all = List<Stretch>(), from = 0
  for to in 1..=pair.end {
    is_cut = to == pair.end
      or kinds[to] != kinds[from]
      or (samples.any(sample => sample.at == to)
        and differences[to].first() is some(d)
        and d.abs() <= limit)
    if not is_cut { continue }

    if kinds[from] is :outside_band {
      moments = [differences[from][0]] + differences[from..to].map(ends => ends[1])
      all.append(plain_excursions(moments, from, limit))
    } else {
      all.push(Stretch { kind: kinds[from], from, to })
    }

    from = to
  }

  for moment in 0..=pair.end {
    difference = plain_difference(pair, moment) else continue
    is_shown = all.any(it => it.kind is :outside_band and it.from <= moment <= it.to)
    if difference.abs() > limit and not is_shown {
      all = with_lone_moment(all, moment, plain_worst([difference]))
    }
  }

  all
}

// It splits the missing time around it.
fn with_lone_moment(all: [Stretch], at: Int, worst: Int?) -> List<Stretch> {
  earlier = all.filter(it => it.from < at).map(it => Stretch { ..it, to: min(it.to, at) })
  later = all.filter(it => it.to > at).map(it => Stretch { ..it, from: max(it.from, at) })
  earlier + [Stretch { kind: :outside_band, from: at, to: at, worst }] + later
}

// `moments` has the difference at each microsecond from `start`. They're cut wherever the sign
// changes between two that are outside the band.
fn plain_excursions(moments: [Int], start: Int, limit: Int) -> List<Stretch> {
  var all = List<Stretch>(), from = start, outside = List<Int>()
  for i, now in moments {
    if now.abs() > limit { outside.push(now) }
    worst = plain_worst(outside) else continue
    is_swing = moments.get(i + 1)?.sign() == -worst.sign()
      and moments[i + 1..].any(later => later.abs() > limit)
    if is_swing or i == moments.size - 1 {
      all.push(Stretch { kind: :outside_band, from, to: start + i, worst })
      from = start + i
      outside.clear()
    }
  }

  all
}

// The differences at both ends of a microsecond, if both traces have it.
fn plain_differences(pair: Pair, at: Int) -> List<Int> {
  real = plain_values(pair.recorded, at) else return []
  model = plain_values(pair.simulated, at) else return []
  [model.0 - real.0, model.1 - real.1]
}

test "each stretch starts and ends where a plain version's does" (
  recorded: [Drawn; 12],
  simulated: [Drawn; 12],
  end: End,
) {
  for tolerance in [none, some(0), some(1), some(2), some(3), some(4)] {
    pair = Pair {
      recorded: drawn_trace(recorded),
      simulated: drawn_trace(simulated),
      end,
      tolerance,
      max_step: 4,
    }

    expect find(pair) == plain_stretches(pair)
  }
}

test "a sample on the band's edge separates two stretches" {
  expect found_in([0, 0, 0, 0, 0], [0, 3, 2, 3, 0]).map(stretch => stretch.to) == [20, 40]
}

test "an excursion beside a gap keeps a stretch of its own" {
  expect found_in([0, 0, none, 0, 0], [9, 9, 9, 9, 9]).map(stretch => (stretch.kind, stretch.to))
    == [(:outside_band, 10), (:gap, 30), (:outside_band, 40)]
}

test "a lone moment outside the band has a stretch, even at an end of the window" {
  expect found_in([0, 0, 0, 0, 0], [3, none, 2, none, -4]) == [
    Stretch { kind: :outside_band, from: 0, to: 0, worst: 3 },
    Stretch { kind: :not_simulated, from: 0, to: 40 },
    Stretch { kind: :outside_band, from: 40, to: 40, worst: -4 },
  ]
}

test "a moment where one trace ends and the other resumes is compared" {
  expect found_in([0, 0, 0, none, 0], [0, none, 9, 9, 0]) == [
    Stretch { kind: :not_simulated, from: 0, to: 20 },
    Stretch { kind: :outside_band, from: 20, to: 20, worst: 9 },
    Stretch { kind: :gap, from: 20, to: 40 },
  ]
}
