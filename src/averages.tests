import ./traces { Sample }

// A point every 10 µs from time 0.
fn found_in(values: [Int?], over: Int, tolerance: Int) -> List<(Int, Int, Int?)> {
  samples = List.filled_by(values.size, i => Sample { at: 10 * i, value: values[i] })
  find(Averaging { difference: Trace { samples }, over, tolerance, max_step: 10 })
    .map(stretch => (stretch.from, stretch.to, stretch.worst))
}

test "a mean on the tolerance is inside it, and one that's a hair beyond isn't" {
  expect found_in([2, 2, 2], 20, 2).is_empty() and found_in([-2, -2, -2], 20, 2).is_empty()
  expect found_in([2, 2, 3], 11, 2) == [(0, 20, 3)]
  expect found_in([-3, -2, -2], 11, 2) == [(0, 20, -3)]
}

test "spans that only touch are joined" {
  expect found_in([0, 8, 0, 8, 0], 20, 3) == [(0, 40, 4)]
  expect found_in([8, 0, 8], 10, 3) == [(0, 20, 4)]
}

test "a span that doesn't fit the window isn't used" {
  expect found_in([], 10, 0).is_empty() and found_in([9], 10, 0).is_empty()
  expect found_in([9, 9], 11, 0).is_empty() and found_in([9, 9], 10, 0) == [(0, 10, 9)]
}

test "a span never reaches over a gap" {
  expect found_in([9, 9, none, 9, 9], each(11, 40), 0).is_empty()
}

test "the extremes of every range can be averaged" {
  (hour, most) = (3_600_000_000, each(2, -2) * 1_000_000_000_000_000)
  samples = List.filled_by(200_000, i => Sample { at: i * hour - i % 2, value: most })
  end = samples[199_999].at
  difference = Trace { samples: copy samples }
  expect find(Averaging { difference, over: hour + 1, tolerance: 0, max_step: hour + 1 })
    == [Stretch { kind: :outside_average, from: 0, to: end, worst: most }]
}

// A plain version, from README.md's description of an average, which adds up each span a
// microsecond at a time.

type Wait = Int where 1 <= it <= 5
type Level = Int where -4 <= it <= 4
data Drawn { wait: Wait, level: Level, is_lost: (Bool, Bool, Bool, Bool) }

fn drawn_difference(drawn: [Drawn]) -> Trace {
  var samples = List<Sample>(), at = 0
  for point in drawn {
    value: Int? = if point.is_lost == (true, true, true, true) { none } else { point.level }
    samples.push(Sample { at, value })
    at += point.wait
  }

  Trace { samples }
}

// The mean of one microsecond, in 24ths, which is exact for steps of up to 4.
fn plain_microsecond(difference: Trace, at: Int) -> Int? {
  earlier = try difference.samples.last_where(point => point.at <= at)
  later = try difference.samples.first_where(point => point.at > at)
  (low, high, wait) = (try earlier.value, try later.value, later.at - earlier.at)
  if wait > 4 { return none }
  24 * low + 12 * (high - low) * (2 * (at - earlier.at) + 1) / wait
}

fn plain_span(averaging: Averaging, from: Int) -> Stretch? {
  to = from + averaging.over
  if not averaging.difference.samples.any(point => point.at == from or point.at == to) {
    return none
  }

  var sum = 0
  for at in from..to { sum += try plain_microsecond(averaging.difference, at) }
  if sum.abs() <= 24 * averaging.over * averaging.tolerance { return none }
  worst = sum.sign() * sum.abs().ceil_div(24 * averaging.over)
  Stretch { kind: :outside_average, from, to, worst }
}

fn plain_stretches(averaging: Averaging) -> List<Stretch> {
  var all = List<Stretch>()
  for from in -20..100 {
    span = plain_span(averaging, from) else continue
    met = all.find_where(it => it.worst?.sign() == span.worst?.sign() and it.to >= span.from)
    if met is some(i) {
      worst = [all[i].worst, span.worst].filter_map(it => it).max_by(mean => mean.abs())
      all[i] = Stretch { ..all[i], to: span.to, worst }
    } else {
      all.push(span)
    }
  }

  all
}

test "stretches match a plain version" (drawn: [Drawn; 16]) {
  for over in [4, 5, 7, 12] {
    for tolerance in 0..=2 {
      averaging = Averaging { difference: drawn_difference(drawn), over, tolerance, max_step: 4 }
      expect find(averaging) == plain_stretches(averaging)
    }
  }
}
