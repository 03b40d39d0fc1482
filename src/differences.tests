import ./tests/helpers/plain_traces { Drawn, End, drawn_trace, plain_difference, plain_kind }

test "a difference is rounded away from 0 at each point, and is missing where a trace is" {
  samples: List<Sample> = [Sample { at: -5, value: 0 }, Sample { at: 25, value: 0 }]
  recorded = Trace { samples: [Sample { at: -1, value: 1 }, Sample { at: 29, value: -1 }] }
  pair = Pair { recorded, simulated: Trace { samples }, end: 27, tolerance: 2, max_step: 30 }
  expect difference_of(pair).samples
    == [Sample { at: 0, value: -1 }, Sample { at: 25, value: 1 }, Sample { at: 27, value: none }]
}

test "a difference has a plain version's points, values and gaps" (
  recorded: [Drawn; 12],
  simulated: [Drawn; 12],
  end: End,
) {
  pair = Pair {
    recorded: drawn_trace(recorded),
    simulated: drawn_trace(simulated),
    end,
    tolerance: 2,
    max_step: 4,
  }

  sampled = (pair.recorded.samples + pair.simulated.samples).map(sample => sample.at)
  points = List.filled_by(end + 1, at => at).filter(at => at == 0 or at == end or sampled.has(at))
  difference = difference_of(pair)
  expect difference.samples.map(sample => sample.at) == points
  for sample in difference.samples {
    twelfths = plain_difference(pair, sample.at)
    expect sample.value == twelfths.map(it => it.sign() * it.abs().ceil_div(12))
  }

  for i in 1..points.size {
    for at in points[i - 1]..points[i] {
      expect (difference.line_to(i, 4) is not none) == (plain_kind(pair, at) is :outside_band)
    }
  }
}
