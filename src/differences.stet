// The difference between two traces, as a trace of its own, for averages.stet to take means of.
import ./lines { apart, rounds_to, scaled_difference, unscaled }
import ./pairs { Pair, is_edge, is_recorded, is_sampled, is_simulated, only_line, spans }
import ./traces { Line, Sample, Trace }

// The simulated value less the recorded one, rounded away from 0, at the window's ends and at both
// traces' sample times within it. It has a gap wherever either trace has one.
pub fn difference_of(pair: Pair) -> Trace {
  require pair.end >= 0
  claim every at: Int {
    is_sampled(result, at) == (0 <= at <= pair.end and is_edge(pair, at))
  }

  claim every point in result.samples { is_difference(pair, point) }
  claim every at in 0..pair.end {
    is_spanned(result, at, pair.max_step) == (is_recorded(pair, at) and is_simulated(pair, at))
  }

  var samples: List<Sample> = [Sample { at: 0, value: difference_at(pair, 0) }], at = 0
  while at < pair.end {
    invariant 0 <= at <= pair.end and samples.first()?.at == 0 and samples.last()?.at == at
    invariant every point in samples {
      0 <= point.at <= at and is_edge(pair, point.at) and is_difference(pair, point)
    }

    invariant every i in 1..samples.size { are_neighbors(pair, samples[i - 1].at, samples[i].at) }
    invariant every moment in 0..=at {
      not is_edge(pair, moment) or any point in samples { point.at == moment }
    }

    at = min(pair.recorded.next_time(at, pair.end), pair.simulated.next_time(at, pair.end))
    samples.push(Sample { at, value: difference_at(pair, at) })
  }

  difference = Trace { samples }
  prove every moment in 0..pair.end {
    is_spanned(difference, moment, pair.max_step)
      == (is_recorded(pair, moment) and is_simulated(pair, moment))
  } by {
    same_gaps(pair, difference, moment)
  }

  difference
}

fn difference_at(pair: Pair, at: Int) -> Int? {
  claim is_difference(pair, Sample { at, value: result })

  recorded = try pair.recorded.line_through(at, pair.max_step)
  simulated = try pair.simulated.line_through(at, pair.max_step)
  unscaled(scaled_difference(recorded, simulated, at), recorded.length() * simulated.length())
}

// The terms of the claims.

spec fn is_difference(pair: Pair, point: Sample) -> Bool {
  opaque
  match point.value {
    some(difference) => any recorded: Line {
      any simulated: Line {
        pair.has_values(point.at, recorded, simulated)
          and rounds_to(
            apart(recorded, simulated, point.at),
            recorded.width() * simulated.width(),
            difference,
          )
      }
    }
    none => not (is_known(pair.recorded, point.at, pair.max_step)
      and is_known(pair.simulated, point.at, pair.max_step))
  }
}

spec fn is_known(trace: Trace, moment: Int, max_step: Int) -> Bool {
  any line: Line { trace.has_value(moment, line, max_step) }
}

spec fn is_spanned(trace: Trace, at: Int, max_step: Int) -> Bool {
  any line: Line { spans(trace, line, at, max_step) }
}

spec fn are_neighbors(pair: Pair, from: Int, to: Int) -> Bool {
  from < to and is_unsampled(pair.recorded, from, to) and is_unsampled(pair.simulated, from, to)
}

spec fn is_unsampled(trace: Trace, from: Int, to: Int) -> Bool {
  every sample in trace.samples { sample.at <= from or to <= sample.at }
}

proof fn same_gaps(pair: Pair, difference: Trace, at: Int) {
  spec points = difference.samples

  require 0 <= at < pair.end and points.first()?.at == 0 and points.last()?.at == pair.end
  require every point in points { is_difference(pair, point) }
  require every i in 1..points.size { are_neighbors(pair, points[i - 1].at, points[i].at) }

  claim is_spanned(difference, at, pair.max_step)
    == (is_recorded(pair, at) and is_simulated(pair, at))

  next = points.find_where(point => point.at > at) else return
  (from, to) = (points[next - 1].at, points[next].at)
  only_line(difference, next, from, to, pair.max_step)
  ends_decide_gap(pair.recorded, from, at, to, pair.max_step)
  ends_decide_gap(pair.simulated, from, at, to, pair.max_step)
  line = Line { from, to, first: points[next - 1].value else 0, last: points[next].value else 0 }
  prove spans(difference, line, at, pair.max_step)
    == (is_recorded(pair, at) and is_simulated(pair, at))
}

// With no sample between two moments, a trace has all of that time just if it has both of them.
proof fn ends_decide_gap(trace: Trace, from: Int, at: Int, to: Int, max_step: Int) {
  require from <= at < to and is_unsampled(trace, from, to)
  claim if is_spanned(trace, at, max_step) {
    is_known(trace, from, max_step) and is_known(trace, to, max_step) and to - from <= max_step
  }

  claim if is_known(trace, from, max_step)
      and is_known(trace, to, max_step)
      and to - from <= max_step {
    is_spanned(trace, at, max_step)
  }

  next = trace.samples.find_where(sample => sample.at > from) else trace.samples.size
  only_line(trace, next, from, to, max_step)
  if 1 <= next < trace.samples.size {
    (earlier, later) = (trace.samples[next - 1], trace.samples[next])
    line = Line {
      from: earlier.at,
      to: later.at,
      first: earlier.value else 0,
      last: later.value else 0,
    }

    prove if is_known(trace, from, max_step)
        and is_known(trace, to, max_step)
        and to - from <= max_step {
      spans(trace, line, at, max_step)
    }
  }
}
