// One channel of two runs, aligned and in the units of traces.stet, and the terms in which claims
// say what the runs have and where they agree.
import ./lines { cross_at, differ_by, is_in_band, meet_at, same_difference }
import ./traces { Line, Sample, Trace }

// Two aligned traces, and how closely they have to match from time 0 to `end`. With no
// tolerance, they only have to be there.
pub data Pair { recorded: Trace, simulated: Trace, end: Int, tolerance: Int?, max_step: Int }

// In most of these, `at` stands for the microsecond from `at` to `at + 1`.

pub spec fn spans(trace: Trace, line: Line, at: Int, max_step: Int) -> Bool {
  line.from <= at < line.to and any index: Int { trace.has_line(index, line, max_step) }
}

pub spec fn is_recorded(pair: Pair, at: Int) -> Bool {
  any line: Line { spans(pair.recorded, line, at, pair.max_step) }
}

pub spec fn is_simulated(pair: Pair, at: Int) -> Bool {
  any line: Line { spans(pair.simulated, line, at, pair.max_step) }
}

pub spec fn is_sampled(trace: Trace, at: Int) -> Bool {
  any sample in trace.samples { sample.at == at }
}

// Either trace has a sample at this moment, or the window starts or ends.
pub spec fn is_edge(pair: Pair, at: Int) -> Bool {
  at == 0 or at == pair.end or is_sampled(pair.recorded, at) or is_sampled(pair.simulated, at)
}

pub spec fn Pair.has_values(self, moment: Int, recorded: Line, simulated: Line) -> Bool {
  @recorded.has_value(moment, recorded, @max_step)
    and @simulated.has_value(moment, simulated, @max_step)
}

spec fn Pair.allows(self, recorded: Line, simulated: Line, at: Int) -> Bool {
  if @tolerance is some(tolerance) { is_in_band(recorded, simulated, at, tolerance) } else { true }
}

spec fn Pair.is_too_far(self, difference: Int) -> Bool {
  @tolerance is some(tolerance) and difference.abs() > tolerance
}

pub spec fn agrees(pair: Pair, at: Int) -> Bool {
  any recorded: Line {
    any simulated: Line {
      spans(pair.recorded, recorded, at, pair.max_step)
        and spans(pair.simulated, simulated, at, pair.max_step)
        and pair.allows(recorded, simulated, at)
        and pair.allows(recorded, simulated, at + 1)
    }
  }
}

pub spec fn starts_in_band(pair: Pair, at: Int) -> Bool {
  any recorded: Line {
    any simulated: Line {
      spans(pair.recorded, recorded, at, pair.max_step)
        and spans(pair.simulated, simulated, at, pair.max_step)
        and pair.allows(recorded, simulated, at)
    }
  }
}

pub spec fn is_crossing(pair: Pair, at: Int) -> Bool {
  opaque
  any recorded: Line {
    any simulated: Line {
      spans(pair.recorded, recorded, at, pair.max_step)
        and spans(pair.simulated, simulated, at, pair.max_step)
        and cross_at(recorded, simulated, at)
    }
  }
}

pub spec fn is_outside_at(pair: Pair, moment: Int) -> Bool {
  opaque
  any recorded: Line {
    any simulated: Line {
      pair.has_values(moment, recorded, simulated) and not pair.allows(recorded, simulated, moment)
    }
  }
}

// Both traces have a value at this moment, and they're outside the band by a difference that rounds
// up to this one or more.
pub spec fn is_out_by(pair: Pair, moment: Int, difference: Int) -> Bool {
  opaque
  pair.is_too_far(difference) and any recorded: Line {
    any simulated: Line {
      pair.has_values(moment, recorded, simulated)
        and differ_by(recorded, simulated, moment, difference)
    }
  }
}

// Several lines may meet at a sample, and it doesn't matter which of them are compared.
pub proof fn any_lines_will_do(
  pair: Pair,
  recorded: Line,
  simulated: Line,
  at: Int,
  difference: Int,
) {
  require pair.has_values(at, recorded, simulated) and is_out_by(pair, at, difference)
  claim differ_by(recorded, simulated, at, difference)

  prove every other_recorded: Line {
    every other_simulated: Line {
      if pair.has_values(at, other_recorded, other_simulated)
          and differ_by(other_recorded, other_simulated, at, difference) {
        differ_by(recorded, simulated, at, difference)
      }
    }
  } by {
    // Swapping one line at a time leaves the difference as it was.
    one_value(pair.recorded, recorded, other_recorded, at, pair.max_step)
    one_value(pair.simulated, simulated, other_simulated, at, pair.max_step)

    // The recorded line is swapped first, and then the simulated one.
    same_difference(recorded, other_recorded, other_simulated, at, difference)
    same_difference(simulated, other_simulated, recorded, at, -difference)
  }
}

proof fn one_value(trace: Trace, line: Line, other: Line, at: Int, max_step: Int) {
  require trace.has_value(at, line, max_step) and trace.has_value(at, other, max_step)
  claim meet_at(line, other, at)

  prove line == other or any sample in trace.samples {
    sample.at == at
      and sample.value is some(value)
      and ends_in(line, at, value)
      and ends_in(other, at, value)
  }
}

spec fn ends_in(line: Line, at: Int, value: Int) -> Bool {
  (line.from == at and line.first == value) or (line.to == at and line.last == value)
}

// Between two neighboring samples, no line but theirs spans a time.
pub proof fn only_line(trace: Trace, next: Int, from: Int, to: Int, max_step: Int) {
  require 0 <= next <= trace.samples.size
  require next == 0 or trace.samples[next - 1].at <= from
  require next == trace.samples.size or to <= trace.samples[next].at
  claim every at in from..to {
    every line: Line {
      spans(trace, line, at, max_step) == trace.has_line(next, line, max_step)
    }
  }

  claim every at in from + 1..to { not is_sampled(trace, at) }
  claim every at in from + 1..to {
    every line: Line {
      if trace.has_value(at, line, max_step) { trace.has_line(next, line, max_step) }
    }
  }
}

pub proof fn no_line_ends_in_dropout(pair: Pair, sample: Sample) {
  claim if pair.recorded.samples.has(sample) and sample.value is none {
    not is_recorded(pair, sample.at - 1)
  }
}
