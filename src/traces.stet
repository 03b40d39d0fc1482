// One channel of a run over time. Times are in microseconds, and values in millionths of the
// channel's unit, so that all of the arithmetic on them is exact.

// A value of none is a dropout.
pub data Sample { at: Int, value: Int? }

pub data Trace { samples: List<Sample> }
  where every i in 1..samples.size { samples[i - 1].at < samples[i].at }

// The signal between two neighboring samples, which is taken to be straight.
pub data Line { from: Int, to: Int, first: Int, last: Int }

// The line that ends at a sample, or none if there's a gap before it. That's so if either end is a
// dropout, or if they're more than `max_step` apart.
pub fn Trace.line_to(self, index: Int, max_step: Int) -> Line? {
  claim match result {
    some(line) => @has_line(index, line, max_step)
    none => true
  }

  earlier = try @samples.get(index - 1)
  later = try @samples.get(index)
  if later.at - earlier.at > max_step { return none }
  Line { from: earlier.at, to: later.at, first: try earlier.value, last: try later.value }
}

pub spec fn Trace.has_line(self, index: Int, line: Line, max_step: Int) -> Bool {
  1 <= index < @samples.size
    and @samples[index - 1] == Sample { at: line.from, value: line.first }
    and @samples[index] == Sample { at: line.to, value: line.last }
    and line.to - line.from <= max_step
}

// The moment at which the signal first reaches `threshold` in either direction, rounded down. It's
// none if that never happens, or happens in a gap or before the first sample, where nobody saw it.
pub fn Trace.onset(self, threshold: Int, max_step: Int) -> Int? {
  require threshold > 0

  index = try @samples.find_where(sample => sample.value is some(v) and v.abs() >= threshold)
  line = try @line_to(index, max_step)
  level = threshold * line.last.sign()
  elapsed = (line.to - line.from).mul_div(level - line.first, line.last - line.first, :down)
    else panic("the crossing is between the line's ends")
  line.from + elapsed
}
