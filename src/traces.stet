// One channel of a run over time. Times are in microseconds, and values in millionths of the
// channel's unit, so that all of the arithmetic on them is exact.

// A value of none is a dropout.
pub data Sample { at: Int, value: Int? }

pub data Trace { samples: List<Sample> }
  where every i in 1..samples.size { samples[i - 1].at < samples[i].at }

// The signal between two neighboring samples, which is taken to be straight.
pub data Line { from: Int, to: Int, first: Int, last: Int }

pub fn Line.length(self) -> i128 { i128(@to) - @from }

// The value at a time, multiplied by the line's length.
pub fn Line.scaled_value(self, at: Int) -> i128 {
  i128(@first) * (@to - at) + i128(@last) * (at - @from)
}

// A line's value at a time is the fraction `height / width`.
pub spec fn Line.width(self) -> Int { @to - @from }

pub spec fn Line.height(self, at: Int) -> Int {
  @first * @width() + (@last - @first) * (at - @from)
}

// The line that ends at a sample, or none if there's a gap before it. That's so if either end is a
// dropout, or if they're more than `max_step` apart.
pub fn Trace.line_to(self, index: Int, max_step: Int) -> Line? {
  claim match result {
    some(line) => @has_line(index, line, max_step)
    none => every line: Line { not @has_line(index, line, max_step) }
  }

  earlier = try @samples.get(index - 1)
  later = try @samples.get(index)
  if later.at - earlier.at > max_step { return none }
  Line { from: earlier.at, to: later.at, first: try earlier.value, last: try later.value }
}

pub spec fn Trace.has_line(self, index: Int, line: Line, max_step: Int) -> Bool {
  1 <= index < @samples.size
    and @samples[index - 1] == Sample { at: line.from, value: line.first }
    and @samples[index] == Sample { at: line.to, value: line.last }
    and line.to - line.from <= max_step
}

// A line that has the signal's value at this moment, or none if it has no value then. A sample may
// have a gap on both sides, so it stands for a level line of its own.
pub fn Trace.line_through(self, at: Int, max_step: Int) -> Line? {
  claim match result {
    some(line) => @has_value(at, line, max_step)
    none => every line: Line { not @has_value(at, line, max_step) }
  }

  next = @samples.partition_point(sample => sample.at <= at)
  latest = try @samples.get(next - 1)
  if latest.at < at { return @line_to(next, max_step) }
  value = try latest.value
  Line { from: at, to: at + 1, first: value, last: value }
}

pub spec fn Trace.has_value(self, at: Int, line: Line, max_step: Int) -> Bool {
  (line.from <= at <= line.to and any index: Int { @has_line(index, line, max_step) })
    or (line.from == at
      and line.to == at + 1
      and line.first == line.last
      and any sample in @samples { sample.at == at and sample.value == line.first })
}

// The time of the first sample after `at`, or `end` if that comes sooner.
pub fn Trace.next_time(self, at: Int, end: Int) -> Int {
  claim result == end or (at < result < end and any sample in @samples { sample.at == result })
  claim every sample in @samples { sample.at <= at or result <= sample.at }

  next = @samples.get(@samples.partition_point(sample => sample.at <= at)) else return end
  min(next.at, end)
}

pub data Onset { at: Int, is_upward: Bool }

// The moment at which the signal first reaches `threshold` in either direction, rounded down. It's
// none if that never happens, or may have happened in a gap or before the first sample.
pub fn Trace.onset(self, threshold: Int, max_step: Int) -> Onset? {
  require threshold > 0

  // There's an onset just when lines lead all the way to the first sample that reaches the
  // threshold.
  claim (result is not none) == any line: Line { @is_first_crossing(line, threshold, max_step) }

  // It's the last whole microsecond at which that line isn't yet past the threshold.
  claim if result is some(onset) {
    every line: Line {
      if @is_first_crossing(line, threshold, max_step) {
        line.passes_at(onset.at, threshold) and onset.is_upward == (line.last > 0)
      }
    }
  }

  // No gap comes before it, since one could hide an earlier crossing.
  claim if result is some(onset) { @is_whole_until(onset.at, max_step) }

  index = try @samples.find_where(sample => sample.value is some(v) and v.abs() >= threshold)
  if any earlier in 1..index { @line_to(earlier, max_step) is none } { return none }
  line = try @line_to(index, max_step)

  // A line that falls is mirrored, so that it rises.
  is_upward = line.last > 0
  (first, last) = if is_upward { (line.first, line.last) } else { (-line.first, -line.last) }
  elapsed = (line.to - line.from).mul_div(threshold - first, last - first, :floor)
    else panic("the crossing is between the line's ends")
  prove @is_first_crossing(line, threshold, max_step)
  prove line.passes_at(line.from + elapsed, threshold)
  Onset { at: line.from + elapsed, is_upward }
}

pub spec fn Trace.is_first_crossing(self, line: Line, threshold: Int, max_step: Int) -> Bool {
  reaches(line.last, threshold)
    and @is_whole_until(line.to, max_step)
    and any index in 0..@samples.size {
      @has_line(index, line, max_step) and every earlier in 0..index {
        if @samples[earlier].value is some(value) { not reaches(value, threshold) }
      }
    }
}

pub spec fn Trace.is_whole_until(self, at: Int, max_step: Int) -> Bool {
  every i, sample in @samples {
    if sample.at <= at {
      sample.value is not none and (i == 0 or sample.at - @samples[i - 1].at <= max_step)
    }
  }
}

spec fn reaches(value: Int, threshold: Int) -> Bool { value >= threshold or value <= -threshold }

pub spec fn Line.passes_at(self, at: Int, threshold: Int) -> Bool {
  limit = threshold * @width()
  @from <= at <= @to and -limit <= @height(at) <= limit and not (-limit <= @height(at + 1) <= limit)
}

// The time of the first sample after time 0 that's within `threshold` of 0. With no such sample,
// it's `max_step` after the last one, so that a window which reaches it has data missing.
pub fn Trace.finish(self, threshold: Int, max_step: Int) -> Int {
  claim @finishes_at(result, threshold, max_step)

  finished = @samples.first_where(sample => {
    sample.at > 0 and sample.value is some(value) and value.abs() <= threshold
  })

  if finished is some(sample) { return sample.at }
  last = @samples.last() else panic("a run has samples")
  last.at + max_step
}

pub spec fn Trace.finishes_at(self, at: Int, threshold: Int, max_step: Int) -> Bool {
  if any sample in @samples { sample.is_finished(threshold) } {
    (any sample in @samples { sample.is_finished(threshold) and sample.at == at })
      and every sample in @samples { sample.at >= at or not sample.is_finished(threshold) }
  } else {
    @samples.last() is some(last) and at == last.at + max_step
  }
}

pub spec fn Sample.is_finished(self, threshold: Int) -> Bool {
  @at > 0 and @value is some(value) and -threshold <= value <= threshold
}
