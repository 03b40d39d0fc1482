// Generated traces, and a plain version of their values, which looks at one microsecond at a time.
import /src/pairs { Pair }
import /src/stretches { Kind }
import /src/traces { Sample, Trace }

pub type Wait = Int where 1 <= it <= 5
pub type Level = Int where -4 <= it <= 4
pub data Drawn { wait: Wait, level: Level, is_lost: (Bool, Bool, Bool) }

pub type End = Int where 0 <= it <= 40

pub fn drawn_trace(drawn: [Drawn]) -> Trace {
  var samples = List<Sample>(), at = -3
  for each_one in drawn {
    at += each_one.wait
    value: Int? = if each_one.is_lost == (true, true, true) { none } else { each_one.level }
    samples.push(Sample { at, value })
  }

  Trace { samples }
}

// The values at `at` and `at + 1`, in twelfths, which is exact for steps of up to 4.
pub fn plain_values(trace: Trace, at: Int) -> (Int, Int)? {
  earlier = try trace.samples.last_where(sample => sample.at <= at)
  later = try trace.samples.first_where(sample => sample.at > at)
  (low, high, wait) = (try earlier.value, try later.value, later.at - earlier.at)
  if wait > 4 { return none }
  rise = 12 * (high - low) / wait
  start = 12 * low + rise * (at - earlier.at)
  (start, start + rise)
}

// In twelfths. A trace has a value at each sample that isn't lost, and between two with no gap.
fn plain_value(trace: Trace, moment: Int) -> Int? {
  if trace.samples.first_where(sample => sample.at == moment) is some(sample) {
    return 12 * (try sample.value)
  }

  (try plain_values(trace, moment)).0
}

pub fn plain_difference(pair: Pair, moment: Int) -> Int? {
  (try plain_value(pair.simulated, moment)) - (try plain_value(pair.recorded, moment))
}

pub fn plain_kind(pair: Pair, at: Int) -> Kind {
  if plain_values(pair.recorded, at) is none { return :gap }
  if plain_values(pair.simulated, at) is none { :not_simulated } else { :outside_band }
}
