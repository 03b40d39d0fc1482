// Aligns a simulation with a recording, and lists where they don't agree.
//
// They're aligned on the driver's input and not by best fit, which would hide a model that responds
// late.
import error
import ./criteria { Criteria }
import ./series { Series }
import ./stretches { Kind, Pair, Stretch }
import ./traces { Trace }

// Far more than a specialist could rule on.
const max_stretches = 2_000

pub data Finding { channel: Text, stretch: Stretch }

// Times are in microseconds. Each onset is on its own run's clock, and the rest count from there.
pub data Findings { recorded_onset: Int, simulated_onset: Int, duration: Int, items: List<Finding> }

type Side = recording | simulation

pub fn compare(recorded: Series, simulated: Series, criteria: Criteria) -> Findings {
  recorded_onset = onset(recorded, :recording, criteria)
  simulated_onset = onset(simulated, :simulation, criteria)

  // Neither run can shorten what's compared by ending early.
  recorded_end = recorded.times_s.last() else panic("a series with an onset has times")
  duration = max(recorded_end.units - recorded_onset, criteria.min_duration_s.units)

  var items = List<Finding>()
  for band in criteria.bands {
    pair = Pair {
      recorded: trace(recorded, :recording, band.channel, recorded_onset),
      simulated: trace(simulated, :simulation, band.channel, simulated_onset),
      end: duration,
      tolerance: band.tolerance.units,
      max_step: criteria.max_step_s.units,
    }

    for stretch in stretches.find(pair) { items.push(Finding { channel: band.channel, stretch }) }
    if items.size > max_stretches {
      fail error.new(422, "there are over {max_stretches} stretches", code: "too_many_stretches")
    }
  }

  Findings { recorded_onset, simulated_onset, duration, items }
}

fn trace(series: Series, side: Side, channel: Str, origin: Int) -> Trace {
  series.trace(channel, origin) else {
    problem = error.new(422, "the {side} lacks a channel of the criteria", code: "missing_channel")
    fail error.with_field(problem, "series.channels.{channel}")
  }
}

fn onset(series: Series, side: Side, criteria: Criteria) -> Int {
  input = trace(series, side, criteria.trigger.channel, 0)
  input.onset(criteria.trigger.threshold.units, criteria.max_step_s.units)
    else fail error.new(422, "the {side} doesn't show its trigger being crossed", code: "no_onset")
}

// How long a channel spends in stretches of one kind.
pub fn Findings.time_in(self, channel: Str, kind: Kind) -> Int {
  @items
    .filter(item => item.channel == channel and item.stretch.kind == kind)
    .sum(item => item.stretch.to - item.stretch.from)
}

// The time that is in no stretch. Rulings don't add to it.
pub fn Findings.time_agreeing(self, channel: Str) -> Int {
  @duration - Kind.all.sum(kind => @time_in(channel, kind))
}
