// Aligns a simulation with a recording, and lists where they don't agree.
//
// They're aligned on the driver's input and not by best fit, which would hide a model that responds
// late.
import error
import ./averages { Averaging }
import ./criteria { Average, Criteria, Finish }
import ./differences { difference_of }
import ./pairs { Pair }
import ./series { Series }
import ./stretches { Kind, Stretch }
import ./traces { Line, Onset, Trace }

// Far more than a specialist could rule on.
const max_stretches = 2_000

// In microseconds. Rounding two runs' times and onsets can put their ends this far apart.
const rounding_slack = 2

pub data Finding { channel: Text, stretch: Stretch }

// Times are in microseconds. Each onset is on its own run's clock, and the rest count from there.
pub data Findings {
  recorded_onset: Int,
  simulated_onset: Int,
  duration: Int,
  items: List<Finding>,

  // The runs leave a band or its average, and have too many stretches to rule on, so `items` is
  // empty.
  too_many_stretches: Bool = false,
}

// Findings, together with what they came from. A proof can't see through `request.compute`, so this
// type's claim is what carries `compare`'s as far as the store.
pub type Compared {
  pub readonly simulated: Series,
  pub readonly criteria: Criteria,
  pub readonly findings: Findings,
}
  claim @findings.are_of_simulation(@simulated, @criteria)

pub fn Compared.new(recorded: Series, take simulated: Series, criteria: Criteria) -> Compared {
  findings = compare(recorded, simulated, criteria)
  Compared { simulated, criteria, findings }
}

type Side = recording | simulation

pub fn compare(recorded: Series, simulated: Series, criteria: Criteria) -> Findings {
  claim if succeeds { result.are_of(recorded, simulated, criteria) }

  // Runs that can be aligned are never refused if they leave a band or an average, however often.
  claim if align(recorded, simulated, criteria) returns aligned
      and aligned.leaves_band(recorded, simulated, criteria) {
    succeeds
  }

  window = align(recorded, simulated, criteria)
  channels = criteria.channels()
  var items = List<Finding>(), averaged = List<Finding>(), count = 0, is_outside = false
  for done, channel in channels {
    invariant every item in items {
      any i in 0..done { channels[i] == item.channel }
    }

    invariant every item in averaged {
      any i in 0..done { channels[i] == item.channel }
    }

    // No channel comes twice, so a later one leaves the earlier ones' stretches alone.
    invariant count > max_stretches or every i in 0..done {
      any pair: Pair {
        window.is_pair(pair, recorded, simulated, criteria, channels[i])
          and are_found_in(
            pair,
            criteria.average(channels[i]),
            in_channel(items, channels[i]) + in_channel(averaged, channels[i]),
          )
      }
    }

    invariant count <= max_stretches or not is_outside
    invariant is_outside == any i in 0..done {
      window.leaves_band_in(channels[i], recorded, simulated, criteria)
    }

    pair = Pair {
      recorded: trace(recorded, channel, window.recorded_onset),
      simulated: trace(simulated, channel, window.simulated_onset),
      end: window.duration,
      tolerance: criteria.tolerance(channel),
      max_step: criteria.max_step_s.units,
    }

    prove window.is_pair(pair, recorded, simulated, criteria, channel)
    prove every other: Pair {
      if window.is_pair(other, recorded, simulated, criteria, channel) { other == pair }
    }

    prove every i in 0..done { channels[i] != channel }
    prove in_channel(items, channel).is_empty() and in_channel(averaged, channel).is_empty()
    found = stretches.find(pair)
    on_average = find_on_average(pair, criteria.average(channel))
    count += found.size + on_average.size
    if found.any(stretch => stretch.kind is :outside_band) or not on_average.is_empty() {
      is_outside = true
    }

    // Past the limit, the other channels are only searched for a stretch that needs a ruling.
    if count <= max_stretches {
      add(edit items, channel, found)
      add(edit averaged, channel, on_average)
    } else if is_outside {
      return Findings { ..window, too_many_stretches: true }
    }
  }

  if count > max_stretches {
    fail error.new(422, "there are over {max_stretches} stretches", code: "too_many_stretches")
  }

  prove every channel: Text {
    in_channel(items + averaged, channel)
      == in_channel(items, channel) + in_channel(averaged, channel)
  }

  Findings { ..window, items: items + averaged }
}

pub fn find_on_average(pair: Pair, setting: Average?) -> List<Stretch> {
  claim every stretch in result { stretch.kind is :outside_average }
  claim match setting {
    some(wanted) => any averaging: Averaging {
      is_averaging(averaging, pair, wanted) and result == averages.find(averaging)
    }
    none => result.is_empty()
  }

  average = setting else return []
  averages.find(Averaging {
    difference: difference_of(pair),
    over: average.over_s.units,
    tolerance: average.tolerance.units,
    max_step: pair.max_step,
  })
}

fn add(edit items: List<Finding>, channel: Str, found: [Stretch]) {
  claim items == old items + found.map(stretch => Finding { channel, stretch })
  claim in_channel(items, channel) == in_channel(old items, channel) + found
  claim every other: Text {
    other == channel or in_channel(items, other) == in_channel(old items, other)
  }

  for stretch in found { items.push(Finding { channel, stretch }) }
}

fn trace(series: Series, channel: Str, origin: Int) -> Trace {
  series.trace(channel, origin) else panic("its channels have been checked")
}

// Returns the window, with nothing found in it yet, or refuses runs that can't be compared.
fn align(recorded: Series, simulated: Series, criteria: Criteria) -> Findings {
  recorded_onset = onset(recorded, :recording, criteria)
  simulated_onset = onset(simulated, :simulation, criteria)
  for band in criteria.bands {
    check_channel(recorded, :recording, band.channel)
    check_channel(simulated, :simulation, band.channel)
  }

  if recorded_onset.is_upward != simulated_onset.is_upward {
    fail error.new(422, "the runs were triggered in opposite directions", code: "other_direction")
  }

  // Neither run can shorten what's compared by ending early, beyond what rounding explains.
  end = if criteria.finish is some(finish) {
    max(
      finish_time(recorded, recorded_onset.at, finish, criteria.max_step_s.units),
      finish_time(simulated, simulated_onset.at, finish, criteria.max_step_s.units),
    )
  } else {
    recorded_end = end_time(recorded, recorded_onset.at)
    simulated_end = end_time(simulated, simulated_onset.at)
    if 0 < recorded_end - simulated_end <= rounding_slack { simulated_end } else { recorded_end }
  }

  Findings {
    recorded_onset: recorded_onset.at,
    simulated_onset: simulated_onset.at,
    duration: max(end, criteria.min_duration_s.units),
    items: [],
  }
}

fn end_time(series: Series, origin: Int) -> Int {
  last = series.times_s.last() else panic("a series with an onset has times")
  last.units - origin
}

fn finish_time(series: Series, origin: Int, finish: Finish, max_step: Int) -> Int {
  claim is_finish(result, series, origin, finish, max_step)

  trace(series, finish.channel, origin).finish(finish.threshold.units, max_step)
}

fn check_channel(series: Series, side: Side, channel: Str) {
  if not series.channels.has(channel) {
    problem = error.new(422, "the {side} lacks a channel of the criteria", code: "missing_channel")
    fail error.with_field(problem, "series.channels.{channel}")
  }
}

fn onset(series: Series, side: Side, criteria: Criteria) -> Onset {
  claim if succeeds { is_onset(result.at, result.is_upward, series, criteria) }

  check_channel(series, side, criteria.trigger.channel)
  input = trace(series, criteria.trigger.channel, 0)
  input.onset(criteria.trigger.threshold.units, criteria.max_step_s.units) else fail error.new(
    422,
    "the {side} doesn't cross its trigger, or that channel has a gap before it does",
    code: "no_onset",
  )
}

// How long a channel spends in stretches of one kind. Only `outside_average` ones overlap others,
// and they count just for the time that they add.
pub fn Findings.time_in(self, channel: Str, kind: Kind) -> Int {
  all = @items.filter(item => item.channel == channel).map(item => item.stretch)
  if kind is :outside_average {
    return time_covered(all) - time_covered(all.filter(stretch => stretch.kind != kind))
  }

  all.filter(stretch => stretch.kind == kind).sum(stretch => stretch.to - stretch.from)
}

fn time_covered(listed: [Stretch]) -> Int {
  var total = 0, reached = 0
  for stretch in listed.sorted_by(it => it.from) {
    if stretch.to > reached {
      total += stretch.to - max(stretch.from, reached)
      reached = stretch.to
    }
  }

  total
}

// The time that is in no stretch. Rulings don't add to it.
pub fn Findings.time_agreeing(self, channel: Str) -> Int {
  @duration - Kind.all.sum(kind => @time_in(channel, kind))
}

// The terms of the claims.

// These are the findings for those two runs under those criteria.
pub spec fn Findings.are_of(self, recorded: Series, simulated: Series, criteria: Criteria) -> Bool {
  @is_aligned(recorded, simulated, criteria)
    and @has_whole_window(recorded, simulated, criteria)
    and if @too_many_stretches {
      @items.is_empty() and @leaves_band(recorded, simulated, criteria)
    } else {
      @has_every_stretch(recorded, simulated, criteria)
    }
}

pub spec fn Findings.are_of_simulation(self, simulated: Series, criteria: Criteria) -> Bool {
  any recorded: Series { @are_of(recorded, simulated, criteria) }
}

// Each run's time 0 is where its own trigger channel first reaches the threshold, and both reach it
// in the same direction.
spec fn Findings.is_aligned(self, recorded: Series, simulated: Series, criteria: Criteria) -> Bool {
  any is_upward: Bool {
    is_onset(@recorded_onset, is_upward, recorded, criteria)
      and is_onset(@simulated_onset, is_upward, simulated, criteria)
  }
}

spec fn is_onset(at: Int, is_upward: Bool, series: Series, criteria: Criteria) -> Bool {
  threshold = criteria.trigger.threshold.units
  any input: Trace {
    series.has_trace(criteria.trigger.channel, 0, input) and any line: Line {
      input.is_first_crossing(line, threshold, criteria.max_step_s.units)
        and line.passes_at(at, threshold)
        and is_upward == (line.last > 0)
    }
  }
}

// The window reaches the least duration, and both runs' finishes or else the recording's end. It
// goes no farther. A simulation that ends one or two microseconds before the recording ends it.
spec fn Findings.has_whole_window(
  self,
  recorded: Series,
  simulated: Series,
  criteria: Criteria,
) -> Bool {
  (least, max_step) = (criteria.min_duration_s.units, criteria.max_step_s.units)
  match criteria.finish {
    some(finish) => any recorded_end: Int {
      any simulated_end: Int {
        is_finish(recorded_end, recorded, @recorded_onset, finish, max_step)
          and is_finish(simulated_end, simulated, @simulated_onset, finish, max_step)
          and @duration == max(max(recorded_end, simulated_end), least)
      }
    }
    none => {
      (some(real), some(model)) =
        (recorded.times_s.last(), simulated.times_s.last()) else return false
      (recorded_end, simulated_end) = (real.units - @recorded_onset, model.units - @simulated_onset)
      is_just_short = simulated_end == recorded_end - 1 or simulated_end == recorded_end - 2
      @duration == max(if is_just_short { simulated_end } else { recorded_end }, least)
    }
  }
}

spec fn is_finish(at: Int, series: Series, origin: Int, finish: Finish, max_step: Int) -> Bool {
  any signal: Trace {
    series.has_trace(finish.channel, origin, signal)
      and signal.finishes_at(at, finish.threshold.units, max_step)
  }
}

// Each channel of the criteria has just the stretches that were found in it, and no other has any.
spec fn Findings.has_every_stretch(
  self,
  recorded: Series,
  simulated: Series,
  criteria: Criteria,
) -> Bool {
  (every item in @items { criteria.names(item.channel) }) and every channel: Text {
    if criteria.names(channel) {
      any pair: Pair {
        @is_pair(pair, recorded, simulated, criteria, channel)
          and are_found_in(pair, criteria.average(channel), in_channel(@items, channel))
      }
    }
  }
}

// Some channel has a stretch outside its band or its average, whether or not that's listed.
spec fn Findings.leaves_band(
  self,
  recorded: Series,
  simulated: Series,
  criteria: Criteria,
) -> Bool {
  any channel: Text {
    criteria.names(channel) and @leaves_band_in(channel, recorded, simulated, criteria)
  }
}

spec fn Findings.leaves_band_in(
  self,
  channel: Str,
  recorded: Series,
  simulated: Series,
  criteria: Criteria,
) -> Bool {
  any pair: Pair {
    @is_pair(pair, recorded, simulated, criteria, channel)
      and stretches.find(pair) returns _
      and find_on_average(pair, criteria.average(channel)) returns _
      and (not find_on_average(pair, criteria.average(channel)).is_empty()
        or any stretch in stretches.find(pair) { stretch.kind is :outside_band })
  }
}

// The pair is this channel of both runs, aligned and over the whole window, with its band if any.
pub spec fn Findings.is_pair(
  self,
  pair: Pair,
  recorded: Series,
  simulated: Series,
  criteria: Criteria,
  channel: Str,
) -> Bool {
  recorded.has_trace(channel, @recorded_onset, pair.recorded)
    and simulated.has_trace(channel, @simulated_onset, pair.simulated)
    and pair.end == @duration
    and pair.tolerance == criteria.tolerance(channel)
    and pair.max_step == criteria.max_step_s.units
}

// It's the difference between the pair's traces, with this average's span and tolerance.
spec fn is_averaging(averaging: Averaging, pair: Pair, average: Average) -> Bool {
  difference_of(pair) returns _
    and averaging.difference == difference_of(pair)
    and averaging.over == average.over_s.units
    and averaging.tolerance == average.tolerance.units
    and averaging.max_step == pair.max_step
}

pub spec fn are_found_in(pair: Pair, average: Average?, listed: [Stretch]) -> Bool {
  stretches.find(pair) returns _
    and find_on_average(pair, average) returns _
    and listed == stretches.find(pair) + find_on_average(pair, average)
}

pub spec fn in_channel(items: [Finding], channel: Str) -> [Stretch] {
  items.filter(item => item.channel == channel).map(item => item.stretch)
}

pub spec fn Findings.has_window_of(self, other: Findings) -> Bool {
  @recorded_onset == other.recorded_onset
    and @simulated_onset == other.simulated_onset
    and @duration == other.duration
}

// The bands have no say in the window.
pub proof fn only_one_window(
  one: Findings,
  other: Findings,
  recorded: Series,
  simulated: Series,
  criteria: Criteria,
  other_criteria: Criteria,
) {
  require one.are_of(recorded, simulated, criteria)
    and other.are_of(recorded, simulated, other_criteria)
  require criteria.has_timing_of(other_criteria)
  claim other.has_window_of(one)

  only_one_onset(one.recorded_onset, other.recorded_onset, recorded, criteria, other_criteria)
  only_one_onset(one.simulated_onset, other.simulated_onset, simulated, criteria, other_criteria)
  if criteria.finish is some(finish) {
    only_one_finish(recorded, one.recorded_onset, finish, criteria.max_step_s.units)
    only_one_finish(simulated, one.simulated_onset, finish, criteria.max_step_s.units)
  }
}

proof fn only_one_onset(
  at: Int,
  other: Int,
  series: Series,
  criteria: Criteria,
  other_criteria: Criteria,
) {
  spec threshold = criteria.trigger.threshold.units
  spec max_step = criteria.max_step_s.units

  require criteria.has_timing_of(other_criteria)
  require any is_upward: Bool { is_onset(at, is_upward, series, criteria) }
  require any is_upward: Bool { is_onset(other, is_upward, series, other_criteria) }

  claim at == other

  only_one_trace(series, criteria.trigger.channel, 0)
  prove every input: Trace {
    every line: Line {
      every other_line: Line {
        if input.is_first_crossing(line, threshold, max_step)
            and input.is_first_crossing(other_line, threshold, max_step)
            and line.passes_at(at, threshold)
            and other_line.passes_at(other, threshold) {
          at == other
        }
      }
    }
  } by {
    passes_once(line, at, other, threshold)
  }
}

proof fn passes_once(line: Line, at: Int, other: Int, threshold: Int) {
  require line.passes_at(at, threshold) and line.passes_at(other, threshold)
  claim at == other
}

proof fn only_one_finish(series: Series, origin: Int, finish: Finish, max_step: Int) {
  claim every at: Int {
    every other: Int {
      if is_finish(at, series, origin, finish, max_step)
          and is_finish(other, series, origin, finish, max_step) {
        at == other
      }
    }
  }
}

proof fn only_one_trace(series: Series, channel: Str, origin: Int) {
  claim every one: Trace {
    every other: Trace {
      if series.has_trace(channel, origin, one) and series.has_trace(channel, origin, other) {
        one == other
      }
    }
  }
}
