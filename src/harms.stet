// What must never happen, proved from a comparison's two runs through to its outcome. Nothing calls
// these. They join up the other modules' claims, so a hole between two of those shows here.
import ./averages { Averaging, takes_in }
import ./criteria { Band, Criteria, Finish, Trigger }
import ./differences { difference_of }
import ./evidence { Comparison, Comparisons }
import ./findings { Findings, are_found_in, find_on_average, in_channel }
import ./pairs { Pair, agrees, is_out_by, is_recorded, is_simulated }
import ./series { Series, Upload }
import ./stretches { Stretch }
import ./support { Case }
import ./traces { Trace }
import ./withdrawals { Retraction }

// Whatever was simulated and however specialists rule, a comparison isn't accepted if its recording
// was uploaded with a null in a compared channel, at the trigger or after it. That's up to the
// window's end, or the next row if the window ends between two.
pub proof fn a_null_is_never_accepted(
  upload: Upload,
  recorded: Series,
  simulated: Series,
  comparison: Comparison,
  channel: Str,
  index: Int,
) {
  require upload.is_valid() and recorded.is_read_from(upload)
  require comparison.findings.are_of(recorded, simulated, comparison.criteria)
  require comparison.criteria.names(channel)
  require upload.channels.get(channel) is some(sent) and sent.get(index) is some(none)
  require recorded.times_s.get(index) is some(time)
    and time.units >= comparison.findings.recorded_onset
  require every earlier in recorded.times_s[..index] {
    earlier.units < comparison.findings.recorded_onset + comparison.findings.duration
  }

  claim comparison.outcome() is not :accepted

  found = comparison.findings
  prove every pair: Pair {
    if found.is_pair(pair, recorded, simulated, comparison.criteria, channel)
        and are_found_in(
          pair,
          comparison.criteria.average(channel),
          in_channel(found.items, channel),
        ) {
      any item in found.items { item.stretch.kind is :gap }
    }
  } by {
    prove pair.recorded.samples[index].value is none
    prove pair.recorded.samples[index].at <= pair.end or not is_recorded(pair, pair.end - 1)
    prove any stretch in in_channel(found.items, channel) { stretch.kind is :gap }
  }
}

// Nor can a null move time 0, and so leave a part of the run uncompared. There are no findings at
// all for a recording uploaded with one in its trigger channel, at that time or before it.
pub proof fn a_null_never_hides_the_trigger(
  upload: Upload,
  recorded: Series,
  simulated: Series,
  comparison: Comparison,
  index: Int,
) {
  require upload.is_valid() and recorded.is_read_from(upload)
  require comparison.findings.are_of(recorded, simulated, comparison.criteria)
  require upload.channels.get(comparison.criteria.trigger.channel) is some(sent)
    and sent.get(index) is some(none)
  claim recorded.times_s[index].units > comparison.findings.recorded_onset
}

// There are no findings, and so nothing to accept, for runs whose drivers first went past the
// threshold in opposite directions.
pub proof fn opposite_runs_are_never_compared(
  recorded: Series,
  simulated: Series,
  comparison: Comparison,
  recorded_index: Int,
  simulated_index: Int,
  recorded_input: Int,
  simulated_input: Int,
) {
  require comparison.findings.are_of(recorded, simulated, comparison.criteria)
  require first_reaches(recorded, comparison.criteria.trigger, recorded_index, recorded_input)
  require first_reaches(simulated, comparison.criteria.trigger, simulated_index, simulated_input)
  claim recorded_input.sign() == simulated_input.sign()
}

// In an accepted comparison, both runs have the driver's input for each microsecond of the window,
// whether or not it has a band.
pub proof fn the_input_is_never_missing(
  recorded: Series,
  simulated: Series,
  comparison: Comparison,
  pair: Pair,
  at: Int,
) {
  spec found = comparison.findings
  spec input = comparison.criteria.trigger.channel

  require found.are_of(recorded, simulated, comparison.criteria)
  require recorded.has_trace(input, found.recorded_onset, pair.recorded)
  require simulated.has_trace(input, found.simulated_onset, pair.simulated)
  require pair.max_step == comparison.criteria.max_step_s.units and 0 <= at < found.duration
  require comparison.outcome() is :accepted

  claim is_recorded(pair, at) and is_simulated(pair, at)

  whole = Pair { ..pair, end: found.duration, tolerance: comparison.criteria.tolerance(input) }
  nothing_is_accepted_unseen(recorded, simulated, comparison, input, whole, at)
}

// In an accepted comparison, each microsecond of each compared channel was recorded and simulated.
// Either it's inside the band, or a specialist has accepted that channel's `outside_band` stretch
// around it.
pub proof fn nothing_is_accepted_unseen(
  recorded: Series,
  simulated: Series,
  comparison: Comparison,
  channel: Str,
  pair: Pair,
  at: Int,
) {
  require is_channel_of(comparison, recorded, simulated, channel, pair) and 0 <= at < pair.end
  require comparison.outcome() is :accepted
  claim is_recorded(pair, at) and is_simulated(pair, at)
  claim agrees(pair, at) or was_accepted(comparison, channel, at)

  has_its_stretches(comparison, recorded, simulated, channel, pair)

  // Without these steps, the last claim takes a long search.
  prove is_recorded(pair, at) and is_simulated(pair, at)
  if not agrees(pair, at) and not was_accepted(comparison, channel, at) {
    a_compared_microsecond_outside_the_band_counts(
      recorded, simulated, comparison, channel, pair, at,
    )
  }
}

// Nobody accepts more than they were shown. In an accepted comparison, each moment outside the band
// is in an accepted stretch whose difference is on the same side, and at least as large.
pub proof fn no_ruling_reaches_past_its_report(
  recorded: Series,
  simulated: Series,
  comparison: Comparison,
  channel: Str,
  pair: Pair,
  moment: Int,
  difference: Int,
) {
  require is_channel_of(comparison, recorded, simulated, channel, pair)
  require 0 <= moment <= pair.end and is_out_by(pair, moment, difference)
  require comparison.outcome() is :accepted
  claim was_shown_and_accepted(comparison, channel, moment, difference)

  a_moment_outside_the_band_counts_even_between_gaps(
    recorded, simulated, comparison, channel, pair, moment, difference,
  )
}

// A moment that's known to be outside the band counts against the model until it's accepted or the
// comparison is withdrawn, however many there are and whatever is missing around it.
pub proof fn a_moment_outside_the_band_counts_even_between_gaps(
  recorded: Series,
  simulated: Series,
  comparison: Comparison,
  channel: Str,
  pair: Pair,
  moment: Int,
  difference: Int,
) {
  require is_channel_of(comparison, recorded, simulated, channel, pair)
  require 0 <= moment <= pair.end and is_out_by(pair, moment, difference)
  claim comparison.outcome() is :awaiting_rulings | :rejected
    or was_shown_and_accepted(comparison, channel, moment, difference)

  if comparison.findings.too_many_stretches { return }
  has_its_stretches(comparison, recorded, simulated, channel, pair)
  prove any stretch in in_channel(comparison.findings.items, channel) {
    stretch.shows(moment, difference)
  }

  prove any item in comparison.findings.items {
    item.channel == channel and item.stretch.shows(moment, difference)
  }
}

// A microsecond that both runs have, and that's outside the band, counts against the model until
// it's accepted or the comparison is withdrawn, whatever gaps there are elsewhere.
pub proof fn a_compared_microsecond_outside_the_band_counts(
  recorded: Series,
  simulated: Series,
  comparison: Comparison,
  channel: Str,
  pair: Pair,
  at: Int,
) {
  require is_channel_of(comparison, recorded, simulated, channel, pair) and 0 <= at < pair.end
  require is_recorded(pair, at) and is_simulated(pair, at) and not agrees(pair, at)
  require not was_accepted(comparison, channel, at)
  claim comparison.outcome() is :awaiting_rulings | :rejected

  if comparison.findings.too_many_stretches { return }
  has_its_stretches(comparison, recorded, simulated, channel, pair)

  // Without this step, the next one takes a long search.
  prove any stretch in stretches.find(pair) {
    stretch.kind is :outside_band and stretch.from <= at < stretch.to
  }

  // That stretch is among its channel's, and so among the comparison's.
  prove any stretch in in_channel(comparison.findings.items, channel) {
    stretch.kind is :outside_band and stretch.from <= at < stretch.to
  }

  prove any item in comparison.findings.items {
    item.channel == channel
      and item.stretch.kind is :outside_band
      and item.stretch.from <= at < item.stretch.to
  }
}

// A span whose mean is out counts against the model until the comparison is withdrawn, or a
// specialist accepts an `outside_average` stretch of that channel which has the whole span in it,
// and shows a mean on the same side and at least as large. No other ruling settles it.
pub proof fn an_out_span_always_counts(
  recorded: Series,
  simulated: Series,
  comparison: Comparison,
  band: Band,
  pair: Pair,
  averaging: Averaging,
  span: Stretch,
) {
  require comparison.criteria.bands.has(band)
  require is_channel_of(comparison, recorded, simulated, band.channel, pair)
  require averaging.over == band.average?.over_s.units
    and averaging.tolerance == band.average?.tolerance.units
  require averaging.max_step == pair.max_step
  require difference_of(pair) returns _ and averaging.difference == difference_of(pair)
  require averaging.is_out(span)
  claim comparison.outcome() is :awaiting_rulings | :rejected
    or any number, item in comparison.findings.items {
      item.channel == band.channel
        and takes_in(item.stretch, span)
        and comparison.rulings.get(number)?.verdict == :accept
    }

  if comparison.findings.too_many_stretches { return }
  has_its_stretches(comparison, recorded, simulated, band.channel, pair)
  prove any stretch in find_on_average(pair, band.average) { takes_in(stretch, span) }
  prove any stretch in in_channel(comparison.findings.items, band.channel) {
    takes_in(stretch, span)
  }

  prove any item in comparison.findings.items {
    item.channel == band.channel and takes_in(item.stretch, span)
  }
}

// Within the limit on stretches, criteria that differ only in their averages give the same window,
// and each channel has the same stretches of the other kinds, gaps included.
pub proof fn averaging_hides_nothing(
  recorded: Series,
  simulated: Series,
  plain: Comparison,
  averaged: Comparison,
  channel: Str,
  pair: Pair,
) {
  require is_channel_of(plain, recorded, simulated, channel, pair)
  require averaged.findings.are_of(recorded, simulated, averaged.criteria)
  require differ_only_in_averages(plain.criteria, averaged.criteria)
  require not plain.findings.too_many_stretches and not averaged.findings.too_many_stretches
  claim averaged.findings.has_window_of(plain.findings)
  claim unaveraged(averaged.findings, channel) == unaveraged(plain.findings, channel)

  findings.only_one_window(
    plain.findings, averaged.findings, recorded, simulated, plain.criteria, averaged.criteria,
  )
  has_its_stretches(plain, recorded, simulated, channel, pair)
  has_its_stretches(averaged, recorded, simulated, channel, pair)
  prove every stretch in stretches.find(pair) { stretch.kind is not :outside_average }
  prove unaveraged(plain.findings, channel) == stretches.find(pair)
  prove unaveraged(averaged.findings, channel) == stretches.find(pair)
}

// With no finish, whatever was simulated, the window lasts for the least duration, and leaves out
// at most the recording's last two microseconds.
pub proof fn with_no_finish_the_window_reaches_the_recordings_end(
  recorded: Series,
  simulated: Series,
  comparison: Comparison,
) {
  spec found = comparison.findings

  require found.are_of(recorded, simulated, comparison.criteria)
  require comparison.criteria.finish is none

  claim found.duration >= comparison.criteria.min_duration_s.units
  claim recorded.times_s.last() is some(last)
    and found.recorded_onset + found.duration >= last.units - 2
}

// With a finish, whatever was simulated, the window has a recorded sample at which the recording
// finishes, or else it runs past the recording's last row.
pub proof fn with_a_finish_the_window_reaches_the_recordings_finish(
  recorded: Series,
  simulated: Series,
  comparison: Comparison,
  finish: Finish,
  pair: Pair,
) {
  require comparison.criteria.finish == finish
  require is_channel_of(comparison, recorded, simulated, finish.channel, pair)
  claim finishes_by(pair.recorded, finish, pair.end) or every sample in pair.recorded.samples {
    sample.at < pair.end and not sample.is_finished(finish.threshold.units)
  }
}

// With a finish, a comparison isn't accepted unless each run finishes at a sample in the window.
pub proof fn an_unfinished_run_is_never_accepted(
  recorded: Series,
  simulated: Series,
  comparison: Comparison,
  finish: Finish,
  pair: Pair,
) {
  require comparison.criteria.finish == finish
  require is_channel_of(comparison, recorded, simulated, finish.channel, pair)
  require comparison.outcome() is :accepted
  claim finishes_by(pair.recorded, finish, pair.end)
    and finishes_by(pair.simulated, finish, pair.end)

  nothing_is_accepted_unseen(recorded, simulated, comparison, finish.channel, pair, pair.end - 1)

  // Both runs have the window's last microsecond, so it doesn't run past either one's last row.
  prove any sample in pair.recorded.samples { sample.at >= pair.end }
  prove any sample in pair.simulated.samples { sample.at >= pair.end }
  with_a_finish_the_window_reaches_the_recordings_finish(
    recorded, simulated, comparison, finish, pair,
  )
}

// A modeler gains nothing by retracting. A condition that lacked support still lacks it, and one
// that a bad run blocked is blocked for the same reason.
pub proof fn a_retraction_never_hides_a_bad_run(
  before: Case,
  after: Comparisons,
  id: Str,
  retraction: Retraction,
) {
  require before.comparisons.row(id) is some(was)
    and after.row(id) == Comparison { ..was, retracted: retraction }
  require every other: Text {
    other == id or after.row(other) == before.comparisons.row(other)
  }

  claim if before.support_for_coverage() is :lacking(obstacle) {
    Case { ..before, comparisons: after }.support_for_coverage() == :lacking(obstacle)
  }
}

spec fn finishes_by(run: Trace, finish: Finish, end: Int) -> Bool {
  any sample in run.samples {
    0 < sample.at <= end and sample.value is some(value) and value.abs() <= finish.threshold.units
  }
}

spec fn differ_only_in_averages(one: Criteria, other: Criteria) -> Bool {
  one.has_timing_of(other) and one.bands.size == other.bands.size and every i, band in one.bands {
    band.channel == other.bands[i].channel and band.tolerance == other.bands[i].tolerance
  }
}

spec fn unaveraged(found: Findings, channel: Str) -> [Stretch] {
  in_channel(found.items, channel).filter(stretch => stretch.kind is not :outside_average)
}

// The trigger channel has `input` at this index, and it's the first to be as large as the
// threshold.
spec fn first_reaches(series: Series, trigger: Trigger, index: Int, input: Int) -> Bool {
  series.channels.get(trigger.channel) is some(values)
    and 0 <= index < values.size
    and values[index]?.units == input
    and input.abs() >= trigger.threshold.units
    and every i in 0..index {
      if values[i] is some(earlier) { earlier.units.abs() < trigger.threshold.units }
    }
}

// The comparison is of these two runs, and `pair` is what they have in a channel of its criteria.
spec fn is_channel_of(
  comparison: Comparison,
  recorded: Series,
  simulated: Series,
  channel: Str,
  pair: Pair,
) -> Bool {
  comparison.findings.are_of(recorded, simulated, comparison.criteria)
    and comparison.criteria.names(channel)
    and comparison.findings.is_pair(pair, recorded, simulated, comparison.criteria, channel)
}

spec fn was_accepted(comparison: Comparison, channel: Str, at: Int) -> Bool {
  any number, item in comparison.findings.items {
    item.channel == channel
      and item.stretch.kind is :outside_band
      and item.stretch.from <= at < item.stretch.to
      and comparison.rulings.get(number)?.verdict == :accept
  }
}

spec fn was_shown_and_accepted(
  comparison: Comparison,
  channel: Str,
  moment: Int,
  difference: Int,
) -> Bool {
  any number, item in comparison.findings.items {
    item.channel == channel
      and item.stretch.shows(moment, difference)
      and comparison.rulings.get(number)?.verdict == :accept
  }
}

// `are_of` speaks of some pair for each channel, and there's only one.
proof fn has_its_stretches(
  comparison: Comparison,
  recorded: Series,
  simulated: Series,
  channel: Str,
  pair: Pair,
) {
  require is_channel_of(comparison, recorded, simulated, channel, pair)
  claim comparison.findings.too_many_stretches
    or are_found_in(
      pair,
      comparison.criteria.average(channel),
      in_channel(comparison.findings.items, channel),
    )

  prove every other: Pair {
    if comparison.findings.is_pair(other, recorded, simulated, comparison.criteria, channel) {
      other == pair
    }
  }
}
