// How a comparison is shown. Times are in seconds after the trigger.
import format
import json { Json }
import ./access { Stamp }
import ./conditions { Condition }
import ./criteria { Band, Criteria }
import ./evidence { Comparison, Ruling, Status }
import ./recordings { Recordings }
import ./stretches { Kind }
import ./units { Fixed }
import ./withdrawals { Retraction, Withdrawal }

pub data Summary {
  id: Text,
  model: Text,
  recording: Text,
  condition: Condition,
  status: Status,
  submitted: Stamp,
  withdrawn: Withdrawal?,
  retracted: Retraction?,
}

pub Summary is Json

pub fn summary(id: Str, comparison: Comparison, recordings: Recordings) -> Summary {
  Summary {
    id,
    model: comparison.model,
    recording: comparison.recording,
    condition: comparison.condition,
    status: comparison.status(recordings),
    submitted: comparison.submitted,
    withdrawn: comparison.withdrawal(recordings),
    retracted: comparison.retracted,
  }
}

pub data ChannelTimes {
  channel: Text,
  agreeing_s: Fixed,
  outside_band_s: Fixed,
  outside_average_s: Fixed,
  gap_s: Fixed,
  not_simulated_s: Fixed,
}

pub data StretchView {
  number: Int,
  channel: Text,
  kind: Kind,
  from_s: Fixed,
  to_s: Fixed,
  worst_difference: Fixed?,
  ruling: Ruling?,
}

pub data Report {
  summary: format.Flat<Summary>,
  criteria: Criteria,
  recording_onset_s: Fixed,
  simulation_onset_s: Fixed,
  duration_s: Fixed,
  too_many_stretches: Bool,
  channels: List<ChannelTimes>,
  stretches: List<StretchView>,
}

pub Report is Json

pub fn report(id: Str, comparison: Comparison, recordings: Recordings) -> Report {
  found = comparison.findings

  // With its stretches unlisted, all of a channel's time would seem to agree.
  bands: [Band] = if found.too_many_stretches { [] } else { comparison.criteria.bands }
  channels = bands.map(band => ChannelTimes {
    channel: band.channel,
    agreeing_s: Fixed.units(found.time_agreeing(band.channel)),
    outside_band_s: Fixed.units(found.time_in(band.channel, :outside_band)),
    outside_average_s: Fixed.units(found.time_in(band.channel, :outside_average)),
    gap_s: Fixed.units(found.time_in(band.channel, :gap)),
    not_simulated_s: Fixed.units(found.time_in(band.channel, :not_simulated)),
  })

  Report {
    summary: format.Flat(summary(id, comparison, recordings)),
    criteria: comparison.criteria,
    recording_onset_s: Fixed.units(found.recorded_onset),
    simulation_onset_s: Fixed.units(found.simulated_onset),
    duration_s: Fixed.units(found.duration),
    too_many_stretches: found.too_many_stretches,
    channels,
    stretches: List.filled_by(found.items.size, number => stretch(comparison, number)),
  }
}

fn stretch(comparison: Comparison, number: Int) -> StretchView {
  item = comparison.findings.items[number]
  StretchView {
    number,
    channel: item.channel,
    kind: item.stretch.kind,
    from_s: Fixed.units(item.stretch.from),
    to_s: Fixed.units(item.stretch.to),
    worst_difference: item.stretch.worst.map(worst => Fixed.units(worst)),
    ruling: comparison.rulings.get(number),
  }
}
