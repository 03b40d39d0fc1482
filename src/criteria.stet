// How closely a simulation has to match, for each maneuver. Specialists set this, so that modelers
// don't choose their own band.
import error
import json { Json }
import server/http { Request, Response, SignedIn }
import server/store
import server/verbs { Verbs }
import ./access { Stamp }
import ./conditions { Maneuver }
import ./state { database }
import ./units { Magnitude, Name, Seconds, max_channels }

// Runs are aligned where this channel, which is the driver's input, first reaches the threshold.
pub data Trigger { channel: Name, threshold: Threshold }
pub type Threshold = Magnitude where it > 0

pub data Band { channel: Name, tolerance: Magnitude, average: Average? = none }

// A second tolerance, on the mean difference over each span that's `over_s` long.
pub data Average { over_s: Seconds, tolerance: Magnitude }

pub type Bands = List<Band>
  where 1 <= it.size <= max_channels
      and it.all(band => it.count(other => other.channel == band.channel) == 1),
    "must list 1 to 16 different channels"

// A run finishes once this channel is within the threshold of 0, and the window ends with the runs.
pub data Finish { channel: Name, threshold: Magnitude }

pub data Criteria {
  trigger: Trigger,
  bands: Bands,
  min_duration_s: Seconds,  // A recording that ends sooner after its trigger has a gap.
  max_step_s: Seconds,      // Samples that are farther apart have a gap between them.
  finish: Finish? = none,
}
  where finish is none or bands.any(band => finish?.channel == band.channel),
    "the finish's channel must have a band",
    every band in bands {
      if band.average is some(average) { max_step_s <= average.over_s <= min_duration_s }
    }, "an average's over_s must be from max_step_s to min_duration_s"

pub Criteria is Json

// The channels that both runs need over the whole window, in the order of their stretches.
pub fn Criteria.channels(self) -> List<Text> {
  claim every channel: Text { result.has(channel) == @names(channel) }
  claim every i, channel in result {
    every earlier in 0..i { result[earlier] != channel }
  }

  var channels: List<Text> = @bands.map(band => copy band.channel)
  channels.push_unique(@trigger.channel)
  channels
}

pub spec fn Criteria.names(self, channel: Str) -> Bool {
  channel == @trigger.channel or any band in @bands { band.channel == channel }
}

// They differ in nothing but their bands.
pub spec fn Criteria.has_timing_of(self, other: Criteria) -> Bool {
  @trigger == other.trigger
    and @min_duration_s == other.min_duration_s
    and @max_step_s == other.max_step_s
    and @finish == other.finish
}

// In the units of traces.stet. It's none if the channel has no band.
pub fn Criteria.tolerance(self, channel: Str) -> Int? {
  claim (result is none) == every band in @bands { band.channel != channel }
  claim every band in @bands { band.channel != channel or result == band.tolerance.units }

  @bands.first_where(band => band.channel == channel)?.tolerance.units
}

pub fn Criteria.average(self, channel: Str) -> Average? {
  claim result is none or any band in @bands { band.channel == channel }
  claim every band in @bands { band.channel != channel or result == band.average }

  @bands.first_where(band => band.channel == channel)?.average
}

pub data Standard { criteria: Criteria, set: Stamp }
pub Standard is Json

pub type Standards = store.Table<Text, Standard>  // by maneuver

pub fn add_routes(edit router: http.Router<Text>) {
  router.read("GET /criteria/:maneuver", show)
  router.write("PUT /criteria/:maneuver", set)
}

fn show(caller: SignedIn<Text>, request: Request, maneuver: Maneuver) -> Standard {
  database.read(request, state => {
    access.permit(state, caller.id, :see_evidence)
    error.found(state.standards.get(maneuver.name))
  })
}

fn set(
  caller: SignedIn<Text>,
  request: Request,
  maneuver: Maneuver,
  criteria: Criteria,
) -> Response {
  database.write(request, caller, (state, tx) => {
    standard = Standard { criteria, set: access.stamp(state, tx, :set_criteria) }
    state.standards.put(maneuver.name, standard)
    http.json_of(200, standard)
  })
}
