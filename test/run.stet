// Takes the largest series through the built server, from upload to coverage, and then kills the
// server to see that all of it is really on the disk.
import exec
import json { Json }
import settings
import web

const samples = 100_000
const channels = 16

data Session is Json { id: Text, token: Text }
data Saved is Json { id: Text }
data Stretch is Json { number: Int, channel: Text }
data Report is Json { id: Text, status: Text, too_many_stretches: Bool, stretches: List<Stretch> }
data Answer is Json { covered: Bool, conditions: List<json.RawJson> }
data Revoked is Json { not_signed: List<json.RawJson> }
data Series is Json { times_s: List<F64>, channels: Map<Text, List<F64?>> }

// Starts the server, and waits until it says that it's ready.
fn start() -> exec.Child {
  program = settings.program("PROGRAM") else panic("PROGRAM isn't set")
  options = exec.Start {
    output: :pipe,
    error: :inherit,
    overrides: exec.any_environment(),
    settings: [
      exec.EnvVar { name: "ADMIN_NAME", value: "admin" },
      exec.EnvVar { name: "ADMIN_PASSWORD", value: "a long password" },
    ],
  }

  :started(server) = exec.start(program, options) else panic("the server didn't start")
  if Exec.stream(server, :output)?.next() is none { panic("the server didn't start") }
  server
}

// Every channel is the same slow wave, sampled at 1 kHz from `first` seconds into it.
fn wave(first: F64) -> Series {
  times_s = List.filled_by(samples, i => first + F64(i) / 1000.0)
  values = List.filled_by<F64?>(samples, i => 10.0 * (times_s[i] / 10.0).sin())
  Series { times_s, channels: Map.of_pairs(List.filled_by(channels, i => ("c{i}", copy values))) }
}

// `more` is added to each band.
fn criteria(more: Str = "") -> Text {
  bands =
    List.filled_by(channels, i => "\{\"channel\": \"c{i}\", \"tolerance\": 0.1{more}}").join(",")
  limits = `"min_duration_s": 90, "max_step_s": 0.002, "trigger": {"channel": "c0", "threshold": 1}`
  "\{{limits}, \"bands\": [{bands}]}"
}

fn upload(field: Str, value: Str, series: Series) -> Text {
  condition = json.object().put("maneuver", "steering").put("surface", "s0").put("speed_kmh", 80)
  json.object().put(field, value).object("condition", condition).put("series", series).finish()
}

fn scope(maneuvers: [Str], surfaces: [Text], speeds: [Int]) -> Text {
  json.object()
    .put("maneuvers", maneuvers)
    .put("surfaces", surfaces)
    .put("speeds_kmh", speeds)
    .finish()
}

fn put(api: web.Client, path: Url, body: Str) {
  _ = api.request(path, web.Request { method: "PUT", body: :bytes("application/json", body) })
}

fn main() {
  url = settings.url("URL") else panic("URL isn't set")
  var api = web.Client { site: web.site(url), timeout: 60s }, server = start()
  admin = api.post_json<Session>("/login", `{"name": "admin", "password": "a long password"}`)
  api.auth = web.bearer_from_secret(copy admin.token, url)
  put(api, "/members/{admin.id}/roles", `{"roles": ["modeler", "specialist", "lead"]}`)
  put(api, "/criteria/steering", criteria())
  model = api.post_json<Saved>("/models", `{"name": "sedan", "version": "1", "vehicle": "P1"}`).id
  recording = api.post_json<Saved>("/recordings", upload("vehicle", "P1", wave(0.0))).id

  // Its samples fall between the recording's, and it has one spike.
  var simulated = wave(0.0015)
  edit last_channel = simulated.channels.get("c{channels - 1}") else panic("it has that channel")
  last_channel[samples - 100] = 50.0
  submission = upload("recording", recording, simulated)
  report = api.post_json<Report>("/models/{model}/comparisons", submission)
  if report.stretches != [Stretch { number: 0, channel: "c15" }] { panic("the spike isn't found") }

  ruling = `{"verdict": "accept", "reason": "a solver glitch"}`
  _ = api.post_json<json.RawJson>("/comparisons/{report.id}/stretches/0/ruling", ruling)
  tested = scope(["steering"], ["s0"], [80])
  _ = api.post_json<json.RawJson>("/models/{model}/approvals", tested)

  _ = exec.stop(server, :kill, 0s)
  server = start()
  if not api.post_json<Answer>("/models/{model}/coverage", tested).covered {
    panic("the approval is lost")
  }

  widest =
    scope(["braking", "steering"], List.filled_by(20, i => "s{i}"), List.filled_by(501, i => i))
  answer = api.post_json<Answer>("/models/{model}/coverage", widest)
  if answer.covered or answer.conditions.size != 20_040 { panic("the widest study is misjudged") }

  // Every channel loses two samples in five after the trigger, which makes far too many stretches.
  // All of them have to be searched before the spike turns up, alone between two gaps.
  for _, edit values in simulated.channels {
    for i in 2_000..samples {
      if i % 5 == 1 or i % 5 == 4 { values[i] = none }
    }
  }

  ragged = upload("recording", recording, simulated)
  worst = api.post_json<Report>("/models/{model}/comparisons", ragged)
  if worst.status != "rejected" or not worst.too_many_stretches { panic("the lone spike is lost") }
  if api.post_json<Answer>("/models/{model}/coverage", tested).covered {
    panic("the lone spike doesn't count against the model")
  }

  // Every channel drifts inside its band, which short and long spans both have to find.
  var drifting = wave(0.0015)
  for _, edit values in drifting.channels {
    for i in 2_000..samples { values[i] = values[i].map(value => value + 0.05) }
  }

  for over_s in ["0.002", "45"] {
    average = ", \"average\": \{\"over_s\": {over_s}, \"tolerance\": 0.01}"
    put(api, "/criteria/steering", criteria(average))
    body = upload("recording", recording, drifting)
    averaged = api.post_json<Report>("/models/{model}/comparisons", body)
    if averaged.stretches != List.filled_by(channels, i => Stretch { number: i, channel: "c{i}" }) {
      panic("the drift isn't found over {over_s} s")
    }
  }

  longest_reason = json.object().put("reason", "x".repeat(2_000)).finish()
  _ = api.post_json<json.RawJson>("/comparisons/{report.id}/retraction", longest_reason)
  _ = api.post_json<json.RawJson>("/recordings/{recording}/withdrawal", longest_reason)
  if api.get_json<Report>("/comparisons/{worst.id}").status != "withdrawn" {
    panic("a comparison outlasts its recording")
  }

  revocation: Text = `{"reason": "new tires", "scope": ` + widest + "}"
  revoked = api.post_json<Revoked>("/models/{model}/revocations", revocation)
  if revoked.not_signed.size != 20_039 { panic("the widest revocation is misreported") }

  download = api.request("/comparisons/{report.id}/series", web.Request { max_body: 40 << 20 })
  if json.decode<Series>(download.body).times_s.size != samples { panic("the series is lost") }
  if exec.stop(server, :term, 10s) is not :exited(0) { panic("the server didn't stop cleanly") }
}
