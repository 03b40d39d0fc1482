// Recordings are judged as the logger wrote them, with their noise and what follows the maneuver.
import server/scenarios { Reply, power_loss, start }
import ./main
import ./scenes {
  Team, admin_settings, dry_100, lone_admin, record, register, stretches_in, submit,
}
import ./series { Upload }

with scenarios

fn criteria(bands: Str, finish: Str? = none) -> Text {
  ending = finish.map(setting => `, "finish": ` + setting) else ""
  `{"trigger": {"channel": "pedal", "threshold": 0.5}, "min_duration_s": 3, "max_step_s": 1, "bands": [`
    + "{bands}]{ending}}"
}

const speed_band = `{"channel": "speed", "tolerance": 10}`
const at_standstill = `{"channel": "speed", "threshold": 5}`

// The channel has these values at 0 s, 1 s and so on, and the first of them at -1 s too.
fn run(channel: Str, values: [F64?]) -> Upload {
  rows = [values[0]] + values
  pedal = List.filled_by<F64?>(rows.size, i => min(F64(i) / 2.0, 1.0))
  Upload {
    times_s: List.filled_by(rows.size, i => F64(i - 1)),
    channels: Map.of_pairs([("pedal", pedal), (copy channel, rows)]),
  }
}

fn speed(values: [F64?]) -> Upload { run("speed", values) }

data Bench { team: Team, model_count: Int = 0 }

fn with_criteria(body: Str, scene: fn(edit Bench)) {
  scenarios.run(main.main, settings: admin_settings, () => {
    var bench = Bench { team: lone_admin().as_team() }
    expect bench.set(body).status() == 200
    scene(edit bench)
  })
}

fn Bench.set(self, body: Str) -> Reply { @team.specialist.put("/criteria/braking", body) }

// Each submission is for a fresh model.
fn Bench.compare(edit self, recorded: Upload, simulated: Upload) -> Reply {
  @model_count += 1
  model = register(@team.modeler, "{@model_count}").text_at("id")
  recording = record(@team.modeler, dry_100, recorded).text_at("id")
  report = submit(@team.modeler, model, recording, dry_100, simulated)
  expect report.status() == 201
  report
}

fn outcome(report: Reply) -> Text {
  "{report.text_at("status")} over {report.json_at("duration_s").trim_suffix(".000000")} s"
}

const long_stop: List<F64?> = [100.0, 75.0, 50.0, 25.0, 5.0, 0.0, none, 30.0]

test "what follows the finish isn't judged, but is stored" {
  with_criteria(criteria(speed_band, at_standstill), bench => {
    report = bench.compare(speed(long_stop), speed(long_stop[..5]))
    expect outcome(report) == "accepted over 4 s"

    recording = bench.team.lead.get("/recordings/{report.text_at("recording")}/series")
    expect recording.json_at("channels.speed.8") == "30.000000"

    early = bench.compare(speed([100.0, 0.0, 0.0, 0.0, 0.0]), speed([100.0, 0.0, 0.0, 0.0, 50.0]))
    expect outcome(early) == "accepted over 3 s"

    simulation = bench.team.lead.get("/comparisons/{early.text_at("id")}/series")
    expect simulation.json_at("channels.speed.5") == "50.000000"
  })
}

test "the window ends when the later run finishes" {
  with_criteria(criteria(speed_band, at_standstill), bench => {
    weak = bench.compare(speed(long_stop), speed([100.0, 80.0, 60.0, 35.0, 20.0, 0.0]))
    expect outcome(weak) == "awaiting_rulings over 5 s"
    expect stretches_in(weak) == ["speed outside_band 3 to 5 by 15"]

    strong = bench.compare(speed(long_stop), speed([100.0, 75.0, 50.0, 0.0, 0.0]))
    expect outcome(strong) == "awaiting_rulings over 4 s"
    expect stretches_in(strong) == ["speed outside_band 2 to 4 by -25"]
  })
}

test "a run that never finishes has data missing" {
  with_criteria(criteria(speed_band, at_standstill), bench => {
    cut_off = bench.compare(speed(long_stop[..4]), speed(long_stop[..5]))
    expect outcome(cut_off) == "incomplete over 4 s"
    expect stretches_in(cut_off) == ["speed gap 3 to 4", "pedal gap 3 to 4"]

    recorded = speed([100.0, 75.0, 50.0, 25.0, 5.0, 0.0, 0.0])
    creeping = bench.compare(recorded, speed([100.0, 75.0, 50.0, 25.0, 6.0, 6.0]))
    expect outcome(creeping) == "incomplete over 6 s"
    expect stretches_in(creeping) == ["speed not_simulated 5 to 6", "pedal not_simulated 5 to 6"]
  })
}

test "a finish is shown with its criteria, and setting or dropping one reopens nothing" {
  with_criteria(criteria(speed_band), bench => {
    whole = bench.compare(speed(long_stop), speed(long_stop[..5]))
    expect outcome(whole) == "incomplete over 7 s" and not whole.contains("finish")

    shown = `{"channel":"speed","threshold":5.000000}`
    expect bench.set(criteria(speed_band, at_standstill)).json_at("criteria.finish") == shown
    ended = bench.compare(speed(long_stop), speed(long_stop[..5]))
    expect ended.json_at("criteria.finish") == shown

    power_loss()
    start([])
    expect bench.team.modeler.get("/criteria/braking").json_at("criteria.finish") == shown
    expect not bench.set(criteria(speed_band)).contains("finish")
    for report in [whole, ended] {
      expect bench.team.lead.get("/comparisons/{report.text_at("id")}").body == report.body
    }
  })
}

// Each of `refused` gets 400 and changes nothing, and each of `taken` is saved.
fn Bench.check_limits(self, refused: [Text], taken: [Text]) {
  before = @team.lead.get("/criteria/braking").body
  for body in refused { expect @set(body).status() == 400 }
  expect @team.lead.get("/criteria/braking").body == before
  for body in taken { expect @set(body).status() == 200 }
}

fn finishing(channel: Str, threshold: Str) -> Text {
  criteria(speed_band, at_standstill.replace("speed", channel).replace("5", threshold))
}

test "a finish needs a channel with a band, and a threshold within a tolerance's limits" {
  with_criteria(
    criteria(speed_band),
    bench => bench.check_limits(
      refused: [finishing("pedal", "5"), finishing("yaw", "5")]
        + ["-0.000001", "1000000000.000001", "0.0000001"].map(bad => finishing("speed", bad)),
      taken: ["0", "1000000000"].map(good => finishing("speed", good)),
    ),
  )
}
