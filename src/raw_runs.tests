// Recordings are judged as the logger wrote them, with their noise and what follows the maneuver.
import server/scenarios { Reply, power_loss, start }
import ./criteria { Average, Band, Criteria, Finish }
import ./main
import ./series { Upload }
import ./tests/helpers/runs { dry_100, usual_with_bands, usual_with_tolerance }
import ./tests/helpers/scenes {
  Team, admin_settings, lone_admin, record, register, rule, set_criteria, sign, stretches_in,
  submit, withdraw,
}
import ./units { Magnitude, Seconds }

with scenarios

const on_speed = usual_with_bands([Band { channel: "speed", tolerance: 10 }])
const until_standstill = Criteria { ..on_speed, finish: Finish { channel: "speed", threshold: 5 } }

// The channel has these values at 0 s, 1 s and so on, and the first of them at -1 s too.
fn run(channel: Str, values: [F64?]) -> Upload {
  rows = [values[0]] + values
  pedal = List.filled_by<F64?>(rows.size, i => min(F64(i) / 2.0, 1.0))
  Upload {
    times_s: List.filled_by(rows.size, i => F64(i - 1)),
    channels: Map.of_pairs([("pedal", pedal), (copy channel, rows)]),
  }
}

fn speed(values: [F64?]) -> Upload { run("speed", values) }

data Bench { team: Team, model_count: Int = 0 }

fn with_criteria(criteria: Criteria, scene: fn(edit Bench)) {
  scenarios.run(main.main, settings: admin_settings, () => {
    var bench = Bench { team: lone_admin().as_team() }
    expect bench.set(criteria).status() == 200
    scene(edit bench)
  })
}

fn Bench.set(self, criteria: Criteria) -> Reply { set_criteria(@team.specialist, criteria) }

// Each submission is for a fresh model.
fn Bench.compare(edit self, recorded: Upload, simulated: Upload) -> Reply {
  @model_count += 1
  model = register(@team.modeler, "{@model_count}").text_at("id")
  recording = record(@team.modeler, dry_100, recorded).text_at("id")
  report = submit(@team.modeler, model, recording, dry_100, simulated)
  expect report.status() == 201
  report
}

fn outcome(report: Reply) -> Text {
  "{report.text_at("status")} over {report.json_at("duration_s").trim_suffix(".000000")} s"
}

const slowing: List<F64?> = [100.0, 75.0, 50.0, 25.0, 5.0, 0.0, none, 30.0]

test "what follows the finish isn't judged, but is stored" {
  with_criteria(until_standstill, bench => {
    report = bench.compare(speed(slowing), speed(slowing[..5]))
    expect outcome(report) == "accepted over 4 s"

    recording = bench.team.lead.get("/recordings/{report.text_at("recording")}/series")
    expect recording.json_at("channels.speed.8") == "30.000000"

    early = bench.compare(speed([100.0, 0.0, 0.0, 0.0, 0.0]), speed([100.0, 0.0, 0.0, 0.0, 50.0]))
    expect outcome(early) == "accepted over 3 s"

    simulation = bench.team.lead.get("/comparisons/{early.text_at("id")}/series")
    expect simulation.json_at("channels.speed.5") == "50.000000"
  })
}

test "the window ends when the later run finishes" {
  with_criteria(until_standstill, bench => {
    weak = bench.compare(speed(slowing), speed([100.0, 80.0, 60.0, 35.0, 20.0, 0.0]))
    expect outcome(weak) == "awaiting_rulings over 5 s"
    expect stretches_in(weak) == ["speed outside_band 3 to 5 by 15"]

    strong = bench.compare(speed(slowing), speed([100.0, 75.0, 50.0, 0.0, 0.0]))
    expect outcome(strong) == "awaiting_rulings over 4 s"
    expect stretches_in(strong) == ["speed outside_band 2 to 4 by -25"]
  })
}

test "a run that never finishes has data missing" {
  with_criteria(until_standstill, bench => {
    cut_off = bench.compare(speed(slowing[..4]), speed(slowing[..5]))
    expect outcome(cut_off) == "incomplete over 4 s"
    expect stretches_in(cut_off) == ["speed gap 3 to 4", "pedal gap 3 to 4"]

    recorded = speed([100.0, 75.0, 50.0, 25.0, 5.0, 0.0, 0.0])
    creeping = bench.compare(recorded, speed([100.0, 75.0, 50.0, 25.0, 6.0, 6.0]))
    expect outcome(creeping) == "incomplete over 6 s"
    expect stretches_in(creeping) == ["speed not_simulated 5 to 6", "pedal not_simulated 5 to 6"]
  })
}

test "a finish is shown with its criteria, and setting or dropping one reopens nothing" {
  with_criteria(on_speed, bench => {
    whole = bench.compare(speed(slowing), speed(slowing[..5]))
    expect outcome(whole) == "incomplete over 7 s" and not whole.contains("finish")

    shown = `{"channel":"speed","threshold":5.000000}`
    expect bench.set(until_standstill).json_at("criteria.finish") == shown
    ended = bench.compare(speed(slowing), speed(slowing[..5]))
    expect ended.json_at("criteria.finish") == shown

    power_loss()
    start([])
    expect bench.team.modeler.get("/criteria/braking").json_at("criteria.finish") == shown
    expect not bench.set(on_speed).contains("finish")
    for report in [whole, ended] {
      expect bench.team.lead.get("/comparisons/{report.text_at("id")}").body == report.body
    }
  })
}

fn averaged(over_s: Seconds = 2, tolerance: Magnitude = 0.5) -> Criteria {
  usual_with_bands([
    Band { channel: "decel", tolerance: 2, average: Average { over_s, tolerance } },
  ])
}

fn decel(values: [F64?]) -> Upload { run("decel", values) }

fn steady(value: F64, size: Int = 7) -> Upload { decel(List.filled<F64?>(size, value)) }

// Rules on one stretch, and returns the comparison's status.
fn Bench.decide(self, report: Reply, number: Int, verdict: Str = "accept") -> Text {
  rule(@team.specialist, report.text_at("id"), number, verdict).text_at("comparison_status")
}

// The seconds that agree, are outside the band, are outside the average alone, and are a gap.
fn figures(report: Reply) -> Text {
  ["agreeing_s", "outside_band_s", "outside_average_s", "gap_s"]
    .map(name => copy report.json_at("channels.0.{name}").trim_suffix(".000000"))
    .join(" ")
}

test "ripple passes an average, and so does a steady error on its tolerance" {
  with_criteria(averaged(), bench => {
    ripple = decel([1.5, -1.5, 1.5, -1.5, 1.5, -1.5, 1.5])
    expect bench.compare(ripple, steady(0.0)).text_at("status") == "accepted"
    expect bench.compare(steady(0.0), steady(0.5)).text_at("status") == "accepted"
  })
}

test "a steady error inside the band blocks its condition until it's accepted" {
  with_criteria(averaged(), bench => {
    report = bench.compare(steady(0.0), steady(1.0))
    model = report.text_at("model")
    expect report.text_at("status") == "awaiting_rulings"
    expect stretches_in(report) == ["decel outside_average 0 to 6 by 1"]
    expect figures(report) == "0 0 6 0"
    expect sign(bench.team.lead, model).status() == 409
    expect bench.team.standing(model) == "awaiting_rulings"

    expect bench.decide(report, 0) == "accepted"
    expect sign(bench.team.lead, model).status() == 201
    expect bench.team.standing(model) == "approved"
  })
}

test "a rejected average outlasts a restart and new criteria, until it's withdrawn" {
  with_criteria(averaged(), bench => {
    report = bench.compare(steady(0.0), steady(1.0))
    model = report.text_at("model")
    expect bench.decide(report, 0, "reject") == "rejected"
    expect bench.team.standing(model) == "rejected_comparison"

    power_loss()
    start([])
    shown = `{"over_s":2.000000,"tolerance":0.500000}`
    expect bench.team.lead.get("/criteria/braking").json_at("criteria.bands.0.average") == shown
    expect not bench.set(usual_with_tolerance(2)).contains("average")
    saved = bench.team.lead.get("/comparisons/{report.text_at("id")}")
    expect saved.json_at("criteria.bands.0.average") == shown
    expect bench.team.standing(model) == "rejected_comparison"

    expect withdraw(bench.team.lead, report.text_at("id")).status() == 200
    expect bench.team.standing(model) == "no_accepted_comparison"
  })
}

test "a spike that's outside both the band and the average needs both rulings" {
  with_criteria(averaged(), bench => {
    for first in [0, 1] {
      report = bench.compare(steady(0.0), decel([0.0, 0.0, 3.0, 0.0, 0.0, 0.0, 0.0]))
      expect stretches_in(report)
        == ["decel outside_band 1 to 3 by 3", "decel outside_average 0 to 4 by 1.5"]
      expect figures(report) == "2 2 2 0"
      expect bench.decide(report, first) == "awaiting_rulings"
      expect bench.decide(report, 1 - first) == "accepted"
    }
  })
}

test "swings that cancel out are still outside the band" {
  with_criteria(averaged(), bench => {
    swinging = decel([3.0, -3.0, 3.0, -3.0, 3.0, -3.0, 3.0])
    listed = stretches_in(bench.compare(steady(0.0), swinging))
    expect listed.size == 7 and listed.all(stretch => stretch.contains("outside_band"))

    expect bench.set(usual_with_tolerance(2)).status() == 200
    expect stretches_in(bench.compare(steady(0.0), swinging)) == listed
  })
}

test "spans join only on the same side, and time that's on both is counted once" {
  with_criteria(averaged(), bench => {
    both = bench.compare(steady(0.0), decel([2.0, 2.0, 2.0, -2.0, -2.0, -2.0, 0.0]))
    expect stretches_in(both)
      == ["decel outside_average 0 to 3 by 2", "decel outside_average 2 to 6 by -2"]
    expect figures(both) == "0 0 6 0"

    dip = decel([2.0, 1.0, 0.0, 0.0, 0.0, 1.0, 2.0])
    expect stretches_in(bench.compare(steady(0.0), dip))
      == ["decel outside_average 0 to 2 by 1", "decel outside_average 4 to 6 by 1"]

    expect bench.set(averaged(tolerance: 0.2)).status() == 200
    expect stretches_in(bench.compare(steady(0.0), dip)) == ["decel outside_average 0 to 6 by 1"]
  })
}

test "a mean is taken over time, and not over samples" {
  with_criteria(averaged(), bench => {
    var uneven = decel(List.filled_by<F64?>(12, i => if i == 6 { 2.0 } else { 0.0 }))
    uneven.times_s = [-1.0, 0.0, 0.1, 0.2, 0.3, 0.4, 0.5, 1.5, 2.5, 3.0, 4.0, 5.0, 6.0]
    expect stretches_in(bench.compare(steady(0.0), uneven)) == ["decel outside_average 0 to 3 by 1"]
  })
}

test "a span with data missing isn't used, and the gap stays" {
  with_criteria(averaged(), bench => {
    report = bench.compare(decel([0.0, 0.0, 0.0, none, 0.0, 0.0, 0.0]), steady(1.0))
    expect stretches_in(report) == [
      "decel gap 2 to 4",
      "decel outside_average 0 to 2 by 1",
      "decel outside_average 4 to 6 by 1",
    ]

    expect report.text_at("status") == "awaiting_rulings" and figures(report) == "0 0 4 2"
    expect bench.decide(report, 1) == "awaiting_rulings"
    expect bench.decide(report, 2) == "incomplete"

    early = bench.compare(decel([0.0, 0.0, none, 0.0, 0.0, 0.0, 0.0]), steady(1.0))
    expect stretches_in(early) == ["decel gap 1 to 3", "decel outside_average 3 to 6 by 1"]
  })
}

fn bumpy(end: Int) -> Upload {
  decel(List.filled_by<F64?>(end + 1, at => if at % 3 == 1 { 2.0 } else { 0.0 }))
}

test "2,001 stretches outside the average are rejected, and 2,000 await their rulings" {
  with_criteria(averaged(over_s: 1), bench => {
    worst = bench.compare(steady(0.0, size: 6_004), bumpy(6_003))
    expect worst.text_at("status") == "rejected" and worst.json_at("too_many_stretches") == "true"
    expect bench.team.standing(worst.text_at("model")) == "rejected_comparison"

    most = bench.compare(steady(0.0, size: 6_001), bumpy(6_000))
    expect most.text_at("status") == "awaiting_rulings" and most.int_at("stretches.size") == 2_000
  })
}
