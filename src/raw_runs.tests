// Recordings are judged as the logger wrote them, with their noise and what follows the maneuver.
import server/scenarios { Reply, power_loss, start }
import ./criteria { Average, Band, Criteria, Finish }
import ./series { Upload }
import ./tests/helpers/benches { with_bench }
import ./tests/helpers/runs { usual_with_bands, usual_with_tolerance }
import ./tests/helpers/scenes { outcome, set_criteria, stretches_in, withdraw }
import ./units { Magnitude, Seconds }

with scenarios

const on_speed = usual_with_bands([Band { channel: "speed", tolerance: 10 }])
const until_standstill = Criteria { ..on_speed, finish: Finish { channel: "speed", threshold: 5 } }

// The channel has these values at 0 s, 1 s and so on, and the first of them at -1 s too.
fn run(channel: Str, values: [F64?]) -> Upload {
  rows = [values[0]] + values
  pedal = List.filled_by<F64?>(rows.size, i => min(F64(i) / 2.0, 1.0))
  Upload {
    times_s: List.filled_by(rows.size, i => F64(i - 1)),
    channels: Map.of_pairs([("pedal", pedal), (copy channel, rows)]),
  }
}

fn speed(values: [F64?]) -> Upload { run("speed", values) }

const slowing: List<F64?> = [100.0, 75.0, 50.0, 25.0, 5.0, 0.0, none, 30.0]

test "what follows the finish isn't judged, but is stored" {
  with_bench(bench => {
    bench.set_criteria(until_standstill)
    report = bench.compare_runs(speed(slowing), speed(slowing[..5]))
    expect outcome(report) == "accepted over 4 s"

    recording = bench.team.lead.get("/recordings/{report.text_at("recording")}/series")
    expect recording.json_at("channels.speed.8") == "30.000000"

    early =
      bench.compare_runs(speed([100.0, 0.0, 0.0, 0.0, 0.0]), speed([100.0, 0.0, 0.0, 0.0, 50.0]))
    expect outcome(early) == "accepted over 3 s"

    simulation = bench.team.lead.get("/comparisons/{early.text_at("id")}/series")
    expect simulation.json_at("channels.speed.5") == "50.000000"
  })
}

test "the window ends when the later run finishes" {
  with_bench(bench => {
    bench.set_criteria(until_standstill)
    weak = bench.compare_runs(speed(slowing), speed([100.0, 80.0, 60.0, 35.0, 20.0, 0.0]))
    expect outcome(weak) == "awaiting_rulings over 5 s"
    expect stretches_in(weak) == ["speed outside_band 3 to 5 by 15"]

    strong = bench.compare_runs(speed(slowing), speed([100.0, 75.0, 50.0, 0.0, 0.0]))
    expect outcome(strong) == "awaiting_rulings over 4 s"
    expect stretches_in(strong) == ["speed outside_band 2 to 4 by -25"]
  })
}

test "a run that never finishes has data missing" {
  with_bench(bench => {
    bench.set_criteria(until_standstill)
    cut_off = bench.compare_runs(speed(slowing[..4]), speed(slowing[..5]))
    expect outcome(cut_off) == "incomplete over 4 s"
    expect stretches_in(cut_off) == ["speed gap 3 to 4", "pedal gap 3 to 4"]

    recorded = speed([100.0, 75.0, 50.0, 25.0, 5.0, 0.0, 0.0])
    creeping = bench.compare_runs(recorded, speed([100.0, 75.0, 50.0, 25.0, 6.0, 6.0]))
    expect outcome(creeping) == "incomplete over 6 s"
    expect stretches_in(creeping) == ["speed not_simulated 5 to 6", "pedal not_simulated 5 to 6"]
  })
}

test "a finish is shown with its criteria, and setting or dropping one reopens nothing" {
  with_bench(bench => {
    bench.set_criteria(on_speed)
    whole = bench.compare_runs(speed(slowing), speed(slowing[..5]))
    expect outcome(whole) == "incomplete over 7 s" and not whole.contains("finish")

    shown = `{"channel":"speed","threshold":5.000000}`
    expect set_criteria(bench.team.specialist, until_standstill).json_at("criteria.finish") == shown
    ended = bench.compare_runs(speed(slowing), speed(slowing[..5]))
    expect ended.json_at("criteria.finish") == shown

    power_loss()
    start([])
    expect bench.team.modeler.get("/criteria/braking").json_at("criteria.finish") == shown
    expect not set_criteria(bench.team.specialist, on_speed).contains("finish")
    for report in [whole, ended] {
      expect bench.report(report.text_at("id")).body == report.body
    }
  })
}

fn averaged(over_s: Seconds = 2, tolerance: Magnitude = 0.5) -> Criteria {
  usual_with_bands([
    Band { channel: "decel", tolerance: 2, average: Average { over_s, tolerance } },
  ])
}

fn decel(values: [F64?]) -> Upload { run("decel", values) }

fn steady(value: F64, size: Int = 7) -> Upload { decel(List.filled<F64?>(size, value)) }

// The seconds that agree, are outside the band, are outside the average alone, and are a gap.
fn figures(report: Reply) -> Text {
  ["agreeing_s", "outside_band_s", "outside_average_s", "gap_s"]
    .map(name => copy report.json_at("channels.0.{name}").trim_suffix(".000000"))
    .join(" ")
}

test "ripple passes an average, and so does a steady error on its tolerance" {
  with_bench(bench => {
    bench.set_criteria(averaged())
    ripple = decel([1.5, -1.5, 1.5, -1.5, 1.5, -1.5, 1.5])
    expect bench.compare_runs(ripple, steady(0.0)).text_at("status") == "accepted"
    expect bench.compare_runs(steady(0.0), steady(0.5)).text_at("status") == "accepted"
  })
}

test "a steady error inside the band blocks its condition until it's accepted" {
  with_bench(bench => {
    bench.set_criteria(averaged())
    report = bench.compare_runs(steady(0.0), steady(1.0))
    expect report.text_at("status") == "awaiting_rulings"
    expect stretches_in(report) == ["decel outside_average 0 to 6 by 1"]
    expect figures(report) == "0 0 6 0"
    expect bench.sign().status() == 409
    expect bench.standing() == "awaiting_rulings"

    expect bench.rule(report.text_at("id"), 0) == "accepted"
    expect bench.sign().status() == 201
    expect bench.standing() == "approved"
  })
}

test "a rejected average outlasts a restart and new criteria, until it's withdrawn" {
  with_bench(bench => {
    bench.set_criteria(averaged())
    report = bench.compare_runs(steady(0.0), steady(1.0))
    expect bench.rule(report.text_at("id"), 0, "reject") == "rejected"
    expect bench.standing() == "rejected_comparison"

    power_loss()
    start([])
    shown = `{"over_s":2.000000,"tolerance":0.500000}`
    expect bench.team.lead.get("/criteria/braking").json_at("criteria.bands.0.average") == shown
    expect not set_criteria(bench.team.specialist, usual_with_tolerance(2)).contains("average")
    saved = bench.report(report.text_at("id"))
    expect saved.json_at("criteria.bands.0.average") == shown
    expect bench.standing() == "rejected_comparison"

    expect withdraw(bench.team.lead, report.text_at("id")).status() == 200
    expect bench.standing() == "no_accepted_comparison"
  })
}

test "a spike that's outside both the band and the average needs both rulings" {
  with_bench(bench => {
    bench.set_criteria(averaged())
    for first in [0, 1] {
      report = bench.compare_runs(steady(0.0), decel([0.0, 0.0, 3.0, 0.0, 0.0, 0.0, 0.0]))
      expect stretches_in(report)
        == ["decel outside_band 1 to 3 by 3", "decel outside_average 0 to 4 by 1.5"]
      expect figures(report) == "2 2 2 0"
      expect bench.rule(report.text_at("id"), first) == "awaiting_rulings"
      expect bench.rule(report.text_at("id"), 1 - first) == "accepted"
    }
  })
}

test "swings that cancel out are still outside the band" {
  with_bench(bench => {
    bench.set_criteria(averaged())
    swinging = decel([3.0, -3.0, 3.0, -3.0, 3.0, -3.0, 3.0])
    listed = stretches_in(bench.compare_runs(steady(0.0), swinging))
    expect listed.size == 7 and listed.all(stretch => stretch.contains("outside_band"))

    bench.set_criteria(usual_with_tolerance(2))
    expect stretches_in(bench.compare_runs(steady(0.0), swinging)) == listed
  })
}

test "spans join only on the same side, and time that's on both is counted once" {
  with_bench(bench => {
    bench.set_criteria(averaged())
    both = bench.compare_runs(steady(0.0), decel([2.0, 2.0, 2.0, -2.0, -2.0, -2.0, 0.0]))
    expect stretches_in(both)
      == ["decel outside_average 0 to 3 by 2", "decel outside_average 2 to 6 by -2"]
    expect figures(both) == "0 0 6 0"

    dip = decel([2.0, 1.0, 0.0, 0.0, 0.0, 1.0, 2.0])
    expect stretches_in(bench.compare_runs(steady(0.0), dip))
      == ["decel outside_average 0 to 2 by 1", "decel outside_average 4 to 6 by 1"]

    bench.set_criteria(averaged(tolerance: 0.2))
    expect stretches_in(bench.compare_runs(steady(0.0), dip))
      == ["decel outside_average 0 to 6 by 1"]
  })
}

test "a mean is taken over time, and not over samples" {
  with_bench(bench => {
    bench.set_criteria(averaged())
    var uneven = decel(List.filled_by<F64?>(12, i => if i == 6 { 2.0 } else { 0.0 }))
    uneven.times_s = [-1.0, 0.0, 0.1, 0.2, 0.3, 0.4, 0.5, 1.5, 2.5, 3.0, 4.0, 5.0, 6.0]
    expect stretches_in(bench.compare_runs(steady(0.0), uneven))
      == ["decel outside_average 0 to 3 by 1"]
  })
}

test "a span with data missing isn't used, and the gap stays" {
  with_bench(bench => {
    bench.set_criteria(averaged())
    report = bench.compare_runs(decel([0.0, 0.0, 0.0, none, 0.0, 0.0, 0.0]), steady(1.0))
    expect stretches_in(report) == [
      "decel gap 2 to 4",
      "decel outside_average 0 to 2 by 1",
      "decel outside_average 4 to 6 by 1",
    ]

    expect report.text_at("status") == "awaiting_rulings" and figures(report) == "0 0 4 2"
    expect bench.rule(report.text_at("id"), 1) == "awaiting_rulings"
    expect bench.rule(report.text_at("id"), 2) == "incomplete"

    early = bench.compare_runs(decel([0.0, 0.0, none, 0.0, 0.0, 0.0, 0.0]), steady(1.0))
    expect stretches_in(early) == ["decel gap 1 to 3", "decel outside_average 3 to 6 by 1"]
  })
}

fn bumpy(end: Int) -> Upload {
  decel(List.filled_by<F64?>(end + 1, at => if at % 3 == 1 { 2.0 } else { 0.0 }))
}

test "2,001 stretches outside the average are rejected, and 2,000 await their rulings" {
  with_bench(bench => {
    bench.set_criteria(averaged(over_s: 1))
    worst = bench.compare_runs(steady(0.0, size: 6_004), bumpy(6_003))
    expect worst.text_at("status") == "rejected" and worst.json_at("too_many_stretches") == "true"
    expect bench.standing() == "rejected_comparison"

    most = bench.compare_runs(steady(0.0, size: 6_001), bumpy(6_000))
    expect most.text_at("status") == "awaiting_rulings" and most.int_at("stretches.size") == 2_000
  })
}
