// Setting a maneuver's criteria, and what a change to them does to comparisons.
import sim
import server/scenarios { Reply }
import /src/criteria { Average, Band, Criteria, Finish }
import ./helpers/benches { with_bench, with_lone_admin }
import ./helpers/races { overtaken, race }
import ./helpers/runs {
  decel_band, long_stop, run_of, two_misses, usual_criteria, usual_with_bands, usual_with_tolerance,
}
import ./helpers/scenes { Team, keyed, new_team, set_criteria, with_server }

with scenarios

test "only a specialist sets criteria" {
  with_server(() => {
    team = new_team()
    expect set_criteria(team.modeler, usual_criteria).status() == 403
    expect set_criteria(team.specialist, usual_criteria, "parking").status() == 404
    expect team.modeler.get("/criteria/braking").text_at("set.name") == "sam"
    expect team.reader.get("/criteria/braking").status() == 403
  })
}

test "each maneuver shows its own criteria" {
  with_server(() => {
    team = new_team()
    expect set_criteria(team.specialist, usual_with_tolerance(2), "steering").status() == 200
    for (maneuver, tolerance) in [("braking", "1.000000"), ("steering", "2.000000")] {
      shown = team.modeler.get("/criteria/{maneuver}")
      expect shown.json_at("criteria.bands.0.tolerance") == tolerance
    }
  })
}

// These write the JSON by hand, since a `Criteria` can't hold what has to be refused.

fn body(
  bands: [Text] = [band()],
  threshold: Str = "0.5",
  min_duration_s: Str = "3",
  finish: Str = "null",
) -> Text {
  """
    \{"trigger": \{"channel": "pedal", "threshold": {threshold}}, "bands": [{bands.join(", ")}],
     "min_duration_s": {min_duration_s}, "max_step_s": 1, "finish": {finish}}
    """
}

fn band(channel: Str = "decel", tolerance: Str = "1", average: Str = "null") -> Text {
  "\{\"channel\": \"{channel}\", \"tolerance\": {tolerance}, \"average\": {average}}"
}

fn finishing(channel: Str = "decel", threshold: Str = "5") -> Text {
  body(finish: "\{\"channel\": \"{channel}\", \"threshold\": {threshold}}")
}

fn averaging(over_s: Str = "2", tolerance: Str = "0.5") -> Text {
  body(bands: [band(average: "\{\"over_s\": {over_s}, \"tolerance\": {tolerance}}")])
}

// Each of `refused` gets 400 and changes nothing, and each of `taken` is saved.
fn check_limits(refused: [Text], taken: [Text]) {
  with_server(() => {
    specialist = new_team().specialist
    before = specialist.get("/criteria/braking").body
    for bad in refused {
      expect specialist.put("/criteria/braking", bad).status() == 400
    }

    expect specialist.get("/criteria/braking").body == before
    for good in taken {
      expect specialist.put("/criteria/braking", good).status() == 200
    }
  })
}

test "criteria that would compare nothing, or can't be applied, are refused" {
  check_limits(
    refused: [
      body(bands: []),
      body(bands: [band("a", tolerance: "1"), band("a", tolerance: "2")]),
      body(bands: [band(tolerance: "-1")]),
      body(threshold: "0"),
      body(min_duration_s: "0"),
      body(bands: [band("Decel")]),
    ],
    taken: [body()],
  )
}

test "a finish needs a channel with a band, and a threshold within a tolerance's limits" {
  check_limits(
    refused: [finishing("pedal"), finishing("yaw")]
      + ["-0.000001", "1000000000.000001", "0.0000001"].map(bad => finishing(threshold: bad)),
    taken: ["0", "1000000000"].map(good => finishing(threshold: good)),
  )
}

test "an average's span is from the longest step to the least duration" {
  check_limits(
    refused: ["0.999999", "3.000001", "0", "2.0000001"].map(bad => averaging(over_s: bad))
      + ["-0.000001", "1000000000.000001"].map(bad => averaging(tolerance: bad)),
    taken: [averaging("1"), averaging("3"), averaging("2", "0"), averaging("2", "1000000000")],
  )
}

test "new criteria apply to later comparisons alone" {
  with_bench(bench => {
    earlier = bench.compare(long_stop, two_misses)
    bench.set_criteria(usual_with_tolerance(2))

    expect bench.compare(long_stop, two_misses).int_at("stretches.size") == 1
    expect bench.report(earlier.text_at("id")).body == earlier.body
  })
}

// After this, just one of the two misses is outside the band.
fn widen_band(team: Team) -> Reply { set_criteria(team.specialist, usual_with_tolerance(2)) }

test "a run that was compared while its criteria changed isn't saved, and can be sent again" {
  with_lone_admin(bench => {
    recording = bench.record(run_of(long_stop))
    var retrying = copy bench
    retrying.team.modeler = keyed(bench.team.modeler, "same-both-times")

    refused =
      overtaken(() => widen_band(bench.team), () => retrying.submit(recording, run_of(two_misses)))
    expect refused.status() == 409 and refused.text_at("error") == "try_again"
    expect bench.comparisons().int_at("items.size") == 0
    expect retrying.submit(recording, run_of(two_misses)).int_at("stretches.size") == 1
  })
}

test "a new average or finish is a change of criteria too" {
  with_lone_admin(bench => {
    recording = bench.record(run_of(long_stop))
    criteria = each(
      usual_with_bands([Band { ..decel_band, average: Average { over_s: 2, tolerance: 1 } }]),
      Criteria { ..usual_criteria, finish: Finish { channel: "decel", threshold: 3 } },
    )

    refused = overtaken(
      () => set_criteria(bench.team.specialist, criteria),
      () => bench.submit(recording, run_of(two_misses)),
    )

    expect refused.status() == 409 and refused.text_at("error") == "try_again"
  })
}

test "criteria that are set again unchanged, or for another maneuver, refuse no run" {
  with_lone_admin(bench => {
    recording = bench.record(run_of(long_stop))
    (maneuver, channel) = each(("braking", "decel"), ("steering", "yaw"))
    criteria = usual_with_bands([Band { ..decel_band, channel }])

    report = overtaken(
      () => set_criteria(bench.team.specialist, criteria, maneuver),
      () => bench.submit(recording, run_of(two_misses)),
    )
    expect report.int_at("stretches.size") == 2
  })
}

test "however a run races with new criteria, its stretches are those of the criteria that it shows" (
  seed: sim.Seed,
) {
  with_lone_admin(bench => {
    recording = bench.record(run_of(long_stop))
    replies = race(seed, 2, i => if i == 0 {
      widen_band(bench.team)
    } else {
      bench.submit(recording, run_of(two_misses))
    })

    reply = replies[1]
    expect replies[0].status() == 200
    saved = bench.comparisons().int_at("items.size")
    if reply.status() == 201 {
      found = (reply.json_at("criteria.bands.0.tolerance"), reply.int_at("stretches.size"))
      expect saved == 1 and found is ("1.000000", 2) | ("2.000000", 1)
    } else {
      expect saved == 0 and reply.text_at("error") == "try_again"
    }
  })
}
