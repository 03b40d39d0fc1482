// Setting a maneuver's criteria, and what a change to them does to comparisons.
import server/scenarios
import ./helpers/scenes { new_team, with_server }

with scenarios

// These write the JSON by hand, since a `Criteria` can't hold what has to be refused.

fn body(
  bands: [Text] = [band()],
  threshold: Str = "0.5",
  min_duration_s: Str = "3",
  finish: Str = "null",
) -> Text {
  """
    \{"trigger": \{"channel": "pedal", "threshold": {threshold}}, "bands": [{bands.join(", ")}],
     "min_duration_s": {min_duration_s}, "max_step_s": 1, "finish": {finish}}
    """
}

fn band(channel: Str = "decel", tolerance: Str = "1", average: Str = "null") -> Text {
  "\{\"channel\": \"{channel}\", \"tolerance\": {tolerance}, \"average\": {average}}"
}

fn finishing(channel: Str = "decel", threshold: Str = "5") -> Text {
  body(finish: "\{\"channel\": \"{channel}\", \"threshold\": {threshold}}")
}

fn averaging(over_s: Str = "2", tolerance: Str = "0.5") -> Text {
  body(bands: [band(average: "\{\"over_s\": {over_s}, \"tolerance\": {tolerance}}")])
}

// Each of `refused` gets 400 and changes nothing, and each of `taken` is saved.
fn check_limits(refused: [Text], taken: [Text]) {
  with_server(() => {
    specialist = new_team().specialist
    before = specialist.get("/criteria/braking").body
    for bad in refused {
      expect specialist.put("/criteria/braking", bad).status() == 400
    }

    expect specialist.get("/criteria/braking").body == before
    for good in taken {
      expect specialist.put("/criteria/braking", good).status() == 200
    }
  })
}

test "criteria that would compare nothing, or can't be applied, are refused" {
  check_limits(
    refused: [
      body(bands: []),
      body(bands: [band("a", tolerance: "1"), band("a", tolerance: "2")]),
      body(bands: [band(tolerance: "-1")]),
      body(threshold: "0"),
      body(min_duration_s: "0"),
      body(bands: [band("Decel")]),
    ],
    taken: [body()],
  )
}

test "a finish needs a channel with a band, and a threshold within a tolerance's limits" {
  check_limits(
    refused: [finishing("pedal"), finishing("yaw")]
      + ["-0.000001", "1000000000.000001", "0.0000001"].map(bad => finishing(threshold: bad)),
    taken: ["0", "1000000000"].map(good => finishing(threshold: good)),
  )
}

test "an average's span is from the longest step to the least duration" {
  check_limits(
    refused: ["0.999999", "3.000001", "0", "2.0000001"].map(bad => averaging(over_s: bad))
      + ["-0.000001", "1000000000.000001"].map(bad => averaging(tolerance: bad)),
    taken: [averaging("1"), averaging("3"), averaging("2", "0"), averaging("2", "1000000000")],
  )
}
