// The surfaces and speeds that a recording or a study may have.
import json
import server/scenarios
import ./helpers/benches { Bench, with_bench }
import ./helpers/runs { run_of, short_stop }
import ./helpers/scenes { ask, scope }

with scenarios

// The statuses of a recording and a study. Their JSON is written by hand, since a `Condition` can't
// hold what has to be refused.
fn statuses(bench: Bench, surface: Str = "dry", speed: Str = "100") -> (Int, Int) {
  recording = """
    \{"condition": \{"maneuver": "braking", "surface": "{surface}", "speed_kmh": {speed}},
     "vehicle": "P1", "series": {json.encode(run_of(short_stop))}}
    """
  study = """
    \{"maneuvers": ["braking"], "surfaces": ["{surface}"], "speeds_kmh": [{speed}]}
    """

  recorded = bench.team.modeler.post("/recordings", recording)
  (recorded.status(), ask(bench.team.reader, bench.model, study).status())
}

test "a surface is spelled in lower case" {
  with_bench(bench => {
    expect statuses(bench, surface: "dry") == (201, 200)
    expect statuses(bench, surface: "Dry") == (400, 400)
  })
}

test "a speed is a whole number from 0 to 500" {
  with_bench(bench => {
    for good in ["0", "500"] { expect statuses(bench, speed: good) == (201, 200) }
    for bad in ["-1", "501", "100.5"] { expect statuses(bench, speed: bad) == (400, 400) }
  })
}

test "a study has up to 20 surfaces" {
  with_bench(bench => {
    for (count, status) in [(20, 200), (21, 400)] {
      surfaces = List.filled_by(count, i => "s{i}")
      expect ask(bench.team.reader, bench.model, scope([100], surfaces)).status() == status
    }
  })
}
