// Another team asks whether its study is covered.
import server/scenarios
import /src/conditions { Condition }
import ./helpers/benches { Bench, with_bench }
import ./helpers/runs { dry_100, long_stop, two_misses }
import ./helpers/scenes { ask, scope }

with scenarios

test "a study is covered once every stretch is accepted and a lead has signed" {
  with_bench(bench => {
    expect bench.standing() == "no_accepted_comparison"

    id = bench.compare(long_stop, two_misses).text_at("id")
    for number in 0..2 {
      expect bench.standing() == "awaiting_rulings"
      _ = bench.rule(id, number)
    }

    expect bench.standing() == "not_signed"
    approval = bench.sign().text_at("approvals.0.id")
    expect bench.standing() == "approved"
    expect ask(bench.team.reader, bench.model).text_at("conditions.0.approval") == approval
    expect Bench(bench.team, version: "2").standing() == "no_accepted_comparison"
  })
}

test "a study isn't covered if any one of its conditions isn't" {
  with_bench(bench => {
    team = bench.team
    for speed_kmh in [60, 100] { _ = bench.compare(at: Condition { ..dry_100, speed_kmh }) }

    _ = bench.sign(scope([60, 100]))
    expect ask(team.reader, bench.model, scope([100, 60])).json_at("covered") == "true"
    for study in [
      scope([60, 80]),
      scope([100], ["dry", "ice"]),
      scope([100], maneuvers: ["braking", "steering"]),
    ] {
      answer = ask(team.reader, bench.model, study)
      expect answer.json_at("covered") == "false"
      expect answer.text_at("conditions.0.standing") == "approved"
      expect answer.text_at("conditions.1.standing") == "no_accepted_comparison"
    }

    expect ask(team.reader, bench.model, scope([])).status() == 400
    expect ask(team.reader, "no").status() == 404
  })
}

test "a later comparison suspends a signature until its stretches are accepted" {
  with_bench(bench => {
    _ = bench.approve()

    id = bench.compare(long_stop, two_misses).text_at("id")
    _ = bench.rule(id, 0)
    expect bench.standing() == "awaiting_rulings"

    (verdict, standing) = each(("accept", "approved"), ("reject", "rejected_comparison"))
    _ = bench.rule(id, 1, verdict)
    expect bench.standing() == standing
  })
}
