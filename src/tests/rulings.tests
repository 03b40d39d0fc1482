// A specialist accepts or rejects each stretch.
import sim
import server/scenarios
import ./helpers/benches { with_bench, with_lone_admin }
import ./helpers/races { race }
import ./helpers/runs { long_stop, two_misses }
import ./helpers/scenes { hire, rule }

with scenarios

test "a comparison is accepted once each stretch has its own ruling" {
  with_bench(bench => {
    expect bench.compare().text_at("status") == "accepted"

    id = bench.compare(long_stop, two_misses).text_at("id")
    expect bench.rule(id, 1) == "awaiting_rulings"
    expect rule(bench.team.specialist, id, 1, "accept").text_at("error") == "already_ruled"
    expect bench.rule(id, 0) == "accepted"
    expect bench.team.modeler.get("/comparisons/{id}").text_at("stretches.0.ruling.by.name")
      == "sam"
  })
}

test "accepting a stretch above the band doesn't accept the one below it that follows" {
  with_bench(bench => {
    report = bench.compare(long_stop, [0.0, 2.0, 11.0, 5.1, 8.0, 3.0])
    id = report.text_at("id")

    expect bench.rule(id, 0) == "awaiting_rulings"
    expect bench.sign().status() == 409
    expect report.json_at("stretches.0.worst_difference") == "3.000000"
    expect report.json_at("stretches.1.worst_difference") == "-2.900000"
  })
}

test "one rejection rejects the comparison for good" {
  with_bench(bench => {
    id = bench.compare(long_stop, two_misses).text_at("id")
    expect bench.rule(id, 1, "reject") == "rejected"
    expect rule(bench.team.specialist, id, 1, "accept").status() == 409
    expect bench.rule(id, 0) == "rejected"
  })
}

test "a ruling needs a specialist, a stretch and a reason" {
  with_bench(bench => {
    team = bench.team
    id = bench.compare(long_stop, two_misses).text_at("id")
    for other in [team.modeler, team.lead, team.reader] {
      expect rule(other, id, 0, "accept").status() == 403
    }

    for number in [-1, 2] {
      expect rule(team.specialist, id, number, "accept").status() == 404
    }

    no_reason = `{"verdict": "accept", "reason": " "}`
    expect team.specialist.post("/comparisons/{id}/stretches/0/ruling", no_reason).status() == 400
  })
}

test "when specialists rule at once, each stretch keeps the one ruling that was acknowledged" (
  seed: sim.Seed,
) {
  with_lone_admin(bench => {
    id = bench.compare(long_stop, two_misses).text_at("id")
    specialists = [bench.team.specialist, hire(bench.team.lead, "sue", ["specialist"]).client]
    replies = race(seed, 4, i => rule(specialists[i % 2], id, i / 2, ["accept", "reject"][i % 2]))

    report = bench.report(id)
    expect replies.map(reply => reply.status()).sorted() == [201, 201, 409, 409]
    for i, reply in replies {
      if reply.status() == 201 {
        expect report.json_at("stretches.{i / 2}.ruling") == reply.json_at("ruling")
      }
    }
  })
}
