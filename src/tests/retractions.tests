// A modeler takes back a comparison that they sent by mistake.
import sim
import server/scenarios { anonymous, power_loss, start }
import ./helpers/benches { Bench, with_bench, with_lone_admin }
import ./helpers/races { race }
import ./helpers/runs { short_stop, too_weak, usual_criteria }
import ./helpers/scenes {
  Person, grant, hire, keyed, log_in, refusal, retract, rule, stretches_in, withdraw,
}

with scenarios

fn Bench.retract(self, id: Str) {
  reply = retract(@team.modeler, id)
  expect reply.status() == 200 and reply.text_at("status") == "retracted"
}

test "a retracted comparison can't be signed on, and stays on record through a restart" {
  with_bench(bench => {
    (team, id) = (bench.team, bench.compare().text_at("id"))
    expect bench.status(id) == "accepted" and not bench.report(id).contains("retracted")

    summary = retract(team.modeler, id)
    expect summary.status() == 200 and summary.text_at("status") == "retracted"
    expect summary.text_at("retracted.reason") == "Wrong file."
    expect summary.text_at("retracted.by.name") == "mo"
    for _ in 0..2 {
      expect refusal(bench.sign()) == "409 beyond_evidence"
      expect bench.standing() == "no_accepted_comparison"
      expect bench.status(id) == "retracted"
      expect bench.report(id).json_at("retracted") == summary.json_at("retracted")
      expect bench.comparisons().json_at("items.0") == summary.body
      expect team.lead.get("/comparisons/{id}/series").json_at("channels.decel.4") == "3.000000"
      power_loss()
      start([])
    }
  })
}

test "a signature lapses with a retraction, and a new one names only the later comparison" {
  with_bench(bench => {
    (team, first) = (bench.team, bench.compare().text_at("id"))
    signed = bench.sign()
    expect bench.standing() == "approved"

    bench.retract(first)
    expect bench.standing() == "no_accepted_comparison"
    expect team.reader.get("/models/{bench.model}/approvals").json_at("items")
      == signed.json_at("approvals")

    second = bench.compare().text_at("id")
    expect bench.standing() == "not_signed"
    expect bench.sign().json_at("approvals.0.comparisons") == "[\"{second}\"]"
    expect bench.standing() == "approved"
  })
}

test "a signature on two comparisons stands until both are retracted" {
  with_bench(bench => {
    (first, second) = (bench.compare().text_at("id"), bench.compare().text_at("id"))
    expect bench.sign().status() == 201
    bench.retract(first)
    expect bench.standing() == "approved"
    bench.retract(second)
    expect bench.standing() == "no_accepted_comparison"
  })
}

test "an export that was cut short can be retracted, and keeps its stretches" {
  with_bench(bench => {
    id = bench.compare(simulated: short_stop[..4]).text_at("id")
    missing: List<Text> = ["decel not_simulated 2 to 3", "pedal not_simulated 2 to 3"]
    expect bench.status(id) == "incomplete" and stretches_in(bench.report(id)) == missing
    bench.retract(id)
    expect stretches_in(bench.report(id)) == missing
  })
}

test "a comparison that a specialist accepted can be retracted, and keeps its ruling" {
  with_bench(bench => {
    id = bench.compare(simulated: too_weak).text_at("id")
    expect stretches_in(bench.report(id)) == ["decel outside_band 0 to 2 by -1.5"]
    ruled = rule(bench.team.specialist, id, 0, "accept")
    expect ruled.text_at("comparison_status") == "accepted"

    bench.retract(id)
    expect bench.report(id).json_at("stretches.0.ruling") == ruled.json_at("ruling")
    expect bench.standing() == "no_accepted_comparison"
  })
}

test "a retraction needs a reason, and the comparison's author while they're a modeler" {
  with_bench(bench => {
    (team, id, admin) = (bench.team, bench.compare().text_at("id"), log_in("admin"))
    (before, colleague) = (bench.report(id), hire(admin, "max", ["modeler"]).client)
    for other in [colleague, team.specialist, team.lead, team.reader, admin] {
      expect retract(other, id).status() == 403
    }

    expect retract(anonymous(), id).status() == 401
    for reason in ["", " ", "x".repeat(2_001)] {
      expect retract(team.modeler, id, reason).status() == 400
    }

    expect retract(team.modeler, "unknown").status() == 404
    expect retract(team.lead, "unknown").status() == 403

    author = Person { id: before.text_at("submitted.member"), client: team.modeler }
    expect grant(admin, author, ["reader"]).status() == 200
    expect retract(team.modeler, id).status() == 403
    expect bench.status(id) == "accepted" and bench.report(id).body == before.body

    expect grant(admin, author, ["modeler"]).status() == 200
    expect retract(team.modeler, id, "x".repeat(2_000)).status() == 200
    expect retract(colleague, id).status() == 403
  })
}

test "a retraction is final, and a lead can still withdraw the comparison" {
  with_bench(bench => {
    (team, id) = (bench.team, bench.compare().text_at("id"))
    with_key = keyed(team.modeler, "retraction")
    (first, retry) = (retract(with_key, id), retract(with_key, id))
    expect first.status() == 200 and retry.status() == 200 and retry.body == first.body
    expect refusal(retract(team.modeler, id, "Another reason.")) == "409 retracted"

    expect withdraw(team.lead, id).status() == 200
    report = bench.report(id)
    expect report.text_at("status") == "withdrawn" and report.text_at("withdrawn.by.name") == "lee"
    expect report.json_at("retracted") == first.json_at("retracted")
    expect refusal(retract(team.modeler, id)) == "409 withdrawn"

    other = bench.compare().text_at("id")
    expect withdraw(team.lead, other).status() == 200
    expect refusal(retract(team.modeler, other)) == "409 withdrawn"
    expect not bench.report(other).contains("retracted")
  })
}

test "a retracted run that left the band blocks until it's accepted or withdrawn" {
  with_bench(bench => {
    (team, good) = (bench.team, bench.approve().text_at("id"))
    bad = bench.compare(simulated: too_weak).text_at("id")
    bench.retract(bad)
    expect bench.standing() == "awaiting_rulings"
    expect bench.sign().text_at("unsupported.0.reason") == "awaiting_rulings"

    verdict = each("accept", "reject")
    expect bench.rule(bad, 0, verdict) == "retracted"
    if verdict == "reject" {
      expect bench.standing() == "rejected_comparison"
      expect withdraw(team.lead, bad).status() == 200
    }

    expect bench.standing() == "approved"
    expect bench.sign().json_at("approvals.0.comparisons") == "[\"{good}\"]"
  })
}

test "a modeler can't undo a rejection by retracting the run" {
  with_bench(bench => {
    (team, _) = (bench.team, bench.approve())
    bad = bench.compare(simulated: too_weak).text_at("id")
    expect rule(team.specialist, bad, 0, "reject").status() == 201

    bench.retract(bad)
    expect bench.standing() == "rejected_comparison"
    expect refusal(bench.sign()) == "409 beyond_evidence"
  })
}

// This runs many times, with a crash, a power loss, a full disk or a failed sync at each write.
test "whatever fails, a retraction that was acknowledged is kept, and a retry gets its reply" {
  set_time_limit(5m)
  with_bench(bench => {
    // Which faults can hit a write depends on what was saved before it, so this tries two
    // histories.
    if each(false, true) { bench.set_criteria(usual_criteria) }

    id = bench.approve().text_at("id")
    with_key = keyed(bench.team.modeler, "retraction")

    first = simulate(() => retract(with_key, id))
    if first.end is :status(200) { expect bench.status(id) == "retracted" }

    retry = retract(with_key, id)
    expect retry.status() == 200 and bench.standing() == "no_accepted_comparison"
    if first.end is :status(200) { expect retry.body == first.body }
  })
}

test "a signature that races with the retraction of its evidence covers nothing" (seed: sim.Seed) {
  with_lone_admin(bench => {
    id = bench.compare().text_at("id")
    replies =
      race(seed, 2, i => if i == 0 { bench.sign() } else { retract(bench.team.modeler, id) })

    approvals = bench.approvals().int_at("items.size")
    expect replies[0].status() == [409, 201][approvals] and replies[1].status() == 200
    expect bench.standing() == "no_accepted_comparison"
  })
}

test "when two retractions race with a withdrawal, just what was acknowledged is kept" (
  seed: sim.Seed,
) {
  with_lone_admin(bench => {
    id = bench.compare().text_at("id")
    replies = race(seed, 3, i => if i == 0 {
      withdraw(bench.team.lead, id)
    } else {
      retract(bench.team.modeler, id, "reason {i}")
    })

    report = bench.report(id)
    expect replies[0].status() == 200 and report.text_at("status") == "withdrawn"
    expect replies.count(reply => reply.status() == 409)
      == if report.contains("retracted") { 1 } else { 2 }
    for i in 1..3 {
      expect (replies[i].status() == 200) == report.contains("reason {i}")
    }
  })
}
