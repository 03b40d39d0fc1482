// A lead withdraws a comparison, or a recording and every comparison that was made with it.
import sim
import server/scenarios { anonymous, power_loss, start }
import /src/conditions { Condition }
import ./helpers/benches { Bench, with_bench, with_lone_admin }
import ./helpers/races { overtaken, race }
import ./helpers/runs {
  dry_100, long_stop, run_of, short_stop, too_weak, two_misses, usual_criteria,
}
import ./helpers/scenes {
  keyed, log_in, record, refusal, retract, rule, submit, withdraw, withdraw_recording,
}

with scenarios

test "a withdrawn comparison stops counting against a model, and stays on record" {
  with_bench(bench => {
    team = bench.team
    _ = bench.compare()
    bad = bench.compare(long_stop, two_misses).text_at("id")
    _ = bench.rule(bad, 0, "reject")

    expect withdraw(team.modeler, bad).status() == 403
    expect withdraw(team.lead, bad).text_at("status") == "withdrawn"
    expect withdraw(team.lead, bad).status() == 409
    expect rule(team.specialist, bad, 1, "accept").text_at("error") == "withdrawn"
    expect bench.sign().status() == 201
    expect bench.report(bad).text_at("stretches.0.ruling.verdict") == "reject"
  })
}

test "a signature lapses with its evidence, and doesn't pass to a later comparison" {
  with_bench(bench => {
    signed_for = bench.compare().text_at("id")
    _ = bench.sign()
    _ = withdraw(bench.team.lead, signed_for)
    expect bench.standing() == "no_accepted_comparison"

    _ = bench.compare()
    expect bench.standing() == "not_signed"
  })
}

test "a signature that races with the withdrawal of its evidence covers nothing" (seed: sim.Seed) {
  with_lone_admin(bench => {
    id = bench.compare().text_at("id")
    replies = race(seed, 2, i => if i == 0 { bench.sign() } else { withdraw(bench.team.lead, id) })

    approvals = bench.approvals().int_at("items.size")
    expect replies[0].status() == [409, 201][approvals] and replies[1].status() == 200
    expect bench.standing() == "no_accepted_comparison"
  })
}

test "a withdrawn recording supports no model and takes no comparison, and can still be read" {
  with_bench(a => {
    (team, recording) = (a.team, a.record())
    b = Bench(team, version: "2")
    signed = [a, b].map(bench => {
      id = bench.submit(recording).text_at("id")
      expect bench.sign().status() == 201
      (bench, id)
    })

    third = a.submit(recording).text_at("id")
    expect withdraw(team.lead, third, "Wrong file.").status() == 200
    expect not team.lead.get("/recordings/{recording}").contains("withdrawn")

    reply = withdraw_recording(team.lead, recording)
    expect reply.status() == 200 and reply.text_at("id") == recording
    expect reply.text_at("withdrawn.reason") == "Faulty sensor."
    expect reply.text_at("withdrawn.by.name") == "lee"
    for _ in 0..2 {
      expect team.lead.get("/recordings/{recording}").body == reply.body
      expect team.lead.get("/recordings").json_at("items.0") == reply.body
      for (bench, id) in signed {
        listed = bench.comparisons()
        expect bench.status(id) == "withdrawn" and listed.text_at("items.0.status") == "withdrawn"
        expect bench.report(id).json_at("withdrawn") == reply.json_at("withdrawn")
        expect listed.json_at("items.0.withdrawn") == reply.json_at("withdrawn")
        expect bench.standing() == "no_accepted_comparison"
        expect refusal(bench.sign()) == "409 beyond_evidence"
        expect team.lead.get("/comparisons/{id}/series").json_at("channels.decel.4") == "3.000000"
      }

      expect a.report(third).text_at("withdrawn.reason") == "Wrong file."
      expect refusal(a.submit(recording)) == "422 recording_withdrawn"
      expect refusal(withdraw_recording(team.lead, recording, "Again.")) == "409 withdrawn"
      series = team.lead.get("/recordings/{recording}/series")
      expect series.json_at("channels.decel.4") == "3.000000"
      power_loss()
      start([])
    }
  })
}

test "a signature stands until its last recording is withdrawn, and doesn't pass to a copy of one" {
  with_bench(bench => {
    (first, second) = (bench.record(), bench.record())
    for recording in [first, second] { expect bench.submit(recording).status() == 201 }
    expect bench.sign().status() == 201

    expect withdraw_recording(bench.team.lead, first).status() == 200
    expect bench.standing() == "approved"
    expect withdraw_recording(bench.team.lead, second).status() == 200
    expect bench.standing() == "no_accepted_comparison"

    expect bench.submit(bench.record()).text_at("status") == "accepted"
    expect bench.standing() == "not_signed"
  })
}

test "only a lead withdraws a recording, which lifts its block and leaves the others alone" {
  with_bench(bench => {
    (team, first) = (bench.team, bench.record())
    good = bench.submit(first)
    shown = team.lead.get("/recordings/{first}")
    expect bench.sign().status() == 201
    second = bench.record(run_of([0.0, 2.0, 4.0, 4.0, 3.0]))
    _ = bench.submit(second)

    for other in [team.modeler, team.specialist, team.reader, log_in("admin")] {
      expect withdraw_recording(other, second).status() == 403
      expect withdraw_recording(other, "unknown").status() == 403
    }

    for reason in ["", " ", "x".repeat(2_001)] {
      expect withdraw_recording(team.lead, second, reason).status() == 400
    }

    expect withdraw_recording(anonymous(), second).status() == 401
    expect withdraw_recording(team.lead, "unknown").status() == 404
    expect bench.standing() == "awaiting_rulings"

    expect withdraw_recording(team.lead, second, "x".repeat(2_000)).status() == 200
    expect bench.standing() == "approved"
    expect team.lead.get("/recordings/{first}").body == shown.body
    expect bench.report(good.text_at("id")).body == good.body
  })
}

test "a comparison that was withdrawn with its recording keeps its record, and takes no more" {
  with_bench(bench => {
    (team, recording) = (bench.team, bench.record())
    ids = List.filled_by(3, _ => bench.submit(recording, run_of(too_weak)).text_at("id"))
    (open, rejected, retracted) = (ids[0], ids[1], ids[2])
    expect rule(team.specialist, rejected, 0, "reject").status() == 201
    expect retract(team.modeler, retracted).status() == 200
    expect withdraw_recording(team.lead, recording).status() == 200

    expect ids.all(id => bench.status(id) == "withdrawn")
    expect bench.report(rejected).text_at("stretches.0.ruling.verdict") == "reject"
    expect bench.report(retracted).text_at("retracted.reason") == "Wrong file."
    expect refusal(rule(team.specialist, open, 0, "accept")) == "409 withdrawn"
    expect refusal(retract(team.modeler, open)) == "409 withdrawn"
    expect refusal(withdraw(team.lead, open)) == "409 withdrawn"
  })
}

test "a withdrawn recording is refused before its vehicle, its condition or the run is looked at" {
  with_bench(bench => {
    team = bench.team
    recording = record(team.modeler, dry_100, run_of(short_stop), vehicle: "P2").text_at("id")
    expect withdraw_recording(team.lead, recording).status() == 200

    (wet, run) = (Condition { ..dry_100, surface: "wet" }, run_of([0.0]))
    refused = bench.submit(recording, run, at: wet)
    expect refusal(refused) == "422 recording_withdrawn"
    expect submit(team.modeler, "unknown", recording, wet, run).status() == 404
  })
}

// This runs many times, with a crash, a power loss, a full disk or a failed sync at each write.
test "whatever fails, a withdrawal that was acknowledged is kept, and a retry gets its reply" {
  set_time_limit(5m)
  with_bench(bench => {
    // Which faults can hit a write depends on what was saved before it, so this tries two
    // histories.
    if each(false, true) { bench.set_criteria(usual_criteria) }

    recording = bench.record()
    _ = bench.submit(recording)
    expect bench.sign().status() == 201
    with_key = keyed(bench.team.lead, "withdrawal")

    first = simulate(() => withdraw_recording(with_key, recording))
    if first.end is :status(200) { expect bench.standing() == "no_accepted_comparison" }

    retry = withdraw_recording(with_key, recording)
    expect retry.status() == 200 and bench.standing() == "no_accepted_comparison"
    if first.end is :status(200) { expect retry.body == first.body }
  })
}

test "a run isn't saved if its recording was withdrawn while it was compared" {
  with_lone_admin(bench => {
    recording = bench.record(run_of(long_stop))

    refused = overtaken(
      () => withdraw_recording(bench.team.lead, recording),
      () => bench.submit(recording, run_of(two_misses)),
    )
    expect refused.status() == 422 and refused.text_at("error") == "recording_withdrawn"
    expect bench.comparisons().int_at("items.size") == 0
  })
}

test "however a run and a signature race with a recording's withdrawal, nothing is covered" (
  seed: sim.Seed,
) {
  with_lone_admin(bench => {
    recording = bench.compare().text_at("recording")
    replies = race(seed, 3, i => match i {
      0 => bench.submit(recording)
      1 => bench.sign()
      else => withdraw_recording(bench.team.lead, recording)
    })

    listed = bench.comparisons()
    saved = listed.int_at("items.size")
    for i in 0..saved { expect listed.text_at("items.{i}.status") == "withdrawn" }

    approvals = bench.approvals().int_at("items.size")
    expect replies.map(reply => reply.status())
      == [[422, 201][saved - 1], [409, 201][approvals], 200]
    expect bench.standing() == "no_accepted_comparison" and bench.sign().status() == 409
  })
}
