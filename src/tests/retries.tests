// A write that's repeated under its idempotency key gets its first reply, whatever has happened
// since. A refusal would tell its author that it wasn't saved.
import tasks
import server/scenarios { Reply, TestClient, power_loss, start }
import /src/conditions { Condition }
import /src/criteria { Band, Criteria, Trigger }
import /src/units { Fixed }
import ./helpers/benches { Bench, with_bench }
import ./helpers/runs {
  decel_band, dry_100, long_stop, run_of, two_misses, usual_criteria, usual_with_bands,
}
import ./helpers/scenes {
  Person, grant, join, keyed, lone_admin, record, register, retract, revoke, rule, set_criteria,
  sign, submit, with_server, withdraw, withdraw_recording,
}

with scenarios

// Uses every route that saves something. By the end, most of these would be refused if they were
// new.
fn write_everything(by: TestClient, colleague: Person) -> List<Reply> {
  granted = grant(keyed(by, "grant"), colleague, ["reader"])
  criteria = set_criteria(keyed(by, "criteria"), usual_criteria)
  registered = register(keyed(by, "model"))
  recorded = record(keyed(by, "recording"), dry_100, run_of(long_stop))
  (model, recording) = (registered.text_at("id"), recorded.text_at("id"))
  submitted = submit(keyed(by, "submission"), model, recording, dry_100, run_of(two_misses))
  comparison = submitted.text_at("id")
  first_ruling = rule(keyed(by, "ruling-0"), comparison, 0, "accept")
  second_ruling = rule(keyed(by, "ruling-1"), comparison, 1, "accept")
  signed = sign(keyed(by, "signature"), model)
  revoked = revoke(keyed(by, "revocation"), model)
  retracted = retract(keyed(by, "retraction"), comparison)
  withdrawn = withdraw(keyed(by, "withdrawal"), comparison)
  recording_withdrawn = withdraw_recording(keyed(by, "recording-withdrawal"), recording)
  [
    granted,
    criteria,
    registered,
    recorded,
    submitted,
    first_ruling,
    second_ruling,
    signed,
    revoked,
    retracted,
    withdrawn,
    recording_withdrawn,
  ]
}

type Channel = pedal | decel | yaw  // The runs have no yaw.
type Half = Int where 1 <= it <= 4
data Drawn { trigger: Channel, threshold: Half, band: Channel, tolerance: Half, max_step: Half }

fn halves(count: Half) -> Fixed { Fixed.units(count * 500_000) }

fn Drawn.criteria(self) -> Criteria {
  Criteria {
    trigger: Trigger { channel: @trigger.name, threshold: halves(@threshold) },
    bands: [Band { channel: @band.name, tolerance: halves(@tolerance) }],
    min_duration_s: 4,
    max_step_s: halves(@max_step),
  }
}

test "every retry gets its first reply, whatever the criteria have become" (
  later: Drawn,
  loses_power: Bool,
) {
  set_time_limit(5m)
  with_server(() => {
    (admin, colleague) = (lone_admin().client, join("rita"))
    first = write_everything(admin, colleague)
    expect first.all(reply => reply.status() is 200 | 201)

    standard = set_criteria(admin, later.criteria())
    expect standard.status() == 200
    if loses_power {
      power_loss()
      start([])
    }

    for i, retry in write_everything(admin, colleague) {
      expect retry.status() == first[i].status() and retry.body == first[i].body
    }

    expect admin.get("/criteria/braking").body == standard.body
  })
}

test "a retry of a saved submission gets its first reply, though the criteria have gained a channel" {
  with_bench(bench => {
    team = bench.team
    recording = bench.record(run_of(long_stop))
    (with_key, run) = (keyed(team.modeler, "first"), run_of(two_misses))
    first = submit(with_key, bench.model, recording, dry_100, run)
    bench.set_criteria(usual_with_bands([decel_band, Band { channel: "yaw", tolerance: 1 }]))

    retry = submit(with_key, bench.model, recording, dry_100, run)
    expect retry.status() == 201 and retry.body == first.body

    // A new submission is still refused, with or without a key.
    for by in [team.modeler, keyed(team.modeler, "second")] {
      refused = submit(by, bench.model, recording, dry_100, run)
      expect refused.status() == 422 and refused.text_at("field") == "series.channels.yaw"
    }

    expect bench.comparisons().int_at("items.size") == 1
  })
}

// A submission, a ruling or a signature, each with its own idempotency key.
fn keyed_write(bench: Bench, which: Int, recording: Str, comparison: Str) -> Reply {
  (team, model) = (bench.team, bench.model)
  by = keyed([team.modeler, team.specialist, team.lead][which], "key-{which}")
  match which {
    0 => submit(by, model, recording, Condition { ..dry_100, surface: "wet" }, run_of(long_stop))
    1 => rule(by, comparison, 0, "reject")
    else => sign(by, model)
  }
}

// This runs many times, with a crash, a power loss, a full disk or a failed sync at each write.
test "whatever fails, what was acknowledged is kept and a retry doesn't save it twice" {
  set_time_limit(5m)
  with_bench(bench => {
    team = bench.team
    _ = bench.compare()
    wet = Condition { ..dry_100, surface: "wet" }
    open = bench.compare(long_stop, two_misses, at: wet)
    (id, recording) = (open.text_at("id"), open.text_at("recording"))

    replies = simulate(() => tasks.map_index(3, i => keyed_write(bench, i, recording, id)))
    for i, reply in replies {
      retry = keyed_write(bench, i, recording, id)
      expect retry.status() == 201
      if reply.end is :status(201) { expect retry.body == reply.body }
    }

    comparisons = bench.comparisons()
    expect comparisons.int_at("items.size") == 3
    expect team.lead.get("/comparisons/{comparisons.text_at("items.2.id")}/series").status() == 200
    expect bench.status(id) == "rejected"
    expect bench.approvals().int_at("items.size") == 1
    expect bench.standing() == "approved"
  })
}
