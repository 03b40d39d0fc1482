// A write that's repeated under its idempotency key gets its first reply, whatever has happened
// since. A refusal would tell its author that it wasn't saved.
import server/scenarios { Reply, TestClient, power_loss, start }
import ./criteria { Band, Criteria, Trigger }
import ./tests/helpers/runs { dry_100, long_stop, run_of, two_misses, usual_criteria }
import ./tests/helpers/scenes {
  Person, grant, join, keyed, lone_admin, record, register, retract, revoke, rule, set_criteria,
  sign, submit, with_server, withdraw, withdraw_recording,
}
import ./units { Fixed }

with scenarios

// Uses every route that saves something. By the end, most of these would be refused if they were
// new.
fn write_everything(by: TestClient, colleague: Person) -> List<Reply> {
  granted = grant(keyed(by, "grant"), colleague, ["reader"])
  criteria = set_criteria(keyed(by, "criteria"), usual_criteria)
  registered = register(keyed(by, "model"))
  recorded = record(keyed(by, "recording"), dry_100, run_of(long_stop))
  (model, recording) = (registered.text_at("id"), recorded.text_at("id"))
  submitted = submit(keyed(by, "submission"), model, recording, dry_100, run_of(two_misses))
  comparison = submitted.text_at("id")
  first_ruling = rule(keyed(by, "ruling-0"), comparison, 0, "accept")
  second_ruling = rule(keyed(by, "ruling-1"), comparison, 1, "accept")
  signed = sign(keyed(by, "signature"), model)
  revoked = revoke(keyed(by, "revocation"), model)
  retracted = retract(keyed(by, "retraction"), comparison)
  withdrawn = withdraw(keyed(by, "withdrawal"), comparison)
  recording_withdrawn = withdraw_recording(keyed(by, "recording-withdrawal"), recording)
  [
    granted,
    criteria,
    registered,
    recorded,
    submitted,
    first_ruling,
    second_ruling,
    signed,
    revoked,
    retracted,
    withdrawn,
    recording_withdrawn,
  ]
}

type Channel = pedal | decel | yaw  // The runs have no yaw.
type Half = Int where 1 <= it <= 4
data Drawn { trigger: Channel, threshold: Half, band: Channel, tolerance: Half, max_step: Half }

fn halves(count: Half) -> Fixed { Fixed.units(count * 500_000) }

fn Drawn.criteria(self) -> Criteria {
  Criteria {
    trigger: Trigger { channel: @trigger.name, threshold: halves(@threshold) },
    bands: [Band { channel: @band.name, tolerance: halves(@tolerance) }],
    min_duration_s: 4,
    max_step_s: halves(@max_step),
  }
}

test "every retry gets its first reply, whatever the criteria have become" (
  later: Drawn,
  loses_power: Bool,
) {
  set_time_limit(5m)
  with_server(() => {
    (admin, colleague) = (lone_admin().client, join("rita"))
    first = write_everything(admin, colleague)
    expect first.all(reply => reply.status() is 200 | 201)

    standard = set_criteria(admin, later.criteria())
    expect standard.status() == 200
    if loses_power {
      power_loss()
      start([])
    }

    for i, retry in write_everything(admin, colleague) {
      expect retry.status() == first[i].status() and retry.body == first[i].body
    }

    expect admin.get("/criteria/braking").body == standard.body
  })
}
