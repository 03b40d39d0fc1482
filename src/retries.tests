// A write that's repeated under its idempotency key gets its first reply, whatever has happened
// since. A refusal would tell its author that it wasn't saved.
import server/scenarios { Reply, TestClient, power_loss, start }
import ./main
import ./scenes {
  Person, admin_settings, dry_100, grant, join, lone_admin, real_stop, record, register, revoke,
  rule, run_of, sign, submit, two_misses, usual_criteria, withdraw, retract, withdraw_recording,
}

with scenarios

fn keyed(by: TestClient, key: Str) -> TestClient { by.with_header("idempotency-key", key) }

// Uses every route that saves something. By the end, most of these would be refused if they were
// new.
fn write_everything(by: TestClient, colleague: Person) -> List<Reply> {
  granted = grant(keyed(by, "grant"), colleague, ["reader"])
  criteria = keyed(by, "criteria").put("/criteria/braking", usual_criteria)
  registered = register(keyed(by, "model"))
  recorded = record(keyed(by, "recording"), dry_100, run_of(real_stop))
  (model, recording) = (registered.text_at("id"), recorded.text_at("id"))
  submitted = submit(keyed(by, "submission"), model, recording, dry_100, run_of(two_misses))
  comparison = submitted.text_at("id")
  first_ruling = rule(keyed(by, "ruling-0"), comparison, 0, "accept")
  second_ruling = rule(keyed(by, "ruling-1"), comparison, 1, "accept")
  signed = sign(keyed(by, "signature"), model)
  revoked = revoke(keyed(by, "revocation"), model)
  retracted = retract(keyed(by, "retraction"), comparison)
  withdrawn = withdraw(keyed(by, "withdrawal"), comparison)
  recording_withdrawn = withdraw_recording(keyed(by, "recording-withdrawal"), recording)
  [
    granted,
    criteria,
    registered,
    recorded,
    submitted,
    first_ruling,
    second_ruling,
    signed,
    revoked,
    retracted,
    withdrawn,
    recording_withdrawn,
  ]
}

type Channel = pedal | decel | yaw  // The runs have no yaw.
type Half = Int where 1 <= it <= 4
data Drawn { trigger: Channel, threshold: Half, band: Channel, tolerance: Half, max_step: Half }

fn Drawn.criteria(self) -> Text {
  """
    \{"trigger": \{"channel": "{@trigger}", "threshold": {F64(@threshold) / 2.0}},
     "bands": [\{"channel": "{@band}", "tolerance": {F64(@tolerance) / 2.0}}],
     "min_duration_s": 4, "max_step_s": {F64(@max_step) / 2.0}}
    """
}

test "every retry gets its first reply, whatever the criteria have become" (
  later: Drawn,
  loses_power: Bool,
) {
  set_time_limit(5m)
  scenarios.run(main.main, settings: admin_settings, () => {
    (admin, colleague) = (lone_admin().client, join("rita"))
    first = write_everything(admin, colleague)
    expect first.all(reply => reply.status() is 200 | 201)

    standard = admin.put("/criteria/braking", later.criteria())
    expect standard.status() == 200
    if loses_power {
      power_loss()
      start([])
    }

    for i, retry in write_everything(admin, colleague) {
      expect retry.status() == first[i].status() and retry.body == first[i].body
    }

    expect admin.get("/criteria/braking").body == standard.body
  })
}
