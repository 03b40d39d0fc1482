// Joining, logging in and out, and being granted roles.
import server/scenarios { anonymous, power_loss, start }
import ./helpers/benches { Bench, with_bench }
import ./helpers/races { overtaken }
import ./helpers/runs { long_stop, run_of, two_misses }
import ./helpers/scenes {
  grant, hire, join, keyed, log_in, lone_admin, revoke, rule, sign, with_server,
}

with scenarios

test "only the admin grants roles" {
  with_server(() => {
    (admin, ann) = (log_in("admin"), join("ann"))
    expect grant(anonymous(), ann, ["lead"]).status() == 401
    expect grant(ann.client, ann, ["lead"]).status() == 403
    expect grant(admin, ann, ["king"]).status() == 400
    expect admin.put("/members/nobody/roles", `{"roles":[]}`).status() == 404
    expect grant(admin, ann, ["lead", "modeler", "lead"]).json_at("roles") == `["modeler","lead"]`
  })
}

test "members see their own roles, and the admin sees everyone's" {
  with_server(() => {
    admin = log_in("admin")
    ann = hire(admin, "ann", ["lead"])
    expect ann.client.get("/me").json_at("roles") == `["lead"]`
    expect ann.client.get("/members").status() == 403

    next = admin.get("/members?limit=1").text_at("next")
    expect admin.get("/members?from={next}").text_at("items.0.name") == "ann"
  })
}

test "logging out ends just that session, for good" {
  with_server(() => {
    _ = hire(log_in("admin"), "lee", ["lead"])
    (first, second) = (log_in("lee"), log_in("lee"))
    expect first.post("/logout", "").status() == 204
    for _ in 0..2 {
      expect first.get("/me").status() == 401 and second.get("/me").status() == 200
      power_loss()
      start([])
    }
  })
}

test "a run isn't saved if its modeler lost the role while it was compared" {
  with_server(() => {
    admin = lone_admin()
    bench = Bench(admin.as_team())
    recording = bench.record(run_of(long_stop))

    refused = overtaken(
      () => grant(admin.client, admin, ["lead"]),
      () => bench.submit(recording, run_of(two_misses)),
    )
    expect refused.status() == 403
    expect bench.comparisons().int_at("items.size") == 0
  })
}

test "someone who loses their roles can't fetch an old reply, but their decisions stand" {
  with_bench(bench => {
    admin = log_in("admin")
    ann = hire(admin, "ann", ["specialist", "lead"])
    with_key = keyed(ann.client, "first-ruling")
    id = bench.compare(long_stop, two_misses).text_at("id")
    expect rule(with_key, id, 0, "accept").contains("looked at the plot")
    _ = rule(ann.client, id, 1, "accept")
    _ = sign(ann.client, bench.model)

    expect grant(admin, ann, []).status() == 200
    expect not rule(with_key, id, 0, "accept").contains("looked at the plot")
    expect revoke(ann.client, bench.model).status() == 403
    expect bench.standing() == "approved"
  })
}
