// An admin is replaced by starting the server with a new name and password.
import server/scenarios { TestClient, start }
import ./main
import ./scenes {
  Person, admin_settings, dry_100, grant, join, log_in, lone_admin, real_stop, register, sign,
}

with scenarios

fn with_server(scene: fn()) { scenarios.run(main.main, settings: admin_settings, scene) }

// An empty name is no name.
fn start_with_admin(name: Str) {
  start(["ADMIN_NAME={name}", "ADMIN_PASSWORD={name} password"])
}

// Tries both of the admin's routes, which have to agree.
fn is_admin(client: TestClient, colleague: Person) -> Bool {
  statuses = (client.get("/members").status(), grant(client, colleague, ["reader"]).status())
  expect statuses is (200, 200) | (403, 403)
  statuses.0 == 200
}

test "a replaced admin is an ordinary member for good, with their roles and their signatures" {
  with_server(() => {
    (first, rita) = (lone_admin(), join("rita"))
    var team = first.as_team()
    model = register(team.modeler).text_at("id")
    _ = team.compare(model, dry_100, real_stop)
    expect sign(team.lead, model).status() == 201

    start_with_admin("admin2")
    expect not is_admin(first.client, rita) and not is_admin(log_in("admin"), rita)
    expect first.client.get("/me").json_at("roles") == `["modeler","specialist","lead"]`
    expect team.standing(model) == "approved" and sign(first.client, model).status() == 201

    second = log_in("admin2")
    expect is_admin(second, rita) and grant(second, first, []).status() == 200
    expect grant(first.client, first, ["lead"]).status() == 403
    expect sign(first.client, model).status() == 403

    team.reader = rita.client
    for name in ["admin", "", "rita"] {
      start_with_admin(name)
      expect is_admin(second, rita) and not is_admin(first.client, rita)
      expect not is_admin(rita.client, rita) and team.standing(model) == "approved"
    }
  })
}

test "a replaced admin can't fetch an old grant's reply" {
  with_server(() => {
    (keyed, rita) = (log_in("admin").with_header("idempotency-key", "grant"), join("rita"))
    expect grant(keyed, rita, ["lead"]).status() == 200
    start_with_admin("admin2")
    expect grant(keyed, rita, ["lead"]).status() == 403
  })
}
