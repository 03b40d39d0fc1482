// An admin is replaced by starting the server with a new name and password.
import server/members
import server/saved_state
import server/saved_state_disk
import server/scenarios { TestClient, power_loss, start }
import /src/access { admin_rank }
import /src/main
import /src/state { database }
import ./helpers/benches { Bench }
import ./helpers/scenes {
  Person, admin_settings, grant, join, keyed, log_in, lone_admin, sign, with_server,
}

with scenarios

// An empty name is no name.
fn start_with_admin(name: Str) {
  start(["ADMIN_NAME={name}", "ADMIN_PASSWORD={name} password"])
}

// Tries both of the admin's routes, which have to agree.
fn is_admin(client: TestClient, colleague: Person) -> Bool {
  statuses = (client.get("/members").status(), grant(client, colleague, ["reader"]).status())
  expect statuses is (200, 200) | (403, 403)
  statuses.0 == 200
}

test "a replaced admin is an ordinary member for good, with their roles and their signatures" {
  with_server(() => {
    (first, rita) = (lone_admin(), join("rita"))
    var bench = Bench(first.as_team())
    _ = bench.approve()

    start_with_admin("admin2")
    expect not is_admin(first.client, rita) and not is_admin(log_in("admin"), rita)
    expect first.client.get("/me").json_at("roles") == `["modeler","specialist","lead"]`
    expect bench.standing() == "approved" and sign(first.client, bench.model).status() == 201

    second = log_in("admin2")
    expect is_admin(second, rita) and grant(second, first, []).status() == 200
    expect grant(first.client, first, ["lead"]).status() == 403
    expect sign(first.client, bench.model).status() == 403

    bench.team.reader = rita.client
    for name in ["admin", "", "rita"] {
      start_with_admin(name)
      expect is_admin(second, rita) and not is_admin(first.client, rita)
      expect not is_admin(rita.client, rita) and bench.standing() == "approved"
    }
  })
}

test "a replaced admin can't fetch an old grant's reply" {
  with_server(() => {
    (with_key, rita) = (keyed(log_in("admin"), "grant"), join("rita"))
    expect grant(with_key, rita, ["lead"]).status() == 200
    start_with_admin("admin2")
    expect grant(with_key, rita, ["lead"]).status() == 403
  })
}

// A start's ADMIN_NAME. "rita" is an ordinary member.
const names: List<Text> = ["admin", "admin2", "admin3", "rita", ""]
type Pick = Int where 0 <= it < 5

test "whatever the starts, the only admin is the one who was added last" (
  starts: [(Pick, Bool); 5],
) {
  set_time_limit(5m)
  with_server(() => {
    rita = join("rita")
    var added = Map.of_pairs<Text, TestClient>([("admin", log_in("admin"))]), latest = "admin"
    for (pick, loses_power) in starts {
      name = names[pick]
      if loses_power { power_loss() }
      start_with_admin(name)
      if name.starts_with("admin") and not added.has(name) {
        added[name] = log_in(name)
        latest = name
      }

      expect not is_admin(rita.client, rita)
      for each_name, client in added { expect is_admin(client, rita) == (each_name == latest) }
    }
  })
}

// An earlier release could leave several admins, as this does.
fn add_extra_admin() {
  with saved_state.Store = saved_state_disk.open(database) {
    members.add_admin_from_env("EXTRA_NAME", "EXTRA_PASSWORD", database, admin_rank)
  }
}

fn main_with_extra_admin() -> u8 {
  add_extra_admin() catch _ { return 1 }
  main.main()
}

test "several admins all stay until a start adds one, which replaces them all" {
  scenarios.run(main_with_extra_admin, settings: admin_settings, () => {
    start(["EXTRA_NAME=extra", "EXTRA_PASSWORD=extra password"])
    (earlier, rita) = (["admin", "extra"].map(name => log_in(name)), join("rita"))
    expect earlier.all(client => is_admin(client, rita))

    start_with_admin("admin2")
    expect is_admin(log_in("admin2"), rita) and not earlier.any(client => is_admin(client, rita))
  })
}

// This runs many times, with a crash, a power loss, a full disk or a failed sync at each write.
test "whatever fails while an admin is replaced, the next start leaves just the new one" {
  set_time_limit(5m)
  with_server(() => {
    (first, rita) = (log_in("admin"), join("rita"))
    simulate(() => start_with_admin("admin2"))
    start([])
    expect is_admin(log_in("admin2"), rita) and not is_admin(first, rita)
  })
}
