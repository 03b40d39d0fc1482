import server/scenarios { anonymous }
import ./scenes { admin_settings, grant, hire, join, log_in, new_team, usual_criteria }

with scenarios

fn with_server(scene: fn()) { scenarios.run(main, settings: admin_settings, scene) }

test "only the admin grants roles" {
  with_server(() => {
    (admin, ann) = (log_in("admin"), join("ann"))
    expect grant(anonymous(), ann, ["lead"]).status() == 401
    expect grant(ann.client, ann, ["lead"]).status() == 403
    expect grant(admin, ann, ["king"]).status() == 400
    expect admin.put("/members/nobody/roles", `{"roles":[]}`).status() == 404
    expect grant(admin, ann, ["lead", "modeler", "lead"]).json_at("roles") == `["modeler","lead"]`
  })
}

test "members see their own roles, and the admin sees everyone's" {
  with_server(() => {
    admin = log_in("admin")
    ann = hire(admin, "ann", ["lead"])
    expect ann.client.get("/me").json_at("roles") == `["lead"]`
    expect ann.client.get("/members").status() == 403

    next = admin.get("/members?limit=1").text_at("next")
    expect admin.get("/members?from={next}").text_at("items.0.name") == "ann"
  })
}

test "only a specialist sets criteria" {
  with_server(() => {
    team = new_team()
    expect team.modeler.put("/criteria/braking", usual_criteria).status() == 403
    expect team.specialist.put("/criteria/parking", usual_criteria).status() == 404
    expect team.modeler.get("/criteria/braking").text_at("set.name") == "sam"
    expect team.reader.get("/criteria/braking").status() == 403
  })
}

test "criteria that would compare nothing, or can't be applied, are refused" {
  with_server(() => {
    team = new_team()
    band = `{"channel": "decel", "tolerance": 1}`
    for (good, bad) in [
      (band, ""),
      (band, `{"channel": "a", "tolerance": 1}, {"channel": "a", "tolerance": 2}`),
      (`"tolerance": 1`, `"tolerance": -1`),
      (`"threshold": 0.5`, `"threshold": 0`),
      (`"min_duration_s": 4`, `"min_duration_s": 0`),
      ("decel", "Decel"),
    ] {
      body = usual_criteria.replace(good, bad)
      expect team.specialist.put("/criteria/braking", body).status() == 400
    }
  })
}
