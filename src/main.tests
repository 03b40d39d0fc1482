import server/scenarios { anonymous, power_loss, start }
import ./scenes {
  admin_settings, grant, hire, join, log_in, new_team, usual_criteria, dry_100, real_stop, record,
  register, run_of,
}

with scenarios

fn with_server(scene: fn()) { scenarios.run(main, settings: admin_settings, scene) }

test "only the admin grants roles" {
  with_server(() => {
    (admin, ann) = (log_in("admin"), join("ann"))
    expect grant(anonymous(), ann, ["lead"]).status() == 401
    expect grant(ann.client, ann, ["lead"]).status() == 403
    expect grant(admin, ann, ["king"]).status() == 400
    expect admin.put("/members/nobody/roles", `{"roles":[]}`).status() == 404
    expect grant(admin, ann, ["lead", "modeler", "lead"]).json_at("roles") == `["modeler","lead"]`
  })
}

test "members see their own roles, and the admin sees everyone's" {
  with_server(() => {
    admin = log_in("admin")
    ann = hire(admin, "ann", ["lead"])
    expect ann.client.get("/me").json_at("roles") == `["lead"]`
    expect ann.client.get("/members").status() == 403

    next = admin.get("/members?limit=1").text_at("next")
    expect admin.get("/members?from={next}").text_at("items.0.name") == "ann"
  })
}

test "only a specialist sets criteria" {
  with_server(() => {
    team = new_team()
    expect team.modeler.put("/criteria/braking", usual_criteria).status() == 403
    expect team.specialist.put("/criteria/parking", usual_criteria).status() == 404
    expect team.modeler.get("/criteria/braking").text_at("set.name") == "sam"
    expect team.reader.get("/criteria/braking").status() == 403
  })
}

test "criteria that would compare nothing, or can't be applied, are refused" {
  with_server(() => {
    team = new_team()
    band = `{"channel": "decel", "tolerance": 1}`
    for (good, bad) in [
      (band, ""),
      (band, `{"channel": "a", "tolerance": 1}, {"channel": "a", "tolerance": 2}`),
      (`"tolerance": 1`, `"tolerance": -1`),
      (`"threshold": 0.5`, `"threshold": 0`),
      (`"min_duration_s": 4`, `"min_duration_s": 0`),
      ("decel", "Decel"),
    ] {
      body = usual_criteria.replace(good, bad)
      expect team.specialist.put("/criteria/braking", body).status() == 400
    }
  })
}

test "a recording is kept with its dropouts, and outlasts a power loss" {
  with_server(() => {
    team = new_team()
    id = record(team.modeler, dry_100, run_of([0.0, none, 8.5])).text_at("id")
    power_loss()
    start([])

    expect team.lead.get("/recordings").text_at("items.0.id") == id
    expect team.lead.get("/recordings/{id}").int_at("condition.speed_kmh") == 100
    expect team.lead.get("/recordings/{id}/series").json_at("channels.decel")
      == "[0.000000,null,8.500000]"
    expect team.reader.get("/recordings/{id}/series").status() == 403
  })
}

test "a bad recording is refused, and the reply says where it's wrong" {
  with_server(() => {
    team = new_team()
    expect record(team.reader, dry_100, run_of(real_stop)).status() == 403

    refused = record(team.specialist, dry_100, run_of([0.0, 1e12]))
    expect refused.status() == 400 and refused.text_at("field") == "series.channels.decel"
    expect team.lead.get("/recordings").int_at("items.size") == 0
  })
}

test "each version of a model is registered once, and every role can find it" {
  with_server(() => {
    team = new_team()
    id = register(team.modeler).text_at("id")
    expect register(team.modeler).status() == 409
    expect register(team.modeler, "2").status() == 201
    expect register(team.modeler, " ").status() == 400
    expect register(team.lead, "3").status() == 403

    expect team.reader.get("/models").int_at("items.size") == 2
    expect team.reader.get("/models/{id}").text_at("vehicle") == "P1"
    expect join("stranger").client.get("/models").status() == 403
  })
}
