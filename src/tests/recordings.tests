// Uploading a track recording. src/series.tests has the limits on its samples.
import server/scenarios { power_loss, start }
import ./helpers/runs { dry_100, long_stop, run_of }
import ./helpers/scenes { new_team, record, with_server }

with scenarios

test "a recording is kept with its dropouts, and outlasts a power loss" {
  with_server(() => {
    team = new_team()
    id = record(team.modeler, dry_100, run_of([0.0, none, 8.5])).text_at("id")
    power_loss()
    start([])

    expect team.lead.get("/recordings").text_at("items.0.id") == id
    expect team.lead.get("/recordings/{id}").int_at("condition.speed_kmh") == 100
    expect team.lead.get("/recordings/{id}/series").json_at("channels.decel")
      == "[0.000000,null,8.500000]"
    expect team.reader.get("/recordings/{id}/series").status() == 403
  })
}

test "a bad recording is refused, and the reply says where it's wrong" {
  with_server(() => {
    team = new_team()
    expect record(team.reader, dry_100, run_of(long_stop)).status() == 403

    refused = record(team.specialist, dry_100, run_of([0.0, 1e12]))
    expect refused.status() == 400 and refused.text_at("field") == "series.channels.decel"
    expect team.lead.get("/recordings").int_at("items.size") == 0
  })
}
