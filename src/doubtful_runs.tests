// A doubtful run is submitted for a model that's already signed, and mustn't go unnoticed.
import server/scenarios { Reply }
import ./main
import ./scenes {
  Team, admin_settings, dry_100, lone_admin, record, register, run_of, sign, submit, usual_criteria,
}
import ./series { Upload }

with scenarios

const good_pedal: List<F64?> = [0.0, 0.5, 1.0, 1.0, 1.0]
const good_decel: List<F64?> = [0.0, 2.0, 8.0, 8.0, 3.0]

// The good run, but for what's given.
fn run(pedal: [F64?] = good_pedal, decel: [F64?] = good_decel) -> Upload {
  var upload = run_of(decel)
  upload.channels["pedal"] = copy pedal
  upload
}

data Signed { team: Team, model: Text }

// The model is signed on a comparison of the good run with itself, under the README's criteria.
fn with_signed_model(scene: fn(Signed), has_pedal_band: Bool = false) {
  scenarios.run(main.main, settings: admin_settings, () => {
    team = lone_admin().as_team()
    var criteria = usual_criteria.replace(`"min_duration_s": 4`, `"min_duration_s": 3`)
    if has_pedal_band {
      criteria = criteria.replace("}]", `}, {"channel": "pedal", "tolerance": 0.1}]`)
    }

    expect team.specialist.put("/criteria/braking", criteria).status() == 200
    signed = Signed { team, model: register(team.modeler).text_at("id") }
    expect signed.compare().text_at("status") == "accepted"
    expect sign(team.lead, signed.model).status() == 201
    scene(signed)
  })
}

fn Signed.compare(self, recorded: Upload = run(), simulated: Upload = run()) -> Reply {
  recording = record(@team.modeler, dry_100, recorded).text_at("id")
  submit(@team.modeler, @model, recording, dry_100, simulated)
}

fn Signed.standing(self) -> Text { @team.standing(@model) }

fn Signed.comparison_count(self) -> Int {
  @team.lead.get("/models/{@model}/comparisons").int_at("items.size")
}

test "runs that were triggered in opposite directions aren't compared" {
  with_signed_model(has_pedal_band: each(false, true), scene: signed => {
    mirrored = run(pedal: [0.0, -0.5, -1.0, -1.0, -1.0])
    for refused in [signed.compare(simulated: mirrored), signed.compare(recorded: mirrored)] {
      expect refused.status() == 422 and refused.text_at("error") == "other_direction"
    }

    expect signed.comparison_count() == 1 and signed.standing() == "approved"
    expect signed.compare(mirrored, mirrored).text_at("status") == "accepted"
  })
}
