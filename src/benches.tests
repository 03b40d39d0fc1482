// A team with one model and a short stop to simulate, from which several files' scenes start.
import server/scenarios { Reply }
import ./main
import ./scenes { Team, admin_settings, dry_100, new_team, register, usual_criteria }

pub const track: List<F64?> = [0.0, 2.0, 8.0, 8.0, 3.0]
pub const too_weak: List<F64?> = [0.0, 2.0, 6.5, 8.0, 3.0]

// The usual criteria, but their least duration is just that of `track`.
pub fn track_criteria() -> Text {
  usual_criteria.replace(`"min_duration_s": 4`, `"min_duration_s": 3`)
}

pub data Bench { team: Team, model: Text }

// A fresh model, under `track_criteria`.
pub fn with_model(scene: fn(Bench)) {
  scenarios.run(main.main, settings: admin_settings, () => {
    team = new_team()
    expect team.specialist.put("/criteria/braking", track_criteria()).status() == 200
    scene(Bench { team, model: register(team.modeler).text_at("id") })
  })
}

// Returns the comparison's id.
pub fn Bench.submit(self, simulated: [F64?] = track) -> Text {
  @team.compare(@model, dry_100, simulated, recorded: track).text_at("id")
}

pub fn Bench.report(self, id: Str) -> Reply { @team.lead.get("/comparisons/{id}") }

pub fn Bench.status(self, id: Str) -> Text { @report(id).text_at("status") }

pub fn Bench.standing(self) -> Text { @team.standing(@model) }

pub fn refusal(reply: Reply) -> Text { "{reply.status()} {reply.text_at("error")}" }
