// A team with one model and a short stop to simulate, from which several files' scenes start.
import server/scenarios { Reply }
import ./main
import ./tests/helpers/runs { dry_100, short_stop }
import ./tests/helpers/scenes { Team, admin_settings, new_team, register }

pub data Bench { team: Team, model: Text }

// A fresh model, under the usual criteria.
pub fn with_model(scene: fn(Bench)) {
  scenarios.run(main.main, settings: admin_settings, () => {
    team = new_team()
    scene(Bench { team, model: register(team.modeler).text_at("id") })
  })
}

// Returns the comparison's id.
pub fn Bench.submit(self, simulated: [F64?] = short_stop) -> Text {
  @team.compare(@model, dry_100, simulated, recorded: short_stop).text_at("id")
}

pub fn Bench.report(self, id: Str) -> Reply { @team.lead.get("/comparisons/{id}") }

pub fn Bench.status(self, id: Str) -> Text { @report(id).text_at("status") }

pub fn Bench.standing(self) -> Text { @team.standing(@model) }

pub fn refusal(reply: Reply) -> Text { "{reply.status()} {reply.text_at("error")}" }
