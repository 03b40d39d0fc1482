// A doubtful run is submitted for a model that's already signed, and mustn't go unnoticed.
import server/scenarios { Reply, power_loss, start }
import ./criteria { Band }
import ./main
import ./series { Upload }
import ./tests/helpers/runs { decel_band, dry_100, run_of, short_stop, usual_with_bands }
import ./tests/helpers/scenes {
  Team, admin_settings, lone_admin, record, register, retract, rule, set_criteria, sign,
  stretches_in, submit, withdraw,
}

with scenarios

const good_pedal: List<F64?> = [0.0, 0.5, 1.0, 1.0, 1.0]

// The good run, but for what's given.
fn run(pedal: [F64?] = good_pedal, decel: [F64?] = short_stop) -> Upload {
  var upload = run_of(decel)
  upload.channels["pedal"] = copy pedal
  upload
}

data Signed { team: Team, model: Text }

// The model is signed on a comparison of the good run with itself, under the README's criteria.
fn with_signed_model(scene: fn(Signed), has_pedal_band: Bool = false) {
  scenarios.run(main.main, settings: admin_settings, () => {
    team = lone_admin().as_team()
    if has_pedal_band {
      criteria = usual_with_bands([decel_band, Band { channel: "pedal", tolerance: 0.1 }])
      expect set_criteria(team.specialist, criteria).status() == 200
    }

    signed = Signed { team, model: register(team.modeler).text_at("id") }
    expect signed.compare().text_at("status") == "accepted"
    expect sign(team.lead, signed.model).status() == 201
    scene(signed)
  })
}

fn Signed.compare(self, recorded: Upload = run(), simulated: Upload = run()) -> Reply {
  recording = record(@team.modeler, dry_100, recorded).text_at("id")
  submit(@team.modeler, @model, recording, dry_100, simulated)
}

fn Signed.standing(self) -> Text { @team.standing(@model) }

fn Signed.comparison_count(self) -> Int {
  @team.lead.get("/models/{@model}/comparisons").int_at("items.size")
}

// Accepts one stretch, and returns the comparison's status.
fn Signed.accept(self, report: Reply, number: Int) -> Text {
  rule(@team.specialist, report.text_at("id"), number, "accept").text_at("comparison_status")
}

test "runs that were triggered in opposite directions aren't compared" {
  with_signed_model(has_pedal_band: each(false, true), scene: signed => {
    mirrored = run(pedal: [0.0, -0.5, -1.0, -1.0, -1.0])
    for refused in [signed.compare(simulated: mirrored), signed.compare(recorded: mirrored)] {
      expect refused.status() == 422 and refused.text_at("error") == "other_direction"
    }

    expect signed.comparison_count() == 1 and signed.standing() == "approved"
    expect signed.compare(mirrored, mirrored).text_at("status") == "accepted"
  })
}

test "a recording that loses the driver's input is incomplete" {
  has_pedal_band = each(false, true)
  with_signed_model(has_pedal_band: has_pedal_band, scene: signed => {
    report = signed.compare(recorded: run(pedal: [0.0, 0.5, 1.0, none, none]))
    expect report.text_at("status") == "incomplete"
    expect stretches_in(report) == ["pedal gap 1 to 3"]
    expect report.text_at("channels.0.channel") == "decel"
    expect report.int_at("channels.size") == if has_pedal_band { 2 } else { 1 }
    expect signed.standing() == "approved"
  })
}

test "a trigger channel with no band has to be simulated, but needn't match" {
  with_signed_model(signed => {
    lost = run(pedal: [0.0, 0.5, 1.0, 1.0, none], decel: [0.0, 2.0, 6.5, 8.0, 3.0])
    report = signed.compare(simulated: lost)
    expect stretches_in(report)
      == ["decel outside_band 0 to 2 by -1.5", "pedal not_simulated 2 to 3"]
    expect report.text_at("status") == "awaiting_rulings"
    expect signed.accept(report, 0) == "incomplete"

    softer = run(pedal: [0.0, 0.5, 0.7, 0.7, 0.7])
    expect signed.compare(simulated: softer).text_at("status") == "accepted"
  })
}

// Its decel is 0, but for `count` samples that are `spacing` apart.
fn long_run(size: Int, odd_value: F64? = 0.0, spacing: Int = 1, count: Int = 0) -> Upload {
  var decel = List.filled<F64?>(size, 0.0)
  for i in 1..=count { decel[i * spacing] = odd_value }
  run_of(decel)
}

test "a run that leaves the band 2,001 times is rejected, and blocks until it's withdrawn" {
  with_signed_model(signed => {
    report = signed.compare(long_run(4_004), long_run(4_004, 3.0, spacing: 2, count: 2_001))
    expect report.status() == 201 and report.text_at("status") == "rejected"
    expect report.json_at("too_many_stretches") == "true"
    expect report.json_at("stretches") == "[]" and report.json_at("channels") == "[]"

    (team, id) = (signed.team, report.text_at("id"))
    for _ in 0..2 {
      expect rule(team.specialist, id, 0, "accept").status() == 404
      expect sign(team.lead, signed.model).status() == 409
      expect signed.standing() == "rejected_comparison"
      expect team.lead.get("/comparisons/{id}").body == report.body
      expect team.lead.get("/comparisons/{id}/series").int_at("times_s.size") == 4_004
      power_loss()
      start([])
    }

    expect retract(team.modeler, id).text_at("status") == "retracted"
    expect signed.standing() == "rejected_comparison"
    expect withdraw(team.lead, id).text_at("status") == "withdrawn"
    expect signed.standing() == "approved"
  })
}

test "2,000 stretches await their rulings" {
  with_signed_model(signed => {
    report = signed.compare(long_run(4_004), long_run(4_004, 3.0, spacing: 2, count: 2_000))
    expect report.text_at("status") == "awaiting_rulings"
    expect report.int_at("stretches.size") == 2_000
    expect report.json_at("too_many_stretches") == "false"
  })
}

test "2,001 gaps and nothing else are refused, and don't count against the model" {
  with_signed_model(signed => {
    refused = signed.compare(long_run(6_005, none, spacing: 3, count: 2_001), long_run(6_005))
    expect refused.status() == 422 and refused.text_at("error") == "too_many_stretches"
    expect signed.comparison_count() == 1 and signed.standing() == "approved"
  })
}

test "each wrong sample of a sparse simulation needs a ruling" {
  with_signed_model(signed => {
    var sparse = run(pedal: [0.0, 0.5, 1.0, 1.0], decel: [0.0, 2.0, 50.0, 50.0])
    sparse.times_s = [0.0, 1.0, 2.5, 4.0]
    report = signed.compare(simulated: sparse)
    expect stretches_in(report) == [
      "decel not_simulated 0 to 1.5",
      "decel outside_band 1.5 to 1.5 by 42",
      "decel not_simulated 1.5 to 3",
      "decel outside_band 3 to 3 by 47",
      "pedal not_simulated 0 to 3",
    ]

    expect report.text_at("status") == "awaiting_rulings"
    expect signed.standing() == "awaiting_rulings"
    expect signed.accept(report, 1) == "awaiting_rulings"
    expect signed.accept(report, 3) == "incomplete" and signed.standing() == "approved"
  })
}

test "a recorded sample between two gaps counts if it's outside the band, and never as agreement" {
  with_signed_model(signed => {
    recorded = run(decel: [0.0, 2.0, none, 8.0, none])
    outside = signed.compare(recorded, run(decel: [0.0, 2.0, 8.0, 6.5, 3.0]))
    expect outside.text_at("status") == "awaiting_rulings"
    expect stretches_in(outside)
      == ["decel gap 0 to 2", "decel outside_band 2 to 2 by -1.5", "decel gap 2 to 3"]

    inside = signed.compare(recorded, run(decel: [0.0, 2.0, 8.0, 7.0, 3.0]))
    expect inside.text_at("status") == "incomplete"
    expect stretches_in(inside) == ["decel gap 0 to 3"]
    expect inside.json_at("channels.0.agreeing_s") == "0.000000"
  })
}
