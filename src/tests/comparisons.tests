// Submitting a simulation, and reading its report.
import server/scenarios
import /src/conditions { Condition }
import /src/criteria { Band }
import ./helpers/benches { with_bench }
import ./helpers/runs { decel_band, dry_100, long_stop, run_of, two_misses, usual_with_bands }
import ./helpers/scenes { hire, log_in, record, register, submit, with_server }

with scenarios

test "a comparison shows its alignment, and each stretch outside the band" {
  with_bench(bench => {
    team = bench.team
    id = bench.compare(long_stop, two_misses).text_at("id")

    report = team.specialist.get("/comparisons/{id}")
    expect report.json_at("recording_onset_s") == "31.000000"
    expect report.json_at("simulation_onset_s") == "1.000000"
    expect report.json_at("channels.0.agreeing_s") == "1.000000"
    expect report.int_at("stretches.size") == 2
    expect report.json_at("stretches.1")
      == `{"number":1,"channel":"decel","kind":"outside_band","from_s":3.000000,"to_s":4.000000,"worst_difference":1.500000}`

    expect bench.comparisons().text_at("items.0.id") == id
    expect team.lead.get("/comparisons/{id}/series").json_at("channels.decel.5") == "4.500000"
    expect team.reader.get("/comparisons/{id}").status() == 403
  })
}

test "a report gives each stretch its own channel, and accounts for all of each channel's time" {
  with_bench(bench => {
    bench.set_criteria(usual_with_bands([decel_band, Band { channel: "pedal", tolerance: 0 }]))

    // The recording has a dropout at 5 s after the trigger, and outlasts the simulation by 3 s.
    recorded: List<F64?> = [0.0, 2.0, 8.0, 8.0, 8.0, 3.0, none] + List.filled<F64?>(5, 0.0)
    report = bench.compare(recorded, [0.0, 5.0, 8.0, 8.0, 8.0, 3.0, 1.0, 0.0, 0.0])

    expect report.json_at("duration_s") == "10.000000"
    expect report.json_at("channels.0")
      == `{"channel":"decel","agreeing_s":4.000000,"outside_band_s":1.000000,"outside_average_s":0.000000,"gap_s":2.000000,"not_simulated_s":3.000000}`
    expect report.json_at("channels.1")
      == `{"channel":"pedal","agreeing_s":7.000000,"outside_band_s":0.000000,"outside_average_s":0.000000,"gap_s":0.000000,"not_simulated_s":3.000000}`
    expect report.int_at("stretches.size") == 4
    expect report.json_at("stretches.3")
      == `{"number":3,"channel":"pedal","kind":"not_simulated","from_s":7.000000,"to_s":10.000000}`
  })
}

test "a simulation is only compared with a recording of its vehicle and condition" {
  with_bench(bench => {
    team = bench.team
    run = run_of(long_stop)
    ours = bench.record(run)
    theirs = record(team.modeler, dry_100, run, vehicle: "P2").text_at("id")
    faster = Condition { ..dry_100, speed_kmh: 130 }

    expect bench.submit(ours, run, at: faster).text_at("error") == "other_condition"
    expect bench.submit(theirs, run).text_at("error") == "other_vehicle"
    expect bench.submit("no", run).text_at("error") == "unknown_recording"
    expect submit(team.modeler, "no", ours, dry_100, run).status() == 404
    expect submit(team.specialist, bench.model, ours, dry_100, run).status() == 403
    expect bench.comparisons().int_at("items.size") == 0
  })
}

test "nothing is compared until its maneuver has criteria" {
  with_server(() => {
    (modeler, run) = (hire(log_in("admin"), "mo", ["modeler"]).client, run_of(long_stop))
    (model, recording) =
      (register(modeler).text_at("id"), record(modeler, dry_100, run).text_at("id"))
    expect submit(modeler, model, recording, dry_100, run).text_at("error") == "no_criteria"
  })
}

test "a model's comparisons are listed in the order of submission, up to 200 at a time" {
  with_bench(bench => {
    ids = List.filled_by(3, _ => bench.compare().text_at("id"))
    (lead, path) = (bench.team.lead, "/models/{bench.model}/comparisons")

    first = lead.get("{path}?limit=2")
    expect first.int_at("items.size") == 2
    expect first.text_at("items.0.id") == ids[0] and first.text_at("items.1.id") == ids[1]

    last = lead.get("{path}?limit=2&from={first.text_at("next")}")
    expect last.int_at("items.size") == 1 and last.text_at("items.0.id") == ids[2]
    expect last.json_at("next") == "null"

    for (limit, status) in [(200, 200), (0, 400), (201, 400)] {
      expect lead.get("{path}?limit={limit}").status() == status
    }
  })
}
