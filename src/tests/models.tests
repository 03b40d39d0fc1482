// Each version of a model has its own evidence.
import server/scenarios
import ./helpers/benches { Bench, with_bench }
import ./helpers/scenes { join, new_team, register, with_server }

with scenarios

test "each version of a model is registered once, and every role can find it" {
  with_server(() => {
    team = new_team()
    id = register(team.modeler).text_at("id")
    expect register(team.modeler).status() == 409
    expect register(team.modeler, "2").status() == 201
    expect register(team.modeler, " ").status() == 400
    expect register(team.lead, "3").status() == 403

    expect team.reader.get("/models").int_at("items.size") == 2
    expect team.reader.get("/models/{id}").text_at("vehicle") == "P1"
    expect join("stranger").client.get("/models").status() == 403
  })
}

test "a model lists its own comparisons and approvals, and no other model's" {
  with_bench(first => {
    signed = [first, Bench(first.team, version: "2")].map(bench => {
      (bench, bench.compare().text_at("id"), bench.sign().text_at("approvals.0.id"))
    })

    for (bench, comparison, approval) in signed {
      for (page, id) in [(bench.comparisons(), comparison), (bench.approvals(), approval)] {
        expect page.int_at("items.size") == 1 and page.text_at("items.0.id") == id
      }
    }
  })
}

test "names that look alike are different models" {
  with_bench(bench => {
    _ = bench.approve()
    for name in ["Sedan", "sedan "] {
      registered = register(bench.team.modeler, name: name)
      expect registered.status() == 201
      other = Bench { ..bench, model: registered.text_at("id") }
      expect other.standing() == "no_accepted_comparison" and bench.standing() == "approved"
    }
  })
}
