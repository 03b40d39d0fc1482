// The routes for submitting a simulation and reading what was found.
import error
import json { Json }
import server/http { Created, Later, Reply, Request, Response, SignedIn }
import server/verbs { Verbs }
import ./access
import ./conditions { Condition }
import ./criteria { Criteria }
import ./evidence { Comparison }
import ./findings { Compared }
import ./pages { Page, Wanted }
import ./reports { Report, Summary }
import ./series { Series, Upload, large_requests }
import ./state { State, database }

pub fn add_routes(edit router: http.Router<Text>) {
  router.read("GET /models/:id/comparisons", list)
  router.read("GET /comparisons/:id", show)
  router.with(large_requests, group => {
    group.write("POST /models/:id/comparisons", create)
    group.read("GET /comparisons/:id/series", show_series)
  })
}

// `condition` is what was simulated, so that naming the wrong recording is noticed.
data Submission is Json { recording: Text, condition: Condition, series: Upload }

fn create(caller: SignedIn<Text>, request: Request, id: Str, body: Later<Submission>) -> Response {
  // Someone without the role shouldn't get a large body parsed.
  access.permit(database.state(), caller.id, :submit)
  new = body.read()
  compared = compare(request, id, new) catch refusal {
    // It may be a retry of one that was saved before the criteria changed or the recording was
    // withdrawn. Only a write looks up its idempotency key, and then gives the first reply instead.
    return database.write(request, caller, (_, _) => fail refusal)
  }

  database.write(request, caller, (state, tx) => {
    submitted = access.stamp(state, tx, :submit)

    // The recording may have been withdrawn while the runs were compared.
    check_fit(state, id, new)

    // And the criteria may have changed.
    if criteria_for(state, new.condition) != compared.criteria {
      fail error.conflict("the criteria have just changed, so send it again", code: "try_again")
    }

    comparison_id = tx.new_id()
    comparison = save(edit state, comparison_id, id, new, compared, submitted)
    Created(reports.report(comparison_id, comparison, state.recordings)).respond()
  })
}

fn compare(request: Request, model_id: Str, new: Submission) -> Compared {
  (recorded, criteria) = database.read(request, state => reference_for(state, model_id, new))
  request.compute(() => Compared(recorded, Series(new.series), criteria))
}

fn save(
  edit state: State,
  id: Str,
  model: Str,
  new: Submission,
  compared: Compared,
  submitted: access.Stamp,
) -> Comparison {
  // The findings that are saved come from the samples and the criteria that are saved with them.
  claim state.comparisons.row(id) is some(saved) and identical(saved, result)
  claim state.simulated_series.row(id) is some(simulated)
    and result.findings.are_of_simulation(simulated, result.criteria)

  comparison = Comparison {
    model,
    recording: new.recording,
    condition: new.condition,
    criteria: compared.criteria,
    findings: compared.findings,
    submitted,
  }

  state.comparisons.insert(id, comparison)
  state.simulated_series.insert(id, compared.simulated)
  comparison
}

// What a submission is to be compared with, and how.
fn reference_for(state: State, model_id: Str, new: Submission) -> (Series, Criteria) {
  claim if succeeds { state.recorded_series.row(new.recording) == result.0 }

  check_fit(state, model_id, new)
  recorded = state.recorded_series.get(new.recording) else panic("a recording has its series")
  (recorded, criteria_for(state, new.condition))
}

fn check_fit(state: State, model_id: Str, new: Submission) {
  model = error.found(state.models.get(model_id))
  recording = state.recordings.get(new.recording)
    else fail error.new(422, "there's no such recording", code: "unknown_recording")
  if recording.withdrawn is not none {
    fail error.new(422, "the recording has been withdrawn", code: "recording_withdrawn")
  }

  if recording.vehicle != model.vehicle {
    fail error.new(422, "the recording is of another vehicle", code: "other_vehicle")
  }

  if recording.condition != new.condition {
    fail error.new(422, "the recording is of another condition", code: "other_condition")
  }
}

fn criteria_for(state: State, condition: Condition) -> Criteria {
  standard = state.standards.get(condition.maneuver.name)
    else fail error.conflict("{condition.maneuver} has no criteria yet", code: "no_criteria")
  standard.criteria
}

fn list(caller: SignedIn<Text>, request: Request, id: Str, wanted: Wanted) -> Page<Summary> {
  database.read(request, state => {
    access.permit(state, caller.id, :see_evidence)
    _ = error.found(state.models.get(id))
    rows = state.comparisons.all_with_key(it => it.model, id)
    page = rows.page(
      wanted.from,
      wanted.limit,
      (key, row) => reports.summary(key, row, state.recordings),
    )
    Page { items: page.items, next: page.next }
  })
}

fn show(caller: SignedIn<Text>, request: Request, id: Str) -> Report {
  database.read(request, state => {
    access.permit(state, caller.id, :see_evidence)
    reports.report(id, error.found(state.comparisons.get(id)), state.recordings)
  })
}

fn show_series(caller: SignedIn<Text>, request: Request, id: Str) -> Series {
  database.read(request, state => {
    access.permit(state, caller.id, :see_evidence)
    error.found(state.simulated_series.get(id))
  })
}
