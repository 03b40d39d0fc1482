// Runs of a real vehicle on the test track.
import error
import json { Json }
import server/http { Created, Later, Reply, Request, Response, SignedIn }
import server/store
import server/verbs { Verbs }
import ./access { Stamp }
import ./conditions { Condition }
import ./evidence { Withdrawal }
import ./pages { Page, Wanted }
import ./series { Series, Upload, large_requests }
import ./state { database }
import ./units { Label, Reason }

pub data Recording {
  vehicle: Label,
  condition: Condition,
  uploaded: Stamp,
  withdrawn: Withdrawal? = none,
}

pub type Recordings = store.Table<Text, Recording>

pub fn add_routes(edit router: http.Router<Text>) {
  router.read("GET /recordings", list)
  router.read("GET /recordings/:id", show)
  router.write("POST /recordings/:id/withdrawal", withdraw)
  router.with(large_requests, group => {
    group.write("POST /recordings", create)
    group.read("GET /recordings/:id/series", show_series)
  })
}

data RecordingView is Json {
  id: Text,
  vehicle: Text,
  condition: Condition,
  uploaded: Stamp,
  withdrawn: Withdrawal?,
}

fn Recording.view(self, id: Str) -> RecordingView {
  RecordingView {
    id,
    vehicle: @vehicle,
    condition: @condition,
    uploaded: @uploaded,
    withdrawn: @withdrawn,
  }
}

data NewRecording is Json { vehicle: Label, condition: Condition, series: Upload }

fn create(caller: SignedIn<Text>, request: Request, body: Later<NewRecording>) -> Response {
  // Someone without the role shouldn't get a large body parsed.
  access.permit(database.state(), caller.id, :add_recording)
  new = body.read()
  samples = request.compute(() => Series(new.series))

  database.write(request, caller, (state, tx) => {
    uploaded = access.stamp(state, tx, :add_recording)
    recording = Recording { vehicle: new.vehicle, condition: new.condition, uploaded }
    id = tx.new_id()
    state.recordings.insert(id, recording)
    state.recorded_series.insert(id, samples)
    Created(recording.view(id)).respond()
  })
}

data NewWithdrawal is Json { reason: Reason }

// Its comparisons are withdrawn with it, since `Comparison.withdrawal` looks here. They aren't
// rewritten, as there may be more of them than one change can save.
fn withdraw(caller: SignedIn<Text>, request: Request, id: Str, new: NewWithdrawal) -> Response {
  database.write(request, caller, (state, tx) => {
    withdrawal = Withdrawal { reason: new.reason, by: access.stamp(state, tx, :withdraw) }
    tx.allow_when_full()
    var recording = error.found(state.recordings.get(id))
    if recording.withdrawn is not none {
      fail error.conflict("it has been withdrawn", code: "withdrawn")
    }

    recording.withdrawn = withdrawal
    state.recordings.put(id, recording)
    http.json_of(200, recording.view(id))
  })
}

fn list(caller: SignedIn<Text>, request: Request, wanted: Wanted) -> Page<RecordingView> {
  database.read(request, state => {
    access.permit(state, caller.id, :see_evidence)
    page = state.recordings.all().page(wanted.from, wanted.limit, (id, row) => row.view(id))
    Page { items: page.items, next: page.next }
  })
}

fn show(caller: SignedIn<Text>, request: Request, id: Str) -> RecordingView {
  database.read(request, state => {
    access.permit(state, caller.id, :see_evidence)
    error.found(state.recordings.get(id)).view(id)
  })
}

fn show_series(caller: SignedIn<Text>, request: Request, id: Str) -> Series {
  database.read(request, state => {
    access.permit(state, caller.id, :see_evidence)
    error.found(state.recorded_series.get(id))
  })
}
