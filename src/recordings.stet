// Runs of a real vehicle on the test track.
import error
import json { Json }
import server/http { Created, Later, Reply, Request, Response, SignedIn }
import server/store
import server/verbs { Verbs }
import ./access { Stamp }
import ./conditions { Condition }
import ./pages { Page, Wanted }
import ./series { Series, Upload, large_requests }
import ./state { database }
import ./units { Label }
import ./withdrawals { Withdrawal }

pub data Recording {
  vehicle: Label,
  condition: Condition,
  uploaded: Stamp,
  withdrawn: Withdrawal? = none,
}

pub type Recordings = store.Table<Text, Recording>

pub fn add_routes(edit router: http.Router<Text>) {
  router.read("GET /recordings", list)
  router.read("GET /recordings/:id", show)
  router.with(large_requests, group => {
    group.write("POST /recordings", create)
    group.read("GET /recordings/:id/series", show_series)
  })
}

pub data RecordingView {
  id: Text,
  vehicle: Text,
  condition: Condition,
  uploaded: Stamp,
  withdrawn: Withdrawal?,
}

pub RecordingView is Json

pub fn Recording.view(self, id: Str) -> RecordingView {
  RecordingView {
    id,
    vehicle: @vehicle,
    condition: @condition,
    uploaded: @uploaded,
    withdrawn: @withdrawn,
  }
}

data NewRecording is Json { vehicle: Label, condition: Condition, series: Upload }

fn create(caller: SignedIn<Text>, request: Request, body: Later<NewRecording>) -> Response {
  // Someone without the role shouldn't get a large body parsed.
  access.permit(database.state(), caller.id, :add_recording)
  new = body.read()
  samples = request.compute(() => Series(new.series))

  database.write(request, caller, (state, tx) => {
    uploaded = access.stamp(state, tx, :add_recording)
    recording = Recording { vehicle: new.vehicle, condition: new.condition, uploaded }
    id = tx.new_id()
    state.recordings.insert(id, recording)
    state.recorded_series.insert(id, samples)
    Created(recording.view(id)).respond()
  })
}

fn list(caller: SignedIn<Text>, request: Request, wanted: Wanted) -> Page<RecordingView> {
  database.read(request, state => {
    access.permit(state, caller.id, :see_evidence)
    page = state.recordings.all().page(wanted.from, wanted.limit, (id, row) => row.view(id))
    Page { items: page.items, next: page.next }
  })
}

fn show(caller: SignedIn<Text>, request: Request, id: Str) -> RecordingView {
  database.read(request, state => {
    access.permit(state, caller.id, :see_evidence)
    error.found(state.recordings.get(id)).view(id)
  })
}

fn show_series(caller: SignedIn<Text>, request: Request, id: Str) -> Series {
  database.read(request, state => {
    access.permit(state, caller.id, :see_evidence)
    error.found(state.recorded_series.get(id))
  })
}
