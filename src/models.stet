// A model is one version of a simulation of one vehicle. A new version starts with no evidence.
import error
import json { Json }
import server/http { Created, Reply, Request, Response, SignedIn }
import server/store
import server/verbs { Verbs }
import ./access { Stamp }
import ./pages { Page, Wanted }
import ./state { database }
import ./units { Label }

pub data Model { name: Label, version: Label, vehicle: Label, registered: Stamp }

pub data ModelIndexes { title: store.Index<(Text, Text)> }

pub ModelIndexes is store.Indexes<Text, Model> {
  fn add_keys(edit self, _id: Text, model: Model) { @title.add_unique((model.name, model.version)) }
}

pub fn add_routes(edit router: http.Router<Text>) {
  router.write("POST /models", create)
  router.read("GET /models", list)
  router.read("GET /models/:id", show)
}

data ModelView is Json { id: Text, name: Text, version: Text, vehicle: Text, registered: Stamp }

fn Model.view(self, id: Str) -> ModelView {
  ModelView { id, name: @name, version: @version, vehicle: @vehicle, registered: @registered }
}

data NewModel is Json { name: Label, version: Label, vehicle: Label }

fn create(caller: SignedIn<Text>, request: Request, new: NewModel) -> Response {
  database.write(request, caller, (state, tx) => {
    registered = access.stamp(state, tx, :submit)
    model = Model { name: new.name, version: new.version, vehicle: new.vehicle, registered }
    id = tx.new_id()
    if state.models.has_conflict(id, model) {
      fail error.conflict("that version of the model is already registered", code: "taken")
    }

    state.models.insert(id, model)
    Created(model.view(id)).respond()
  })
}

fn list(caller: SignedIn<Text>, request: Request, wanted: Wanted) -> Page<ModelView> {
  database.read(request, state => {
    access.permit(state, caller.id, :see_approvals)
    page = state.models.all().page(wanted.from, wanted.limit, (id, model) => model.view(id))
    Page { items: page.items, next: page.next }
  })
}

fn show(caller: SignedIn<Text>, request: Request, id: Str) -> ModelView {
  database.read(request, state => {
    access.permit(state, caller.id, :see_approvals)
    error.found(state.models.get(id)).view(id)
  })
}
