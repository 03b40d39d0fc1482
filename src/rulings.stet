// The route by which a specialist accepts or rejects a stretch.
import error
import json { Json }
import server/http { Created, Reply, Request, Response, SignedIn }
import server/verbs { Verbs }
import ./access
import ./evidence { Ruling, Status, Verdict }
import ./state { database }
import ./units { Reason }

pub fn add_routes(edit router: http.Router<Text>) {
  router.write("POST /comparisons/:id/stretches/:number/ruling", rule)
}

data NewRuling is Json { verdict: Verdict, reason: Reason }
data Ruled is Json { ruling: Ruling, comparison_status: Status }

fn rule(
  caller: SignedIn<Text>,
  request: Request,
  id: Str,
  number: Int,
  new: NewRuling,
) -> Response {
  database.write(request, caller, (state, tx) => {
    ruling = Ruling { verdict: new.verdict, reason: new.reason, by: access.stamp(state, tx, :rule) }
    var comparison = error.found(state.comparisons.get(id))
    comparison.rule(number, ruling, state.recordings)
    comparison_status = comparison.status(state.recordings)
    state.comparisons.put(id, comparison)
    Created(Ruled { ruling, comparison_status }).respond()
  })
}
