// The routes by which people decide about a comparison.
import error
import json { Json }
import server/http { Created, Reply, Request, Response, SignedIn }
import server/verbs { Verbs }
import ./access
import ./evidence { Retraction, Ruling, Status, Verdict, Withdrawal }
import ./reports
import ./state { database }
import ./units { Reason }

pub fn add_routes(edit router: http.Router<Text>) {
  router.write("POST /comparisons/:id/stretches/:number/ruling", rule)
  router.write("POST /comparisons/:id/withdrawal", withdraw)
  router.write("POST /comparisons/:id/retraction", retract)
}

data NewRuling is Json { verdict: Verdict, reason: Reason }
data Ruled is Json { ruling: Ruling, comparison_status: Status }

fn rule(
  caller: SignedIn<Text>,
  request: Request,
  id: Str,
  number: Int,
  new: NewRuling,
) -> Response {
  database.write(request, caller, (state, tx) => {
    ruling = Ruling { verdict: new.verdict, reason: new.reason, by: access.stamp(state, tx, :rule) }
    var comparison = error.found(state.comparisons.get(id))
    comparison.rule(number, ruling, state.recordings)
    comparison_status = comparison.status(state.recordings)
    state.comparisons.put(id, comparison)
    Created(Ruled { ruling, comparison_status }).respond()
  })
}

data NewWithdrawal is Json { reason: Reason }

fn withdraw(caller: SignedIn<Text>, request: Request, id: Str, new: NewWithdrawal) -> Response {
  database.write(request, caller, (state, tx) => {
    withdrawal = Withdrawal { reason: new.reason, by: access.stamp(state, tx, :withdraw) }
    tx.allow_when_full()
    var comparison = error.found(state.comparisons.get(id))
    comparison.withdraw(withdrawal, state.recordings)
    state.comparisons.put(id, comparison)
    http.json_of(200, reports.summary(id, comparison, state.recordings))
  })
}

data NewRetraction is Json { reason: Reason }

fn retract(caller: SignedIn<Text>, request: Request, id: Str, new: NewRetraction) -> Response {
  database.write(request, caller, (state, tx) => {
    retraction = Retraction { reason: new.reason, by: access.stamp(state, tx, :retract) }
    tx.allow_when_full()
    var comparison = error.found(state.comparisons.get(id))
    comparison.retract(retraction, state.recordings)
    state.comparisons.put(id, comparison)
    http.json_of(200, reports.summary(id, comparison, state.recordings))
  })
}
