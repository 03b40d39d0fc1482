// Taking evidence back. A lead withdraws a comparison or a recording, and a modeler retracts their
// own comparison. Each is for good, and leaves everything on record.
import error
import json { Json }
import server/http { Request, Response, SignedIn }
import server/verbs { Verbs }
import ./access { Stamp }
import ./reports
import ./state { database }
import ./units { Reason }

// A lead's decision that a comparison or a recording counts neither way, as when a sensor turns out
// to be faulty.
pub data Withdrawal { reason: Reason, by: Stamp }

// Its author's word that a comparison was sent by mistake. It no longer counts for the model, but
// still counts against it, or a modeler could hide a bad run.
pub data Retraction { reason: Reason, by: Stamp }

// What has been withdrawn takes no further decision.
pub fn check_not_withdrawn(withdrawal: Withdrawal?) {
  if withdrawal is not none {
    fail error.conflict("it has been withdrawn", code: "withdrawn")
  }
}

pub fn add_routes(edit router: http.Router<Text>) {
  router.write("POST /recordings/:id/withdrawal", withdraw_recording)
  router.write("POST /comparisons/:id/withdrawal", withdraw_comparison)
  router.write("POST /comparisons/:id/retraction", retract)
}

data Why is Json { reason: Reason }

// Its comparisons are withdrawn with it, since `Comparison.withdrawal` looks here. They aren't
// rewritten, as there may be more of them than one change can save.
fn withdraw_recording(caller: SignedIn<Text>, request: Request, id: Str, why: Why) -> Response {
  database.write(request, caller, (state, tx) => {
    withdrawal = Withdrawal { reason: why.reason, by: access.stamp(state, tx, :withdraw) }
    tx.allow_when_full()
    var recording = error.found(state.recordings.get(id))
    check_not_withdrawn(recording.withdrawn)
    recording.withdrawn = withdrawal
    state.recordings.put(id, recording)
    http.json_of(200, recording.view(id))
  })
}

fn withdraw_comparison(caller: SignedIn<Text>, request: Request, id: Str, why: Why) -> Response {
  database.write(request, caller, (state, tx) => {
    withdrawal = Withdrawal { reason: why.reason, by: access.stamp(state, tx, :withdraw) }
    tx.allow_when_full()
    var comparison = error.found(state.comparisons.get(id))
    comparison.withdraw(withdrawal, state.recordings)
    state.comparisons.put(id, comparison)
    http.json_of(200, reports.summary(id, comparison, state.recordings))
  })
}

fn retract(caller: SignedIn<Text>, request: Request, id: Str, why: Why) -> Response {
  database.write(request, caller, (state, tx) => {
    retraction = Retraction { reason: why.reason, by: access.stamp(state, tx, :retract) }
    tx.allow_when_full()
    var comparison = error.found(state.comparisons.get(id))
    comparison.retract(retraction, state.recordings)
    state.comparisons.put(id, comparison)
    http.json_of(200, reports.summary(id, comparison, state.recordings))
  })
}
