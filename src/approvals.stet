// A lead's signature for a model. Each condition that's signed for gets an approval of its own.
import error
import json { Json }
import server/http { Created, Reply, Request, Response, SignedIn }
import server/store
import server/verbs { Verbs }
import ./access { Stamp }
import ./conditions { CaseKey, Condition, Scope }
import ./pages { Page, Wanted }
import ./state { State, database }
import ./units { Reason }

pub data Approval {
  model: Text,
  condition: Condition,
  comparisons: List<Text>,  // those that it was signed on, from `Case.grounds_for_new_signature`
  signed: Stamp,
  ended: Ending? = none,
}

pub data Ending { reason: Text, by: Stamp }

pub data ApprovalIndexes { model: store.Index<Text>, current: store.Index<CaseKey> }

pub ApprovalIndexes is store.Indexes<Text, Approval> {
  fn add_keys(edit self, _id: Text, approval: Approval) {
    @model.add(approval.model)
    if approval.ended is none { @current.add_unique(approval.condition.key(approval.model)) }
  }
}

pub fn add_routes(edit router: http.Router<Text>) {
  router.write("POST /models/:id/approvals", sign)
  router.write("POST /models/:id/revocations", revoke)
  router.read("GET /models/:id/approvals", list)
}

data ApprovalView is Json {
  id: Text,
  condition: Condition,
  comparisons: List<Text>,
  signed: Stamp,
  ended: Ending?,
}

fn Approval.view(self, id: Str) -> ApprovalView {
  ApprovalView {
    id,
    condition: @condition,
    comparisons: @comparisons,
    signed: @signed,
    ended: @ended,
  }
}

data Approvals is Json { approvals: List<ApprovalView> }
data Unsupported { condition: Condition, reason: Str }

data Refusal is Json {
  error: Text = "beyond_evidence",
  message: Text = "nothing was signed, since the evidence doesn't support these conditions",
  unsupported: List<Unsupported>,
}

fn sign(caller: SignedIn<Text>, request: Request, id: Str, scope: Scope) -> Response {
  database.write(request, caller, (state, tx) => {
    signed = access.stamp(state, tx, :sign)
    _ = error.found(state.models.get(id))

    var supported = List<Approval>(), unsupported = List<Unsupported>()
    for condition in scope.conditions() {
      invariant every approval in supported { approval.is_sound(state, signed) }

      match state.case(id, condition).grounds_for_new_signature(state.standards) {
        :signable(comparisons) =>
          supported.push(Approval { model: id, condition, comparisons, signed })
        :refused(objection) => unsupported.push(Unsupported { condition, reason: objection.name() })
      }
    }

    if not unsupported.is_empty() { return http.json(409, json.encode(Refusal { unsupported })) }

    var approvals = List<ApprovalView>()
    spec earlier = state.approvals
    for approval in supported {
      invariant every key: Text {
        is_signing(earlier.row(key), state.approvals.row(key), state, signed)
      }

      approval_id = tx.new_id()
      replace_current(edit state, approval_id, approval)
      approvals.push(approval.view(approval_id))
    }

    Created(Approvals { approvals }).respond()
  })
}

fn replace_current(edit state: State, id: Str, approval: Approval) {
  claim (old state).approvals.row(id) is none and state.approvals.row(id) == approval
  claim every key: Text {
    key == id or is_kept((old state).approvals.row(key), state.approvals.row(key), approval.signed)
  }

  ending = Ending { reason: "signed again", by: approval.signed }
  _ = end_current(edit state, approval.model, approval.condition, ending)
  state.approvals.insert(id, approval)
}

// What one signature may do to a row.
spec fn is_signing(before: Approval?, after: Approval?, state: State, signed: Stamp) -> Bool {
  is_kept(before, after, signed)
    or (before is none and after is some(new) and new.is_sound(state, signed))
}

// The row is as it was, or has just been ended with this stamp.
spec fn is_kept(before: Approval?, after: Approval?, by: Stamp) -> Bool {
  if before == after { return true }
  (some(was), some(ending)) = (before, after?.ended) else return false
  was.ended is none and ending.by == by and after == Approval { ..was, ended: ending }
}

// It has this signature's stamp alone, and names the comparisons that can be signed on now.
spec fn Approval.is_sound(self, state: State, signed: Stamp) -> Bool {
  case = state.case(@model, @condition)
  @signed == signed
    and (@ended?.by else signed) == signed
    and case.grounds_for_new_signature(state.standards) returns _
    and case.grounds_for_new_signature(state.standards) == :signable(@comparisons)
}

data Revocation is Json { scope: Scope, reason: Reason }

// `not_signed` has the conditions that had nothing to end, so that a mistyped one shows.
data Revoked is Json { approvals: List<ApprovalView>, not_signed: List<Condition> }

fn revoke(caller: SignedIn<Text>, request: Request, id: Str, asked: Revocation) -> Response {
  database.write(request, caller, (state, tx) => {
    ending = Ending { reason: asked.reason, by: access.stamp(state, tx, :sign) }
    _ = error.found(state.models.get(id))
    tx.allow_when_full()

    var approvals = List<ApprovalView>(), not_signed = List<Condition>()
    for condition in asked.scope.conditions() {
      match end_current(edit state, id, condition, ending) {
        some(ended) => approvals.push(ended)
        none => not_signed.push(condition)
      }
    }

    // This is likely to be a typing mistake, and the lead mustn't think that it worked.
    if approvals.is_empty() {
      fail error.conflict("none of that is signed", code: "not_signed")
    }

    http.json_of(200, Revoked { approvals, not_signed })
  })
}

// Returns the approval that it ended, if there was one.
fn end_current(
  edit state: State,
  model: Str,
  condition: Condition,
  ending: Ending,
) -> ApprovalView? {
  (id, current) = try state.approvals.find(it => it.current, condition.key(model))
  ended = Approval { ..current, ended: ending }
  state.approvals.put(id, ended)
  ended.view(id)
}

fn list(caller: SignedIn<Text>, request: Request, id: Str, wanted: Wanted) -> Page<ApprovalView> {
  database.read(request, state => {
    access.permit(state, caller.id, :see_approvals)
    _ = error.found(state.models.get(id))
    rows = state.approvals.all_with_key(it => it.model, id)
    page = rows.page(wanted.from, wanted.limit, (key, approval) => approval.view(key))
    Page { items: page.items, next: page.next }
  })
}
