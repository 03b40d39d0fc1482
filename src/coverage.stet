// Answers whether a planned study is covered. That's worked out afresh each time, since evidence
// that arrives after a signature can count against it.
import error
import format
import json { Json }
import server/http { Request, SignedIn }
import server/verbs { Verbs }
import ./access
import ./conditions { Condition, Scope }
import ./state { State, database }
import ./support { Obstacle }

pub fn add_routes(edit router: http.Router<Text>) { router.read("POST /models/:id/coverage", ask) }

fn ask(caller: SignedIn<Text>, request: Request, id: Str, study: Scope) -> Answer {
  database.read(request, state => {
    access.permit(state, caller.id, :see_approvals)
    _ = error.found(state.models.get(id))
    answer(state, id, study)
  })
}

type Standing = approved | not_signed | lacking(Obstacle)

// It's sent as one word, and never read.
Standing is Json {
  fn put_to(self, edit out: json.Out, _: format.Levels) {
    out.put_text(match self {
      :approved => "approved"
      :not_signed => "not_signed"
      :lacking(obstacle) => obstacle.name
    })
  }

  fn get_from<I: format.Reader of json.In>(edit _input: I, _: format.Levels) -> Standing? { none }
}

// `approval` is the one in force, and is only given if the condition is `approved`.
data Entry { condition: Condition, standing: Standing, approval: Text? = none }
data Answer is Json { covered: Bool, conditions: List<Entry> }

fn answer(state: State, model: Str, study: Scope) -> Answer {
  claim result.covered == every condition: Condition {
    if study.includes(condition) { is_covered(state, model, condition) }
  }

  // It lists each condition that was asked about once, and no other.
  claim every condition: Condition {
    study.includes(condition) == any each in result.conditions { each.condition == condition }
  }

  claim every i, each in result.conditions {
    every earlier in 0..i { result.conditions[earlier].condition != each.condition }
  }

  claim every each in result.conditions { each.is_true(state, model) }

  // The last two claims follow from `Case.is_backed_by`, and are said without it to catch a slip
  // there. No condition is approved by a signature whose comparisons have all been retracted.
  claim every each in result.conditions {
    if each.standing is :approved {
      each.approval is some(id)
        and state.approvals.row(id) is some(approval)
        and any signed in approval.comparisons { support.is_unretracted(state.comparisons, signed) }
    }
  }

  // Nor by one whose comparisons were all made with recordings that have been withdrawn.
  claim every each in result.conditions {
    if each.standing is :approved {
      each.approval is some(id)
        and state.approvals.row(id) is some(approval)
        and any signed in approval.comparisons {
          state.comparisons.row(signed) is some(comparison)
            and state.recordings.row(comparison.recording)?.withdrawn is none
        }
    }
  }

  entries = study.conditions().map(condition => entry(state, model, condition))
  Answer { covered: entries.all(each => each.standing is :approved), conditions: entries }
}

fn entry(state: State, model: Str, condition: Condition) -> Entry {
  claim (result.standing is :approved) == is_covered(state, model, condition)
  claim result.condition == condition and result.is_true(state, model)

  accepted = match state.case(model, condition).support_for_coverage() {
    :accepted(ids) => ids
    :lacking(obstacle) => return Entry { condition, standing: :lacking(obstacle) }
  }

  // A signature stands on the comparisons that it was given for, and not on later ones.
  if state.approvals.find(it => it.current, condition.key(model)) is some((id, approval))
      and approval.comparisons.any(signed => accepted.has(signed)) {
    return Entry { condition, standing: :approved, approval: id }
  }

  Entry { condition, standing: :not_signed }
}

spec fn Entry.is_true(self, state: State, model: Str) -> Bool {
  case = state.case(model, @condition)
  (@approval is not none) == (@standing is :approved) and match @standing {
    :approved =>
      case.is_undisputed() and @approval is some(id) and is_in_force(state, id, model, @condition)
    :not_signed =>
      case.is_undisputed() and case.is_backed() and not is_covered(state, model, @condition)
    :lacking(obstacle) => case.has_obstacle(obstacle)
  }
}

// A signature is in force, and no comparison speaks against it.
spec fn is_covered(state: State, model: Str, condition: Condition) -> Bool {
  state.case(model, condition).is_undisputed()
    and any id: Text { is_in_force(state, id, model, condition) }
}

// The signature hasn't ended, and names a comparison of this very model and condition, whose every
// stretch was accepted.
spec fn is_in_force(state: State, id: Str, model: Str, condition: Condition) -> Bool {
  state.approvals.row(id) is some(approval)
    and approval.model == model
    and approval.condition == condition
    and approval.ended is none
    and any signed in approval.comparisons { state.case(model, condition).is_backed_by(signed) }
}
