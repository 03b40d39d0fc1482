// Answers whether a planned study is covered. That's worked out afresh each time, since evidence
// that arrives after a signature can count against it.
import error
import json { Json }
import server/http { Request, SignedIn }
import server/verbs { Verbs }
import ./access
import ./conditions { Condition, Scope }
import ./state { State, database }
import ./support

pub fn add_routes(edit router: http.Router<Text>) { router.read("POST /models/:id/coverage", ask) }

fn ask(caller: SignedIn<Text>, request: Request, id: Str, study: Scope) -> Answer {
  database.read(request, state => {
    access.permit(state, caller.id, :see_approvals)
    _ = error.found(state.models.get(id))
    answer(state, id, study)
  })
}

type Standing =
  | approved
  | not_signed
  | no_accepted_comparison
  | rejected_comparison
  | awaiting_rulings

// `approval` is the one in force, and is only given if the condition is `approved`.
data Entry { condition: Condition, standing: Standing, approval: Text? = none }
data Answer is Json { covered: Bool, conditions: List<Entry> }

fn answer(state: State, model: Str, study: Scope) -> Answer {
  claim result.covered == every condition: Condition {
    if study.includes(condition) { is_covered(state, model, condition) }
  }

  // It lists each condition that was asked about once, and no other.
  claim every condition: Condition {
    study.includes(condition) == any each in result.conditions { each.condition == condition }
  }

  claim every i, each in result.conditions {
    every earlier in 0..i { result.conditions[earlier].condition != each.condition }
  }

  claim every each in result.conditions { each.is_true(state, model) }

  // No condition is approved by a signature whose comparisons have all been retracted.
  claim every each in result.conditions {
    if each.standing is :approved {
      each.approval is some(id)
        and state.approvals.row(id) is some(approval)
        and any signed in approval.comparisons { support.is_unretracted(state.comparisons, signed) }
    }
  }

  // Nor by one whose comparisons were all made with recordings that have been withdrawn.
  claim every each in result.conditions {
    if each.standing is :approved {
      each.approval is some(id)
        and state.approvals.row(id) is some(approval)
        and any signed in approval.comparisons {
          state.comparisons.row(signed) is some(comparison)
            and state.recordings.row(comparison.recording)?.withdrawn is none
        }
    }
  }

  entries = study.conditions().map(condition => entry(state, model, condition))
  Answer { covered: entries.all(each => each.standing is :approved), conditions: entries }
}

fn entry(state: State, model: Str, condition: Condition) -> Entry {
  claim (result.standing is :approved) == is_covered(state, model, condition)
  claim result.condition == condition and result.is_true(state, model)

  accepted = match support.at(state.comparisons, state.recordings, model, condition) {
    :accepted(ids) => ids
    :lacking(:no_accepted_comparison) => return Entry {
      condition,
      standing: :no_accepted_comparison,
    }
    :lacking(:rejected_comparison) => return Entry { condition, standing: :rejected_comparison }
    :lacking(:awaiting_rulings) => return Entry { condition, standing: :awaiting_rulings }
  }

  // A signature stands on the comparisons that it was given for, and not on later ones.
  if state.approvals.find(it => it.current, condition.key(model)) is some((id, approval))
      and approval.comparisons.any(signed => accepted.has(signed)) {
    return Entry { condition, standing: :approved, approval: id }
  }

  Entry { condition, standing: :not_signed }
}

spec fn Entry.is_true(self, state: State, model: Str) -> Bool {
  (@approval is not none) == (@standing is :approved) and match @standing {
    :approved => support.is_undisputed(state.comparisons, state.recordings, model, @condition)
      and @approval is some(id)
      and is_in_force(state, id, model, @condition)
    :not_signed => support.is_undisputed(state.comparisons, state.recordings, model, @condition)
      and (any id: Text {
        support.backs(state.comparisons, state.recordings, id, model, @condition)
      })
      and not is_covered(state, model, @condition)
    :no_accepted_comparison => support.is_obstacle(
      :no_accepted_comparison, state.comparisons, state.recordings, model, @condition,
    )
    :rejected_comparison => support.is_obstacle(
      :rejected_comparison, state.comparisons, state.recordings, model, @condition,
    )
    :awaiting_rulings =>
      support.is_obstacle(:awaiting_rulings, state.comparisons, state.recordings, model, @condition)
  }
}

// A signature is in force, and no comparison speaks against it.
spec fn is_covered(state: State, model: Str, condition: Condition) -> Bool {
  support.is_undisputed(state.comparisons, state.recordings, model, condition)
    and any id: Text { is_in_force(state, id, model, condition) }
}

// The signature hasn't ended, and names a comparison of this very model and condition, whose every
// stretch was accepted.
spec fn is_in_force(state: State, id: Str, model: Str, condition: Condition) -> Bool {
  state.approvals.row(id) is some(approval)
    and approval.model == model
    and approval.condition == condition
    and approval.ended is none
    and any signed in approval.comparisons {
      support.backs(state.comparisons, state.recordings, signed, model, condition)
    }
}
