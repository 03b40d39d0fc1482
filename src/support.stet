// Whether a model's comparisons support it at one condition.
import json { Json }
import ./conditions { Condition }
import ./criteria { Standards }
import ./evidence { Comparisons }
import ./recordings { Recordings }

pub type Obstacle = no_accepted_comparison | rejected_comparison | awaiting_rulings

// `accepted` has the ids of the accepted comparisons.
pub type Support = accepted(List<Text>) | lacking(Obstacle)

pub fn at(all: Comparisons, recordings: Recordings, model: Str, condition: Condition) -> Support {
  claim match result {
    :accepted(ids) => not ids.is_empty()
      and (every id in ids { backs(all, recordings, id, model, condition) })
      and (every id: Text {
        ids.has(id) or not backs(all, recordings, id, model, condition)
      })
      and is_undisputed(all, recordings, model, condition)
    :lacking(_) => not is_undisputed(all, recordings, model, condition)
      or every id: Text { not backs(all, recordings, id, model, condition) }
  }

  claim if result is :lacking(obstacle) { is_obstacle(obstacle, all, recordings, model, condition) }

  // A signature names only these, so it never names a retracted comparison.
  claim if result is :accepted(ids) {
    every id in ids { is_unretracted(all, id) }
  }

  ids = all.all_with_key(it => it.case, condition.key(model)).keys()

  // The index misses no comparison that backs the model,
  prove every id: Text {
    ids.has(id) or not backs(all, recordings, id, model, condition)
  }

  // and none that disputes it.
  prove every id: Text {
    ids.has(id) or not disputes(all, recordings, id, model, condition)
  }

  var accepted = List<Text>(), is_waiting = false
  for done, id in ids {
    // `accepted` has each comparison so far that backs the model,
    invariant every i in 0..done {
      accepted.has(ids[i]) or not backs(all, recordings, ids[i], model, condition)
    }

    // and no other.
    invariant every each in accepted { backs(all, recordings, each, model, condition) }

    invariant is_waiting
      or every i in 0..done { not disputes(all, recordings, ids[i], model, condition) }

    invariant every i in 0..done { not rejects(all, recordings, ids[i], model, condition) }
    invariant not (is_waiting and is_undisputed(all, recordings, model, condition))

    comparison = all.get(id) else panic("an index lists stored rows")
    if comparison.withdrawal(recordings) is not none { continue }
    match comparison.outcome() {
      :accepted => if comparison.retracted is none { accepted.push(id) }
      :awaiting_rulings => is_waiting = true
      :rejected => return :lacking(:rejected_comparison)
      :incomplete => {}
    }
  }

  if is_waiting { return :lacking(:awaiting_rulings) }
  if accepted.is_empty() { :lacking(:no_accepted_comparison) } else { :accepted(accepted) }
}

// Why a condition can't be signed.
pub type Objection =
  | no_accepted_comparison
  | rejected_comparison
  | awaiting_rulings
  | outdated_criteria

pub Objection is Json

// `signable` has the ids of the comparisons that a new signature names.
pub type Grounds = signable(List<Text>) | refused(Objection)

// Support that was gained under other criteria keeps an earlier signature up, but earns no new one.
pub fn grounds(
  all: Comparisons,
  recordings: Recordings,
  standards: Standards,
  model: Str,
  condition: Condition,
) -> Grounds {
  claim match result {
    :signable(ids) => is_undisputed(all, recordings, model, condition)
      and not ids.is_empty()
      and every id: Text {
        ids.has(id)
          == (backs(all, recordings, id, model, condition) and is_up_to_date(all, standards, id))
      }
    :refused(:outdated_criteria) => is_undisputed(all, recordings, model, condition)
      and (any id: Text { backs(all, recordings, id, model, condition) })
      and every id: Text {
        not (backs(all, recordings, id, model, condition) and is_up_to_date(all, standards, id))
      }
    :refused(:no_accepted_comparison) =>
      is_obstacle(:no_accepted_comparison, all, recordings, model, condition)
    :refused(:rejected_comparison) =>
      is_obstacle(:rejected_comparison, all, recordings, model, condition)
    :refused(:awaiting_rulings) => is_obstacle(:awaiting_rulings, all, recordings, model, condition)
  }

  accepted = match at(all, recordings, model, condition) {
    :accepted(ids) => ids
    :lacking(:no_accepted_comparison) => return :refused(:no_accepted_comparison)
    :lacking(:rejected_comparison) => return :refused(:rejected_comparison)
    :lacking(:awaiting_rulings) => return :refused(:awaiting_rulings)
  }

  standard = standards.get(condition.maneuver.name) else return :refused(:outdated_criteria)
  current = accepted.filter(id => all.get(id)?.criteria == standard.criteria)
  if current.is_empty() { :refused(:outdated_criteria) } else { :signable(current) }
}

// It was judged by the criteria that are now in force for its maneuver.
spec fn is_up_to_date(all: Comparisons, standards: Standards, id: Str) -> Bool {
  all.row(id) is some(comparison)
    and standards.row(comparison.condition.maneuver.name)?.criteria == comparison.criteria
}

pub spec fn is_unretracted(all: Comparisons, id: Str) -> Bool {
  all.row(id) is some(comparison) and comparison.retracted is none
}

pub spec fn backs(
  all: Comparisons,
  recordings: Recordings,
  id: Str,
  model: Str,
  condition: Condition,
) -> Bool {
  all.row(id) is some(comparison)
    and comparison.model == model
    and comparison.condition == condition
    and not comparison.is_withdrawn(recordings)
    and comparison.retracted is none
    and comparison.is_all_accepted()
}

// A retracted comparison can still dispute its model.
spec fn disputes(
  all: Comparisons,
  recordings: Recordings,
  id: Str,
  model: Str,
  condition: Condition,
) -> Bool {
  all.row(id) is some(comparison)
    and comparison.model == model
    and comparison.condition == condition
    and not comparison.is_withdrawn(recordings)
    and comparison.has_unaccepted_stretch()
}

pub spec fn is_undisputed(
  all: Comparisons,
  recordings: Recordings,
  model: Str,
  condition: Condition,
) -> Bool {
  every id: Text { not disputes(all, recordings, id, model, condition) }
}

spec fn rejects(
  all: Comparisons,
  recordings: Recordings,
  id: Str,
  model: Str,
  condition: Condition,
) -> Bool {
  disputes(all, recordings, id, model, condition)
    and all.row(id) is some(comparison)
    and comparison.has_rejected_stretch()
}

// Whether this is the reason to give. A rejection comes first, and then a missing ruling.
pub spec fn is_obstacle(
  obstacle: Obstacle,
  all: Comparisons,
  recordings: Recordings,
  model: Str,
  condition: Condition,
) -> Bool {
  match obstacle {
    :rejected_comparison => any id: Text { rejects(all, recordings, id, model, condition) }
    :awaiting_rulings => not is_undisputed(all, recordings, model, condition)
      and every id: Text { not rejects(all, recordings, id, model, condition) }
    :no_accepted_comparison => is_undisputed(all, recordings, model, condition)
      and every id: Text { not backs(all, recordings, id, model, condition) }
  }
}
