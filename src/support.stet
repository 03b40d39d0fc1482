// Whether a model's comparisons support it at one condition. Coverage and a new signature both ask,
// and a new signature needs more.
import ./conditions { Condition }
import ./criteria { Standards }
import ./evidence { Comparison, Comparisons }
import ./recordings { Recordings }

// A model at one condition, with the tables that its evidence is in.
pub data Case {
  comparisons: read Comparisons,
  recordings: read Recordings,
  model: Str,
  condition: read Condition,
}

// Why the evidence doesn't support a case. A standing and a refused signature both give its name.
pub type Obstacle = no_accepted_comparison | rejected_comparison | awaiting_rulings

// `accepted` has the ids of the accepted comparisons.
pub type Support = accepted(List<Text>) | lacking(Obstacle)

// What keeps an earlier signature up. It doesn't matter which criteria a comparison was judged by.
pub fn Case.support_for_coverage(self) -> Support {
  claim match result {
    :accepted(ids) => @is_undisputed()
      and not ids.is_empty()
      and every id: Text { ids.has(id) == @is_backed_by(id) }
    :lacking(obstacle) => @has_obstacle(obstacle)
  }

  // A signature names only these, so it never names a retracted comparison. That follows from
  // `is_backed_by`, and is said without it to catch a slip there.
  claim if result is :accepted(ids) {
    every id in ids { is_unretracted(@comparisons, id) }
  }

  ids = @comparisons.all_with_key(it => it.case, @condition.key(@model)).keys()

  // The index misses no comparison that backs the model,
  prove every id: Text { ids.has(id) or not @is_backed_by(id) }

  // and none that disputes it.
  prove every id: Text { ids.has(id) or not @is_disputed_by(id) }

  var accepted = List<Text>(), is_waiting = false
  for done, id in ids {
    // `accepted` has each comparison so far that backs the model,
    invariant every i in 0..done { accepted.has(ids[i]) or not @is_backed_by(ids[i]) }

    // and no other.
    invariant every each in accepted { @is_backed_by(each) }

    invariant is_waiting or every i in 0..done { not @is_disputed_by(ids[i]) }
    invariant every i in 0..done { not @is_rejected_by(ids[i]) }
    invariant not (is_waiting and @is_undisputed())

    comparison = @comparisons.get(id) else panic("an index lists stored rows")
    if comparison.withdrawal(@recordings) is not none { continue }
    match comparison.outcome() {
      :accepted => if comparison.retracted is none { accepted.push(id) }
      :awaiting_rulings => is_waiting = true
      :rejected => return :lacking(:rejected_comparison)
      :incomplete => {}
    }
  }

  if is_waiting { return :lacking(:awaiting_rulings) }
  if accepted.is_empty() { :lacking(:no_accepted_comparison) } else { :accepted(accepted) }
}

// Why a condition can't be signed.
pub type Objection = lacking(Obstacle) | outdated_criteria

pub fn Objection.name(self) -> Str {
  match self {
    :lacking(obstacle) => obstacle.name
    :outdated_criteria => "outdated_criteria"
  }
}

// `signable` has the ids of the comparisons that a new signature names.
pub type Grounds = signable(List<Text>) | refused(Objection)

// Support that was gained under other criteria earns no new signature.
pub fn Case.grounds_for_new_signature(self, standards: Standards) -> Grounds {
  claim match result {
    :signable(ids) => @is_undisputed()
      and not ids.is_empty()
      and every id: Text { ids.has(id) == @is_signable_on(id, standards) }
    :refused(:outdated_criteria) => @is_undisputed()
      and @is_backed()
      and every id: Text { not @is_signable_on(id, standards) }
    :refused(:lacking(obstacle)) => @has_obstacle(obstacle)
  }

  accepted = match @support_for_coverage() {
    :accepted(ids) => ids
    :lacking(obstacle) => return :refused(:lacking(obstacle))
  }

  standard = standards.get(@condition.maneuver.name) else return :refused(:outdated_criteria)
  current = accepted.filter(id => @comparisons.get(id)?.criteria == standard.criteria)
  if current.is_empty() { :refused(:outdated_criteria) } else { :signable(current) }
}

// The terms of the claims. An `id` is a comparison's.

// It's of this model and condition, and hasn't been withdrawn.
spec fn Case.counts(self, comparison: Comparison) -> Bool {
  comparison.model == @model
    and comparison.condition == @condition
    and not comparison.is_withdrawn(@recordings)
}

pub spec fn Case.is_backed_by(self, id: Str) -> Bool {
  @comparisons.row(id) is some(comparison)
    and @counts(comparison)
    and comparison.retracted is none
    and comparison.is_all_accepted()
}

pub spec fn Case.is_backed(self) -> Bool {
  any id: Text { @is_backed_by(id) }
}

// It backs the model, and was judged by the criteria that are now in force for its maneuver.
spec fn Case.is_signable_on(self, id: Str, standards: Standards) -> Bool {
  @is_backed_by(id)
    and @comparisons.row(id) is some(comparison)
    and standards.row(comparison.condition.maneuver.name)?.criteria == comparison.criteria
}

// A retracted comparison can still dispute its model.
spec fn Case.is_disputed_by(self, id: Str) -> Bool {
  @comparisons.row(id) is some(comparison)
    and @counts(comparison)
    and comparison.has_unaccepted_stretch()
}

pub spec fn Case.is_undisputed(self) -> Bool {
  every id: Text { not @is_disputed_by(id) }
}

spec fn Case.is_rejected_by(self, id: Str) -> Bool {
  @is_disputed_by(id)
    and @comparisons.row(id) is some(comparison)
    and comparison.has_rejected_stretch()
}

// Whether this is the reason to give. A rejection comes first, and then a missing ruling.
pub spec fn Case.has_obstacle(self, obstacle: Obstacle) -> Bool {
  match obstacle {
    :rejected_comparison => any id: Text { @is_rejected_by(id) }
    :awaiting_rulings => not @is_undisputed() and every id: Text { not @is_rejected_by(id) }
    :no_accepted_comparison => @is_undisputed() and not @is_backed()
  }
}

pub spec fn is_unretracted(comparisons: Comparisons, id: Str) -> Bool {
  comparisons.row(id) is some(comparison) and comparison.retracted is none
}
