// The rules that `State.rules` holds every change to. Each is given the stored data as it was
// before the change and after it. They're inline so that a proof can follow a route's loop into
// them.
import server/saved_state { Tx }
import ./access
import ./approvals { Approval }
import ./evidence { Comparison }
import ./recordings { Recording }
import ./state { State }
import ./withdrawals { Withdrawal }

// Roles and criteria.

pub inline fn only_an_admin_grants_roles(before: State, after: State, tx: Tx) -> Bool {
  after.roles.all_changes(before.roles, (_, _, _) => tx.role >= access.admin_rank)
}

pub inline fn only_a_specialist_sets_criteria(before: State, after: State, tx: Tx) -> Bool {
  after.standards.all_changes(before.standards, (_, _, new) => {
    new is some(standard) and access.is_true_stamp(standard.set, before, tx, :set_criteria)
  })
}

// Uploads of any kind: models, recordings and simulations.

// A recording may gain one withdrawal.
pub inline fn uploads_never_change(before: State, after: State) -> Bool {
  after.models.all_old_rows(before.models, _ => false)
    and after.recordings.all_changes(before.recordings, (_, earlier, new) => {
      was = earlier else return true
      new == Recording { ..was, withdrawn: was.withdrawn else new?.withdrawn }
    })
    and after.recorded_series.all_old_rows(before.recorded_series, _ => false)
    and after.simulated_series.all_old_rows(before.simulated_series, _ => false)
}

pub inline fn uploads_need_their_role(before: State, after: State, tx: Tx) -> Bool {
  registered_in_role = after.models.all_changes(before.models, (_, _, new) => {
    model = new else return true
    access.is_true_stamp(model.registered, before, tx, :submit)
  })

  recorded_in_role = after.recordings.all_changes(before.recordings, (_, earlier, new) => {
    (none, some(recording)) = (earlier, new) else return true
    access.is_true_stamp(recording.uploaded, before, tx, :add_recording)
  })

  submitted_in_role = after.comparisons.all_changes(before.comparisons, (_, earlier, new) => {
    (none, some(comparison)) = (earlier, new) else return true
    access.is_true_stamp(comparison.submitted, before, tx, :submit)
  })

  registered_in_role and recorded_in_role and submitted_in_role
}

pub inline fn runs_have_their_samples(before: State, after: State) -> Bool {
  recordings_have_them = after.recordings.all_changes(before.recordings, (id, earlier, _) => {
    earlier is not none or after.recorded_series.has(id)
  })

  comparisons_have_them = after.comparisons.all_changes(before.comparisons, (id, earlier, _) => {
    earlier is not none or after.simulated_series.has(id)
  })

  recordings_have_them and comparisons_have_them
}

// Recordings.

pub inline fn only_a_lead_withdraws_recordings(before: State, after: State, tx: Tx) -> Bool {
  after.recordings.all_changes(before.recordings, (_, earlier, new) => {
    only_a_lead_withdraws(earlier?.withdrawn, new?.withdrawn, before, tx)
  })
}

// If a row has gained a withdrawal, that has the stamp of this change's author, who is a lead.
fn only_a_lead_withdraws(was: Withdrawal?, now: Withdrawal?, before: State, tx: Tx) -> Bool {
  withdrawal = now else return true
  was is not none or access.is_true_stamp(withdrawal.by, before, tx, :withdraw)
}

// No comparison with one is added or changed.
pub inline fn withdrawn_recordings_gain_nothing(before: State, after: State) -> Bool {
  after.comparisons.all_changes(before.comparisons, (_, _, new) => {
    comparison = new else return true
    after.recordings.get(comparison.recording)?.withdrawn is none
  })
}

// Comparisons.

pub inline fn comparisons_use_criteria_in_force(before: State, after: State) -> Bool {
  after.comparisons.all_changes(before.comparisons, (_, earlier, new) => {
    (none, some(comparison)) = (earlier, new) else return true
    after.standards.get(comparison.condition.maneuver.name)?.criteria == comparison.criteria
  })
}

pub inline fn comparisons_fit_their_recordings(before: State, after: State) -> Bool {
  after.comparisons.all_changes(before.comparisons, (_, earlier, new) => {
    earlier is not none or (new is some(comparison) and fits_its_recording(comparison, after))
  })
}

fn fits_its_recording(comparison: Comparison, state: State) -> Bool {
  state.recordings.get(comparison.recording) is some(recording)
    and state.models.get(comparison.model) is some(model)
    and recording.condition == comparison.condition
    and recording.vehicle == model.vehicle
}

pub inline fn comparisons_only_gain_decisions(before: State, after: State) -> Bool {
  after.comparisons.all_changes(before.comparisons, (_, earlier, new) => {
    earlier is none or (earlier is some(was) and new is some(now) and only_adds_to(was, now))
  })
}

fn only_adds_to(was: Comparison, now: Comparison) -> Bool {
  grown = Comparison {
    ..was,
    rulings: now.rulings,
    own_withdrawal: was.own_withdrawal else now.own_withdrawal,
    retracted: was.retracted else now.retracted,
  }

  grown == now and was.rulings.all((number, ruling) => now.rulings.get(number) == ruling)
}

pub inline fn only_a_specialist_rules(before: State, after: State, tx: Tx) -> Bool {
  after.comparisons.all_changes(before.comparisons, (_, earlier, new) => {
    comparison = new else return true
    comparison.rulings.all((number, ruling) => {
      earlier?.rulings.has(number) == true or access.is_true_stamp(ruling.by, before, tx, :rule)
    })
  })
}

pub inline fn only_a_lead_withdraws_comparisons(before: State, after: State, tx: Tx) -> Bool {
  after.comparisons.all_changes(before.comparisons, (_, earlier, new) => {
    only_a_lead_withdraws(earlier?.own_withdrawal, new?.own_withdrawal, before, tx)
  })
}

pub inline fn only_its_author_retracts(before: State, after: State, tx: Tx) -> Bool {
  after.comparisons.all_changes(before.comparisons, (_, earlier, new) => {
    retraction = new?.retracted else return true
    earlier?.retracted is not none
      or (earlier?.submitted.member == retraction.by.member
        and access.is_true_stamp(retraction.by, before, tx, :retract))
  })
}

// Approvals.

pub inline fn only_a_lead_signs_on_evidence(before: State, after: State, tx: Tx) -> Bool {
  after.approvals.all_changes(before.approvals, (_, earlier, new) => {
    (none, some(approval)) = (earlier, new) else return true
    case = after.case(approval.model, approval.condition)
    access.is_true_stamp(approval.signed, before, tx, :sign)
      and (approval.ended?.by else approval.signed) == approval.signed
      and case.grounds_for_new_signature(after.standards) == :signable(approval.comparisons)
  })
}

pub inline fn approvals_only_end_by_a_lead(before: State, after: State, tx: Tx) -> Bool {
  after.approvals.all_changes(before.approvals, (_, earlier, new) => {
    was = earlier else return true
    ending = new?.ended else return false
    was.ended is none
      and new == Approval { ..was, ended: ending }
      and access.is_true_stamp(ending.by, before, tx, :sign)
  })
}

// Each comparison that a new approval names has the criteria in force, and a recording that isn't
// withdrawn.
pub spec fn approvals_name_current_evidence(before: State, after: State) -> Bool {
  every id: Text {
    if before.approvals.row(id) is none and after.approvals.row(id) is some(approval) {
      every signed in approval.comparisons {
        after.comparisons.row(signed) is some(named)
          and after.standards.row(approval.condition.maneuver.name)?.criteria == named.criteria
          and after.recordings.row(named.recording)?.withdrawn is none
      }
    }
  }
}
