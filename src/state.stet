// The stored data, and the rules that every change to it has to pass.
import server/saved_state { Tx }
import server/store
import ./access { Role }
import ./approvals { Approval, ApprovalIndexes }
import ./conditions { Condition }
import ./criteria { Standard }
import ./evidence { Comparison, ComparisonIndexes }
import ./models { Model, ModelIndexes }
import ./recordings { Recording }
import ./series { Series }
import ./support { Case }

pub type State {
  pub roles: store.Table<Text, List<Role>> = store.Table(),    // by member
  pub standards: store.Table<Text, Standard> = store.Table(),  // by maneuver
  pub models: store.Table<Text, Model, store.InMemory, ModelIndexes> = store.Table(),
  pub recordings: store.Table<Text, Recording> = store.Table(),
  pub comparisons: store.Table<Text, Comparison, store.InMemory, ComparisonIndexes> = store.Table(),
  pub approvals: store.Table<Text, Approval, store.InMemory, ApprovalIndexes> = store.Table(),

  // Samples are large and seldom read, so they stay on disk.
  pub recorded_series: store.Table<Text, Series, store.OnDisk> = store.Table(),   // by recording
  pub simulated_series: store.Table<Text, Series, store.OnDisk> = store.Table(),  // by comparison
}

pub State is store.Tables

pub fn State.case(self, model: Str, condition: Condition) -> Case {
  Case { comparisons: @comparisons, recordings: @recordings, model, condition }
}

pub const database = saved_state.Database<State>.new()

pub State is saved_state.Stored {
  keeps_members = true

  // Routes refuse with their own statuses first. Each rule is proved for every route, and is also
  // checked at every write.
  fn rules(before: State, after: State, edit tx: Tx) {
    // A new table won't compile until it's listed here.
    State {
      roles,
      standards,
      models,
      recordings,
      comparisons,
      approvals,
      recorded_series,
      simulated_series,
    } = after

    by_admin = roles.all_changes(before.roles, (_, _, _) => tx.role >= access.admin_rank)
    kept_by_admin = tx.keeps_rule("only an admin grants roles", by_admin)
    proved require kept_by_admin

    criteria_by_specialist = standards.all_changes(before.standards, (_, _, new) => {
      new is some(standard) and access.is_true_stamp(standard.set, before, tx, :set_criteria)
    })

    kept_criteria_by_specialist =
      tx.keeps_rule("only a specialist sets criteria", criteria_by_specialist)
    proved require kept_criteria_by_specialist

    uploads_are_fixed = models.all_old_rows(before.models, _ => false)
      and recordings.all_changes(before.recordings, (_, earlier, new) => {
        was = earlier else return true
        new == Recording { ..was, withdrawn: was.withdrawn else new?.withdrawn }
      })
      and recorded_series.all_old_rows(before.recorded_series, _ => false)
      and simulated_series.all_old_rows(before.simulated_series, _ => false)
    kept_uploads_are_fixed =
      tx.keeps_rule("an upload is never changed or removed", uploads_are_fixed)
    proved require kept_uploads_are_fixed

    registered_in_role = models.all_changes(before.models, (_, _, new) => {
      model = new else return true
      access.is_true_stamp(model.registered, before, tx, :submit)
    })

    recorded_in_role = recordings.all_changes(before.recordings, (_, earlier, new) => {
      (none, some(recording)) = (earlier, new) else return true
      access.is_true_stamp(recording.uploaded, before, tx, :add_recording)
    })

    submitted_in_role = comparisons.all_changes(before.comparisons, (_, earlier, new) => {
      (none, some(comparison)) = (earlier, new) else return true
      access.is_true_stamp(comparison.submitted, before, tx, :submit)
    })

    uploaded_in_role = registered_in_role and recorded_in_role and submitted_in_role
    kept_uploaded_in_role = tx.keeps_rule("an upload needs its author's role", uploaded_in_role)
    proved require kept_uploaded_in_role

    recordings_have_samples = recordings.all_changes(before.recordings, (id, earlier, _) => {
      earlier is not none or recorded_series.has(id)
    })

    comparisons_have_samples = comparisons.all_changes(before.comparisons, (id, earlier, _) => {
      earlier is not none or simulated_series.has(id)
    })

    has_samples = recordings_have_samples and comparisons_have_samples
    kept_has_samples = tx.keeps_rule("a run is saved with its samples", has_samples)
    proved require kept_has_samples

    criteria_in_force = comparisons.all_changes(before.comparisons, (_, earlier, new) => {
      (none, some(comparison)) = (earlier, new) else return true
      standards.get(comparison.condition.maneuver.name)?.criteria == comparison.criteria
    })

    kept_criteria_in_force =
      tx.keeps_rule("a comparison is made under the criteria in force", criteria_in_force)
    proved require kept_criteria_in_force

    like_with_like = comparisons.all_changes(before.comparisons, (_, earlier, new) => {
      earlier is not none or (new is some(comparison) and after.fits_its_recording(comparison))
    })

    kept_like_with_like =
      tx.keeps_rule("a comparison has its recording's vehicle and condition", like_with_like)
    proved require kept_like_with_like

    record_only_grows = comparisons.all_changes(before.comparisons, (_, earlier, new) => {
      earlier is none or (earlier is some(was) and new is some(now) and only_adds_to(was, now))
    })

    kept_record_only_grows =
      tx.keeps_rule("findings and rulings are never changed or removed", record_only_grows)
    proved require kept_record_only_grows

    ruled_by_specialist = comparisons.all_changes(before.comparisons, (_, earlier, new) => {
      comparison = new else return true
      comparison.rulings.all((number, ruling) => {
        earlier?.rulings.has(number) == true or access.is_true_stamp(ruling.by, before, tx, :rule)
      })
    })

    kept_ruled_by_specialist = tx.keeps_rule("only a specialist rules", ruled_by_specialist)
    proved require kept_ruled_by_specialist

    withdrawn_by_lead = comparisons.all_changes(before.comparisons, (_, earlier, new) => {
      withdrawal = new?.withdrawn else return true
      earlier?.withdrawn is not none or access.is_true_stamp(withdrawal.by, before, tx, :withdraw)
    })

    kept_withdrawn_by_lead = tx.keeps_rule("only a lead withdraws a comparison", withdrawn_by_lead)
    proved require kept_withdrawn_by_lead

    recording_by_lead = recordings.all_changes(before.recordings, (_, earlier, new) => {
      withdrawal = new?.withdrawn else return true
      earlier?.withdrawn is not none or access.is_true_stamp(withdrawal.by, before, tx, :withdraw)
    })

    kept_recording_by_lead = tx.keeps_rule("only a lead withdraws a recording", recording_by_lead)
    proved require kept_recording_by_lead

    recording_stands = comparisons.all_changes(before.comparisons, (_, _, new) => {
      comparison = new else return true
      recordings.get(comparison.recording)?.withdrawn is none
    })

    kept_recording_stands =
      tx.keeps_rule("a withdrawn recording gains no comparison and no decision", recording_stands)
    proved require kept_recording_stands

    retracted_by_author = comparisons.all_changes(before.comparisons, (_, earlier, new) => {
      retraction = new?.retracted else return true
      earlier?.retracted is not none
        or (earlier?.submitted.member == retraction.by.member
          and access.is_true_stamp(retraction.by, before, tx, :retract))
    })

    kept_retracted_by_author =
      tx.keeps_rule("only the modeler who submitted a comparison retracts it", retracted_by_author)
    proved require kept_retracted_by_author

    signed_on_evidence = approvals.all_changes(before.approvals, (_, earlier, new) => {
      (none, some(approval)) = (earlier, new) else return true
      access.is_true_stamp(approval.signed, before, tx, :sign)
        and (approval.ended?.by else approval.signed) == approval.signed
        and after.case(approval.model, approval.condition).grounds_for_new_signature(standards)
          == :signable(approval.comparisons)
    })

    kept_signed_on_evidence =
      tx.keeps_rule("only a lead signs, and only on accepted comparisons", signed_on_evidence)
    proved require kept_signed_on_evidence

    // This follows from the rule above. It's only proved, as checking it would slow a wide
    // signature.
    if not tx.skips_proof {
      proved require every id: Text {
        if before.approvals.row(id) is none and approvals.row(id) is some(approval) {
          after.has_current_evidence(approval)
        }
      }
    }

    only_ended = approvals.all_changes(before.approvals, (_, earlier, new) => {
      was = earlier else return true
      ending = new?.ended else return false
      was.ended is none
        and new == Approval { ..was, ended: ending }
        and access.is_true_stamp(ending.by, before, tx, :sign)
    })

    kept_only_ended = tx.keeps_rule("an approval only changes by a lead's ending it", only_ended)
    proved require kept_only_ended
  }
}

fn State.fits_its_recording(self, comparison: Comparison) -> Bool {
  @recordings.get(comparison.recording) is some(recording)
    and @models.get(comparison.model) is some(model)
    and recording.condition == comparison.condition
    and recording.vehicle == model.vehicle
}

// Each comparison that it names has the criteria in force, and a recording that isn't withdrawn.
spec fn State.has_current_evidence(self, approval: Approval) -> Bool {
  every id in approval.comparisons {
    @comparisons.row(id) is some(named)
      and @standards.row(approval.condition.maneuver.name)?.criteria == named.criteria
      and @recordings.row(named.recording)?.withdrawn is none
  }
}

fn only_adds_to(was: Comparison, now: Comparison) -> Bool {
  grown = Comparison {
    ..was,
    rulings: now.rulings,
    withdrawn: was.withdrawn else now.withdrawn,
    retracted: was.retracted else now.retracted,
  }

  grown == now and was.rulings.all((number, ruling) => now.rulings.get(number) == ruling)
}
