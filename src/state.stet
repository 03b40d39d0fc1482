// The stored data, and the list of rules that every change to it has to pass. rules.stet has each
// rule in full.
import server/saved_state { Tx }
import server/store
import ./access { Role }
import ./approvals { Approval, ApprovalIndexes }
import ./conditions { Condition }
import ./criteria { Standard }
import ./evidence { Comparison, ComparisonIndexes }
import ./models { Model, ModelIndexes }
import ./recordings { Recording }
import ./rules
import ./series { Series }
import ./support { Case }

pub type State {
  pub roles: store.Table<Text, List<Role>> = store.Table(),    // by member
  pub standards: store.Table<Text, Standard> = store.Table(),  // by maneuver
  pub models: store.Table<Text, Model, store.InMemory, ModelIndexes> = store.Table(),
  pub recordings: store.Table<Text, Recording> = store.Table(),
  pub comparisons: store.Table<Text, Comparison, store.InMemory, ComparisonIndexes> = store.Table(),
  pub approvals: store.Table<Text, Approval, store.InMemory, ApprovalIndexes> = store.Table(),

  // Samples are large and seldom read, so they stay on disk.
  pub recorded_series: store.Table<Text, Series, store.OnDisk> = store.Table(),   // by recording
  pub simulated_series: store.Table<Text, Series, store.OnDisk> = store.Table(),  // by comparison
}

pub State is store.Tables

pub fn State.case(self, model: Str, condition: Condition) -> Case {
  Case { comparisons: @comparisons, recordings: @recordings, model, condition }
}

pub const database = saved_state.Database<State>.new()

pub State is saved_state.Stored {
  keeps_members = true

  // Routes refuse with their own statuses first. Each rule is proved for every route, and all but
  // the last are also checked at every write.
  fn rules(before: State, after: State, edit tx: Tx) {
    // A new table won't compile until it's listed here. Give it rules too.
    State {
      roles: _,
      standards: _,
      models: _,
      recordings: _,
      comparisons: _,
      approvals: _,
      recorded_series: _,
      simulated_series: _,
    } = after

    // Roles and criteria
    var kept = tx.keeps_rule(
      "only an admin grants roles",
      rules.only_an_admin_grants_roles(before, after, tx),
    )
    proved require kept

    kept = tx.keeps_rule(
      "only a specialist sets criteria",
      rules.only_a_specialist_sets_criteria(before, after, tx),
    )
    proved require kept

    // Uploads of any kind
    kept = tx.keeps_rule(
      "an upload is never changed or removed",
      rules.uploads_never_change(before, after),
    )
    proved require kept

    kept = tx.keeps_rule(
      "an upload needs its author's role",
      rules.uploads_need_their_role(before, after, tx),
    )
    proved require kept

    kept =
      tx.keeps_rule("a run is saved with its samples", rules.runs_have_their_samples(before, after))
    proved require kept

    // Recordings
    kept = tx.keeps_rule(
      "only a lead withdraws a recording",
      rules.only_a_lead_withdraws_recordings(before, after, tx),
    )
    proved require kept

    kept = tx.keeps_rule(
      "a withdrawn recording gains no comparison and no decision",
      rules.withdrawn_recordings_gain_nothing(before, after),
    )
    proved require kept

    // Comparisons
    kept = tx.keeps_rule(
      "a comparison is made under the criteria in force",
      rules.comparisons_use_criteria_in_force(before, after),
    )
    proved require kept

    kept = tx.keeps_rule(
      "a comparison has its recording's vehicle and condition",
      rules.comparisons_fit_their_recordings(before, after),
    )
    proved require kept

    kept = tx.keeps_rule(
      "findings and rulings are never changed or removed",
      rules.comparisons_only_gain_decisions(before, after),
    )
    proved require kept

    kept =
      tx.keeps_rule("only a specialist rules", rules.only_a_specialist_rules(before, after, tx))
    proved require kept

    kept = tx.keeps_rule(
      "only a lead withdraws a comparison",
      rules.only_a_lead_withdraws_comparisons(before, after, tx),
    )
    proved require kept

    kept = tx.keeps_rule(
      "only the modeler who submitted a comparison retracts it",
      rules.only_its_author_retracts(before, after, tx),
    )
    proved require kept

    // Approvals
    kept = tx.keeps_rule(
      "only a lead signs, and only on accepted comparisons",
      rules.only_a_lead_signs_on_evidence(before, after, tx),
    )
    proved require kept

    kept = tx.keeps_rule(
      "an approval only changes by a lead's ending it",
      rules.approvals_only_end_by_a_lead(before, after, tx),
    )
    proved require kept

    // This follows from the rule on signing, and checking it again would slow a wide signature.
    if not tx.skips_proof {
      proved require rules.approvals_name_current_evidence(before, after)
    }
  }
}
