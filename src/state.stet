// The stored data, and the rules that every change to it has to pass.
import server/saved_state { Tx }
import server/store
import ./access { Role }

pub type State {
  pub roles: store.Table<Text, List<Role>> = store.Table(),  // by member
}

pub State is store.Tables

pub const database = saved_state.Database<State>.new()

pub State is saved_state.Stored {
  keeps_members = true

  // Routes refuse with their own statuses first. These are for the day that one has a bug.
  fn rules(before: State, after: State, edit tx: Tx) {
    // A new table won't compile until it's listed here.
    State { roles } = after

    by_admin = roles.all_changes(before.roles, (_, _, _) => tx.role >= access.admin_rank)
    tx.guard_rule("only an admin grants roles", by_admin)
  }
}
