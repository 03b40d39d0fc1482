// These tests break each rule in `State.rules` on purpose. The routes never do, so nothing else
// would notice if a rule were weakened or removed.

fn is_allowed(before: State, user_id: Str, make_edit: fn(edit State), rank: Int = 0) -> Bool {
  var after = copy before, tx = saved_state.fake_tx(user_id, Moment.epoch(), rank)
  make_edit(edit after)
  saved_state.run_rules(before, after, edit tx)
  tx.broken_rule is none
}

test "only an admin grants roles" {
  expect is_allowed(State {}, "admin", state => state.roles.put("ann", [:lead]), rank: 1)
  expect not is_allowed(State {}, "ann", state => state.roles.put("ann", [:lead]))
}
