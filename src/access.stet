// Who may do what. All members work for one carmaker, so access depends on roles alone.
import error
import json { Json }
import server/saved_state { Tx }
import ./state { State }

// The admin is the account library's staff, and has none of the roles below unless granted them.
pub const admin_rank = 1
pub const member_rank = 0  // everyone else

// A reader is someone from another team, who asks what is covered.
pub type Role = modeler | specialist | lead | reader
pub Role is Json

pub type Action =
  | see_approvals
  | see_evidence
  | set_criteria
  | add_recording
  | submit
  | retract
  | rule
  | sign
  | withdraw

table allows(role: Role, action: Action) -> Bool {
  _                                | :see_approvals         => true
  :modeler or :specialist or :lead | :see_evidence          => true
  :specialist                      | :set_criteria or :rule => true
  :modeler or :specialist          | :add_recording         => true
  :modeler                         | :submit or :retract    => true
  :lead                            | :sign or :withdraw     => true
  _                                | _                      => false
}

pub fn may(state: State, member: Str, action: Action) -> Bool {
  // The routes and the rules on stored data both ask here, so they'd share a slip in `allows`.
  claim match action {
    :set_criteria | :rule => result == has_role(state, member, :specialist)
    :sign | :withdraw => result == has_role(state, member, :lead)
    :submit | :retract => result == has_role(state, member, :modeler)
    :add_recording =>
      result == (has_role(state, member, :modeler) or has_role(state, member, :specialist))
    :see_evidence => result
      == any role: Role { role is not :reader and has_role(state, member, role) }
    :see_approvals => result == any role: Role { has_role(state, member, role) }
  }

  state.roles.get(member) is some(roles) and roles.any(role => allows(role, action))
}

spec fn has_role(state: State, member: Str, role: Role) -> Bool {
  state.roles.row(member) is some(roles) and roles.has(role)
}

pub fn permit(state: State, member: Str, action: Action) {
  if not may(state, member, action) {
    fail error.forbidden("your roles don't allow this", code: "not_allowed")
  }
}

// Who did something, and when.
pub data Stamp { member: Text, name: Text, at: Moment }
pub Stamp is Json

// Fails unless the change's author may take this action.
pub fn stamp(state: State, tx: Tx, action: Action) -> Stamp {
  claim if succeeds { is_true_stamp(result, state, tx, action) }

  permit(state, tx.user_id, action)
  member = tx.members.get(tx.user_id) else panic("accounts are never deleted")
  Stamp { member: tx.user_id, name: member.name, at: tx.now }
}

// Whether a stamp names this change's author and time, and they may take the action.
pub fn is_true_stamp(stamp: Stamp, state: State, tx: Tx, action: Action) -> Bool {
  if tx.members.get(tx.user_id) is some(author) and author.name != stamp.name { return false }
  stamp.member == tx.user_id and stamp.at == tx.now and may(state, tx.user_id, action)
}
