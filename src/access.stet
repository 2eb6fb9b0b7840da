// Who may do what. Handlers call `permit`, and don't look at a caller's roles themselves.
import error
import server/saved_state { Tx }
import ./remarks { Stamp }
import ./state { Role, State }

pub type Action =
  | see_evidence
  | add_versions
  | record_results
  | declare_stand_ins
  | declare_aliases
  | approve

table role_may(role: Role, action: Action) -> Bool {
  _         | :see_evidence   => true
  :tester   | :record_results => true
  :engineer | :add_versions or :declare_stand_ins or :declare_aliases => true
  :manager  | :approve        => true
  _         | _               => false
}

// In a write, call this inside the change, so that a role that was just taken away can't be used.
pub fn permit(state: State, member: Str, action: Action) {
  if not state.roles_of(member).any(role => role_may(role, action)) {
    fail error.forbidden("your roles don't allow that", code: "not_allowed")
  }
}

// Says who is making this change, and when. It has their name, since their account may be removed.
pub fn stamp(tx: Tx) -> Stamp {
  member = tx.members.get(tx.user_id) else panic("a signed-in change is made by a member")
  Stamp { by: member.name, at: tx.now }
}
