// Who may do what. Handlers call `permit`, and don't look at a caller's roles themselves.
import error
import ./state { Role, State }

pub type Action = see_evidence | add_versions

table role_may(role: Role, action: Action) -> Bool {
  _         | :see_evidence => true
  :engineer | :add_versions => true
  _         | _             => false
}

// In a write, call this inside the change, so that a role that was just taken away can't be used.
pub fn permit(state: State, member: Str, action: Action) {
  if not state.roles_of(member).any(role => role_may(role, action)) {
    fail error.forbidden("your roles don't allow that", code: "not_allowed")
  }
}
