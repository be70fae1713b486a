// Who may do what. Queries and mutations ask here, and don't test the user's role themselves.
import calls
import server/backend { User }
import ./roles { Role }

pub type Action = manage

table may(role: Role, action: Action) -> Bool {
  :admin | :manage => true
  _      | _       => false
}

pub fn permit(user: User, action: Action) {
  if not may(roles.with_rank(user.role), action) {
    fail calls.forbidden("Only an admin can do that.")
  }
}
