// Who may do what. Queries and mutations ask here, and don't test the user's role themselves.
// Everyone who is signed in may see the desk, the loans and the workers, and report a loss.
import calls
import server/backend { User }
import server/private_rows { Private }
import ./roles { Role }

pub type Action = record | clear | investigate | manage

table may(role: Role, action: Action) -> Bool {
  :clerk or :supervisor   | :record      => true
  :officer                | :clear       => true
  :officer or :supervisor | :investigate => true
  :supervisor             | :manage      => true
  _                       | _            => false
}

// It takes two accounts to get a badge from one worker to the next.
claim every role: Role { not (may(role, :record) and may(role, :clear)) }

table refusal(action: Action) -> Str {
  :record      => "Only a clerk or a supervisor can do that."
  :clear       => "Only a security officer can do that."
  :investigate => "Only a security officer or a supervisor can see that."
  :manage      => "Only a supervisor can do that."
}

pub fn allowed(user: User) -> List<Action> {
  Action.all.filter(action => may(roles.with_rank(user.role), action))
}

pub fn permit(user: User, action: Action) {
  if not may(roles.with_rank(user.role), action) { fail calls.forbidden(refusal(action)) }
}

// The only way to look inside an entry of the log.
pub fn entry<T: Copy + Owned>(user: User, stored: Private<T>) -> T {
  claim succeeds == (user.role == Role.officer.rank() or user.role >= Role.supervisor.rank())

  permit(user, :investigate)
  stored.read(private_rows.read_as(stored.owner)) else panic("that reader is the entry's own")
}
