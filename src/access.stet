// Who may do what. Queries and mutations ask here, and don't test the user's role themselves.
// Everyone who is signed in may see the desk, the loans and the workers, and report a loss.
import calls
import json { Json }
import server/backend { User }
import server/private_rows { Private }
import ./roles { Role }

pub type Action =
  | record  // hand out, take back, correct loans, and keep the list of workers
  | secure  // clear, withdraw a clearance or a loss, check a change, and import and review swipes
  | investigate  // see lookups, timelines, swipes and the log
  | manage  // add badges, and look after the accounts

// A page that's still open from an earlier release knows `secure` by its old name.
pub Action is Json { secure as "clear" }

table may(role: Role, action: Action) -> Bool {
  :clerk or :supervisor   | :record      => true
  :officer                | :secure      => true
  :officer or :supervisor | :investigate => true
  :supervisor             | :manage      => true
  _                       | _            => false
}

// It takes two accounts to get a badge from one worker to the next.
claim every role: Role { not (may(role, :record) and may(role, :secure)) }

table refusal(action: Action) -> Str {
  :record      => "Only a clerk or a supervisor can do that."
  :secure      => "Only a security officer can do that."
  :investigate => "Only a security officer or a supervisor can see that."
  :manage      => "Only a supervisor can do that."
}

pub fn allowed(user: User) -> List<Action> {
  Action.all.filter(action => may(roles.with_rank(user.role), action))
}

pub fn permit(user: User, action: Action) {
  if not may(roles.with_rank(user.role), action) { fail calls.forbidden(refusal(action)) }
}

// The only way to look inside an entry of the log.
pub fn entry<T: Copy + Owned>(user: User, stored: Private<T>) -> T {
  claim succeeds == roles.is_officer_or_supervisor(user.role)

  permit(user, :investigate)
  stored.read(private_rows.read_as(stored.owner)) else panic("that reader is the entry's own")
}
