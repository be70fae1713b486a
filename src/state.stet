// What the server saves, and the rules that it follows. Rows are held in memory, and each change is
// synced to a log on disk before the reply is sent.
import calls
import server/members
import server/saved_state
import server/store
import ../share/workers { WorkerName }
import ./roles { Role }

// A form shows the message that follows each `where`.
pub type UserName = Text
  where not it.is_blank() and it.char_count() <= 100, "Enter a name of up to 100 characters."

pub data Badge {
  // When an officer confirmed that it was cleared from the doors, oldest first.
  clearances: List<Moment> = [],
  lost_at: Moment? = none,
}

pub data Worker { name: WorkerName, has_left: Bool = false }

pub type State {
  // By user id. Show these to others, and not email addresses.
  pub names: store.Table<Text, UserName> = store.Table(),
  pub badges: store.Table<Int, Badge> = store.Table(),     // by number
  pub workers: store.Table<Text, Worker> = store.Table(),  // by staff number
}

pub State is store.Tables

pub fn State.worker(self, staff_number: Str) -> Worker {
  @workers.get(staff_number) else fail calls.not_found("No worker has that staff number.")
}

pub const database = saved_state.Database<State>.new()

// Users sign in with an email address that they've shown is theirs. Their session is in a cookie.
pub const store_options: saved_state.Options = saved_state.Options {
  members: members.Options {
    token_transport: :cookie,
    names: :confirmed_emails,
    // So that a supervisor who leaves can be removed by another.
    top_role: Role.supervisor.rank(),
  },
}

pub State is saved_state.Stored {
  keeps_members = true
  keeps_jobs = true
  staff_role = Role.supervisor.rank()  // The lowest rank for an export that takes `Staff`.

  // This runs after every change, whichever mutation, job or sign-up made it. If a rule is broken,
  // nothing is saved. To add a rule, copy one of these, and test it in state.tests.
  fn rules(before: State, after: State, edit tx: saved_state.Tx) {
    // A new table won't compile until it's listed here. Give it a rule, or write `name: _`.
    State { names, badges, workers } = after

    only_own_name = names.all_changes(before.names, (member_id, _, _) => member_id == tx.user_id)
    tx.guard_rule(
      "only a supervisor can set someone else's name",
      only_own_name or tx.role >= Role.supervisor.rank(),
    )

    badges_stay = badges.all_changes(before.badges, (_, _, badge) => badge is not none)
    workers_stay = workers.all_changes(before.workers, (_, _, worker) => worker is not none)
    kept = tx.keeps_rule("badges and workers are never removed", badges_stay and workers_stay)
    proved require kept
  }
}
