// The holiday workers who can be given a badge.
import calls { Edit }
import fields
import server/backend { Tx, User }
import server/private_rows { Private }
import ../share/workers { StaffNumber, WorkerName }
import ./access
import ./state { Rename, State, Worker }

pub data ListedWorker { key staff_number: Text, name: WorkerName, has_left: Bool, badge: Int? }

pub ListedWorker is fields.Fields

export query list(_user: User, db: State) -> List<ListedWorker> {
  db.workers.all().to_list().map(((staff_number, worker)) => ListedWorker {
    staff_number,
    name: worker.name,
    has_left: worker.has_left,
    badge: db.badge_held_by(staff_number),
  })
}

export mutation add(user: User, edit db: State, name: WorkerName, staff_number: StaffNumber) {
  access.permit(user, :record)
  key = staff_number.trim().upper_ascii()
  if db.workers.get(key) is some(other) {
    fail calls.invalid("{other.name} already has that staff number.", field: "staff_number")
  }

  db.workers.insert(key, Worker { name: name.trim() })
}

export mutation rename(
  user: User,
  edit db: State,
  edit tx: Tx,
  staff_number: Text,
  name: Edit<WorkerName>,
) -> WorkerName {
  access.permit(user, :record)
  saved = db.worker(staff_number)
  worker = Worker { ..saved, name: name.over(saved.name).trim() }
  if worker.name != saved.name {
    db.workers.put(staff_number, worker)
    entry = Rename { from: saved.name, to: worker.name, entered_at: tx.now }
    db.renames.insert((staff_number, tx.new_id()), Private(tx.user_id, entry))
  }

  worker.name
}

export mutation set_left(user: User, edit db: State, staff_number: Text, has_left: Bool) {
  access.permit(user, :record)
  worker = db.worker(staff_number)
  if has_left and db.badge_held_by(staff_number) is some(number) {
    fail calls.invalid(
      "{worker.name} still has badge {number}. Take it back or report it lost first."
    )
  }

  db.workers.put(staff_number, Worker { ..worker, has_left })
}
