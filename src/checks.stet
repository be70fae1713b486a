// A correction can pass on an uncleared badge, so an officer checks each one that changes who has a
// badge now. The list is read from the log, so nothing that later happens to a loan can change it.
import calls
import fields
import server/backend { Tx, User }
import server/private_rows { Private }
import ../share/entries { Kind }
import ../share/workers { Named }
import ./access
import ./log { SignedEntry }
import ./roles
import ./state { Check, Entry, State, unsealed }

// `id` is that of its entry in the log. `from` and `to` are none for nobody.
pub data HolderChange {
  key id: Text,
  badge: Int,
  from: Named?,
  to: Named?,
  kind: Kind,
  by: Text,
  entered_at: Moment,
  reason: Text,
}

pub HolderChange is fields.Fields

// Oldest first.
export query list(user: User, db: State) -> List<HolderChange> {
  claim succeeds == roles.is_officer_or_supervisor(user.role)
  claim if succeeds {
    every key: (Int, Text) {
      if db.log.row(key) is some(stored) and db.checks.row(key) is none {
        entry = unsealed(stored)
        not entry.needs_check() or any row in result { row.shows(key, entry) }
      }
    }
  }

  access.permit(user, :investigate)
  entries = db.log.all().to_list()
  var rows = List<HolderChange>()
  for done, (key, stored) in entries {
    invariant every i in 0..done {
      if unsealed(entries[i].1).needs_check() and db.checks.row(entries[i].0) is none {
        any row in rows { row.shows(entries[i].0, unsealed(entries[i].1)) }
      }
    }

    if is_listed(user, db, key, stored) { rows.push(shown(user, db, key, stored)) }
  }

  rows.sort_by(row => row.id[..])
  rows
}

// The menu asks for this after every save, so it doesn't walk the log.
export query count(user: User, db: State) -> Int {
  claim succeeds == roles.is_officer_or_supervisor(user.role)

  access.permit(user, :investigate)
  db.log.all_by(it => it.to_check).keys().count(key => not db.checks.has(key))
}

spec fn HolderChange.shows(self, key: (Int, Text), entry: Entry) -> Bool {
  (@badge, @id) == key
    and @from?.staff_number == entry.loan?.before?.holder()
    and @to?.staff_number == entry.loan?.after?.holder()
}

export mutation mark(user: User, edit db: State, edit tx: Tx, number: Int, id: Text) {
  claim identical(db.loans, old db.loans) and identical(db.badges, old db.badges)
  claim db.checks.differs_only_at(old db.checks, (number, id))

  access.permit(user, :secure)
  key = (number, id)
  if not (db.log.get(key) is some(stored) and is_listed(user, db, key, stored)) {
    fail calls.invalid("That isn't on the list. Someone else may have just checked it.")
  }

  check = Check { id: tx.new_id(), entered_at: tx.now }
  db.checks.insert(key, Private(tx.user_id, check))
}

fn is_listed(user: User, db: State, key: (Int, Text), stored: Private<Entry>) -> Bool {
  access.entry(user, stored).needs_check() and not db.checks.has(key)
}

pub fn shown(user: User, db: State, key: (Int, Text), stored: Private<Entry>) -> HolderChange {
  claim succeeds == roles.is_officer_or_supervisor(user.role)
  claim if succeeds { result.shows(key, unsealed(stored)) }

  SignedEntry { id, by, entry } = log.open(user, db, key.1, stored)
  (from, to) = entry.loan?.holders() else panic("it changed a loan")
  HolderChange {
    id,
    badge: key.0,
    from: from.map(worker => db.named(worker)),
    to: to.map(worker => db.named(worker)),
    kind: entry.kind,
    by,
    entered_at: entry.entered_at,
    reason: entry.note,
  }
}
