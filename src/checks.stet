// A correction can pass on an uncleared badge, so an officer checks each one that changes who has a
// badge now. The list is read from the log, so nothing that later happens to a loan can change it.
import fields
import server/backend { User }
import ../share/entries { Kind }
import ../share/workers { Named }
import ./access
import ./log { SignedEntry }
import ./state { State }

// `id` is that of its entry in the log. `from` and `to` are none for nobody.
pub data HolderChange {
  key id: Text,
  badge: Int,
  from: Named?,
  to: Named?,
  kind: Kind,
  by: Text,
  entered_at: Moment,
  reason: Text,
}

pub HolderChange is fields.Fields

// Oldest first.
export query list(user: User, db: State) -> List<HolderChange> {
  access.permit(user, :investigate)
  rows = db.log.all().to_list().filter_map(((key, stored)) => {
    if not access.entry(user, stored).needs_check() { return none }
    some(shown(db, key.0, log.open(user, db, key.1, stored)))
  })

  rows.sorted_by(row => row.id[..])
}

fn shown(db: State, badge: Int, signed: SignedEntry) -> HolderChange {
  SignedEntry { id, by, entry } = signed
  (from, to) = entry.loan?.holders() else panic("it changed a loan")
  HolderChange {
    id,
    badge,
    from: from.map(worker => db.named(worker)),
    to: to.map(worker => db.named(worker)),
    kind: entry.kind,
    by,
    entered_at: entry.entered_at,
    reason: entry.note,
  }
}
