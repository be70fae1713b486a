// An officer brings in a file of swipes from the door system.
import calls
import tzdata
import unicode
import server/backend { Tx, User }
import server/private_rows { Private }
import ../share/swipes { RowCounts }
import ./access
import ./door_file { Row }
import ./findings
import ./log
import ./past
import ./state { Badge, Import, State, Swipe }

// `zone_name` is the device's time zone.
export mutation add_file(
  user: User,
  edit db: State,
  edit tx: Tx,
  file: calls.Upload<1_000_000>,
  zone_name: Text?,
) -> RowCounts {
  access.permit(user, :clear)
  stock = Set.of(db.badges.all().keys())
  device_zone = if zone_name is some(name) { tzdata.load(name) } else { none }
  found = door_file.read(file.bytes, stock, device_zone, tx.now)

  var by_badge = Map<Int, List<Row>>()
  for row in found.rows { by_badge.get_or_insert(row.badge, []).push(row) }
  saved_before = db.swipes.size()
  for number, rows in by_badge { add_swipes(user, edit db, edit tx, number, rows) }

  added = db.swipes.size() - saved_before
  counts = RowCounts { added, repeated: found.rows.size - added, skipped: found.skipped }
  db.imports.insert(tx.new_id(), Private(tx.user_id, Import { counts, entered_at: tx.now }))
  counts
}

fn add_swipes(user: User, edit db: State, edit tx: Tx, number: Int, rows: [Row]) {
  (badge, history) = (db.badge(number), past.of_badge(user, db, number))
  was_ready = db.status(number) == :ready
  var last_added: Moment? = none
  for row in rows {
    key = (number, row.at, unicode.name_key(row.door))
    if db.swipes.has(key) { continue }
    imported_as = findings.finding_at(history, badge.lost_at, row.at)
    db.swipes.insert(key, Swipe { door: row.door, imported_as })
    last_added = max(last_added else row.at, row.at)
  }

  // Nobody can tell whether a swipe in the minute of a clearance came before it.
  if was_ready and last_added is some(at) and badge.clearances.all(cleared => cleared <= at) {
    opened_door_after = badge.clearances.size
    db.badges.put(number, Badge { ..badge, needs_clearing: true, opened_door_after })
    log.add(edit db, edit tx, number, :opened_door, happened_at: at)
  }
}
