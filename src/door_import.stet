// An officer brings in a file of swipes from the door system.
import calls
import tzdata
import unicode
import server/backend { Tx, User }
import server/private_rows { Private }
import ../share/swipes { RowCounts }
import ./access
import ./door_file { Row }
import ./findings
import ./past
import ./state { Import, State, Swipe }

// `zone_name` is the device's time zone.
export mutation add_file(
  user: User,
  edit db: State,
  edit tx: Tx,
  file: calls.Upload<1_000_000>,
  zone_name: Text?,
) -> RowCounts {
  access.permit(user, :clear)
  stock = Set.of(db.badges.all().keys())
  device_zone = if zone_name is some(name) { tzdata.load(name) } else { none }
  found = door_file.read(file.bytes, stock, device_zone, tx.now)

  var by_badge = Map<Int, List<Row>>()
  for row in found.rows { by_badge.get_or_insert(row.badge, []).push(row) }
  saved_before = db.swipes.size()
  for number, rows in by_badge { add_swipes(user, edit db, number, rows) }

  added = db.swipes.size() - saved_before
  counts = RowCounts { added, repeated: found.rows.size - added, skipped: found.skipped }
  db.imports.insert(tx.new_id(), Private(tx.user_id, Import { counts, entered_at: tx.now }))
  counts
}

fn add_swipes(user: User, edit db: State, number: Int, rows: [Row]) {
  (badge, history) = (db.badge(number), past.of_badge(user, db, number))
  for row in rows {
    key = (number, row.at, unicode.name_key(row.door))
    if db.swipes.has(key) { continue }
    imported_as = findings.finding_at(history, badge.lost_at, row.at)
    db.swipes.insert(key, Swipe { door: row.door, imported_as })
  }
}
