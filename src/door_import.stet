// An officer brings in a file of swipes from the door system.
import calls
import tzdata
import unicode
import server/backend { Tx, User }
import server/private_rows { Private }
import ../share/swipes { RowCounts, SwipeKey }
import ./access
import ./door_file { Row }
import ./findings
import ./opened_door
import ./past
import ./state { Import, State, Swipe }

// `zone_name` is the device's time zone.
export mutation add_file(
  user: User,
  edit db: State,
  edit tx: Tx,
  file: calls.Upload<1_000_000>,
  zone_name: Text?,
) -> RowCounts {
  claim if succeeds {
    result.added + result.repeated + result.skipped == door_file.lines_under_header(file.bytes)
  }

  claim identical(db.loans, old db.loans)
  claim every number: Int {
    if db.may_offer(number) { (old db).may_offer(number) }
  }

  claim every number: Int {
    (badge, earlier) = (db.badges.row(number), (old db).badges.row(number))
    badge?.clearances == earlier?.clearances and badge?.lost_at == earlier?.lost_at
  }

  access.permit(user, :secure)
  stock = Set.of(db.badges.all().keys())
  device_zone = if zone_name is some(name) { tzdata.load(name) } else { none }
  found = door_file.read(file.bytes, stock, device_zone, tx.now)

  var by_badge = Map<Int, List<Row>>()
  for row in found.rows {
    invariant every _, rows in by_badge { are_timely(rows, tx.now) }

    by_badge.get_or_insert(row.badge, []).push(row)
  }

  spec original = db
  saved_before = db.swipes.size()
  for number, rows in by_badge {
    invariant only_adds_swipes(original, db, tx.now) and only_sends_back(original, db)
    invariant sends_back_all(original, db)

    add_swipes(user, edit db, edit tx, number, rows)
  }

  added = db.swipes.size() - saved_before
  counts = RowCounts { added, repeated: found.rows.size - added, skipped: found.skipped }
  db.imports.insert(tx.new_id(), Private(tx.user_id, Import { counts, entered_at: tx.now }))
  counts
}

fn add_swipes(user: User, edit db: State, edit tx: Tx, number: Int, rows: [Row]) {
  proved require are_timely(rows, tx.now)
  claim only_adds_swipes(old db, db, tx.now) and only_sends_back(old db, db)
  claim sends_back_all(old db, db)

  (badge, history) = (db.badge(number), past.of_badge(user, db, number))
  was_thought_safe = opened_door.is_thought_safe(db, number)
  var last_added: Moment? = none
  spec original = db
  for row in rows {
    invariant only_adds_swipes(original, db, tx.now) and (last_added else tx.now) <= tx.now
    invariant every other: SwipeKey {
      if original.swipes.row(other) is none and db.swipes.row(other) is not none {
        other.0 == number and last_added is some(last) and other.1 <= last
      }
    }

    key = (number, row.at, unicode.name_key(row.door))
    if db.swipes.has(key) { continue }
    imported_as = findings.finding_at(history, badge.lost_at, row.at)
    db.swipes.insert(key, Swipe { door: row.door, imported_as })
    last_added = max(last_added else row.at, row.at)
  }

  if was_thought_safe and last_added is some(at) {
    opened_door.send_back_unless_cleared(edit db, edit tx, number, at)
  }
}

spec fn are_timely(rows: [Row], now: Moment) -> Bool {
  every row in rows { door_file.is_timely(row.at, now) }
}

spec fn only_adds_swipes(before: State, after: State, now: Moment) -> Bool {
  every key: SwipeKey {
    match (before.swipes.row(key), after.swipes.row(key)) {
      (none, some(added)) => added.reviewed_as is none and door_file.is_timely(key.1, now)
      (earlier, saved) => identical(earlier, saved)
    }
  }
}

// The only change to a badge is that it waits to be cleared, and that's logged.
spec fn only_sends_back(before: State, after: State) -> Bool {
  every number: Int {
    (earlier, saved) = (before.badges.row(number), after.badges.row(number))
    new_entries = after.log.count_in(:under(number)) - before.log.count_in(:under(number))
    new_entries >= 0
      and (saved?.clearances, saved?.lost_at) == (earlier?.clearances, earlier?.lost_at)
      and (identical(saved, earlier) or (saved?.needs_clearing == true and new_entries > 0))
  }
}

// A ready or lost badge with a new swipe is sent back, unless it was cleared in a later minute.
spec fn sends_back_all(before: State, after: State) -> Bool {
  every key: SwipeKey {
    if before.swipes.row(key) is none
        and after.swipes.row(key) is not none
        and (before.may_offer(key.0) or before.badges.row(key.0)?.lost_at is not none) {
      after.badges.row(key.0) is some(badge)
        and (badge.needs_clearing or any cleared in badge.clearances { key.1 < cleared })
    }
  }
}
