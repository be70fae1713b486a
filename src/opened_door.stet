// When a badge's card says "Opened a door".
//
// An import sends a badge back to be cleared if it was thought safe, and turns out to have been
// used since its latest clearance. Its card says so until it's cleared, has a newer return or is
// reported lost. It says so again if that clearance, return or report is taken back.
//
// Only this file uses a Badge's `opened_door_after` and `opened_door_while_lost`, or searches the
// log's `sent_back` index. They only choose a card's words. It's `needs_clearing` that keeps the
// badge from being offered.
import server/backend { Tx }
import ../share/badges { Status }
import ./loan_ends
import ./log
import ./state { Badge, State }

// Whether nobody has the badge, and it isn't already waiting. Ask before saving any new swipes,
// since they can change its status.
pub fn is_thought_safe(db: State, number: Int) -> Bool {
  badge = db.badge(number)
  if badge.lost_at is none { db.status(number) == :ready } else { not badge.needs_clearing }
}

// For a badge that was thought safe, and the latest of its new swipes. Nobody can tell whether a
// swipe in the minute of a clearance came before it, so that one counts.
pub fn send_back_unless_cleared(edit db: State, edit tx: Tx, number: Int, swiped_at: Moment) {
  proved require swiped_at <= tx.now

  badge = db.badge(number)
  if badge.clearances.any(cleared => swiped_at < cleared) { return }
  db.badges.put(number, Badge {
    ..badge,
    needs_clearing: true,
    opened_door_after: badge.clearances.size,
    opened_door_while_lost: badge.lost_at is not none,
  })

  log.add(edit db, edit tx, number, :opened_door, happened_at: swiped_at)
}

// Call this once the clearance is off the badge. If it was one from before the import, the count of
// those goes down with it. Otherwise the card would stop saying "Opened a door" now, and the next
// clearance would be taken for that earlier one.
pub fn note_withdrawn_clearance(edit badge: Badge) {
  badge.opened_door_after = badge.opened_door_after.map(count => min(count, badge.clearances.size))
}

// If the badge is reported lost again, that report is newer than the import.
pub fn note_withdrawn_loss(edit badge: Badge) { badge.opened_door_while_lost = false }

// Whether the badge's card says it now.
pub fn is_shown(db: State, number: Int, badge: Badge, status: Status) -> Bool {
  is_uncleared_since_import = badge.opened_door_after == badge.clearances.size
  is_uncleared_since_import and match status {
    :to_clear => not has_newer_return(db, number)
    :lost => badge.opened_door_while_lost
    :ready | :out => false
  }
}

// Whether a badge has a return that's newer than the clearances which it had been given when an
// import last sent it back. Withdrawing those doesn't make a return any newer.
fn has_newer_return(db: State, number: Int) -> Bool {
  sent_back = last_sent_back(db, number) else panic("it's logged")
  db.history_of(number).any(((id, loan)) => {
    back_at = loan.ended_at() else panic("it isn't out")
    if loan_ends.from_indexes(db, id, back_at) < sent_back { return false }
    later = db.log.all_by(it => it.cleared).under(number).after((number, back_at))
    later.keys().all(cleared => cleared > sent_back)
  })
}

// Whether the last thing in the badge's log is that an import sent it back.
pub fn is_latest_entry(db: State, number: Int) -> Bool {
  last_sent_back(db, number) is some(key) and db.log.all().under(number).after(key).count() == 0
}

// The key of the entry with which an import last sent the badge back.
fn last_sent_back(db: State, number: Int) -> (Int, Text)? {
  db.log.all_with_key(it => it.sent_back, number).keys().max()
}
