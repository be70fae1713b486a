// A security officer confirms that a badge is cleared from the doors, or takes that back.
import calls { Seen }
import server/backend { Tx, User }
import ../share/entries { Reason }
import ../share/loans { minute_of }
import ../share/swipes { SwipeKey }
import ./access
import ./cards { Card }
import ./log
import ./opened_door
import ./past { Clearance }
import ./state { State }

export mutation confirm_cleared(user: User, edit db: State, edit tx: Tx, seen: Seen<Card>) {
  // One clearance is enough for a badge that isn't lost, and is back from all of its loans.
  spec number = seen.value.number
  spec is_back = every id: Text {
    if (old db).loans.row(id) is some(loan) and loan.badge == number {
      loan.ending is :returned(back) and back <= minute_of(old tx.now)
    }
  }

  // That's only false if the clock has been set back.
  spec swipes_are_past = every key: SwipeKey {
    if key.0 == number and (old db).swipes.row(key) is not none { key.1 <= minute_of(old tx.now) }
  }

  claim if succeeds
      and is_back
      and swipes_are_past
      and (old db).badges.row(number)?.lost_at is none {
    db.may_offer(number)
  }

  // The rules let an officer take back a loss, so they wouldn't notice if a clearance did.
  claim if succeeds { db.keeps_losses_of(old db) }

  // It changes just that badge, and never one that's out.
  claim db.badges.differs_only_at(old db.badges, number)
  claim if succeeds { (old db).status(number) != :out }

  access.permit(user, :secure)
  card = cards.unchanged(db, seen)
  if not card.needs_clearing {
    fail calls.invalid("There's nothing to clear. {card.summary()}")
  }

  var badge = db.badge(card.number)
  badge.clearances.push(minute_of(tx.now))
  badge.needs_clearing = false
  db.badges.put(card.number, badge)
  log.add(edit db, edit tx, card.number, :cleared, happened_at: minute_of(tx.now))
}

// `id` is that of the clearance's entry in the log.
pub data Withdrawable { key id: Text, at: Moment, card: Card }

// The clearances that can be withdrawn, newest first.
export query withdrawable(user: User, db: State) -> List<Withdrawable> {
  access.permit(user, :secure)
  found = db.badges.all().keys().filter_map(number => {
    Clearance { at, signed } = try to_withdraw(user, db, number)
    Withdrawable { id: signed.id, at, card: cards.card_of(db, number) }
  })

  found.sorted_by(it => it.at).reversed()
}

// A badge's latest clearance, unless it has a loan that's still out or ended after that.
fn to_withdraw(user: User, db: State, number: Int) -> Clearance? {
  cleared_at = try db.badge(number).clearances.last()
  if db.last_loan_past(number, cleared_at) is not none { return none }

  // Only the log can say which came first within that minute.
  past.of_badge(user, db, number).final_clearance()
}

export mutation withdraw_clearance(
  user: User,
  edit db: State,
  edit tx: Tx,
  seen: Seen<Card>,
  reason: Reason,
) {
  spec number = seen.value.number
  claim if succeeds { not db.may_offer(number) and db.keeps_losses_of(old db) }

  // It takes off just the latest clearance, and only if every loan was over by that minute.
  claim if succeeds {
    (old db).badges.row(number) is some(earlier)
      and earlier.clearances.last() is some(withdrawn)
      and db.badges.row(number) is some(saved)
      and saved.clearances + [withdrawn] == earlier.clearances
      and saved.needs_clearing
      and every id: Text {
        if db.loans.row(id) is some(loan) and loan.badge == number { loan.is_over_by(withdrawn) }
      }
  }

  // The harm would be a withdrawal that rewrote the record, or got some other badge offered.
  claim identical(db.loans, old db.loans) and db.badges.differs_only_at(old db.badges, number)
  claim every other: Int {
    if db.may_offer(other) { (old db).may_offer(other) }
  }

  access.permit(user, :secure)
  card = cards.unchanged(db, seen)
  if to_withdraw(user, db, card.number) is none {
    fail calls.invalid("There's no clearance to withdraw. {card.summary()}")
  }

  var badge = db.badge(card.number)
  _ = badge.clearances.pop()
  badge.needs_clearing = true
  opened_door.note_withdrawn_clearance(edit badge)
  db.badges.put(card.number, badge)
  log.add(edit db, edit tx, card.number, :clearance_withdrawn, note: reason)
}
