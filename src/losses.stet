// Reporting a badge lost, and taking back a report that was a mistake.
import calls { Seen }
import server/backend { Tx, User }
import ../share/entries { Note, Reason }
import ../share/loans { Loan, minute_of }
import ./access
import ./cards { Card }
import ./ledger
import ./log
import ./state { Badge, LoanChange, State }

// Every role may do this, since it only ever takes a badge out of use. `never_returned` is for
// when its latest return was entered in error, and that worker lost it.
export mutation report(
  _user: User,
  edit db: State,
  edit tx: Tx,
  seen: Seen<Card>,
  at: Moment?,
  note: Note,
  never_returned: Bool = false,
) {
  // The rules only judge what's saved, so a report that saved no loss would keep them all.
  claim if succeeds {
    db.badges.row(seen.value.number)?.lost_at == minute_of(at else old tx.now)
  }

  claim if succeeds { db.keeps_losses_of(old db) }

  card = cards.unchanged(db, seen)
  if card.status is :lost {
    fail calls.invalid("Badge {card.number} is already reported lost.")
  }

  lost_at = ledger.time_or_now(at, tx.now)
  var change: LoanChange? = none
  if db.history_of(card.number).last() is some((id, loan)) and (loan.is_open() or never_returned) {
    change = ledger.replace(edit db, tx, id, Loan { ..loan, ending: :lost(lost_at) })
  } else {
    ledger.set_lost(edit db, card.number, lost_at)
  }

  log.add(edit db, edit tx, card.number, :lost, happened_at: lost_at, loan: change, note: note)
}

// If the report ended a loan, the worker either returned the badge at that time, or still has it.
export mutation withdraw(
  user: User,
  edit db: State,
  edit tx: Tx,
  seen: Seen<Card>,
  reason: Reason,
  was_returned: Bool,
) {
  access.permit(user, :clear)
  card = cards.unchanged(db, seen)
  if card.status is not :lost {
    fail calls.invalid("Badge {card.number} isn't reported lost.")
  }

  db.badges.put(card.number, Badge { ..db.badge(card.number), lost_at: none, needs_clearing: true })
  var change: LoanChange? = none
  ended_by_it = db.history_of(card.number).first_where(((_, it)) => it.ending is :lost(_))
  if ended_by_it is some((id, loan)) and loan.ending is :lost(at) {
    if loan.was_missed and not was_returned {
      fail calls.invalid("That was a missed loan, so it has to be over.")
    }

    change = ledger.replace(edit db, tx, id, Loan {
      ..loan,
      ending: if was_returned { :returned(at) } else { :still_out },
    })
  }

  log.add(edit db, edit tx, card.number, :loss_withdrawn, loan: change, note: reason)
}
