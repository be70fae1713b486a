// Reporting a badge lost, and taking back a report that was a mistake.
import calls { Seen }
import server/backend { Tx, User }
import ../share/entries { Note, Reason }
import ../share/loans { Loan, minute_of }
import ./access
import ./cards { Card }
import ./ledger
import ./log
import ./opened_door
import ./state { Badge, LoanChange, State }
import ./time_limits

// Every role may do this, since it only ever takes a badge out of use. `never_returned` is for
// when its latest return was entered in error, and that worker lost it.
export mutation report(
  _user: User,
  edit db: State,
  edit tx: Tx,
  seen: Seen<Card>,
  at: Moment?,
  note: Note,
  never_returned: Bool = false,
) {
  // The rules only judge what's saved, so a report that saved no loss would keep them all.
  claim if succeeds {
    db.badges.row(seen.value.number)?.lost_at == minute_of(at else old tx.now)
  }

  claim if succeeds { db.keeps_losses_of(old db) }

  card = cards.unchanged(db, seen)
  if card.status is :lost {
    fail calls.invalid("Badge {card.number} is already reported lost.")
  }

  lost_at = time_limits.checked(at else tx.now, tx.now)
  var change: LoanChange? = none
  if db.history_of(card.number).last() is some((id, loan)) and (loan.is_open() or never_returned) {
    change = ledger.replace(edit db, tx, id, Loan { ..loan, ending: :lost(lost_at) })
  } else {
    ledger.set_lost(edit db, card.number, lost_at)
  }

  log.add(edit db, edit tx, card.number, :lost, happened_at: lost_at, loan: change, note: note)
}

// When the badge came back, if its loss is withdrawn as a return. It's none if that ended no loan.
export query return_time(user: User, db: State, number: Int) -> Moment? {
  access.permit(user, :secure)
  (id, loan) = try lost_loan(db, number)
  time_of_return(user, db, id, loan)
}

// If the report ended a loan, the worker either returned the badge, or still has it. `named_at` is
// the time that the form gave for that return, which a loan of another badge may since have
// changed.
export mutation withdraw(
  user: User,
  edit db: State,
  edit tx: Tx,
  seen: Seen<Card>,
  reason: Reason,
  was_returned: Bool,
  named_at: Moment? = none,
) {
  access.permit(user, :secure)

  // The dialog doesn't show that an import has sent the badge back, and this does that anyway.
  card = cards.unchanged(db, seen, unless_sent_back: true)
  if card.status is not :lost {
    fail calls.invalid("Badge {card.number} isn't reported lost.")
  }

  var badge = Badge { ..db.badge(card.number), lost_at: none, needs_clearing: true }
  opened_door.note_withdrawn_loss(edit badge)
  db.badges.put(card.number, badge)

  var change: LoanChange? = none
  if lost_loan(db, card.number) is some((id, loan)) {
    back_at = time_of_return(user, db, id, loan)
    if was_returned and named_at is some(named) and named != back_at {
      fail calls.invalid("The record has just changed, so the return would now be on {back_at}.")
    }

    change = ledger.replace(edit db, tx, id, Loan {
      ..loan,
      ending: if was_returned { :returned(back_at) } else { :still_out },
    })
  }

  log.add(edit db, edit tx, card.number, :loss_withdrawn, loan: change, note: reason)
}

fn lost_loan(db: State, number: Int) -> (Text, Loan)? {
  db.history_of(number).first_where(((_, loan)) => loan.ending is :lost(_))
}

// That of the return which the report replaced, if it still fits the record, or else of the loss.
fn time_of_return(user: User, db: State, id: Str, loan: Loan) -> Moment {
  lost_at = loan.ended_at() else panic("it ended in a loss")
  reported = log.of_badge(user, db, loan.badge).last_where(it => it.entry.kind is :lost)
    else panic("a loss is logged")
  some(:returned(back_at)) = reported.entry.loan?.before?.ending else return lost_at
  restored = Loan { ..loan, ending: :returned(back_at) }
  fits = loan.out_at <= back_at
    and db.badge_clash(id, restored) is none
    and db.worker_clash(id, restored) is none
  if fits { back_at } else { lost_at }
}
