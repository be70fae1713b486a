// What happens at the desk. Each takes the time when it happened, or none for just now.
import calls { Seen }
import server/backend { Tx, User }
import ../share/loans { Loan }
import ./access
import ./cards { Card }
import ./ledger
import ./log
import ./state { State }

export mutation hand_out(
  user: User,
  edit db: State,
  edit tx: Tx,
  number: Int,
  worker: Text,
  at: Moment?,
) {
  access.permit(user, :record)
  out_at = ledger.time_or_now(at, tx.now)
  if db.status(number) != :ready {
    fail calls.invalid("{cards.card_of(db, number).summary()} Choose another.")
  }

  if db.badge(number).clearances.max() is some(cleared_at) and out_at < cleared_at {
    fail calls.invalid(
      "Badge {number} wasn't cleared until {cleared_at}, so it can't be handed out before then."
    )
  }

  change = ledger.add(edit db, edit tx, Loan { badge: number, worker, out_at })
  log.add(edit db, edit tx, number, :handed_out, happened_at: out_at, loan: change)
}

export mutation take_back(user: User, edit db: State, edit tx: Tx, seen: Seen<Card>, at: Moment?) {
  access.permit(user, :record)
  card = cards.unchanged(db, seen)
  (id, loan) =
    db.open_loan_of(card.number) else fail calls.invalid("Nobody has badge {card.number}.")
  back_at = ledger.time_or_now(at, tx.now)
  change = ledger.replace(edit db, tx, id, Loan { ..loan, ending: :returned(back_at) })
  log.add(edit db, edit tx, card.number, :returned, happened_at: back_at, loan: change)
}
