// What happens at the desk. Each takes the time when it happened, or none for just now.
import calls { Seen }
import server/backend { Tx, User }
import ../share/loans { Loan, minute_of }
import ../share/outdated { outdated }
import ./access
import ./cards { Card }
import ./ledger
import ./log
import ./roles { Role }
import ./state { State }
import ./time_limits

export mutation hand_out(
  user: User,
  edit db: State,
  edit tx: Tx,
  number: Int,
  worker: Text,
  at: Moment?,
) {
  // A server that refused everything would keep every rule, so this says just when it may refuse.
  spec asked_at = minute_of(at else old tx.now)
  claim succeeds
    == (user.role != Role.officer.rank()
      and asked_at <= old tx.now
      and minute_of(old tx.now) - asked_at <= 24h * 180
      and may_hand_out(old db, number, worker, asked_at))
  claim if succeeds {
    any id: Text {
      db.loans.row(id) == Loan { badge: number, worker, out_at: asked_at }
    }
  }

  access.permit(user, :record)
  out_at = time_limits.checked(at else tx.now, tx.now)
  if db.status(number) != :ready {
    fail outdated("{cards.card_of(db, number).summary()} Choose another.")
  }

  if db.badge(number).clearances.max() is some(cleared_at) and out_at < cleared_at {
    fail calls.invalid(
      "Badge {number} wasn't cleared until {cleared_at}, so it can't be handed out before then. If it really was, add a missed loan under Loans."
    )
  }

  change = ledger.add(edit db, edit tx, Loan { badge: number, worker, out_at })
  log.add(edit db, edit tx, number, :handed_out, happened_at: out_at, loan: change)
}

spec fn may_hand_out(db: State, number: Int, worker: Text, at: Moment) -> Bool {
  db.may_offer(number)
    and db.badges.row(number) is some(badge)
    and badge.clearances.all(cleared => cleared <= at)
    and db.workers.row(worker)?.has_left == false
    and every id: Text {
      if db.loans.row(id) is some(loan) and loan.worker == worker { loan.is_over_by(at) }
    }
}

export mutation take_back(user: User, edit db: State, edit tx: Tx, seen: Seen<Card>, at: Moment?) {
  claim if succeeds {
    any id: Text {
      (old db).loans.row(id) is some(open)
        and open.badge == seen.value.number
        and open.ending is :still_out
        and db.loans.row(id) is some(saved)
        and (saved.worker, saved.out_at) == (open.worker, open.out_at)
        and saved.ending == :returned(minute_of(at else old tx.now))
    }
  }

  access.permit(user, :record)
  card = cards.unchanged(db, seen)
  (id, loan) =
    db.open_loan_of(card.number) else fail calls.invalid("Nobody has badge {card.number}.")
  back_at = time_limits.checked(at else tx.now, tx.now)
  change = ledger.replace(edit db, tx, id, Loan { ..loan, ending: :returned(back_at) })
  log.add(edit db, edit tx, card.number, :returned, happened_at: back_at, loan: change)
}
