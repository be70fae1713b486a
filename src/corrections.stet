// Putting the record right, after the fact. Each of these needs a reason, and the log keeps what
// the record said before.
import calls { Seen }
import server/backend { Tx, User }
import ../share/entries { Reason }
import ../share/loans { Ending, Loan, minute_of }
import ./access
import ./ledger
import ./loan_list { ShownLoan }
import ./log
import ./roles { Role }
import ./state { State }
import ./time_limits

// For a loan that wasn't entered when it began. The badge needn't have been ready, since this only
// says what happened. `ended_at` is none if the worker still has it.
export mutation add_missed(
  user: User,
  edit db: State,
  edit tx: Tx,
  number: Int,
  worker: Text,
  out_at: Moment,
  ended_at: Moment?,
  reason: Reason,
) {
  // Nothing is said here of clearances, since they make no difference.
  spec from = minute_of(out_at)
  claim if ended_at is none {
    succeeds
      == (user.role != Role.officer.rank()
        and from <= old tx.now
        and minute_of(old tx.now) - from <= 24h * 180
        and may_be_out(old db, number, worker, from))
  }

  claim if succeeds {
    any id: Text {
      db.loans.row(id) is some(row)
        and (row.badge, row.worker, row.out_at) == (number, worker, from)
        and row.ended_at() == ended_at.map(at => minute_of(at))
    }
  }

  claim if succeeds {
    every badge: Int {
      if db.may_offer(badge) { (old db).may_offer(badge) }
    }
  }

  access.permit(user, :record)
  loan = Loan {
    badge: number,
    worker,
    out_at: time_limits.checked(out_at, tx.now),
    ending: if ended_at is some(at) {
      :returned(time_limits.checked(at, tx.now))
    } else {
      :still_out
    },
    was_missed: true,
  }

  change = ledger.add(edit db, edit tx, loan)
  log.add(edit db, edit tx, number, :missed_loan, loan: change, note: reason)
}

spec fn may_be_out(db: State, number: Int, worker: Text, from: Moment) -> Bool {
  db.badges.row(number) is some(badge)
    and badge.lost_at is none
    and db.workers.row(worker)?.has_left == false
    and every id: Text {
      if db.loans.row(id) is some(loan) and (loan.badge == number or loan.worker == worker) {
        loan.is_over_by(from)
      }
    }
}

// `ended_at` is none if the worker still has the badge.
export mutation correct(
  user: User,
  edit db: State,
  edit tx: Tx,
  seen: Seen<ShownLoan>,
  worker: Text,
  out_at: Moment,
  ended_at: Moment?,
  reason: Reason,
) {
  claim if succeeds {
    db.loans.row(seen.value.id) is some(row)
      and row.worker == worker
      and row.out_at == minute_of(out_at)
      and row.ended_at() == ended_at.map(at => minute_of(at))
  }

  access.permit(user, :record)
  saved = unchanged(db, seen)
  loan = Loan {
    ..saved,
    worker,
    out_at: time_limits.checked_if_changed(out_at, saved.out_at, tx.now),
    ending: corrected_ending(saved, ended_at, tx.now),
  }

  if loan == saved { fail calls.invalid("That's what the record already says.") }

  change = ledger.replace(edit db, tx, seen.value.id, loan)
  log.add(edit db, edit tx, loan.badge, :corrected, loan: change, note: reason)
}

// For a loan that never happened. If it ended in a loss, the badge stays lost.
export mutation strike_out(
  user: User,
  edit db: State,
  edit tx: Tx,
  seen: Seen<ShownLoan>,
  reason: Reason,
) {
  access.permit(user, :record)
  saved = unchanged(db, seen)
  change = ledger.remove(edit db, seen.value.id)
  log.add(edit db, edit tx, saved.badge, :struck_out, loan: change, note: reason)
}

// For two workers who were entered the wrong way round. Correcting either loan by itself would give
// one of them two badges.
export mutation swap_workers(
  user: User,
  edit db: State,
  edit tx: Tx,
  first: Seen<ShownLoan>,
  second: Seen<ShownLoan>,
  reason: Reason,
) {
  access.permit(user, :record)
  (one, other) = (unchanged(db, first), unchanged(db, second))
  if one.worker == other.worker { fail calls.invalid("Both loans are to the same worker.") }

  changes = ledger.swap_workers(edit db, first.value.id, second.value.id)
  log.add(edit db, edit tx, one.badge, :corrected, loan: changes.0, note: reason)
  log.add(edit db, edit tx, other.badge, :corrected, loan: changes.1, note: reason)
}

fn unchanged(db: State, seen: Seen<ShownLoan>) -> Loan {
  loan = db.loan(seen.value.id)
  seen.check_unchanged(
    loan_list.shown(db, seen.value.id, loan),
    message: "Someone else has just changed this loan. Look at it again.",
  )
  loan
}

fn corrected_ending(saved: Loan, ended_at: Moment?, now: Moment) -> Ending {
  match (
    saved.ending,
    ended_at.map(at => time_limits.checked_if_changed(at, saved.ended_at(), now)),
  ) {
    (:lost(_), some(at)) => :lost(at)
    (:lost(_), none) => fail calls.invalid("Only a security officer can withdraw a loss.")
    (_, some(at)) => :returned(at)
    (_, none) => :still_out
  }
}
