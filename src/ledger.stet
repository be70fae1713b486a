// Every change to a loan goes through this file, which tests it against the rest of the record and
// says what's wrong in a clerk's words.
import calls { CallError }
import server/backend { Tx }
import ../share/loans { Loan }
import ./state { LoanChange, State }
import ./time_limits

// Each function that changes a loan returns the change, for the log.
pub fn add(edit db: State, edit tx: Tx, loan: Loan) -> LoanChange {
  id = tx.new_id()
  prepare_to_save(edit db, id, loan, tx.now)
  db.loans.insert(id, loan)
  LoanChange { id, before: none, after: loan }
}

// If the loan ends in a loss, that's when its badge was lost too.
pub fn replace(edit db: State, tx: Tx, id: Str, changed: Loan) -> LoanChange {
  before = db.loan(id)
  loan = in_place_of(db, before, changed)
  if before.badge != loan.badge { panic("a loan stays with its badge") }
  if loan.ending is :lost(at) { mark_lost(edit db, loan.badge, at) }
  prepare_to_save(edit db, id, loan, tx.now)
  db.loans.put(id, loan)
  if loan.ending is :lost(at) { check_not_seen_after(db, loan.badge, at) }
  LoanChange { id, before, after: loan }
}

pub fn remove(edit db: State, id: Str) -> LoanChange {
  before = db.loan(id)
  if db.status(before.badge) != :ready { ask_for_clearance(edit db, before.badge) }
  db.loans.remove(id)
  LoanChange { id, before, after: none }
}

pub fn swap_workers(edit db: State, id: Str, other_id: Str) -> (LoanChange, LoanChange) {
  (loan, other) = (db.loan(id), db.loan(other_id))
  new_loan = in_place_of(db, loan, Loan { ..loan, worker: other.worker })
  new_other = in_place_of(db, other, Loan { ..other, worker: loan.worker })
  ask_for_clearance(edit db, loan.badge)
  ask_for_clearance(edit db, other.badge)
  db.loans.put(id, new_loan)
  db.loans.put(other_id, new_other)
  check_worker(db, new_loan)
  check_worker(db, new_other)
  check_no_clash(db, id, new_loan)
  check_no_clash(db, other_id, new_other)
  (
    LoanChange { id, before: loan, after: new_loan },
    LoanChange { id: other_id, before: other, after: new_other },
  )
}

// Sets the time at which a badge was lost, which can't be before any of its returns.
pub fn set_lost(edit db: State, number: Int, lost_at: Moment) {
  check_not_seen_after(db, number, lost_at)
  mark_lost(edit db, number, lost_at)
}

fn check_not_seen_after(db: State, number: Int, lost_at: Moment) {
  if db.last_loan_past(number, lost_at) is some(loan) {
    back_at = loan.ended_at() else panic("a loss ends the loan that's open")
    fail calls.invalid(
      "Badge {number} was returned on {back_at}, so it can't have been lost before then."
    )
  }
}

fn mark_lost(edit db: State, number: Int, lost_at: Moment) {
  _ = db.badges.update(number, badge => { badge.lost_at = lost_at })
  ask_for_clearance(edit db, number)
}

// A loan keeps its first end, or two corrections could do what one may not: undo Ann's return, and
// then give her uncleared badge to Bo.
fn in_place_of(db: State, before: Loan, changed: Loan) -> Loan {
  if changed.is_open() and before.first_end() is some(end) {
    if changed.worker != end.worker or changed.out_at > end.at {
      entered = "{db.worker(end.worker).name} gave up badge {before.badge} on {end.at}."
      fail calls.invalid(
        "It was entered that {entered} That can be undone, but for a different loan, strike this one out and add a missed loan."
      )
    }
  }

  Loan { ..changed, end_before_changes: before.first_end() }
}

fn prepare_to_save(edit db: State, id: Str, loan: Loan, now: Moment) {
  check_worker(db, loan)
  check_times(db, loan, now)
  check_no_clash(db, id, loan)
  keep_from_becoming_ready(edit db, loan)
}

// A badge is only ready after a change to a loan if it was before, and its clearance covers that
// loan.
fn keep_from_becoming_ready(edit db: State, loan: Loan) {
  stays_ready = db.status(loan.badge) == :ready and is_settled(db, loan)
  if not stays_ready { ask_for_clearance(edit db, loan.badge) }
}

// Whether the loan was over before the badge's latest clearance. In the same minute, nobody can
// tell.
fn is_settled(db: State, loan: Loan) -> Bool {
  loan.ended_at() is some(end) and db.badge(loan.badge).clearances.any(cleared => end < cleared)
}

fn ask_for_clearance(edit db: State, number: Int) {
  _ = db.badges.update(number, badge => { badge.needs_clearing = true })
}

// Someone who has left can still be named on a loan that's over.
fn check_worker(db: State, loan: Loan) {
  worker = db.worker(loan.worker)
  if worker.has_left and loan.is_open() {
    fail calls.invalid("{worker.name} is marked as having left.")
  }
}

fn check_times(db: State, loan: Loan, now: Moment) {
  end = loan.ended_at() else loan.out_at
  if max(loan.out_at, end) > now { fail time_limits.in_the_future() }
  if end < loan.out_at {
    fail calls.invalid("That's before the badge was handed out, on {loan.out_at}.")
  }

  if db.badge(loan.badge).lost_at is some(lost_at) and (loan.is_open() or end > lost_at) {
    fail calls.invalid(
      "Badge {loan.badge} has been lost since {lost_at}, so no loan can run past then."
    )
  }
}

fn check_no_clash(db: State, id: Str, loan: Loan) {
  if db.badge_clash(id, loan) is some(other) {
    fail clash(db, other, "A badge can't have two holders at once.")
  }

  if db.worker_clash(id, loan) is some(other) {
    fail clash(db, other, "A worker can't have two badges at once.")
  }
}

// The page rewrites the times in a refusal for its own time zone.
fn clash(db: State, other: Loan, rule: Str) -> CallError {
  name = db.worker(other.worker).name
  if other.ended_at() is some(end) {
    calls.invalid("{name} had badge {other.badge} from {other.out_at} to {end}. {rule}")
  } else {
    calls.invalid("{name} has had badge {other.badge} since {other.out_at}. {rule}")
  }
}
