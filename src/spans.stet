// A badge's past, as stretches of time. Between them it was at the desk, and ready.
import ../share/badges { Status }
import ../share/loans { Loan }
import ../share/workers { Named }
import ./state { Badge, State }

pub data Span {
  status: Status,
  from: Moment,
  to: Moment?,             // This is none if it's still going on.
  worker: Named?,          // who had it, or had just returned it
  is_lapse: Bool = false,  // It went out before it had been cleared.
}

pub fn spans_of(db: State, number: Int) -> List<Span> {
  (badge, history) = (db.badge(number), db.history_of(number).map(((_, loan)) => loan))
  var spans = List<Span>()
  for i, loan in history {
    worker = db.named(loan.worker)
    is_lapse = i > 0 and not was_cleared_between(badge, history[i - 1], loan)
    spans.push(Span { status: :out, from: loan.out_at, to: loan.ended_at(), worker, is_lapse })
    if loan.ending is :returned(back_at) {
      to = end_of_wait(badge, back_at, history.get(i + 1)?.out_at)
      if to != back_at {
        spans.push(Span { status: :to_clear, from: back_at, to, worker })
      }
    }
  }

  if badge.lost_at is some(from) {
    spans.push(Span { status: :lost, from, to: none, worker: none })
  }

  spans
}

pub fn was_cleared_between(badge: Badge, earlier: Loan, later: Loan) -> Bool {
  earlier.ended_at() is some(back_at) and badge.clearances.any(at => back_at <= at <= later.out_at)
}

// A returned badge waits until it's cleared, goes out again or is lost.
fn end_of_wait(badge: Badge, back_at: Moment, next_out_at: Moment?) -> Moment? {
  // If it's waiting now, a clearance in the minute of its last return came before that return.
  is_waiting = next_out_at is none and badge.needs_clearing
  cleared_at =
    badge.clearances.first_where(at => at > back_at or (at == back_at and not is_waiting))
  [cleared_at, next_out_at, badge.lost_at].filter_map(end => end).min()
}
