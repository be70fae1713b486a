// A badge's past, as stretches of time. Between them it was at the desk, and ready.
import ../share/badges { Status }
import ../share/loans { Loan }
import ../share/workers { Named }
import ./state { Badge, State }

pub data Span {
  status: Status,
  from: Moment,
  to: Moment?,             // This is none if it's still going on.
  worker: Named?,          // who had it, or had just returned it
  is_lapse: Bool = false,  // It went out before it had been cleared.
}

pub fn spans_of(db: State, number: Int) -> List<Span> {
  (badge, history) = (db.badge(number), db.history_of(number).map(((_, loan)) => loan))
  cleared_at = clearances_after(badge, history)
  var spans = List<Span>()
  for i, loan in history {
    worker = db.named(loan.worker)
    is_lapse = i > 0 and cleared_at[i - 1] is none
    spans.push(Span { status: :out, from: loan.out_at, to: loan.ended_at(), worker, is_lapse })
    if loan.ending is :returned(back_at) {
      // A returned badge waits until it's cleared, goes out again or is lost.
      to = [cleared_at[i], history.get(i + 1)?.out_at, badge.lost_at].filter_map(end => end).min()
      if to != back_at {
        spans.push(Span { status: :to_clear, from: back_at, to, worker })
      }
    }
  }

  if badge.lost_at is some(from) {
    spans.push(Span { status: :lost, from, to: none, worker: none })
  }

  spans
}

// For each loan, when the badge was cleared between it and the next. A clearance counts for only
// one return, since a badge can be cleared, go out and come back within a minute.
pub fn clearances_after(badge: Badge, history: [Loan]) -> List<Moment?> {
  var unused = copy badge.clearances, found = List<Moment?>()
  for i, loan in history {
    next_out_at = history.get(i + 1)?.out_at

    // If it's waiting now, a clearance in the minute of its last return came before that return.
    is_waiting = next_out_at is none and badge.needs_clearing
    position = unused.find_where(at => {
      back_at = loan.ended_at() else return false
      back_at <= at <= (next_out_at else at) and not (is_waiting and at == back_at)
    })

    found.push(if position is some(first) { unused.remove(first) } else { none })
  }

  found
}
