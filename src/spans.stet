// A badge's past, as stretches of time. Between them it was at the desk, and ready.
import server/backend { User }
import ../share/badges { Status }
import ../share/workers { Named }
import ./past
import ./state { State }

pub data Span {
  status: Status,
  from: Moment,
  to: Moment?,             // This is none if it's still going on.
  worker: Named?,          // who had it, or had just returned it
  is_lapse: Bool = false,  // It went out before it had been cleared.
}

pub fn spans_of(user: User, db: State, number: Int) -> List<Span> {
  (badge, history) = (db.badge(number), past.of_badge(user, db, number))
  var spans = List<Span>()
  for i, (_, loan) in history.loans {
    worker = db.named(loan.worker)
    is_lapse = history.is_lapse(i)
    spans.push(Span { status: :out, from: loan.out_at, to: loan.ended_at(), worker, is_lapse })
    if loan.ending is :returned(back_at) {
      // A returned badge waits until it's cleared, goes out again or is lost.
      next_out_at = history.loans.get(i + 1).map(((_, next)) => next.out_at)
      to = [history.cleared_after(i), next_out_at, badge.lost_at].filter_map(end => end).min()
      if to != back_at {
        spans.push(Span { status: :to_clear, from: back_at, to, worker })
      }
    }
  }

  if badge.lost_at is some(from) {
    spans.push(Span { status: :lost, from, to: none, worker: none })
  }

  spans
}
