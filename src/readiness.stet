// Whether a badge is safe to hand out.
import ../share/badges { Status }
import ../share/loans { Loan }
import ./state { Badge }

// `history` is all of the badge's loans, in any order.
pub fn status_of(badge: Badge, history: [Loan], last_swipe_at: Moment?) -> Status {
  // A badge is ready exactly when the brief allows, unless it's waiting for an officer anyway.
  claim (result is :ready)
    == (badge.lost_at is none
      and not badge.needs_clearing
      and every loan in history {
        loan.ending is :returned(back) and any cleared in badge.clearances { back <= cleared }
      }
      and if last_swipe_at is some(swiped) {
        any cleared in badge.clearances { swiped <= cleared }
      })

  // The harm would be a card that still opens doors for its last holder. Whenever anyone had a
  // ready badge, it has been cleared since.
  claim if result is :ready {
    every loan in history {
      every at: Moment {
        if loan.covers(at) {
          any cleared in badge.clearances { at < cleared }
        }
      }
    }
  }

  if badge.lost_at is not none { return :lost }
  if history.any(loan => loan.is_open()) { return :out }
  if badge.needs_clearing { return :to_clear }

  // An import leaves such a badge waiting, but the clock may be set back before it's cleared.
  if last_swipe_at is some(swiped) and badge.clearances.all(cleared => cleared < swiped) {
    return :to_clear
  }

  if history.all(loan => was_cleared_after(badge, loan)) { :ready } else { :to_clear }
}

fn was_cleared_after(badge: Badge, loan: Loan) -> Bool {
  loan.ending is :returned(back) and badge.clearances.any(cleared => back <= cleared)
}
