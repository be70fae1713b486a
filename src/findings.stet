// Where the record puts a badge in the minute of a swipe. It's worked out each time that it's asked
// for, so no correction can leave it behind.
import server/backend { User }
import ../share/swipes { Finding, SwipeKey }
import ./past { Past }
import ./state { State, Swipe }

pub data Judged { key: SwipeKey, swipe: Swipe, finding: Finding }

pub fn Judged.needs_review(self) -> Bool { @swipe.needs_review(@finding) }

// Each of a badge's swipes with its finding, oldest first.
pub fn of_badge(user: User, db: State, number: Int) -> List<Judged> {
  claim if succeeds {
    every key: SwipeKey {
      if key.0 == number and db.swipes.row(key) is some(swipe) {
        any judged in result {
          judged.key == key and judged.swipe == swipe and is_borne_out(db, key, judged.finding)
        }
      }
    }
  }

  swipes = db.swipes.all().under(number).to_list()
  if swipes.is_empty() { return [] }
  (badge, history) = (db.badge(number), past.of_badge(user, db, number))
  swipes.map(((key, swipe)) => Judged {
    key,
    swipe,
    finding: finding_at(history, badge.lost_at, key.1),
  })
}

// Whether the saved loans and losses bear a finding out. The harm would be a lost badge's swipe
// that passed for anything else, or one that was put down to a worker who didn't have the badge.
pub spec fn is_borne_out(db: State, key: SwipeKey, finding: Finding) -> Bool {
  (number, at, _) = key
  is_lost = db.badges.row(number)?.lost_at is some(since) and since <= at
  match finding {
    :held(worker) => any id: Text {
      db.loans.row(id) is some(loan)
        and (loan.badge, loan.worker) == (number, worker)
        and (loan.covers(at) or (loan.ending == :returned(at) and not is_lost))
    }
    :lost => is_lost
    :uncleared(_) | :at_desk => not is_lost
  }
}

// This is a lookup's answer, apart from the minute of a return. A badge may have thousands of
// swipes, so it takes a past that has been read once, and doesn't walk that.
pub fn finding_at(history: Past, lost_at: Moment?, at: Moment) -> Finding {
  begun = history.loans.partition_point(((_, loan)) => loan.out_at <= at)
  is_lost = lost_at is some(since) and since <= at
  if begun == 0 {
    return if is_lost { :lost } else { :at_desk }
  }

  loan = history.loans[begun - 1].1
  if loan.covers(at) { return :held(loan.worker) }
  if is_lost { return :lost }

  // Whoever returned it may have used it on their way to the desk.
  if loan.ending == :returned(at) { return :held(loan.worker) }
  is_cleared = history.cleared_after(begun - 1) is some(cleared) and cleared <= at
  if is_cleared { :at_desk } else { :uncleared(loan.worker) }
}
