// Who held a badge at a given time, and what the record used to say about it.
import server/backend { Now, User }
import ../share/entries { Kind }
import ../share/loans { Loan, minute_of }
import ../share/workers { Named }
import ./access
import ./log
import ./roles
import ./spans
import ./state { State }

// Where a badge was at the time that was asked about. A swipe gets a `Finding`, which says less.
pub type Whereabouts =
  | held(worker: Named, from: Moment, to: Moment?)
  | uncleared(returned_by: Named, since: Moment)
  | lost(since: Moment)
  | nobody
  | in_the_future
  | no_such_badge

// An entry that was made afterward, and changed the answer.
pub data Revision { was: Named?, kind: Kind, by: Text, entered_at: Moment, note: Text }

pub data Answer {
  number: Int,
  at: Moment,
  finding: Whereabouts,
  gave_it_up: List<Named> = [],  // Their loans ended in that very minute.
  revisions: List<Revision> = [],
}

// With no `at`, this is about the present. It gives none until a badge is named.
export query who_held(user: User, db: State, now: Now, badge: Int?, at: Moment?) -> Answer? {
  claim succeeds == roles.is_officer_or_supervisor(user.role)
  claim if succeeds and badge is some(asked) {
    result is some(answer)
      and answer.number == asked
      and answer.at == minute_of(at else now)
      and if db.badges.row(asked) is none {
        answer.finding is :no_such_badge
      } else if answer.at > now {
        answer.finding is :in_the_future
      } else {
        names_the_holder(db, asked, answer.at, answer.finding)
      }
  }

  access.permit(user, :investigate)
  (number, minute) = (try badge, minute_of(at else now))
  if not db.badges.has(number) {
    return Answer { number, at: minute, finding: :no_such_badge }
  }

  if minute > now {
    return Answer { number, at: minute, finding: :in_the_future }
  }

  ended_then = db.history_of(number).filter(((_, loan)) => loan.ended_at() == minute)
  Answer {
    number,
    at: minute,
    finding: whereabouts_at(user, db, number, minute),
    gave_it_up: ended_then.map(((_, loan)) => db.named(loan.worker)),
    revisions: revisions_of(user, db, number, minute),
  }
}

// A worker is named, with their saved name and times, exactly if a saved loan says that they had
// it.
spec fn names_the_holder(db: State, number: Int, at: Moment, found: Whereabouts) -> Bool {
  match found {
    :held(worker, from, to) => any id: Text {
      db.loans.row(id) is some(loan)
        and loan.badge == number
        and loan.covers(at)
        and (loan.worker, loan.out_at, loan.ended_at()) == (worker.staff_number, from, to)
        and db.workers.row(loan.worker)?.name == worker.name
    }
    :uncleared(_, _) | :lost(_) | :nobody => every id: Text {
      if db.loans.row(id) is some(loan) and loan.badge == number { not loan.covers(at) }
    }
    :in_the_future | :no_such_badge => false
  }
}

pub fn loan_at(db: State, number: Int, at: Moment) -> Loan? {
  // It finds a saved loan of that badge which covers that time, and only finds none if there's
  // none.
  claim if result is some(found) {
    found.badge == number and found.covers(at) and any id: Text { db.loans.row(id) == found }
  } else {
    every id: Text {
      if db.loans.row(id) is some(loan) and loan.badge == number { not loan.covers(at) }
    }
  }

  for id in db.loans.all_with_key(it => it.badge, number).keys() {
    if db.loans.get(id) is some(loan) and loan.covers(at) { return loan }
  }

  none
}

fn whereabouts_at(user: User, db: State, number: Int, at: Moment) -> Whereabouts {
  if loan_at(db, number, at) is some(loan) {
    return :held(db.named(loan.worker), loan.out_at, loan.ended_at())
  }

  for span in spans.spans_of(user, db, number) {
    if at < span.from or (span.to is some(end) and end <= at) { continue }
    if span.status is :lost { return :lost(span.from) }
    if span.worker is some(worker) { return :uncleared(worker, span.from) }
  }

  :nobody
}

// Replays the log. Loans never overlapped at any point in it, so there was always just one answer.
fn revisions_of(user: User, db: State, number: Int, at: Moment) -> List<Revision> {
  var holder: Text? = none, revisions = List<Revision>()
  for signed in log.of_badge(user, db, number) {
    entry = signed.entry
    change = entry.loan else continue
    was = copy holder
    if change.before is some(loan) and loan.covers(at) { holder = none }
    if change.after is some(loan) and loan.covers(at) { holder = loan.worker }
    if holder != was and minute_of(entry.entered_at) > at {
      revisions.push(Revision {
        was: was.map(worker => db.named(worker)),
        kind: entry.kind,
        by: signed.by,
        entered_at: entry.entered_at,
        note: entry.note,
      })
    }
  }

  revisions
}
