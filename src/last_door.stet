// Where a badge was last used. It's apart from the badge's card, since clerks get that, and since a
// new swipe mustn't outdate anyone's dialog.
import text_search
import server/backend { User }
import ../share/swipes { SwipeKey }
import ./access
import ./findings
import ./past
import ./roles
import ./state { State }

pub data LastSwipe { door: Text, at: Moment, was_lost: Bool }

// `not_shown` is for a badge that's neither out nor lost.
pub type LastDoor = not_shown | none_on_record | swiped(LastSwipe)

export query of_badge(user: User, db: State, number: Int) -> LastDoor {
  claim succeeds
    == (roles.is_officer_or_supervisor(user.role) and db.badges.row(number) is not none)

  spec is_lost = db.badges.row(number)?.lost_at is not none
  claim if succeeds { (result is :not_shown) == not (is_lost or db.is_out(number)) }
  claim if succeeds and result is :none_on_record {
    every key: SwipeKey {
      if key.0 == number and db.swipes.row(key) is not none {
        not is_lost and is_out_since(db, number, start => key.1 < start)
      }
    }
  }

  claim if succeeds and result is :swiped(last) {
    is_lost or is_out_since(db, number, start => start <= last.at)
  }

  // The harm would be a search that began at a door which the badge never opened, or has moved on
  // from.
  claim if succeeds and result is :swiped(last) {
    any key: SwipeKey {
      key.0 == number and key.1 == last.at and db.swipes.row(key)?.door == last.door
    }
  }

  claim if succeeds and result is :swiped(last) {
    every key: SwipeKey {
      if key.0 == number and db.swipes.row(key) is not none { key.1 <= last.at }
    }
  }

  claim if succeeds and result is :swiped(last) and last.was_lost {
    db.badges.row(number)?.lost_at is some(since) and since <= last.at
  }

  access.permit(user, :investigate)
  (badge, latest) = (db.badge(number), db.last_swipe_at(number))
  if badge.lost_at is none {
    (_, loan) = db.open_loan_of(number) else return :not_shown
    if latest is some(swiped) and swiped < loan.out_at { return :none_on_record }
  }

  at = latest else return :none_on_record

  finding = findings.finding_at(past.of_badge(user, db, number), badge.lost_at, at)
  :swiped(LastSwipe { door: first_door_at(db, number, at), at, was_lost: finding is :lost })
}

// Of the doors that the badge opened in that minute, the first in the alphabet.
fn first_door_at(db: State, number: Int, at: Moment) -> Text {
  claim any key: SwipeKey {
    key.0 == number and key.1 == at and db.swipes.row(key)?.door == result
  }

  swipes = db.swipes.all().under((number, at)).values()
  swipes.min_by(swipe => text_search.fold(swipe.door))?.door else panic("it has a swipe then")
}

// Whether the badge has an open loan whose start passes the test.
spec fn is_out_since(db: State, number: Int, passes: fn(Moment) -> Bool) -> Bool {
  any id: Text {
    db.loans.row(id) is some(loan)
      and loan.badge == number
      and loan.is_open()
      and passes(loan.out_at)
  }
}
