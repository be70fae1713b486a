// Where a badge was last used. It's apart from the badge's card, since clerks get that, and since a
// new swipe mustn't outdate anyone's dialog.
import text_search
import server/backend { User }
import ./access
import ./findings
import ./past
import ./state { State }

pub data LastSwipe { door: Text, at: Moment, was_lost: Bool }

// `not_shown` is for a badge that's neither out nor lost.
pub type LastDoor = not_shown | none_on_record | swiped(LastSwipe)

export query of_badge(user: User, db: State, number: Int) -> LastDoor {
  access.permit(user, :investigate)
  (badge, open) = (db.badge(number), db.open_loan_of(number))
  if badge.lost_at is none and open is none { return :not_shown }
  at = db.last_swipe_at(number) else return :none_on_record
  if open is some((_, loan)) and at < loan.out_at { return :none_on_record }

  in_that_minute = db.swipes.all().under(number).from((number, at, "")).values()
  first = in_that_minute.min_by(swipe => text_search.fold(swipe.door))
    else panic("a swipe has just been found")
  finding = findings.finding_at(past.of_badge(user, db, number), badge.lost_at, at)
  :swiped(LastSwipe { door: first.door, at, was_lost: finding is :lost })
}
