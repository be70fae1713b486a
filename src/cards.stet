// Each badge as it stands now.
import calls { Seen }
import server/backend { User }
import ../share/badges { Status }
import ../share/workers { Named }
import ./opened_door
import ./state { State }

pub data Card {
  key number: Int,
  status: Status,
  last_holder: Named?,  // If it's out, they still have it.
  lost_by: Named?,      // This is none if it went missing from the desk.
  since: Moment?,       // when it was cleared, handed out, returned or lost
  needs_clearing: Bool,
  opened_door: Bool,    // That's why it waits. Clerks get this too, so it doesn't say when.
  cleared_at: Moment?,  // This is none once it has been out again, or needs another clearance.
  revision: Int,        // This goes up with every entry about the badge.
}

export query all(_user: User, db: State) -> List<Card> {
  claim succeeds and result.map(card => card.number) == db.badges.all().keys()
  claim succeeds and every card in result { card.shows_status_in(db) and card.shows_holder_in(db) }

  db.badges.all().keys().map(number => card_of(db, number))
}

// Any other badge is waiting to be cleared.
spec fn Card.shows_status_in(self, db: State) -> Bool {
  is_lost = db.badges.row(@number)?.lost_at is not none
  (@status is :ready) == db.may_offer(@number)
    and (@status is :lost) == is_lost
    and (@status is :out) == (db.is_out(@number) and not is_lost)
}

spec fn Card.shows_holder_in(self, db: State) -> Bool {
  @status is not :out or any id: Text {
    db.loans.row(id) is some(loan)
      and loan.badge == @number
      and loan.ending is :still_out
      and @last_holder?.staff_number == loan.worker
      and @since == loan.out_at
  }
}

pub fn card_of(db: State, number: Int) -> Card {
  claim succeeds == (db.badges.row(number) is not none)
  claim if succeeds { result.number == number and result.shows_status_in(db) }
  claim if succeeds { result.shows_holder_in(db) }

  (badge, history) = (db.badge(number), db.history_of(number).map(((_, loan)) => loan))
  status = db.status(number) else panic("the badge has just been found")
  latest = history.last_where(loan => loan.is_open() or status is not :out)
  prove if status is :out {
    any loan in history { loan.is_open() }
  }

  prove if latest is some(loan) {
    any id: Text { db.loans.row(id) == loan and loan.badge == number }
  }

  needs_clearing = status is :to_clear or (status is :lost and badge.needs_clearing)
  says_opened_door = opened_door.is_shown(db, number, badge, status)
  Card {
    number,
    status,
    last_holder: latest.map(loan => db.named(loan.worker)),
    lost_by: history
      .first_where(loan => loan.ending is :lost(_))
      .map(loan => db.named(loan.worker)),
    since: match status {
      :ready => badge.clearances.max()
      :out => latest?.out_at
      :to_clear => if says_opened_door { none } else { latest?.ended_at() }
      :lost => badge.lost_at
    },
    needs_clearing,
    opened_door: says_opened_door,
    cleared_at: if needs_clearing or status is :out { none } else { badge.clearances.max() },
    revision: db.log.count_under(number),
  }
}

// Returns the card that someone is acting on, unless it has changed since it was on their screen.
// With `unless_sent_back`, it doesn't count that an import has sent a lost badge back.
pub fn unchanged(db: State, seen: Seen<Card>, unless_sent_back: Bool = false) -> Card {
  card = card_of(db, seen.value.number)
  is_excused = unless_sent_back
    and card.status is :lost
    and seen.value.revision == card.revision - 1
    and opened_door.is_latest_entry(db, card.number)
  if not is_excused {
    seen.check_unchanged(card, message: "Someone else has just changed this. {card.summary()}")
  }

  card
}

pub fn Card.summary(self) -> Text {
  match @status {
    :ready => "Badge {@number} is ready to hand out."
    :out => "Badge {@number} is with {@last_holder?.name else "someone"}."
    :to_clear if @opened_door => "Badge {@number} opened a door, and is waiting to be cleared."
    :to_clear => "Badge {@number} is back, and is waiting to be cleared."
    :lost => "Badge {@number} has been reported lost."
  }
}
