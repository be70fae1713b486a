// The mail center's stock of badges.
import calls
import server/backend { Tx, User }
import ../share/badges { BadgeNumber }
import ./access
import ./log
import ./state { Badge, State }

// Badges are never removed, so this keeps a slip of the finger from adding thousands.
const most_at_once = 200

// Adds the badges from `first` to `last`, or just `first`, and returns how many that was.
export mutation add(
  user: User,
  edit db: State,
  edit tx: Tx,
  first: BadgeNumber,
  last: BadgeNumber?,
) -> Int {
  access.permit(user, :manage)
  end = last else first
  count = end - first + 1
  if count < 1 {
    fail calls.invalid("The last number can't be below the first.", field: "last")
  }

  if count > most_at_once {
    fail calls.invalid("Add up to {most_at_once} badges at a time.", field: "last")
  }

  spec original = db.badges
  spec original_log = db.log
  for number in first..=end {
    invariant every later in number..=end { identical(db.badges.row(later), original.row(later)) }
    invariant every other: Int {
      db.log.count_in(:under(other)) >= original_log.count_in(:under(other))
        and (identical(db.badges.row(other), original.row(other))
          or db.log.count_in(:under(other)) > original_log.count_in(:under(other)))
    }

    if db.badges.has(number) { fail calls.invalid("Badge {number} is already in stock.") }
    db.badges.insert(number, Badge {})
    log.add(edit db, edit tx, number, :added)
  }

  count
}
