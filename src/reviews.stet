// An officer accepts the findings of some of one badge's swipes.
import calls
import server/backend { Tx, User }
import server/private_rows { Private }
import ../share/outdated { outdated }
import ../share/swipes { Finding, ReviewNote, SwipeKey }
import ./access
import ./findings
import ./past
import ./state { Review, State, Swipe }

// `shown` has each swipe in the form, with the finding that it had there.
export mutation accept(
  user: User,
  edit db: State,
  edit tx: Tx,
  number: Int,
  shown: List<(SwipeKey, Finding)>,
  note: ReviewNote,
) {
  claim identical(db.loans, old db.loans) and identical(db.badges, old db.badges)
  claim if succeeds {
    every pair in shown { db.swipes.row(pair.0)?.reviewed_as == pair.1 }
  }

  claim every key: SwipeKey {
    db.swipes.row(key) == (old db).swipes.row(key) or any pair in shown { pair.0 == key }
  }

  access.permit(user, :secure)
  times = shown.map(((key, _)) => key.1)
  (some(from), some(to)) =
    (times.min(), times.max()) else fail calls.invalid("There's nothing to review.")
  (badge, history) = (db.badge(number), past.of_badge(user, db, number))
  spec original = db.swipes
  for (key, finding) in shown {
    invariant every other: SwipeKey {
      (earlier, saved) = (original.row(other), db.swipes.row(other))
      (saved?.door, saved?.imported_as) == (earlier?.door, earlier?.imported_as)
        and (saved == earlier or (other.0 == number and saved?.reviewed_as is not none))
    }

    if key.0 != number { fail calls.invalid("Review one badge's swipes at a time.") }
    swipe = db.swipes.get(key) else fail calls.invalid("There's no such swipe.")
    if finding != findings.finding_at(history, badge.lost_at, key.1) {
      fail outdated("A finding has just changed, so nothing was reviewed. Look again.")
    }

    if not swipe.needs_review(finding) {
      fail outdated("Someone else has just reviewed one of these. Look again.")
    }

    db.swipes.put(key, Swipe { ..swipe, reviewed_as: finding })
  }

  review = Review { count: shown.size, from, to, note: note.trim(), entered_at: tx.now }
  db.reviews.insert((number, tx.new_id()), Private(tx.user_id, review))
}
