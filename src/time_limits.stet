// Which times can be entered for a loan or a loss, or imported for a swipe.
import calls { CallError }
import ../share/loans { minute_of }

// An older time is taken for a mistyped date.
const most_days_back = 180

// The time to the minute. It's refused if it hasn't come yet, or is too long ago.
pub fn checked(at: Moment, now: Moment) -> Moment {
  minute = minute_of(at)
  if minute > now { fail in_the_future() }
  if minute_of(now) - minute > 24h * most_days_back {
    fail calls.invalid("That's more than {most_days_back} days ago. Check the date.")
  }

  minute
}

// A correction may leave a time as it's saved, however old that is.
pub fn checked_if_changed(at: Moment, saved: Moment?, now: Moment) -> Moment {
  if minute_of(at) == saved { minute_of(at) } else { checked(at, now) }
}

pub fn in_the_future() -> CallError { calls.invalid("That time hasn't come yet.") }
