// The whole stock at once, for an officer: who had what around a time, and where a clearance was
// missed.
import fields
import server/backend { Now, User }
import ../share/badges { Zoom }
import ../share/loans { minute_of }
import ../share/workers { Named }
import ./access
import ./lookup
import ./spans { Span }
import ./state { State }

pub data Lane { key number: Int, holder: Named?, spans: List<Span> }

// `at` is the time that each lane's `holder` is for.
pub data Chart { at: Moment, now: Moment, zoom: Zoom, lanes: List<Lane> }

export query chart(user: User, db: State, now: Now, at: Moment?, zoom: Zoom) -> Chart {
  access.permit(user, :investigate)
  minute = minute_of(min(at else now, now))

  // The page draws whole days of its own time zone, so it's sent a little more than it needs.
  reach = 24h * (zoom.days + 1)
  lanes = db.badges.all().keys().map(number => Lane {
    number,
    holder: lookup.loan_at(db, number, minute).map(loan => db.named(loan.worker)),
    spans: spans.spans_of(user, db, number)
      .filter(span => span.from <= minute + reach and (span.to else now) >= minute - reach),
  })

  Chart { at: minute, now: minute_of(now), zoom, lanes }
}

pub data Lapse { id: Text, number: Int, worker: Named, out_at: Moment }

pub Lapse is fields.Fields

// The loans that began before their badge had been cleared.
export query lapses(user: User, db: State) -> List<Lapse> {
  access.permit(user, :investigate)
  var found = List<Lapse>()
  for number in db.badges.all().keys() {
    for i, span in spans.spans_of(user, db, number) {
      if span.is_lapse and span.worker is some(worker) {
        found.push(Lapse { id: "{number}-{i}", number, worker, out_at: span.from })
      }
    }
  }

  found
}
