// One badge's history as it now stands, in the order that things happened.
import server/backend { User }
import ../share/entries { Kind }
import ../share/loans { Loan }
import ../share/workers { Named }
import ./access
import ./cards { Card }
import ./log { SignedEntry }
import ./past { Past }
import ./state { State }

// `by`, `entered_at` and `note` are from the entry that made the event what it is now.
pub data Event {
  kind: Kind,
  at: Moment,
  worker: Named? = none,
  by: Text,
  entered_at: Moment,
  note: Text,
  is_corrected: Bool,
  is_lapse: Bool = false,
}

pub data Timeline { card: Card, events: List<Event> }

export query of_badge(user: User, db: State, number: Int) -> Timeline {
  access.permit(user, :investigate)
  card = cards.card_of(db, number)
  history = past.of_badge(user, db, number)
  var events = List<Event>()
  for i, (id, loan) in history.loans {
    entries = history.entries.filter(it => it.entry.loan?.id == id)
    events.append(history.clearances[i].map(it => event_from(it.signed, :cleared, it.at)))
    events.append(events_of_loan(db.named(loan.worker), loan, entries, history.is_lapse(i)))
  }

  events.append(events_after_loans(card, history))

  // The sort is stable, so events in the same minute stay as they were arranged above.
  Timeline { card, events: events.sorted_by(event => event.at) }
}

// The last clearances, and the loss if it ended no loan, in the order that they were entered.
fn events_after_loans(card: Card, history: Past) -> List<Event> {
  var last = history.clearances[history.loans.size].map(it => (copy it.signed, it.at))
  if card.status is :lost and card.lost_by is none {
    report = history.entries.last_where(it => it.entry.kind is :lost) else panic("a loss is logged")
    last.push((report, card.since else panic("a loss has a time")))
  }

  last.sort_by(((signed, _)) => signed.id[..])
  last.map(((signed, at)) => event_from(signed, signed.entry.kind, at))
}

// `entries` are those about this loan.
fn events_of_loan(
  worker: Named,
  loan: Loan,
  entries: [SignedEntry],
  is_lapse: Bool,
) -> List<Event> {
  start = last_to_change(
    entries,
    (before, after) => (before.worker, before.out_at) != (after.worker, after.out_at),
  )
  var events: List<Event> = [
    Event { ..event_from(start, :handed_out, loan.out_at), worker, is_lapse },
  ]
  if loan.ended_at() is some(at) {
    end = last_to_change(entries, (before, after) => before.ending != after.ending)
    events.push(Event {
      ..event_from(end, if loan.ending is :lost(_) { :lost } else { :returned }, at),
      worker,
    })
  }

  events
}

fn last_to_change(entries: [SignedEntry], differs: fn(Loan, Loan) -> Bool) -> SignedEntry {
  entries.last_where(it => match (it.entry.loan?.before, it.entry.loan?.after) {
    (some(before), some(after)) => differs(before, after)
    else => true
  }) else panic("every loan begins with an entry")
}

fn event_from(signed: SignedEntry, kind: Kind, at: Moment) -> Event {
  entry = signed.entry
  Event {
    kind,
    at,
    by: signed.by,
    entered_at: entry.entered_at,
    note: entry.note,
    is_corrected: entry.kind != kind,
  }
}
