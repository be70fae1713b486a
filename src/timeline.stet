// One badge's history as it now stands, in the order that things happened.
import server/backend { User }
import ../share/entries { Kind }
import ../share/loans { Loan }
import ../share/workers { Named }
import ./access
import ./cards { Card }
import ./log { SignedEntry }
import ./spans
import ./state { State }

// `by`, `entered_at` and `note` are from the entry that made the event what it is now.
pub data Event {
  kind: Kind,
  at: Moment,
  worker: Named? = none,
  by: Text,
  entered_at: Moment,
  note: Text,
  is_corrected: Bool,
  is_lapse: Bool = false,
}

pub data Timeline { card: Card, events: List<Event> }

export query of_badge(user: User, db: State, number: Int) -> Timeline {
  access.permit(user, :investigate)
  card = cards.card_of(db, number)
  (entries, history) = (log.of_badge(user, db, number), db.history_of(number))
  cleared_at = spans.clearances_after(db.badge(number), history.map(((_, loan)) => loan))
  var events = List<Event>(), pending = entries_without_a_loan(card, entries)
  for i, (id, loan) in history {
    while pending.first() is some(next) and comes_before(next, id, loan) {
      events.push(event_without_a_loan(card, pending.remove(0)))
    }

    is_lapse = i > 0 and cleared_at[i - 1] is none
    events.append(
      events_of_loan(
        db.named(loan.worker),
        loan,
        entries.filter(it => it.entry.loan?.id == id),
        is_lapse,
      )
    )
  }

  for signed in pending { events.push(event_without_a_loan(card, signed)) }

  // The sort is stable, so events in the same minute stay as they were arranged above.
  Timeline { card, events: events.sorted_by(event => event.at) }
}

// The clearances that haven't been withdrawn, and the loss if it ended no loan.
fn entries_without_a_loan(card: Card, entries: [SignedEntry]) -> List<SignedEntry> {
  var standing = List<SignedEntry>()
  for signed in entries {
    match signed.entry.kind {
      :cleared => standing.push(signed)
      :lost if card.lost_by is none => standing.push(signed)
      :clearance_withdrawn => drop_last(edit standing, :cleared)
      :loss_withdrawn => drop_last(edit standing, :lost)
      else => {}
    }
  }

  standing
}

fn drop_last(edit entries: List<SignedEntry>, kind: Kind) {
  if entries.find_last_where(it => it.entry.kind == kind) is some(position) {
    _ = entries.remove(position)
  }
}

// If a loan began and ended in the minute of a clearance, whichever was entered first came first.
fn comes_before(signed: SignedEntry, loan_id: Str, loan: Loan) -> Bool {
  if signed.entry.kind is not :cleared { return false }
  at = signed.entry.happened_at else return false
  at < loan.out_at or (at == loan.out_at and (loan.ended_at() != at or signed.id < loan_id))
}

fn event_without_a_loan(card: Card, signed: SignedEntry) -> Event {
  at = if signed.entry.kind is :lost { card.since } else { signed.entry.happened_at }
  event_from(signed, signed.entry.kind, at else panic("a loss or a clearance has a time"))
}

// `entries` are those about this loan.
fn events_of_loan(
  worker: Named,
  loan: Loan,
  entries: [SignedEntry],
  is_lapse: Bool,
) -> List<Event> {
  start = last_to_change(
    entries,
    (before, after) => (before.worker, before.out_at) != (after.worker, after.out_at),
  )
  var events: List<Event> = [
    Event { ..event_from(start, :handed_out, loan.out_at), worker, is_lapse },
  ]
  if loan.ended_at() is some(at) {
    end = last_to_change(entries, (before, after) => before.ending != after.ending)
    events.push(Event {
      ..event_from(end, if loan.ending is :lost(_) { :lost } else { :returned }, at),
      worker,
    })
  }

  events
}

fn last_to_change(entries: [SignedEntry], differs: fn(Loan, Loan) -> Bool) -> SignedEntry {
  entries.last_where(it => match (it.entry.loan?.before, it.entry.loan?.after) {
    (some(before), some(after)) => differs(before, after)
    else => true
  }) else panic("every loan begins with an entry")
}

fn event_from(signed: SignedEntry, kind: Kind, at: Moment) -> Event {
  entry = signed.entry
  Event {
    kind,
    at,
    by: signed.by,
    entered_at: entry.entered_at,
    note: entry.note,
    is_corrected: entry.kind != kind,
  }
}
