// The log says who entered what, and when. It only grows, so it has what the record said before
// each correction.
import server/backend { Tx }
import server/private_rows { Private }
import ../share/entries { Kind }
import ./state { Entry, LoanChange, State }

pub fn add(
  edit db: State,
  edit tx: Tx,
  number: Int,
  kind: Kind,
  happened_at: Moment? = none,
  loan: LoanChange? = none,
  note: Str = "",
) {
  entry = Entry { kind, entered_at: tx.now, happened_at, loan, note: note.trim() }
  db.log.insert((number, tx.new_id()), Private(tx.user_id, entry))
}
