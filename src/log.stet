// The log says who entered what, and when. It only grows, so it has what the record said before
// each correction.
import server/backend { Tx, User }
import server/private_rows { Private }
import ../share/entries { Kind }
import ./access
import ./account
import ./state { Entry, LoanChange, State, unsealed }

pub fn add(
  edit db: State,
  edit tx: Tx,
  number: Int,
  kind: Kind,
  happened_at: Moment? = none,
  loan: LoanChange? = none,
  note: Str = "",
) {
  proved require if happened_at is some(at) { at <= tx.now }
  claim db.log.count_in(:under(number)) == (old db.log).count_in(:under(number)) + 1
  claim every other: Int {
    db.log.count_in(:under(other)) >= (old db.log).count_in(:under(other))
  }

  claim every key: (Int, Text) {
    if (old db.log).row(key) is some(stored) { identical(db.log.row(key), some(stored)) }
  }

  claim any key: (Int, Text) {
    key.0 == number
      and (old db.log).row(key) is none
      and db.log.row(key) is some(stored)
      and unsealed(stored).kind == kind
      and identical(unsealed(stored).loan, loan)
  }

  entry = Entry { kind, entered_at: tx.now, happened_at, loan, note: note.trim() }
  db.log.insert((number, tx.new_id()), Private(tx.user_id, entry))
}

// An entry, with the name of whoever made it.
pub data SignedEntry { id: Text, by: Text, entry: Entry }

pub fn open(user: User, db: State, id: Str, stored: Private<Entry>) -> SignedEntry {
  SignedEntry { id, by: account.name_of(db, stored.owner), entry: access.entry(user, stored) }
}

// A badge's entries, in the order that they were made.
pub fn of_badge(user: User, db: State, number: Int) -> List<SignedEntry> {
  db.log.all().under(number).to_list().map(((key, stored)) => open(user, db, key.1, stored))
}
