// The log, newest first, a page at a time.
import fields
import extra/data_table { Query, ServerPage }
import server/backend { User }
import server/private_rows { Private }
import ../share/entries { Kind }
import ../share/swipes { RowCounts }
import ./access
import ./account
import ./checks { HolderChange }
import ./list_query { Asked, has_word }
import ./loan_list { ShownLoan }
import ./log { SignedEntry }
import ./state { Check, Import, Rename, Review, State }

pub data Renamed { staff_number: Text, from: Text, to: Text }

pub data Reviewed { count: Int, from: Moment, to: Moment }

pub data ShownEntry {
  key id: Text,
  badge: Int?,  // This is none for a rename or an import.
  kind: Kind,
  by: Text,
  entered_at: Moment,
  happened_at: Moment? = none,
  before: ShownLoan? = none,
  after: ShownLoan? = none,
  note: Text = "",
  checked: HolderChange? = none,
  renamed: Renamed? = none,
  imported: RowCounts? = none,
  reviewed: Reviewed? = none,
}

pub ShownEntry is fields.Fields

// `badge` limits it to that badge's entries. A search for its number would find others too.
export query page(
  user: User,
  db: State,
  query: Query,
  badge: Int? = none,
) -> ServerPage<ShownEntry> {
  claim if succeeds and badge is some(number) {
    every row in result.rows { row.badge == number }
  }

  access.permit(user, :investigate)
  Asked { words, ticked: kinds, .. } = list_query.read(query, "kind")
  var found = List<ShownEntry>()
  for row in db.log.all_by(it => it.order).reversed() {
    (number, id) = row.key()
    found.push(shown(db, number, log.open(user, db, id, row.value())))
  }

  for row in db.checks.all() { found.push(shown_check(user, db, row.key(), row.value())) }
  for row in db.renames.all() { found.push(shown_rename(user, db, row.key(), row.value())) }
  for row in db.imports.all() { found.push(shown_import(user, db, row.key(), row.value())) }
  for row in db.reviews.all() { found.push(shown_review(user, db, row.key(), row.value())) }
  found.retain(line => badge is none or line.badge == badge)
  found.retain(line => kinds.is_empty() or kinds.has(line.kind.name))
  found.retain(line => words.all(word => line.matches(word)))
  found.sort_with((line, other) => line.id > other.id)
  query.page_of(found)
}

fn shown(db: State, badge: Int, signed: SignedEntry) -> ShownEntry {
  SignedEntry { id, by, entry } = signed
  loan_id = entry.loan?.id else ""
  ShownEntry {
    id,
    badge,
    kind: entry.kind,
    by,
    entered_at: entry.entered_at,
    happened_at: entry.happened_at,
    before: (entry.loan?.before).map(loan => loan_list.shown(db, loan_id, loan)),
    after: (entry.loan?.after).map(loan => loan_list.shown(db, loan_id, loan)),
    note: entry.note,
  }
}

fn shown_check(user: User, db: State, key: (Int, Text), stored: Private<Check>) -> ShownEntry {
  Check { id, entered_at } = access.entry(user, stored)
  ShownEntry {
    id,
    badge: key.0,
    kind: :checked,
    by: account.name_of(db, stored.owner),
    entered_at,
    checked: checks.shown(user, db, key, db.log.get(key) else panic("only an entry is checked")),
  }
}

fn shown_rename(user: User, db: State, key: (Text, Text), stored: Private<Rename>) -> ShownEntry {
  Rename { from, to, entered_at } = access.entry(user, stored)
  ShownEntry {
    id: key.1,
    badge: none,
    kind: :renamed,
    by: account.name_of(db, stored.owner),
    entered_at,
    renamed: Renamed { staff_number: key.0, from, to },
  }
}

fn shown_import(user: User, db: State, id: Str, stored: Private<Import>) -> ShownEntry {
  Import { counts, entered_at } = access.entry(user, stored)
  by = account.name_of(db, stored.owner)
  ShownEntry { id, badge: none, kind: :imported, by, entered_at, imported: counts }
}

fn shown_review(user: User, db: State, key: (Int, Text), stored: Private<Review>) -> ShownEntry {
  Review { count, from, to, note, entered_at } = access.entry(user, stored)
  ShownEntry {
    id: key.1,
    badge: key.0,
    kind: :reviewed,
    by: account.name_of(db, stored.owner),
    entered_at,
    note,
    reviewed: Reviewed { count, from, to },
  }
}

fn ShownEntry.matches(self, word: Str) -> Bool {
  if word.to_int() is some(number) and @badge == number { return true }
  if @before is some(loan) and loan.matches(word) { return true }
  if @after is some(loan) and loan.matches(word) { return true }
  if @renamed is some(worker) and worker.matches(word) { return true }
  for holder in [@checked?.from, @checked?.to] {
    if holder is some(worker) and has_word(worker.label(), word) { return true }
  }

  has_word(@by, word) or has_word(@note, word)
}

fn Renamed.matches(self, word: Str) -> Bool {
  has_word(@from, word) or has_word(@to, word) or has_word("({@staff_number})", word)
}
