// The log, newest first, a page at a time.
import fields
import text_search
import extra/data_table { Query, ServerPage }
import server/backend { User }
import ../share/entries { Kind }
import ./access
import ./list_query { Asked }
import ./loan_list { ShownLoan }
import ./log { SignedEntry }
import ./state { State }

pub data ShownEntry {
  key id: Text,
  badge: Int,
  kind: Kind,
  by: Text,
  entered_at: Moment,
  happened_at: Moment?,
  before: ShownLoan?,
  after: ShownLoan?,
  note: Text,
}

pub ShownEntry is fields.Fields

export query page(user: User, db: State, query: Query) -> ServerPage<ShownEntry> {
  access.permit(user, :investigate)
  Asked { words, ticked: kinds, .. } = list_query.read(query, "kind")
  var found = List<ShownEntry>()
  for row in db.log.all_by(it => it.order).reversed() {
    (number, id) = row.key()
    line = shown(db, number, log.open(user, db, id, row.value()))
    if (kinds.is_empty() or kinds.has(line.kind.name)) and words.all(word => line.matches(word)) {
      found.push(line)
    }
  }

  query.page_of(found)
}

fn shown(db: State, badge: Int, signed: SignedEntry) -> ShownEntry {
  SignedEntry { id, by, entry } = signed
  loan_id = entry.loan?.id else ""
  ShownEntry {
    id,
    badge,
    kind: entry.kind,
    by,
    entered_at: entry.entered_at,
    happened_at: entry.happened_at,
    before: (entry.loan?.before).map(loan => loan_list.shown(db, loan_id, loan)),
    after: (entry.loan?.after).map(loan => loan_list.shown(db, loan_id, loan)),
    note: entry.note,
  }
}

fn ShownEntry.matches(self, word: Str) -> Bool {
  if @before is some(loan) and loan.matches(word) { return true }
  if @after is some(loan) and loan.matches(word) { return true }
  if word.to_int() is some(number) { return @badge == number }
  text_search.contains(@by, word) or text_search.contains(@note, word)
}
