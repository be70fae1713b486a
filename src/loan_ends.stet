// Which entry of the log gave a loan its end. Times are only kept to the minute, so that entry's
// place says whether the loan ended before or after something else in the same minute.
//
// It's found in two ways, since a clerk may not open the log's entries, but does get cards.
// - `from_entries` reads them, for past.stet, whose answers are for officers and supervisors.
// - `from_indexes` only searches the log's indexes, for opened_door.stet.
//
// They differ when a loss is corrected away from the minute that ended its loan, and then back. The
// first gives the correction that moved it back, and the second the entry that first gave that
// minute. Both answers can be seen, so neither can stand in for the other. README.md has the case
// among its known limits, and opened_door.tests tries it.
import ../share/loans { Loan }
import ./log { SignedEntry }
import ./state { State }

// When each loan ended, and the id of the entry that gave it that time. Only the last can be open.
pub fn from_entries(loans: [(Text, Loan)], entries: [SignedEntry]) -> List<(Moment, Text)> {
  var ended_by = Map<Text, Text>()

  // A return that a report replaced gets its place back when the withdrawal brings back its time.
  var replaced: (Moment?, Text?) = (none, none)
  for signed in entries {
    change = signed.entry.loan else continue
    (old_end, new_end) = (change.before?.ended_at(), change.after?.ended_at())
    if signed.entry.kind is :lost { replaced = (old_end, ended_by.get(change.id)) }
    if signed.entry.kind is :loss_withdrawn and replaced is (end, some(id)) and end == new_end {
      ended_by[change.id] = id
    } else if old_end != new_end {
      ended_by[change.id] = signed.id
    }
  }

  loans.filter_map(((id, loan)) => {
    (try loan.ended_at(), copy (ended_by.get(id) else panic("every change is logged")))
  })
}

// The key of the entry that ended this loan at `at`. A return that a withdrawal brought back keeps
// its own entry, wherever the loss was moved to, which is why `loss_moved` is only searched second.
pub fn from_indexes(db: State, id: Str, at: Moment) -> (Int, Text) {
  db.log.all_with_key(it => it.ended, (id, at)).keys().max()
    else db.log.all_with_key(it => it.loss_moved, (id, at)).keys().max()
    else panic("every change is logged")
}
