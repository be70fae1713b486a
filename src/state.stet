// What the server saves. rules.stet has what every change to it must obey.
part rules

import calls
import server/members
import server/private_rows { Private }
import server/saved_state { Checks, Tx }
import server/store
import ../share/badges { Status }
import ../share/entries { Kind }
import ../share/loans { Loan, minute_of }
import ../share/swipes { Finding, RowCounts, SwipeKey }
import ../share/workers { Named, WorkerName }
import ./readiness
import ./roles { Role }

// A form shows the message that follows each `where`.
pub type UserName = Text
  where not it.is_blank() and it.char_count() <= 100, "Enter a name of up to 100 characters."

pub data Badge {
  // When an officer confirmed that it was cleared from the doors, oldest first.
  clearances: List<Moment> = [],
  // Only a new clearance turns this off. Times alone wouldn't do, since a clerk can change those.
  needs_clearing: Bool = false,
  lost_at: Moment? = none,
  // These two are for opened_door.stet. The first is how many of its standing clearances came
  // before the import that last sent it back.
  opened_door_after: Int? = none,
  // Whether that import came after the report of its present loss.
  opened_door_while_lost: Bool = false,
}

pub data Worker { name: WorkerName, has_left: Bool = false }

pub data LoanIndexes { badge: store.Index<Int>, worker: store.Index<Text> }

pub LoanIndexes is store.Indexes<Text, Loan> {
  fn add_keys(edit self, _id: Text, loan: Loan) {
    @badge.add(loan.badge)
    @worker.add(loan.worker)
  }
}

// `before` is none for a new loan, and `after` for one that's struck out.
pub data LoanChange { id: Text, before: Loan?, after: Loan? }

// Who had the badge by this loan just before the change was saved, and just after.
pub fn LoanChange.holders(self) -> (Text?, Text?) { (@before?.holder(), @after?.holder()) }

pub data Entry {
  kind: Kind,
  entered_at: Moment,
  happened_at: Moment?,  // This is none for a correction.
  loan: LoanChange?,
  note: Text,
}

// This is for the rules and for claims. main.stet keeps other code from using it.
pub fn unsealed(stored: Private<Entry>) -> Entry {
  stored.read(private_rows.read_as(stored.owner)) else panic("that reader is the entry's own")
}

pub fn Entry.needs_check(self) -> Bool {
  (from, to) = @loan?.holders() else return false
  from != to and @kind is not :handed_out | :returned | :lost | :loss_withdrawn
}

// An officer's check of an entry. `id` gives it its own place in the log's order.
pub data Check { id: Text, entered_at: Moment }

pub data Rename { from: Text, to: Text, entered_at: Moment }

pub data Swipe { door: Text, imported_as: Finding, reviewed_as: Finding? = none }

pub fn Swipe.earlier_finding(self) -> Finding { @reviewed_as else @imported_as }

// `finding` is what the record says of it now.
pub fn Swipe.needs_review(self, finding: Finding) -> Bool {
  if @reviewed_as is some(accepted) { return finding != accepted }
  finding != @imported_as or finding is not :held(_)
}

pub data Import { counts: RowCounts, entered_at: Moment }

// `from` and `to` are the times of its first and last swipes.
pub data Review { count: Int, from: Moment, to: Moment, note: Text, entered_at: Moment }

// Any code can search these, so they mustn't hold a note, a name or the time of a swipe.
pub data LogIndexes {
  order: store.Index<Text>,
  to_check: store.Index<Text>,
  cleared: store.Index<(Int, Moment)>,  // by badge and minute, even if it has been withdrawn
  sent_back: store.Index<Int>,          // by badge, for opened_door.stet
  // By loan and minute, the entries that gave it that end. Corrections of a loss are kept apart,
  // for loan_ends.stet.
  ended: store.Index<(Text, Moment)>,
  loss_moved: store.Index<(Text, Moment)>,
}

pub LogIndexes is store.Indexes<(Int, Text), Private<Entry>> {
  fn add_keys(edit self, key: (Int, Text), stored: Private<Entry>) {
    @order.add(key.1)
    entry = stored.read_for_index(@order)
    if entry.needs_check() { @to_check.add(key.1) }
    if entry.kind is :cleared and entry.happened_at is some(at) { @cleared.add((key.0, at)) }
    if entry.kind is :opened_door { @sent_back.add(key.0) }

    // Withdrawing a loss gives no new time.
    if entry.kind is not :loss_withdrawn
        and entry.loan is some(change)
        and change.after?.ended_at() is some(end)
        and change.before?.ended_at() != end {
      was_lost = change.before?.ending is some(:lost(_))
      if was_lost { @loss_moved.add((change.id, end)) } else { @ended.add((change.id, end)) }
    }
  }
}

pub type State {
  // By user id. Show these to others, and not email addresses.
  pub names: store.Table<Text, UserName> = store.Table(),
  pub badges: store.Table<Int, Badge> = store.Table(),     // by number
  pub workers: store.Table<Text, Worker> = store.Table(),  // by staff number
  // By id. These are as they stand after every correction.
  pub loans: store.Table<Text, Loan, store.InMemory, LoanIndexes> = store.Table(),
  // By badge, and then by an id that sorts after earlier ones. An entry's owner is who made it.
  pub log: store.Table<(Int, Text), Private<Entry>, store.InMemory, LogIndexes> = store.Table(),
  // By the key of the entry that was checked. These are shown in the log, but are kept apart since
  // they don't change a badge, and so mustn't outdate anyone's screen.
  pub checks: store.Table<(Int, Text), Private<Check>> = store.Table(),
  // The log's entries about workers, by staff number and then id.
  pub renames: store.Table<(Text, Text), Private<Rename>> = store.Table(),
  pub swipes: store.Table<SwipeKey, Swipe> = store.Table(),
  // The log's entries about files of swipes, by id.
  pub imports: store.Table<Text, Private<Import>> = store.Table(),
  // By badge and then id. Like checks, these are shown in the log, and change no badge.
  pub reviews: store.Table<(Int, Text), Private<Review>> = store.Table(),
}

pub State is store.Tables

pub fn State.badge(self, number: Int) -> Badge {
  @badges.get(number) else fail calls.not_found("There's no badge {number}.")
}

pub fn State.worker(self, staff_number: Str) -> Worker {
  @workers.get(staff_number) else fail calls.not_found("No worker has that staff number.")
}

pub fn State.loan(self, id: Str) -> Loan {
  @loans.get(id) else fail calls.not_found("That loan has been struck out.")
}

// For the staff number on a saved loan.
pub fn State.named(self, staff_number: Str) -> Named {
  Named {
    staff_number,
    name: @workers.get(staff_number)?.name else panic("workers are never removed"),
  }
}

// A badge's loans with their ids, in the order that they happened.
pub fn State.history_of(self, number: Int) -> List<(Text, Loan)> {
  claim every pair in result { @loans.row(pair.0) == pair.1 and pair.1.badge == number }
  claim every id: Text {
    if @loans.row(id) is some(loan) and loan.badge == number {
      any pair in result { pair.1 == loan }
    }
  }

  var history = @loans.all_with_key(it => it.badge, number).to_list()
  history.sort_by(((_, loan)) => (loan.out_at, loan.is_open(), loan.ended_at() else loan.out_at))
  history
}

pub fn State.open_loan_of(self, number: Int) -> (Text, Loan)? {
  claim (result is none) == not @is_out(number)
  claim if result is some((id, loan)) {
    @loans.row(id) == loan and loan.badge == number and loan.is_open()
  }

  for id in @loans.all_with_key(it => it.badge, number).keys() {
    if @loans.get(id) is some(loan) and loan.is_open() { return (id, loan) }
  }

  none
}

pub fn State.badge_held_by(self, staff_number: Str) -> Int? {
  claim (result is none) == every id: Text {
    if @loans.row(id) is some(loan) and loan.worker == staff_number {
      loan.ending is not :still_out
    }
  }

  @loans.all_with_key(it => it.worker, staff_number).values().first_where(it => it.is_open())?.badge
}

// Of the badge's loans that run past this time, the one that began last.
pub fn State.last_loan_past(self, number: Int, at: Moment) -> Loan? {
  claim (result is none) == every id: Text {
    if @loans.row(id) is some(loan) and loan.badge == number {
      loan.ending is :returned(end) | :lost(end) and end <= at
    }
  }

  history = @loans.all_with_key(it => it.badge, number).values()
  history.filter(loan => not loan.is_over_by(at)).max_by(loan => loan.out_at)
}

pub fn State.last_swipe_at(self, number: Int) -> Moment? {
  claim every key: SwipeKey {
    if key.0 == number and @swipes.row(key) is not none { result is some(last) and key.1 <= last }
  }

  claim if result is some(last) {
    any key: SwipeKey {
      key.0 == number and key.1 == last and @swipes.row(key) is not none
    }
  }

  @swipes.all().under(number).reversed().limit(1).keys().first().map(key => key.1)
}

// The brief's rule, over all of the saved loans and swipes. A clearance in the minute of a return
// only counts if it was saved afterward, since rules.stet has every return set `needs_clearing`.
pub spec fn State.may_offer(self, number: Int) -> Bool {
  @badges.row(number) is some(saved)
    and saved.lost_at is none
    and not saved.needs_clearing
    and every id: Text {
      if @loans.row(id) is some(loan) and loan.badge == number {
        loan.ending is :returned(back) and any cleared in saved.clearances { back <= cleared }
      }
    }
    and every key: SwipeKey {
      if key.0 == number and @swipes.row(key) is not none {
        any cleared in saved.clearances { key.1 <= cleared }
      }
    }
}

pub spec fn State.is_out(self, number: Int) -> Bool {
  any id: Text {
    @loans.row(id) is some(loan) and loan.badge == number and loan.ending is :still_out
  }
}

pub spec fn State.keeps_losses_of(self, earlier: State) -> Bool {
  every number: Int {
    if earlier.badges.row(number)?.lost_at is some(at) { @badges.row(number)?.lost_at == at }
  }
}

// This is none if there's no such badge.
pub fn State.status(self, number: Int) -> Status? {
  spec is_lost = @badges.row(number)?.lost_at is not none
  claim (result is none) == (@badges.row(number) is none)
  claim (result == :ready) == @may_offer(number)
  claim (result == :lost) == is_lost
  claim if result is some(status) { (status is :out) == (@is_out(number) and not is_lost) }

  history = @loans.all_with_key(it => it.badge, number).values()
  readiness.status_of(try @badges.get(number), history, @last_swipe_at(number))
}

// Another loan of the same badge that overlaps this one, whose id is `id`.
pub fn State.badge_clash(self, id: Str, loan: Loan) -> Loan? {
  claim (result is none) == every other_id: Text {
    if other_id != id and @loans.row(other_id) is some(other) and other.badge == loan.badge {
      not other.overlaps(loan)
    }
  }

  @first_overlap(@loans.all_with_key(it => it.badge, loan.badge).keys(), id, loan)
}

// Another loan to the same worker that overlaps this one.
pub fn State.worker_clash(self, id: Str, loan: Loan) -> Loan? {
  claim (result is none) == every other_id: Text {
    if other_id != id and @loans.row(other_id) is some(other) and other.worker == loan.worker {
      not other.overlaps(loan)
    }
  }

  @first_overlap(@loans.all_with_key(it => it.worker, loan.worker).keys(), id, loan)
}

fn State.first_overlap(self, ids: [Text], id: Str, loan: Loan) -> Loan? {
  for other_id in ids {
    if other_id != id and @loans.get(other_id) is some(other) and other.overlaps(loan) {
      return other
    }
  }

  none
}

pub const database = saved_state.Database<State>.new()

// Users sign in with an email address that they've shown is theirs. Their session is in a cookie.
pub const store_options: saved_state.Options = saved_state.Options {
  members: members.Options {
    token_transport: :cookie,
    names: :confirmed_emails,
    // So that a supervisor who leaves can be removed by another.
    top_role: Role.supervisor.rank(),
  },
}
