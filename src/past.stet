// A badge's loans and clearances, in the order that they happened. Times are only kept to the
// minute, so within one, the log says whether a clearance was saved before a return or after it.
import server/backend { User }
import ../share/loans { Loan }
import ./loan_ends
import ./log { SignedEntry }
import ./roles
import ./state { State }

pub type Past {
  pub readonly loans: List<(Text, Loan)>,
  pub readonly entries: List<SignedEntry>,
  // By how many of the loans were over at the time, so this has one more item than `loans`.
  pub readonly clearances: List<List<Clearance>>,
}

pub data Clearance { at: Moment, signed: SignedEntry }

fn Clearance.follows(self, end: (Moment, Text)) -> Bool {
  (end.0, end.1[..]) < (@at, @signed.id[..])
}

pub fn of_badge(user: User, db: State, number: Int) -> Past {
  claim if roles.is_officer_or_supervisor(user.role) { succeeds }
  claim if succeeds {
    every pair in result.loans { db.loans.row(pair.0) == pair.1 and pair.1.badge == number }
  }

  (loans, entries) = (db.history_of(number), log.of_badge(user, db, number))
  ends = loan_ends.from_entries(loans, entries)
  var clearances = List.filled(loans.size + 1, List<Clearance>())
  for clearance in take standing_clearances(entries) {
    latest = ends.find_last_where(end => clearance.follows(end))
    clearances[if latest is some(i) { i + 1 } else { 0 }].push(clearance)
  }

  Past { loans, entries, clearances }
}

// When the badge was first cleared between the loan at this position and the next.
pub fn Past.cleared_after(self, position: Int) -> Moment? {
  at = try @clearances[position + 1].map(clearance => clearance.at).min()
  if @loans.get(position + 1) is some((_, next)) and next.out_at < at { return none }
  at
}

// Whether the loan at this position began before the badge had been cleared.
pub fn Past.is_lapse(self, position: Int) -> Bool {
  position > 0 and @cleared_after(position - 1) is none
}

// The latest clearance, unless a loan ended after it.
pub fn Past.final_clearance(self) -> Clearance? {
  var standing = standing_clearances(@entries)
  latest = try standing.pop()
  if loan_ends.from_entries(@loans, @entries).all(end => latest.follows(end)) {
    latest
  } else {
    none
  }
}

// Those that haven't been withdrawn.
fn standing_clearances(entries: [SignedEntry]) -> List<Clearance> {
  var standing = List<Clearance>()
  for signed in entries {
    match (signed.entry.kind, signed.entry.happened_at) {
      (:cleared, at) => standing.push(Clearance { at: at else panic("it has a time"), signed })
      (:clearance_withdrawn, _) => _ = standing.pop()
      else => {}
    }
  }

  standing
}
