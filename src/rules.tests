// These tests break each rule in rules.stet on purpose. The mutations never do, so nothing else
// would notice if one were weakened.
import ./helpers { hour, loan_of }

const waiting = Badge { needs_clearing: true }

// It's hour 20. Ann had badge 1 from hour 2 to hour 4, and it's waiting to be cleared. Badge 2 is
// new, and badge 3 is lost.
fn sample() -> State {
  var db = State {}
  db.badges.insert(1, waiting)
  db.badges.insert(2, Badge {})
  db.badges.insert(3, Badge { lost_at: hour(1), needs_clearing: true })
  db.workers.insert("A", Worker { name: "Ann" })
  db.workers.insert("B", Worker { name: "Bo" })
  db.loans.insert("first", loan_of(1, "A", 2, 4))
  db.log.insert((1, "old"), entry_by("me"))
  db
}

// The sample, with these in place of badge 1 and its loan.
fn sample_with(badge: Badge, loan: Loan) -> State {
  var db = sample()
  db.badges.put(1, badge)
  db.loans.put("first", loan)
  db
}

fn entry_by(author: Str, note: Str = "") -> Private<Entry> {
  Private(author, Entry { kind: :added, entered_at: hour(0), happened_at: none, loan: none, note })
}

// Returns the name of the rule that this edit breaks, if any. It's given entries in the log.
fn broken_by(role: Role, make_edit: fn(edit State)) -> Text? {
  broken_from(sample(), role, make_edit)
}

fn broken_from(before: State, role: Role, make_edit: fn(edit State)) -> Text? {
  broken_with_blank_entries(before, role, db => {
    make_edit(edit db)
    for id in ["first", "next"] {
      db.log_change(:corrected, LoanChange {
        id,
        before: before.loans.get(id),
        after: db.loans.get(id),
      })
    }
  })
}

fn State.log_change(edit self, kind: Kind, change: LoanChange) {
  number = change.after?.badge else change.before?.badge else return
  entry = Entry { kind, entered_at: hour(20), happened_at: none, loan: change, note: "" }
  @log.insert((number, change.id), Private("me", entry))
}

fn broken_with_blank_entries(before: State, role: Role, make_edit: fn(edit State)) -> Text? {
  var after = copy before, tx = saved_state.fake_tx("me", hour(20), role.rank())
  for number in [1, 2, 3, 9] { after.log.insert((number, "new"), entry_by("me")) }
  make_edit(edit after)
  saved_state.run_rules(before, after, edit tx)
  tx.broken_rule.map(rule => "{rule.text()}")
}

fn broken_by_loan(id: Str, loan: Loan) -> Text? { broken_by(:clerk, db => db.save(id, loan)) }

// A loan that's over leaves its badge waiting.
fn State.save(edit self, id: Str, loan: Loan) {
  @loans.put(id, loan)
  if not loan.is_open() {
    _ = @badges.update(loan.badge, badge => { badge.needs_clearing = true })
  }
}

test "only a supervisor can set someone else's name" {
  expect broken_by(:clerk, db => db.names.put("me", "Me")) is none
  expect broken_by(:supervisor, db => db.names.put("ann", "Ann")) is none
  expect broken_by(:officer, db => db.names.put("ann", "Ann")) is not none
}

test "badges and workers are never removed" {
  expect broken_by(:supervisor, db => db.workers.remove("B")) is not none
  expect broken_by(:supervisor, db => db.badges.remove(2)) is not none
}

test "a badge never has two holders at once, nor a worker two badges" {
  (from, to) = each((1, 3), (3, 5), (1, 5), (2, 4), (3, 3))
  expect broken_by_loan("next", loan_of(1, "B", from, to))
    == "a badge never has two holders at once"
  expect broken_by_loan("next", loan_of(2, "A", from, to))
    == "a worker never has two badges at once"
  expect broken_by_loan("next", loan_of(2, "B", from, to)) is none
  moved = Loan {
    ..loan_of(1, "A", from, to),
    end_before_changes: loan_of(1, "A", 2, 4).first_end(),
  }

  expect broken_by_loan("first", moved) is none
}

test "one loan may begin in the minute when another ends" {
  (from, to) = each((1, 2), (4, 5), (4, 4))
  expect broken_by_loan("next", loan_of(1, "A", from, to)) is none
}

test "a loan is of a real badge, to a real worker" {
  expect broken_by_loan("next", each(loan_of(9, "A", 5, 6), loan_of(1, "Z", 5, 6)))
    == "a loan's badge and worker exist"
}

test "a loan's times are in order, and have passed" {
  expect broken_by_loan(
    "next",
    each(loan_of(2, "B", 6, 5), loan_of(2, "B", 6, 21), loan_of(2, "B", 21)),
  ) == "a loan's times are in order, and have passed"
}

test "no loan runs past its badge's loss" {
  rule = "no loan runs past its badge's loss"
  expect broken_by_loan("next", loan_of(3, "B", 0, 1)) is none
  expect broken_by_loan("next", loan_of(3, "B", 0, 2)) == rule

  lost = Badge { ..waiting, lost_at: hour(4) }
  expect broken_by(:clerk, db => db.badges.put(1, lost)) is none
  before = sample_with(waiting, each(loan_of(1, "A", 2, 5), loan_of(1, "A", 2)))
  expect broken_from(before, :clerk, db => db.badges.put(1, lost)) == rule
}

test "no loss or clearance is in the future" {
  (at, rule) = each<(Moment, Text?)>(
    (hour(20), none),
    (hour(20) + 1m, "no loss or clearance is in the future"),
  )
  lost = Badge { lost_at: at, needs_clearing: true }
  for (number, badge) in [(1, Badge { clearances: [at] }), (2, lost), (3, lost)] {
    expect broken_by(:officer, db => db.badges.put(number, badge)) == rule
  }
}

test "no new time is over 180 days old" {
  oldest = 20 - 24 * 180
  (from, rule) =
    each<(Int, Text?)>((oldest, none), (oldest - 1, "no new time is over 180 days old"))
  expect broken_by_loan("next", loan_of(2, "B", from)) == rule
  expect broken_by(:clerk, db => db.badges.put(2, Badge { ..waiting, lost_at: hour(from) })) == rule

  long_out = sample_with(waiting, loan_of(1, "A", oldest - 9))
  for loan in [loan_of(1, "A", from), loan_of(1, "A", oldest - 9, from)] {
    expect broken_from(long_out, :clerk, db => db.save("first", loan)) == rule
  }
}

test "only a ready badge is handed out" {
  expect broken_by_loan("next", loan_of(2, "B", 5)) is none
  expect broken_by_loan("next", loan_of(each(1, 3), "B", 5)) == "only a ready badge is handed out"
  expect broken_by_loan("first", loan_of(3, "B", 5)) == "only a ready badge is handed out"
}

test "a missed loan that's still out needs no clearance, but obeys the other rules" {
  (loan, rule) = each<(Loan, Text?)>(
    (loan_of(1, "B", 5), none),
    (loan_of(1, "B", 3), "a badge never has two holders at once"),
    (loan_of(2, "A", 3), "a worker never has two badges at once"),
    (loan_of(3, "B", 0), "no loan runs past its badge's loss"),
  )
  expect broken_by_loan("next", Loan { ..loan, was_missed: true }) == rule
}

test "a hand-out isn't dated before the badge was cleared" {
  cleared = sample_with(Badge { clearances: [hour(6)] }, loan_of(1, "A", 2, 4))
  expect broken_from(cleared, :clerk, db => db.loans.put("next", loan_of(1, "B", 6))) is none
  expect broken_from(cleared, :clerk, db => db.loans.put("next", loan_of(1, "B", 5)))
    == "only a ready badge is handed out"
}

test "undoing a return only gives the badge back, in one change or in two" {
  returned = loan_of(1, "A", 2, 4)
  undone = Loan { ..returned, ending: :still_out, end_before_changes: returned.first_end() }
  before = sample_with(Badge {}, each(returned, undone))
  expect broken_from(before, :clerk, db => db.loans.put("first", Loan {
    ..undone,
    out_at: hour(4),
  })) is none

  for loan in [Loan { ..undone, worker: "B" }, Loan { ..undone, out_at: hour(5) }] {
    expect broken_from(before, :clerk, db => db.loans.put("first", loan))
      == "only a ready badge is handed out"
  }
}

test "a loan keeps its badge, its origin and its first end" {
  missed = Loan { ..loan_of(1, "A", 2, 4), was_missed: true }
  loan = each(loan_of(2, "A", 2, 4), missed, loan_of(1, "B", 2, 4), loan_of(1, "A", 2))
  expect broken_by_loan("first", loan) == "a loan keeps its badge, its origin and its first end"
}

test "someone who has left holds no badge" {
  (gone, rule) = (Worker { name: "Bo", has_left: true }, "someone who has left holds no badge")
  holding = sample_with(Badge {}, loan_of(1, "B", 2))
  expect broken_from(holding, :clerk, db => db.workers.put("B", gone)) == rule
  expect broken_by(:clerk, db => db.workers.put("A", Worker { ..gone, name: "Ann" })) is none

  var left = sample()
  left.workers.put("B", gone)
  expect broken_from(left, :clerk, db => db.loans.put("next", loan_of(2, "B", 5))) == rule
  expect broken_from(left, :clerk, db => db.save("next", loan_of(2, "B", 5, 6))) is none
}

test "only an officer clears a badge, or takes back a loss" {
  (number, badge, for_officer) = each<(Int, Badge, Text?)>(
    (1, Badge { ..waiting, clearances: [hour(20)] }, none),
    (3, waiting, none),
    (3, Badge { lost_at: hour(1), clearances: [hour(20)] }, none),
    (3, Badge { lost_at: hour(1) }, "a badge is only cleared now, and once it's back"),
  )
  expect broken_by(:officer, db => db.badges.put(number, badge)) == for_officer
  expect broken_by(each(Role.clerk, Role.supervisor), db => db.badges.put(number, badge))
    == "only an officer clears a badge, or takes back a loss"
}

test "every return needs a new clearance, even in the minute of the last one" {
  (open, over) = (loan_of(1, "A", 6), loan_of(1, "A", 6, 6))
  rule = "every return or loss needs a new clearance"
  out = sample_with(Badge { clearances: [hour(each(6, 7))] }, open)
  expect broken_from(out, :clerk, db => db.save("first", over)) is none
  expect broken_from(out, :clerk, db => db.loans.put("first", over)) == rule
  expect broken_from(out, :clerk, db => db.loans.remove("first")) == rule

  ready = sample_with(Badge { clearances: [hour(6)] }, loan_of(1, "A", 2, 4))
  expect broken_from(ready, :clerk, db => db.loans.put("next", loan_of(1, "B", 4, 5))) is none
  expect broken_from(ready, :clerk, db => db.loans.put("next", loan_of(1, "B", 4, 6))) == rule
}

test "a loss needs a new clearance, and so does moving or withdrawing one" {
  cleared = Badge { clearances: [hour(6)], lost_at: hour(5) }
  before = sample_with(cleared, loan_of(1, "A", 2, 4))
  (number, badge) = each(
    (2, Badge { lost_at: hour(5) }),
    (1, Badge { ..cleared, lost_at: hour(7) }),
    (1, Badge { ..cleared, lost_at: none }),
  )
  expect broken_from(before, :officer, db => db.badges.put(number, badge))
    == "every return or loss needs a new clearance"
}

test "a badge is only cleared now, and once it's back" {
  (back, cleared) = (loan_of(1, "A", 2, 4), Badge { clearances: [hour(20)] })
  (before, badge) = each(
    (sample(), Badge {}),
    (sample(), Badge { clearances: [hour(19)] }),
    (sample(), Badge { ..waiting, clearances: [hour(19)] }),
    (sample_with(waiting, loan_of(1, "A", 2)), cleared),
    (sample_with(cleared, back), Badge {}),
  )
  expect broken_from(before, :officer, db => db.badges.put(1, badge))
    == "a badge is only cleared now, and once it's back"
  expect broken_by(:officer, db => db.badges.put(1, cleared)) is none
  expect broken_from(sample_with(cleared, back), :officer, db => db.badges.put(1, waiting)) is none
}

test "changing a loan never makes its badge ready" {
  before = sample_with(Badge {}, loan_of(1, "A", 2, 4))
  expect broken_from(before, :clerk, db => db.loans.remove("first"))
    == "changing a loan never makes its badge ready"
}

test "an officer doesn't do a clerk's work" {
  (open, rule) = (loan_of(1, "A", 2), "an officer doesn't do a clerk's work")
  before = sample_with(waiting, open)
  lost = Loan { ..open, ending: :lost(hour(4)) }
  expect broken_from(before, :officer, db => db.save("first", lost)) is none
  for loan in [loan_of(1, "A", 2, 4), Loan { ..lost, worker: "B" }] {
    expect broken_from(before, :officer, db => db.save("first", loan)) == rule
  }

  expect broken_by(:officer, db => db.save("next", loan_of(2, "B", 5))) == rule
  expect broken_by(:officer, db => db.loans.remove("first")) == rule
  expect broken_by(:officer, db => db.workers.put("C", Worker { name: "Cy" })) == rule
}

test "only a supervisor adds badges" {
  expect broken_by(:supervisor, db => db.badges.put(9, Badge {})) is none
  expect broken_by(each(Role.clerk, Role.officer), db => db.badges.put(9, Badge {}))
    == "only a supervisor adds badges"
}

test "the log is only added to, and in one's own name" {
  (role, rule) =
    (each(Role.officer, Role.supervisor), "the log is only added to, and in one's own name")
  expect broken_by(role, db => db.log.remove((1, "old"))) == rule
  expect broken_by(role, db => db.log.put((1, "old"), entry_by("me", note: "edited"))) == rule
  expect broken_by(role, db => db.log.put((1, "forged"), entry_by("someone else"))) == rule
}

test "every change to a badge or a loan is logged" {
  is_loan = each(true, false)
  broken = broken_with_blank_entries(sample(), :clerk, db => {
    db.log.remove((2, "new"))
    if is_loan {
      db.loans.put("next", loan_of(2, "B", 5))
    } else {
      db.badges.put(2, Badge { ..waiting, lost_at: hour(5) })
    }
  })

  expect broken == "every change to a badge or a loan is logged"
}

fn check_by(author: Str) -> Private<Check> {
  Private(author, Check { id: "new", entered_at: hour(20) })
}

test "only an officer checks an entry, and only afterward" {
  rule = "only an officer checks an entry, and only afterward"
  expect broken_by(:officer, db => db.checks.put((1, "old"), check_by("me"))) is none
  expect broken_by(:officer, db => db.checks.put((1, "new"), check_by("me"))) == rule
  expect broken_by(
    each(Role.clerk, Role.supervisor),
    db => db.checks.put((1, "old"), check_by("me")),
  ) == rule
}

test "a check is for good, and in one's own name" {
  rule = "the log is only added to, and in one's own name"
  expect broken_by(:officer, db => db.checks.put((1, "old"), check_by("someone else"))) == rule
  var checked = sample()
  checked.checks.put((1, "old"), check_by("me"))
  expect broken_from(checked, :officer, db => db.checks.remove((1, "old"))) == rule
}

test "every rename is logged, for good and in one's own name" {
  (rename, rule) = (
    Rename { from: "Bo", to: "Rob", entered_at: hour(20) },
    "the log is only added to, and in one's own name",
  )
  (staff_number, author, broken) = each<(Text, Text, Text?)>(
    ("B", "me", none),
    ("A", "me", "every rename is logged"),
    ("B", "someone else", rule),
  )
  expect broken == broken_by(:clerk, db => {
    db.workers.put("B", Worker { name: "Rob" })
    db.renames.put((staff_number, "new"), Private(author, rename))
  })

  var renamed = sample()
  renamed.renames.put(("B", "old"), Private("me", rename))
  expect broken_from(renamed, :supervisor, db => db.renames.remove(("B", "old"))) == rule
}

test "a change of holder is left to check, unless it's logged as the ordinary step that it is" {
  open = loan_of(2, "B", 5)
  lost = Loan { ..open, ending: :lost(hour(6)) }
  (earlier, saved, step) = each<(Loan?, Loan?, Kind?)>(
    (none, open, :handed_out),
    (open, loan_of(2, "B", 5, 6), :returned),
    (open, lost, :lost),
    (lost, Loan { ..open, end_before_changes: lost.first_end() }, :loss_withdrawn),
    (loan_of(2, "B", 5, 6), Loan { ..open, end_before_changes: lost.first_end() }, none),
    (none, Loan { ..open, was_missed: true }, none),
    (open, loan_of(2, "A", 5), none),
    (open, loan_of(2, "A", 5, 6), none),
    (open, none, none),
  )
  change = LoanChange { id: "next", before: earlier, after: saved }
  var before = sample()
  if earlier is some(loan) { before.loans.put("next", loan) }
  for kind in Kind.all {
    for logged in [change, LoanChange { ..change, id: "another" }] {
      broken = broken_with_blank_entries(before, :clerk, db => {
        db.badges.put(2, waiting)
        if saved is some(loan) { db.loans.put("next", loan) } else { db.loans.remove("next") }
        db.log_change(kind, logged)
      })

      is_disguised = kind is :handed_out | :returned | :lost | :loss_withdrawn and kind != step
      if is_disguised or logged != change {
        expect broken == "a correction of who has a badge is left to check"
      } else {
        expect broken is none
      }
    }
  }
}

const dock = Swipe { door: "Dock", imported_as: :at_desk }

fn import_by(author: Str) -> Private<Import> {
  Private(author, Import {
    counts: RowCounts { added: 1, repeated: 0, skipped: 0 },
    entered_at: hour(20),
  })
}

fn State.import_swipe(edit self, number: Int, at: Moment) {
  @swipes.put((number, at, "dock"), dock)
  @imports.put("new", import_by("me"))
}

test "only an officer imports swipes, and that's logged in their own name" {
  rule = "only an officer imports swipes, and that's logged"
  expect broken_by(:officer, db => db.import_swipe(1, hour(1))) is none
  expect broken_by(each(Role.clerk, Role.supervisor), db => db.import_swipe(1, hour(1))) == rule
  expect broken_by(:officer, db => db.swipes.put((1, hour(1), "dock"), dock)) == rule
  expect broken_by(:officer, db => db.imports.put("new", import_by("someone else")))
    == "the log is only added to, and in one's own name"
}

test "a new swipe is from the last 180 days" {
  oldest = hour(20 - 24 * 180)
  for at in [oldest, hour(20)] {
    expect broken_by(:officer, db => db.import_swipe(1, at)) is none
  }

  for at in [oldest - 1m, hour(20) + 1m] {
    expect broken_by(:officer, db => db.import_swipe(1, at))
      == "a new swipe is from the last 180 days"
  }
}

test "a swipe is never edited or removed" {
  key: SwipeKey = (1, hour(1), "dock")
  rule = "a swipe is never edited or removed"
  var before = sample()
  before.swipes.put(key, dock)
  expect broken_from(before, :officer, db => db.swipes.remove(key)) == rule
  for edited in [Swipe { ..dock, door: "DOCK" }, Swipe { ..dock, imported_as: :held("A") }] {
    expect broken_from(before, :officer, db => db.swipes.put(key, edited)) == rule
  }
}

test "a ready badge that opened a door needs a new clearance" {
  rule = "a ready or lost badge that opened a door needs a new clearance"
  ready = sample_with(Badge { clearances: [hour(6)] }, loan_of(1, "A", 2, 4))
  expect broken_from(ready, :officer, db => db.import_swipe(1, hour(6) - 1m)) is none
  expect broken_from(ready, :officer, db => db.import_swipe(1, hour(6))) == rule
  expect broken_by(:officer, db => db.import_swipe(2, hour(1))) == rule
}

test "a lost badge that opened a door needs a new clearance" {
  rule = "a ready or lost badge that opened a door needs a new clearance"
  lost = sample_with(Badge { clearances: [hour(6)], lost_at: hour(5) }, loan_of(1, "A", 2, 4))
  expect broken_from(lost, :officer, db => db.import_swipe(1, hour(6) - 1m)) is none
  expect broken_from(lost, :officer, db => db.import_swipe(1, hour(6))) == rule
  expect broken_by(:officer, db => db.import_swipe(3, hour(6))) is none
}

test "only an officer reviews a swipe, and that's logged in their own name" {
  key: SwipeKey = (1, hour(1), "dock")
  review = Review { count: 1, from: hour(1), to: hour(1), note: "Seen", entered_at: hour(20) }
  rule = "only an officer reviews a swipe, and that's logged"
  (role, number, author, reviewed_as, broken) = each<(Role, Int, Text, Finding?, Text?)>(
    (:officer, 1, "me", :lost, none),
    (:supervisor, 1, "me", :lost, rule),
    (:officer, 2, "me", :lost, rule),
    (:officer, 1, "me", none, rule),
    (:officer, 1, "someone else", :lost, "the log is only added to, and in one's own name"),
  )
  var before = sample()
  before.swipes.put(key, Swipe { ..dock, reviewed_as: :at_desk })
  expect broken == broken_from(before, role, db => {
    db.swipes.put(key, Swipe { ..dock, reviewed_as })
    db.reviews.put((number, "new"), Private(author, review))
  })
}
