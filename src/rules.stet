// The rules that run after every change. If one is broken, nothing is saved. Those that end in
// `proved require` are also proved for every mutation, including any that's added later.
//
// `invariants` and `rules` list them all, with their numbers in NOTES.md. Its other rules are
// about one call or one answer, so they're kept by the claims and tests of these files:
//    6, what the desk offers   cards.stet and readiness.stet
//    7                         door_import.stet, reviews.stet, checks.stet and security.stet
//    9, what the list shows    checks.stet
//   10                         loan_list.stet and log_list.stet
//   12                         door_import.stet and door_file.stet
//   13                         swipe_list.stet
//   14                         last_door.stet
//   15, who may call what      access.stet
part of state

pub State is saved_state.Stored {
  keeps_members = true
  keeps_jobs = true
  staff_role = Role.supervisor.rank()  // The lowest rank for an export that takes `Staff`.

  // What's true of the rows. A release also tests these on the rows that it starts with.
  fn invariants(before: State, after: State, edit checks: Checks) {
    badge_has_one_holder(before, after, edit checks)      // rule 1
    worker_has_one_badge(before, after, edit checks)      // rule 1
    badge_and_worker_exist(before, after, edit checks)    // rule 5
    no_loan_runs_past_a_loss(before, after, edit checks)  // rule 2

    // A start has an empty `before`. This walk is how the proof knows that its stored rows are
    // valid.
    checks.guard_rule("no stored loans clash", before.loans.size() > 0 or after.has_no_clashes())
    proved require if before.is_valid() and checks.have_passed() { after.is_valid() }
  }

  // How the rows may change. If a change breaks several of these, the first is reported.
  fn rules(before: State, after: State, edit tx: Tx) {
    // A new table won't compile until it's listed here, which is the time to give it rules.
    State {
      names: _,
      badges,
      workers,
      loans: _,
      log: _,
      checks: _,
      renames: _,
      swipes: _,
      imports: _,
      reviews: _,
    } = after

    // Rule 5. This one is written here since `rules` needs a `proved require` of its own, or those
    // of the functions that it calls wouldn't be passed on to each mutation.
    holds = badges.all_changes(before.badges, (_, _, badge) => badge is not none)
      and workers.all_changes(before.workers, (_, _, worker) => worker is not none)
    kept = tx.keeps_rule("badges and workers are never removed", holds)
    proved require kept

    // Times: rule 4, and README.md's limit of 180 days.
    loan_times_are_in_order(before, after, edit tx)
    badge_times_have_passed(before, after, edit tx)
    new_times_are_recent(before, after, edit tx)
    new_swipes_are_recent(before, after, edit tx)

    // Loans: who can be given a badge, in rules 6 and 3.
    only_ready_badges_go_out(before, after, edit tx)
    loan_keeps_its_past(before, after, edit tx)
    leavers_hold_no_badge(before, after, edit tx)

    // Clearances: when a badge becomes ready, in rule 6.
    only_an_officer_clears(before, after, edit tx)
    return_or_loss_needs_clearing(before, after, edit tx)
    opening_a_door_needs_clearing(before, after, edit tx)
    cleared_now_and_once_back(before, after, edit tx)
    loan_changes_make_none_ready(before, after, edit tx)

    // Roles: rule 15.
    officer_does_no_clerks_work(before, after, edit tx)
    only_a_supervisor_adds_badges(before, after, edit tx)
    only_a_supervisor_names_others(before, after, edit tx)

    // The log: rule 8.
    log_is_only_added_to(before, after, edit tx)
    every_change_is_logged(before, after, edit tx)
    every_rename_is_logged(before, after, edit tx)

    // The list to check: rule 9.
    new_holder_is_left_to_check(before, after, edit tx)
    only_an_officer_checks(before, after, edit tx)

    // Swipes: rule 11, and their part of rules 8 and 15.
    swipes_never_change(before, after, edit tx)
    only_an_officer_imports(before, after, edit tx)
    only_an_officer_reviews(before, after, edit tx)
  }
}

// ---- What's true of the rows ----

fn badge_has_one_holder(before: State, after: State, edit checks: Checks) {
  holds = after.loans.all_changes(before.loans, (id, _, saved) => {
    after.badge_clash(id, saved else return true) is none
  })

  kept = checks.keeps_rule("a badge never has two holders at once", holds)
  proved require kept
}

fn worker_has_one_badge(before: State, after: State, edit checks: Checks) {
  holds = after.loans.all_changes(before.loans, (id, _, saved) => {
    after.worker_clash(id, saved else return true) is none
  })

  kept = checks.keeps_rule("a worker never has two badges at once", holds)
  proved require kept
}

fn badge_and_worker_exist(before: State, after: State, edit checks: Checks) {
  holds = after.loans.all_new_values(before.loans, loan => loan.badge, it => after.badges.has(it))
    and after.loans.all_new_values(before.loans, loan => loan.worker, it => after.workers.has(it))

  kept = checks.keeps_rule("a loan's badge and worker exist", holds)
  proved require kept
}

// This can be broken by saving a loan, or by saving a loss.
fn no_loan_runs_past_a_loss(before: State, after: State, edit checks: Checks) {
  holds = after.loans.all_changes(before.loans, (_, earlier, saved) => {
    loan = saved else return true
    if earlier?.badge == loan.badge and earlier?.ending == loan.ending { return true }
    loan.is_over_by(after.badges.get(loan.badge)?.lost_at else return true)
  })
    and after.badges.all_changes(before.badges, (number, earlier, badge) => {
      lost_at = badge?.lost_at else return true
      earlier?.lost_at == lost_at or after.last_loan_past(number, lost_at) is none
    })

  kept = checks.keeps_rule("no loan runs past its badge's loss", holds)
  proved require kept
}

fn State.has_no_clashes(self) -> Bool {
  claim if result { @is_valid() }

  ids = @loans.all().keys()
  for done, id in ids {
    invariant every i in 0..done { @is_apart_from_others(ids[i]) }

    loan = @loans.get(id) else continue
    if @badge_clash(id, loan) is not none or @worker_clash(id, loan) is not none { return false }
  }

  true
}

spec fn State.is_apart_from_others(self, id: Text) -> Bool {
  every other_id: Text {
    if id != other_id and @loans.row(id) is some(a) and @loans.row(other_id) is some(b) {
      (a.badge != b.badge and a.worker != b.worker) or not b.overlaps(a)
    }
  }
}

spec fn State.is_valid(self) -> Bool {
  every id: Text { @is_apart_from_others(id) }
}

pub proof fn new_state_is_valid() { claim State {}.is_valid() }

// The same in the brief's own terms: whatever the moment, two loans that are both running then have
// different badges and different workers.
pub proof fn nothing_is_held_twice(db: State, id: Text, other_id: Text, at: Moment) {
  require db.is_valid() and id != other_id
  claim if db.loans.row(id) is some(a) and db.loans.row(other_id) is some(b) {
    if a.covers(at) and b.covers(at) { a.badge != b.badge and a.worker != b.worker }
  }
}

// ---- Times ----

fn loan_times_are_in_order(before: State, after: State, edit tx: Tx) {
  holds = after.loans.all_new_values(
    before.loans,
    loan => (loan.out_at, loan.ended_at()),
    ((out_at, ended_at)) => out_at <= (ended_at else out_at) <= tx.now,
  )

  kept = tx.keeps_rule("a loan's times are in order, and have passed", holds)
  proved require kept
}

// Only new times are tested, so that setting the clock back doesn't freeze a badge.
fn badge_times_have_passed(before: State, after: State, edit tx: Tx) {
  holds = after.badges.all_changes(before.badges, (_, old_badge, new_badge) => {
    (earlier, badge) = (old_badge else Badge {}, new_badge else return true)
    (badge.lost_at == earlier.lost_at or (badge.lost_at else tx.now) <= tx.now)
      and badge.clearances.all(cleared => cleared <= tx.now or earlier.clearances.has(cleared))
  })

  kept = tx.keeps_rule("no loss or clearance is in the future", holds)
  proved require kept
}

// Withdrawing a loss gives its loan a return from the record, and not one that was typed.
fn new_times_are_recent(before: State, after: State, edit tx: Tx) {
  holds = after.loans.all_changes(before.loans, (_, earlier, saved) => {
    loan = saved else return true
    is_withdrawal = earlier?.ending is some(:lost(_)) and loan.ending is :returned(_)
    is_kept_or_recent(earlier?.out_at, loan.out_at, tx.now)
      and (is_withdrawal or is_kept_or_recent(earlier?.ended_at(), loan.ended_at(), tx.now))
  })
    and after.badges.all_changes(before.badges, (number, earlier, badge) => {
      lost_at = badge?.lost_at else return true
      is_kept_or_recent(earlier?.lost_at, lost_at, tx.now)
        or before.history_of(number).any(((_, loan)) => loan.ending == :lost(lost_at))
    })

  kept = tx.keeps_rule("no new time is over 180 days old", holds)
  proved require kept
}

fn new_swipes_are_recent(before: State, after: State, edit tx: Tx) {
  holds = after.swipes.all_changes(before.swipes, (key, earlier, _) => {
    earlier is not none or (key.1 <= tx.now and is_kept_or_recent(none, key.1, tx.now))
  })

  kept = tx.keeps_rule("a new swipe is from the last 180 days", holds)
  proved require kept
}

fn is_kept_or_recent(earlier: Moment?, saved: Moment?, now: Moment) -> Bool {
  at = saved else return true
  earlier == at or minute_of(now) - at <= 24h * 180
}

// ---- Loans ----

// A missed loan isn't a hand-out, and nor is undoing a mistaken return. After that, the badge is
// with the worker who gave it up, in a loan that had begun by then.
fn only_ready_badges_go_out(before: State, after: State, edit tx: Tx) {
  holds = after.loans.all_changes(before.loans, (_, old_loan, new_loan) => {
    loan = new_loan else return true
    if not loan.is_open() { return true }
    earlier = old_loan else return loan.was_missed or before.was_ready_at(loan.badge, loan.out_at)
    if earlier.first_end() is some(end) and (loan.worker != end.worker or end.at < loan.out_at) {
      return false
    }

    earlier.badge == loan.badge
  })

  kept = tx.keeps_rule("only a ready badge is handed out", holds)
  proved require kept
}

fn State.was_ready_at(self, number: Int, at: Moment) -> Bool {
  @badges.get(number) is some(badge)
    and badge.clearances.all(cleared => cleared <= at)
    and @status(number) == :ready
}

// Otherwise, two changes in a row could get round `only_ready_badges_go_out`.
fn loan_keeps_its_past(before: State, after: State, edit tx: Tx) {
  holds = after.loans.all_changes(before.loans, (_, old_loan, new_loan) => {
    (some(earlier), some(loan)) = (old_loan, new_loan) else return true
    loan.badge == earlier.badge
      and loan.was_missed == earlier.was_missed
      and (earlier.first_end() is none or loan.first_end() == earlier.first_end())
  })

  kept = tx.keeps_rule("a loan keeps its badge, its origin and its first end", holds)
  proved require kept
}

// This isn't among the invariants, since an earlier release could save rows that break it.
fn leavers_hold_no_badge(before: State, after: State, edit tx: Tx) {
  holds = after.loans.all_changes(before.loans, (_, _, saved) => {
    loan = saved else return true
    not loan.is_open() or after.workers.get(loan.worker)?.has_left != true
  })
    and after.workers.all_changes(before.workers, (staff_number, earlier, worker) => {
      is_leaving = worker?.has_left == true and earlier?.has_left != true
      not is_leaving or after.badge_held_by(staff_number) is none
    })

  kept = tx.keeps_rule("someone who has left holds no badge", holds)
  proved require kept
}

// ---- Clearances ----

fn only_an_officer_clears(before: State, after: State, edit tx: Tx) {
  no_readier = after.badges.all_changes(before.badges, (_, old_badge, new_badge) => {
    (new_badge else return true).is_no_readier_than(old_badge else Badge {})
  })

  kept = tx.keeps_rule(
    "only an officer clears a badge, or takes back a loss",
    no_readier or tx.role == Role.officer.rank(),
  )
  proved require kept
}

fn Badge.is_no_readier_than(self, earlier: Badge) -> Bool {
  @clearances == earlier.clearances
    and (@needs_clearing or not earlier.needs_clearing)
    and (@lost_at is not none or earlier.lost_at is none)
}

// Times can't say which of a return and a clearance in the same minute came first. So this and
// `cleared_now_and_once_back` go by the order in which they were saved.
fn return_or_loss_needs_clearing(before: State, after: State, edit tx: Tx) {
  holds = after.loans.all_changes(before.loans, (_, earlier, loan) => {
    number = loan?.badge else earlier?.badge else return true
    after.is_waiting(number) or not before.calls_for_clearance(earlier, loan)
  })
    and after.badges.all_changes(before.badges, (number, earlier, badge) => {
      after.is_waiting(number) or badge?.lost_at == earlier?.lost_at
    })

  kept = tx.keeps_rule("every return or loss needs a new clearance", holds)
  proved require kept
}

// Whether a change ends a loan, or leaves it ending with no clearance in a later minute.
fn State.calls_for_clearance(self, earlier: Loan?, saved: Loan?) -> Bool {
  if earlier?.is_open() == true { return saved?.is_open() != true }
  saved is some(loan)
    and loan.ended_at() is some(end)
    and @badges.get(loan.badge) is some(badge)
    and badge.clearances.all(cleared => cleared <= end)
}

// A loan of a badge that doesn't exist is left to the invariants, which refuse it.
fn State.is_waiting(self, number: Int) -> Bool { @badges.get(number)?.needs_clearing != false }

// A badge that's out or waiting needs a clearance anyway, and one in a later minute covers the
// swipe.
fn opening_a_door_needs_clearing(before: State, after: State, edit tx: Tx) {
  holds = after.swipes.all_changes(before.swipes, ((number, at, _), earlier, _) => {
    if earlier is not none or after.is_waiting(number) { return true }
    badge = before.badges.get(number) else return true
    badge.clearances.any(cleared => at < cleared)
      or before.status(number) is not some(:ready | :lost)
  })

  kept = tx.keeps_rule("a ready or lost badge that opened a door needs a new clearance", holds)
  proved require kept
}

fn cleared_now_and_once_back(before: State, after: State, edit tx: Tx) {
  holds = after.badges.all_changes(before.badges, (number, old_badge, new_badge) => {
    (earlier, badge) = (old_badge else Badge {}, new_badge else return true)
    if badge.clearances == earlier.clearances + [minute_of(tx.now)] {
      before.status(number) != :out
    } else if badge.clearances == earlier.clearances {
      badge.needs_clearing or not earlier.needs_clearing
    } else {
      badge.needs_clearing and badge.clearances.all(cleared => earlier.clearances.has(cleared))
    }
  })

  kept = tx.keeps_rule("a badge is only cleared now, and once it's back", holds)
  proved require kept
}

// There's no way round the officer, such as moving a return or striking out a loan.
fn loan_changes_make_none_ready(before: State, after: State, edit tx: Tx) {
  holds = after.loans.all_old_rows(before.loans, loan => {
    before.status(loan.badge) == :ready or after.status(loan.badge) != :ready
  })

  kept = tx.keeps_rule("changing a loan never makes its badge ready", holds)
  proved require kept
}

// ---- Roles ----

// Or an officer could get a badge from one worker to the next alone.
fn officer_does_no_clerks_work(before: State, after: State, edit tx: Tx) {
  only_losses = after.loans.all_changes(before.loans, (_, old_loan, new_loan) => {
    (some(earlier), some(loan)) = (old_loan, new_loan) else return false
    (earlier.worker, earlier.out_at) == (loan.worker, loan.out_at)
      and (earlier.ending is :lost(_) or loan.ending is :lost(_))
  }) and after.workers.all_changes(before.workers, (_, _, _) => false)

  kept = tx.keeps_rule(
    "an officer doesn't do a clerk's work",
    only_losses or tx.role != Role.officer.rank(),
  )
  proved require kept
}

fn only_a_supervisor_adds_badges(before: State, after: State, edit tx: Tx) {
  same_stock = after.badges.all_changes(before.badges, (_, earlier, _) => earlier is not none)
  kept =
    tx.keeps_rule("only a supervisor adds badges", same_stock or tx.role >= Role.supervisor.rank())
  proved require kept
}

// This is the one rule that isn't proved.
fn only_a_supervisor_names_others(before: State, after: State, edit tx: Tx) {
  only_own_name = after.names.all_changes(before.names, (id, _, _) => id == tx.user_id)
  tx.guard_rule(
    "only a supervisor can set someone else's name",
    only_own_name or tx.role >= Role.supervisor.rank(),
  )
}

// ---- The log ----

fn log_is_only_added_to(before: State, after: State, edit tx: Tx) {
  holds = is_only_added_to(before.log, after.log, tx.user_id)
    and is_only_added_to(before.checks, after.checks, tx.user_id)
    and is_only_added_to(before.renames, after.renames, tx.user_id)
    and is_only_added_to(before.imports, after.imports, tx.user_id)
    and is_only_added_to(before.reviews, after.reviews, tx.user_id)

  kept = tx.keeps_rule("the log is only added to, and in one's own name", holds)
  proved require kept
}

fn is_only_added_to<K: store.SavedKey, T: Copy + Owned + Equal, By: store.Indexes<K, Private<T>>>(
  before: store.Table<K, Private<T>, store.InMemory, By>,
  after: store.Table<K, Private<T>, store.InMemory, By>,
  user_id: Str,
) -> Bool {
  after.all_changes(before, (_, earlier, entry) => earlier is none and entry?.owner == user_id)
}

fn every_change_is_logged(before: State, after: State, edit tx: Tx) {
  holds = after.badges.all_changes(
    before.badges,
    (number, _, _) => after.has_new_entry(before, number),
  )
    and after.loans.all_changes(before.loans, (_, old_loan, new_loan) => {
      after.has_new_entry(before, new_loan?.badge else old_loan?.badge else return true)
    })

  kept = tx.keeps_rule("every change to a badge or a loan is logged", holds)
  proved require kept
}

fn State.has_new_entry(self, before: State, number: Int) -> Bool {
  @log.count_under(number) > before.log.count_under(number)
}

fn every_rename_is_logged(before: State, after: State, edit tx: Tx) {
  holds = after.workers.all_changes(before.workers, (staff_number, old_worker, new_worker) => {
    (some(earlier), some(worker)) = (old_worker, new_worker) else return true
    worker.name == earlier.name
      or after.renames.count_under(staff_number) > before.renames.count_under(staff_number)
  })

  kept = tx.keeps_rule("every rename is logged", holds)
  proved require kept
}

// ---- The list to check ----

// checks.stet claims that such an entry is on the list until it's checked.
fn new_holder_is_left_to_check(before: State, after: State, edit tx: Tx) {
  holds = after.loans.all_changes(before.loans, (id, earlier, loan) => {
    number = loan?.badge else earlier?.badge else return true
    earlier?.holder() == loan?.holder()
      or after.accounts_for(before, number, LoanChange { id, before: earlier, after: loan })
  })

  kept = tx.keeps_rule("a correction of who has a badge is left to check", holds)
  proved require kept
}

// Whether a new entry in the badge's log accounts for the change.
fn State.accounts_for(self, before: State, number: Int, change: LoanChange) -> Bool {
  claim result or every key: (Int, Text) {
    if key.0 == number and before.log.row(key) is none and @log.row(key) is some(stored) {
      not unsealed(stored).accounts_for(change)
    }
  }

  @log.all().under(number).keys().any(key => {
    not before.log.has(key)
      and @log.get(key) is some(stored)
      and unsealed(stored).accounts_for(change)
  })
}

// It has just that change, and either is for an officer to check or says what ordinary step it was.
fn Entry.accounts_for(self, change: LoanChange) -> Bool {
  @loan == change and (@needs_check() or is_ordinary(@kind, change))
}

// A correction can't get by under another kind's name.
fn is_ordinary(kind: Kind, change: LoanChange) -> Bool {
  loan = change.after else return false
  earlier = change.before else return kind is :handed_out and not loan.was_missed
  (earlier.worker, earlier.out_at) == (loan.worker, loan.out_at) and match kind {
    :returned => loan.ending is :returned(_)
    :lost => loan.ending is :lost(_)
    :loss_withdrawn => earlier.ending is :lost(_)
    else => false
  }
}

fn only_an_officer_checks(before: State, after: State, edit tx: Tx) {
  holds = after.checks.all_changes(before.checks, (key, _, _) => {
    tx.role == Role.officer.rank() and before.log.has(key)
  })

  kept = tx.keeps_rule("only an officer checks an entry, and only afterward", holds)
  proved require kept
}

// ---- Swipes ----

fn swipes_never_change(before: State, after: State, edit tx: Tx) {
  holds = after.swipes.all_changes(before.swipes, (_, old_swipe, saved) => {
    earlier = old_swipe else return true
    saved is some(swipe) and (swipe.door, swipe.imported_as) == (earlier.door, earlier.imported_as)
  })

  kept = tx.keeps_rule("a swipe is never edited or removed", holds)
  proved require kept
}

fn only_an_officer_imports(before: State, after: State, edit tx: Tx) {
  holds = after.swipes.all_changes(before.swipes, (_, earlier, _) => {
    earlier is not none
      or (tx.role == Role.officer.rank() and after.imports.size() > before.imports.size())
  })

  kept = tx.keeps_rule("only an officer imports swipes, and that's logged", holds)
  proved require kept
}

fn only_an_officer_reviews(before: State, after: State, edit tx: Tx) {
  holds = after.swipes.all_changes(before.swipes, (key, earlier, swipe) => {
    if earlier?.reviewed_as == swipe?.reviewed_as { return true }
    swipe?.reviewed_as is not none
      and tx.role == Role.officer.rank()
      and after.reviews.count_under(key.0) > before.reviews.count_under(key.0)
  })

  kept = tx.keeps_rule("only an officer reviews a swipe, and that's logged", holds)
  proved require kept
}
