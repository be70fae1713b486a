// The rules that run after every change. If one is broken, nothing is saved. Those that are
// followed by `proved require` are also proved for every mutation, including any that's added
// later.
part of state

pub State is saved_state.Stored {
  keeps_members = true
  keeps_jobs = true
  staff_role = Role.supervisor.rank()  // The lowest rank for an export that takes `Staff`.

  fn rules(before: State, after: State, edit tx: saved_state.Tx) {
    State { names, badges, workers, loans, log, checks, renames, swipes, imports, reviews } = after

    only_own_name = names.all_changes(before.names, (member_id, _, _) => member_id == tx.user_id)
    tx.guard_rule(
      "only a supervisor can set someone else's name",
      only_own_name or tx.role >= Role.supervisor.rank(),
    )

    nothing_removed = badges.all_changes(before.badges, (_, _, badge) => badge is not none)
      and workers.all_changes(before.workers, (_, _, worker) => worker is not none)
    kept_rows = tx.keeps_rule("badges and workers are never removed", nothing_removed)
    proved require kept_rows

    in_order = loans.all_new_values(
      before.loans,
      loan => (loan.out_at, loan.ended_at()),
      ((out_at, ended_at)) => out_at <= (ended_at else out_at) <= tx.now,
    )
    kept_order = tx.keeps_rule("a loan's times are in order, and have passed", in_order)
    proved require kept_order

    // Only new times are tested, so that setting the clock back doesn't freeze a badge.
    have_passed = badges.all_changes(before.badges, (_, old_badge, new_badge) => {
      (earlier, badge) = (old_badge else Badge {}, new_badge else return true)
      (badge.lost_at == earlier.lost_at or (badge.lost_at else tx.now) <= tx.now)
        and badge.clearances.all(cleared => cleared <= tx.now or earlier.clearances.has(cleared))
    })

    kept_passed = tx.keeps_rule("no loss or clearance is in the future", have_passed)
    proved require kept_passed

    // Withdrawing a loss gives its loan a return from the record, and not one that was typed.
    are_recent = loans.all_changes(before.loans, (_, earlier, saved) => {
      loan = saved else return true
      is_withdrawal = earlier?.ending is some(:lost(_)) and loan.ending is :returned(_)
      is_kept_or_recent(earlier?.out_at, loan.out_at, tx.now)
        and (is_withdrawal or is_kept_or_recent(earlier?.ended_at(), loan.ended_at(), tx.now))
    })
      and badges.all_changes(before.badges, (number, earlier, badge) => {
        lost_at = badge?.lost_at else return true
        is_kept_or_recent(earlier?.lost_at, lost_at, tx.now)
          or before.history_of(number).any(((_, loan)) => loan.ending == :lost(lost_at))
      })

    kept_recent = tx.keeps_rule("no new time is over 180 days old", are_recent)
    proved require kept_recent

    // A missed loan isn't a hand-out, and nor is undoing a mistaken return. After that, the badge
    // is with the worker who gave it up, in a loan that had begun by then.
    only_if_ready = loans.all_changes(before.loans, (_, old_loan, new_loan) => {
      loan = new_loan else return true
      if not loan.is_open() { return true }
      earlier = old_loan else return loan.was_missed or before.was_ready_at(loan.badge, loan.out_at)
      if earlier.first_end() is some(end) and (loan.worker != end.worker or end.at < loan.out_at) {
        return false
      }

      earlier.badge == loan.badge
    })

    kept_ready = tx.keeps_rule("only a ready badge is handed out", only_if_ready)
    proved require kept_ready

    // Otherwise, two changes in a row could get round that rule.
    remembers = loans.all_changes(before.loans, (_, old_loan, new_loan) => {
      (some(earlier), some(loan)) = (old_loan, new_loan) else return true
      loan.badge == earlier.badge
        and loan.was_missed == earlier.was_missed
        and (earlier.first_end() is none or loan.first_end() == earlier.first_end())
    })

    kept_past = tx.keeps_rule("a loan keeps its badge, its origin and its first end", remembers)
    proved require kept_past

    // This isn't among the invariants, since an earlier release could save rows that break it.
    leavers_have_none = loans.all_changes(before.loans, (_, _, saved) => {
      loan = saved else return true
      not loan.is_open() or workers.get(loan.worker)?.has_left != true
    })
      and workers.all_changes(before.workers, (staff_number, earlier, worker) => {
        is_leaving = worker?.has_left == true and earlier?.has_left != true
        not is_leaving or after.badge_held_by(staff_number) is none
      })

    kept_leavers = tx.keeps_rule("someone who has left holds no badge", leavers_have_none)
    proved require kept_leavers

    no_readier = badges.all_changes(before.badges, (_, old_badge, new_badge) => {
      (new_badge else return true).is_no_readier_than(old_badge else Badge {})
    })

    kept_clearing = tx.keeps_rule(
      "only an officer clears a badge, or takes back a loss",
      no_readier or tx.role == Role.officer.rank(),
    )
    proved require kept_clearing

    // Times can't say which of a return and a clearance in the same minute came first. So these two
    // rules go by the order in which they were saved.
    starts_wait = loans.all_changes(before.loans, (_, earlier, loan) => {
      number = loan?.badge else earlier?.badge else return true
      after.is_waiting(number) or not before.calls_for_clearance(earlier, loan)
    })
      and badges.all_changes(before.badges, (number, earlier, badge) => {
        after.is_waiting(number) or badge?.lost_at == earlier?.lost_at
      })

    kept_starts = tx.keeps_rule("every return or loss needs a new clearance", starts_wait)
    proved require kept_starts

    ends_wait = badges.all_changes(before.badges, (number, old_badge, new_badge) => {
      (earlier, badge) = (old_badge else Badge {}, new_badge else return true)
      if badge.clearances == earlier.clearances + [minute_of(tx.now)] {
        before.status(number) != :out
      } else if badge.clearances == earlier.clearances {
        badge.needs_clearing or not earlier.needs_clearing
      } else {
        badge.needs_clearing and badge.clearances.all(cleared => earlier.clearances.has(cleared))
      }
    })

    kept_ends = tx.keeps_rule("a badge is only cleared now, and once it's back", ends_wait)
    proved require kept_ends

    // There's no way round the officer, such as moving a return or striking out a loan.
    no_way_round = loans.all_old_rows(before.loans, loan => {
      before.status(loan.badge) == :ready or after.status(loan.badge) != :ready
    })

    kept_no_way_round = tx.keeps_rule("changing a loan never makes its badge ready", no_way_round)
    proved require kept_no_way_round

    // Or an officer could get a badge from one worker to the next alone.
    only_losses = loans.all_changes(before.loans, (_, old_loan, new_loan) => {
      (some(earlier), some(loan)) = (old_loan, new_loan) else return false
      (earlier.worker, earlier.out_at) == (loan.worker, loan.out_at)
        and (earlier.ending is :lost(_) or loan.ending is :lost(_))
    }) and workers.all_changes(before.workers, (_, _, _) => false)

    kept_duties = tx.keeps_rule(
      "an officer doesn't do a clerk's work",
      only_losses or tx.role != Role.officer.rank(),
    )
    proved require kept_duties

    same_stock = badges.all_changes(before.badges, (_, earlier, _) => earlier is not none)
    kept_stock = tx.keeps_rule(
      "only a supervisor adds badges",
      same_stock or tx.role >= Role.supervisor.rank(),
    )
    proved require kept_stock

    only_grows = is_only_added_to(before.log, log, tx.user_id)
      and is_only_added_to(before.checks, checks, tx.user_id)
      and is_only_added_to(before.renames, renames, tx.user_id)
      and is_only_added_to(before.imports, imports, tx.user_id)
      and is_only_added_to(before.reviews, reviews, tx.user_id)
    kept_log = tx.keeps_rule("the log is only added to, and in one's own name", only_grows)
    proved require kept_log

    is_logged = badges.all_changes(
      before.badges,
      (number, _, _) => after.has_new_entry(before, number),
    )
      and loans.all_changes(before.loans, (_, old_loan, new_loan) => {
        after.has_new_entry(before, new_loan?.badge else old_loan?.badge else return true)
      })

    kept_logged = tx.keeps_rule("every change to a badge or a loan is logged", is_logged)
    proved require kept_logged

    names_logged = workers.all_changes(before.workers, (staff_number, old_worker, new_worker) => {
      (some(earlier), some(worker)) = (old_worker, new_worker) else return true
      worker.name == earlier.name
        or renames.count_under(staff_number) > before.renames.count_under(staff_number)
    })

    kept_names = tx.keeps_rule("every rename is logged", names_logged)
    proved require kept_names

    // checks.stet claims that such an entry is on the list until it's checked.
    on_record = loans.all_changes(before.loans, (id, earlier, loan) => {
      number = loan?.badge else earlier?.badge else return true
      earlier?.holder() == loan?.holder()
        or after.accounts_for(before, number, LoanChange { id, before: earlier, after: loan })
    })

    kept_holders = tx.keeps_rule("a correction of who has a badge is left to check", on_record)
    proved require kept_holders

    by_officer = checks.all_changes(before.checks, (key, _, _) => {
      tx.role == Role.officer.rank() and before.log.has(key)
    })

    kept_checks = tx.keeps_rule("only an officer checks an entry, and only afterward", by_officer)
    proved require kept_checks

    are_fixed = swipes.all_changes(before.swipes, (_, old_swipe, saved) => {
      earlier = old_swipe else return true
      saved is some(swipe)
        and (swipe.door, swipe.imported_as) == (earlier.door, earlier.imported_as)
    })

    kept_swipes = tx.keeps_rule("a swipe is never edited or removed", are_fixed)
    proved require kept_swipes

    are_imported = swipes.all_changes(before.swipes, (_, earlier, _) => {
      earlier is not none
        or (tx.role == Role.officer.rank() and imports.size() > before.imports.size())
    })

    kept_imports = tx.keeps_rule("only an officer imports swipes, and that's logged", are_imported)
    proved require kept_imports

    are_timely = swipes.all_changes(before.swipes, (key, earlier, _) => {
      earlier is not none or (key.1 <= tx.now and is_kept_or_recent(none, key.1, tx.now))
    })

    kept_timely = tx.keeps_rule("a new swipe is from the last 180 days", are_timely)
    proved require kept_timely

    sends_back = swipes.all_changes(before.swipes, (key, earlier, _) => {
      earlier is not none or after.is_waiting(key.0) or not before.was_ready_at(key.0, key.1)
    })

    kept_back = tx.keeps_rule("a ready badge that opened a door needs a new clearance", sends_back)
    proved require kept_back

    sends_lost_back = swipes.all_changes(before.swipes, (key, earlier, _) => {
      badge = before.badges.get(key.0) else return true
      earlier is not none
        or badge.lost_at is none
        or after.is_waiting(key.0)
        or badge.clearances.any(cleared => key.1 < cleared)
    })

    kept_lost_back =
      tx.keeps_rule("a lost badge that opened a door needs a new clearance", sends_lost_back)
    proved require kept_lost_back

    are_reviewed = swipes.all_changes(before.swipes, (key, earlier, swipe) => {
      if earlier?.reviewed_as == swipe?.reviewed_as { return true }
      swipe?.reviewed_as is not none
        and tx.role == Role.officer.rank()
        and reviews.count_under(key.0) > before.reviews.count_under(key.0)
    })

    kept_reviews = tx.keeps_rule("only an officer reviews a swipe, and that's logged", are_reviewed)
    proved require kept_reviews
  }

  // A release also tests these on the rows that it starts with.
  fn invariants(before: State, after: State, edit checks: saved_state.Checks) {
    one_holder = after.loans.all_changes(before.loans, (id, _, saved) => {
      after.badge_clash(id, saved else return true) is none
    })

    kept_one_holder = checks.keeps_rule("a badge never has two holders at once", one_holder)
    proved require kept_one_holder

    one_badge = after.loans.all_changes(before.loans, (id, _, saved) => {
      after.worker_clash(id, saved else return true) is none
    })

    kept_one_badge = checks.keeps_rule("a worker never has two badges at once", one_badge)
    proved require kept_one_badge

    both_exist = after.loans.all_new_values(
      before.loans,
      loan => loan.badge,
      it => after.badges.has(it),
    ) and after.loans.all_new_values(before.loans, loan => loan.worker, it => after.workers.has(it))
    kept_both = checks.keeps_rule("a loan's badge and worker exist", both_exist)
    proved require kept_both

    // This can be broken by saving a loan, or by saving a loss.
    ends_by_loss = after.loans.all_changes(before.loans, (_, earlier, saved) => {
      loan = saved else return true
      if earlier?.badge == loan.badge and earlier?.ending == loan.ending { return true }
      loan.is_over_by(after.badges.get(loan.badge)?.lost_at else return true)
    })
      and after.badges.all_changes(before.badges, (number, earlier, badge) => {
        lost_at = badge?.lost_at else return true
        earlier?.lost_at == lost_at or after.last_loan_past(number, lost_at) is none
      })

    kept_loss = checks.keeps_rule("no loan runs past its badge's loss", ends_by_loss)
    proved require kept_loss

    // A start has an empty `before`. This walk is how the proof knows that its stored rows are
    // valid.
    checks.guard_rule("no stored loans clash", before.loans.size() > 0 or after.has_no_clashes())
    proved require if before.is_valid() and checks.have_passed() { after.is_valid() }
  }
}

fn is_kept_or_recent(earlier: Moment?, saved: Moment?, now: Moment) -> Bool {
  at = saved else return true
  earlier == at or minute_of(now) - at <= 24h * 180
}

fn State.was_ready_at(self, number: Int, at: Moment) -> Bool {
  @badges.get(number) is some(badge)
    and badge.clearances.all(cleared => cleared <= at)
    and @status(number) == :ready
}

// A loan of a badge that doesn't exist is left to the invariants, which refuse it.
fn State.is_waiting(self, number: Int) -> Bool { @badges.get(number)?.needs_clearing != false }

// Whether a change ends a loan, or leaves it ending with no clearance in a later minute.
fn State.calls_for_clearance(self, earlier: Loan?, saved: Loan?) -> Bool {
  if earlier?.is_open() == true { return saved?.is_open() != true }
  saved is some(loan)
    and loan.ended_at() is some(end)
    and @badges.get(loan.badge) is some(badge)
    and badge.clearances.all(cleared => cleared <= end)
}

fn is_only_added_to<K: store.SavedKey, T: Copy + Owned + Equal, By: store.Indexes<K, Private<T>>>(
  before: store.Table<K, Private<T>, store.InMemory, By>,
  after: store.Table<K, Private<T>, store.InMemory, By>,
  user_id: Str,
) -> Bool {
  after.all_changes(before, (_, earlier, entry) => earlier is none and entry?.owner == user_id)
}

fn State.has_new_entry(self, before: State, number: Int) -> Bool {
  @log.count_under(number) > before.log.count_under(number)
}

// Whether a new entry in the badge's log accounts for the change.
fn State.accounts_for(self, before: State, number: Int, change: LoanChange) -> Bool {
  claim result or every key: (Int, Text) {
    if key.0 == number and before.log.row(key) is none and @log.row(key) is some(stored) {
      not unsealed(stored).accounts_for(change)
    }
  }

  @log.all().under(number).keys().any(key => {
    not before.log.has(key)
      and @log.get(key) is some(stored)
      and unsealed(stored).accounts_for(change)
  })
}

// It has just that change, and either is for an officer to check or says what ordinary step it was.
fn Entry.accounts_for(self, change: LoanChange) -> Bool {
  @loan == change and (@needs_check() or is_ordinary(@kind, change))
}

// A correction can't get by under another kind's name.
fn is_ordinary(kind: Kind, change: LoanChange) -> Bool {
  loan = change.after else return false
  earlier = change.before else return kind is :handed_out and not loan.was_missed
  (earlier.worker, earlier.out_at) == (loan.worker, loan.out_at) and match kind {
    :returned => loan.ending is :returned(_)
    :lost => loan.ending is :lost(_)
    :loss_withdrawn => earlier.ending is :lost(_)
    else => false
  }
}

fn Badge.is_no_readier_than(self, earlier: Badge) -> Bool {
  @clearances == earlier.clearances
    and (@needs_clearing or not earlier.needs_clearing)
    and (@lost_at is not none or earlier.lost_at is none)
}

fn State.has_no_clashes(self) -> Bool {
  claim if result { @is_valid() }

  ids = @loans.all().keys()
  for done, id in ids {
    invariant every i in 0..done { @is_apart_from_others(ids[i]) }

    loan = @loans.get(id) else continue
    if @badge_clash(id, loan) is not none or @worker_clash(id, loan) is not none { return false }
  }

  true
}

spec fn State.is_apart_from_others(self, id: Text) -> Bool {
  every other_id: Text {
    if id != other_id and @loans.row(id) is some(a) and @loans.row(other_id) is some(b) {
      (a.badge != b.badge and a.worker != b.worker) or not b.overlaps(a)
    }
  }
}

spec fn State.is_valid(self) -> Bool {
  every id: Text { @is_apart_from_others(id) }
}

pub proof fn new_state_is_valid() { claim State {}.is_valid() }

// The same in the brief's own terms: whatever the moment, two loans that are both running then have
// different badges and different workers.
pub proof fn nothing_is_held_twice(db: State, id: Text, other_id: Text, at: Moment) {
  require db.is_valid() and id != other_id
  claim if db.loans.row(id) is some(a) and db.loans.row(other_id) is some(b) {
    if a.covers(at) and b.covers(at) { a.badge != b.badge and a.worker != b.worker }
  }
}
