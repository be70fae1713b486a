// A loan is one stretch of time in which one worker held one badge.

pub type Ending = still_out | returned(Moment) | lost(Moment)

// Who gave a badge up, and when.
pub data End { worker: Text, at: Moment }

pub data Loan {
  badge: Int,
  worker: Text,  // their staff number
  out_at: Moment,
  ending: Ending = :still_out,
  // It was entered as a correction, so the desk never offered the badge for it.
  was_missed: Bool = false,
  // How it first ended, if it has been changed since then.
  end_before_changes: End? = none,
}

pub fn Loan.is_open(self) -> Bool { @ending is :still_out }

// Who has the badge now, by this loan.
pub fn Loan.holder(self) -> Text? {
  claim every now: Moment {
    if @out_at <= now and (@ended_at() else now) <= now {
      result == if @covers(now) { some(@worker) } else { none }
    }
  }

  if @is_open() { @worker } else { none }
}

pub fn Loan.ended_at(self) -> Moment? {
  match @ending {
    :still_out => none
    :returned(at) | :lost(at) => at
  }
}

// This is none if the loan has never ended.
pub fn Loan.first_end(self) -> End? {
  // Both the ledger and the rules call this, so a slip here would get past them both.
  claim result == match (@end_before_changes, @ending) {
    (some(end), _) => some(end)
    (none, :returned(at) | :lost(at)) => some(End { worker: @worker, at })
    (none, :still_out) => none
  }

  if @end_before_changes is some(end) { return end }
  End { worker: @worker, at: try @ended_at() }
}

pub fn Loan.is_over_by(self, at: Moment) -> Bool { @ended_at() is some(end) and end <= at }

// Whether the worker had the badge at this time.
pub fn Loan.covers(self, at: Moment) -> Bool {
  claim match @ending {
    :still_out => result == (@out_at <= at)
    :returned(end) | :lost(end) => result == (@out_at <= at < end)
  }

  @out_at <= at and not @is_over_by(at)
}

pub fn Loan.overlaps(self, other: Loan) -> Bool {
  not @is_over_by(other.out_at) and not other.is_over_by(@out_at)
}

// `overlaps` misses no shared moment. It raises no false alarm either, if both loans have a length.
pub proof fn overlap_is_a_shared_moment(a: Loan, b: Loan, at: Moment) {
  claim if a.covers(at) and b.covers(at) { a.overlaps(b) }
  claim if a.overlaps(b) and a.covers(a.out_at) and b.covers(b.out_at) {
    a.covers(b.out_at) or b.covers(a.out_at)
  }
}

// People read and type times in minutes, so hidden seconds would make equal times differ.
pub fn minute_of(at: Moment) -> Moment {
  claim result <= at and at - result < 1m

  // The earliest Moment that there is isn't a whole minute.
  claim result.micros() % 60_000_000 == 0 or result.micros() == -(1 << 59)

  at.round_down(1m)
}
