// Each account has one role, which is saved as its rank (`user.role`). A higher rank doesn't
// include the lower ones: access.stet says what each may do.

pub table Role | title: Str {
  clerk        | "Clerk"
  officer      | "Security officer"
  supervisor   | "Supervisor"
}

// The gap is for later roles, since a saved rank can't change its meaning.
pub table Role.rank(self) -> Int {
  :clerk      => 0
  :officer    => 1
  :supervisor => 5
}

pub fn with_rank(rank: Int) -> Role {
  if rank >= Role.supervisor.rank() { return :supervisor }
  if rank == Role.officer.rank() { :officer } else { :clerk }
}

// For the claims about who gets an answer. It goes by the rank alone, and not by `with_rank` or
// access.stet's table, since those are what the claims check.
pub spec fn is_officer_or_supervisor(rank: Int) -> Bool {
  rank == Role.officer.rank() or rank >= Role.supervisor.rank()
}
