// Each account has one role, which is saved as its rank (`user.role`).

pub type Role = contractor | manager

// The gap is for roles that are added later, since a saved rank can't change its meaning.
pub table Role.rank(self) -> Int {
  :contractor => 0
  :manager    => 5
}

pub fn with_rank(rank: Int) -> Role {
  if rank >= Role.manager.rank() { :manager } else { :contractor }
}

// The rules and the code both know a manager by rank, so they'd agree even if everyone had it.
claim Role.contractor.rank() < Role.manager.rank()
