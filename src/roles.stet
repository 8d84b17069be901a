// Each account has one role, which is saved as its rank (`user.role`). An export that takes `Staff`
// in place of `User` refuses anyone but an officer.

pub type Role = skipper | officer

// The gap is for roles that may be added later, since a saved rank can't change its meaning.
pub table Role.rank(self) -> Int {
  :skipper => 0
  :officer => 5
}

pub fn is_officer(rank: Int) -> Bool {
  // An account that was never given a role has rank 0.
  claim if rank <= 0 { not result }

  rank >= Role.officer.rank()
}

pub fn with_rank(rank: Int) -> Role {
  if is_officer(rank) { :officer } else { :skipper }
}
