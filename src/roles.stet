// Each account has one role, which is saved as its rank (`user.role`). An export that takes `Staff`
// in place of `User` is only for a contractor.
pub type Role = shearer | contractor

// The gap is for roles that are added later, since a saved rank can't change its meaning.
pub table Role.rank(self) -> Int {
  :shearer    => 0
  :contractor => 5
}

pub fn is_contractor(rank: Int) -> Bool { rank >= Role.contractor.rank() }

pub fn with_rank(rank: Int) -> Role {
  if is_contractor(rank) { :contractor } else { :shearer }
}
