// Each account has one role, which is saved as its rank (`user.role`). A higher rank doesn't
// include a lower one, since a manager gives out signing authority and has none.
pub type Role = policyholder | adjuster | manager

// The gap is for roles that are added later, since a saved rank can't change its meaning.
pub table Role.rank(self) -> Int {
  :policyholder => 0
  :adjuster     => 1
  :manager      => 5
}

// A rank that this build doesn't know gets the fewest rights.
pub table with_rank(rank: Int) -> Role {
  1    => :adjuster
  5    => :manager
  else => :policyholder
}

claim every role: Role { with_rank(role.rank()) == role }
