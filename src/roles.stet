// Each account has one role, which is saved as its rank (`user.role`). An export that takes `Staff`
// in place of `User` is only for commissioners. Scoring isn't a role, since it's for one team.

pub type Role = member | commissioner

// The gap is for roles that are added later, since a saved rank can't change its meaning.
pub table Role.rank(self) -> Int {
  :member       => 0
  :commissioner => 5
}

pub fn is_commissioner(rank: Int) -> Bool { rank >= Role.commissioner.rank() }

// The rules and the routes both ask is_commissioner, so a slip in it would get past their proofs.
claim every role: Role { is_commissioner(role.rank()) == (role is :commissioner) }

pub fn with_rank(rank: Int) -> Role {
  if is_commissioner(rank) { :commissioner } else { :member }
}
