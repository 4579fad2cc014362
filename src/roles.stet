// Each account has one role, which is saved as its rank (`user.role`). Whether someone is a
// maintainer is a separate matter, so that a chair can be one or not.
pub type Role = member | chair

// The gap is for roles that are added later, since a saved rank can't change its meaning.
pub table Role.rank(self) -> Int {
  :member => 0
  :chair  => 5
}

pub fn is_chair(rank: Int) -> Bool { rank >= Role.chair.rank() }

pub fn with_rank(rank: Int) -> Role {
  if is_chair(rank) { :chair } else { :member }
}
