// Each account has one role, which is saved as its rank (`user.role`). An export that takes `Staff`
// in place of `User` is for the owner alone.

// Whoever joins by themselves is ashore until the owner lets them aboard.
pub type Role = ashore | crew | owner

// The gap is for roles that are added later, since a saved rank can't change its meaning.
pub table Role.rank(self) -> Int {
  :ashore => 0
  :crew   => 1
  :owner  => 5
}

// The rules about who may do what go by these ranks, so a slip in one would leave them proved. The
// server gives 0 to whoever joins.
claim 0 == Role.ashore.rank() < Role.crew.rank() < Role.owner.rank()

pub fn with_rank(rank: Int) -> Role {
  Role.all.filter(role => role.rank() <= rank).max_by(role => role.rank()) else :ashore
}
