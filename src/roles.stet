// Each account has one role, which is saved as its rank (`user.role`). An export that takes `Staff`
// in place of `User` refuses anyone whose rank is below a caregiver's.

pub type Role = parent | caregiver | director

// The gap is for roles that are added later, since a saved rank can't change its meaning.
pub table Role.rank(self) -> Int {
  :parent    => 0
  :caregiver => 1
  :director  => 5
}

pub fn with_rank(rank: Int) -> Role {
  Role.all.filter(role => role.rank() <= rank).max_by(role => role.rank()) else :parent
}

pub fn is_staff(rank: Int) -> Bool { rank >= Role.caregiver.rank() }
pub fn is_director(rank: Int) -> Bool { rank >= Role.director.rank() }

// The rules and the code both call those two, so only these would notice a mistake in them.
claim every role: Role { is_staff(role.rank()) == (role != :parent) }
claim every role: Role { is_director(role.rank()) == (role == :director) }
