// Each account has one role, which is saved as its rank (`user.role`). An export that takes `Staff`
// in place of `User` refuses anyone whose rank is below a senior adviser's.
import calls

pub type Role = adviser | senior | admin

// The gap is for later roles, since a saved rank can't change its meaning.
pub table Role.rank(self) -> Int {
  :adviser => 0
  :senior  => 1
  :admin   => 5
}

// The lowest role that may invite someone to this one.
pub table Role.least_inviter(self) -> Role {
  :adviser          => :senior
  :senior or :admin => :admin
}

pub fn with_rank(rank: Int) -> Role {
  Role.all.filter(role => role.rank() <= rank).max_by(role => role.rank()) else :adviser
}

pub fn check_at_least(rank: Int, least: Role) {
  if rank < least.rank() { fail calls.forbidden("You aren't allowed to do that.") }
}
