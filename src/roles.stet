// Each account has one role, which is saved as its rank (`user.role`). An export that takes `Staff`
// in place of `User` is for managers and admins.
import calls

// An engineer keeps a log and works shifts. An admin is a manager who also gives out roles.
pub type Role = engineer | manager | admin

// A saved rank can't change its meaning, so the gap leaves room for another role.
pub table Role.rank(self) -> Int {
  :engineer => 0
  :manager  => 1
  :admin    => 5
}

pub fn with_rank(rank: Int) -> Role {
  Role.all.filter(role => role.rank() <= rank).max_by(role => role.rank()) else :engineer
}

pub fn check_at_least(rank: Int, least: Role) {
  if rank < least.rank() { fail calls.forbidden("You aren't allowed to do that.") }
}
