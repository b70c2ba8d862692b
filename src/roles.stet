// Each account has one role, which is saved as its rank (`user.role`). An export that takes `Staff`
// in place of `User` refuses anyone whose rank is below a commissioner's.
import calls

pub type Role = resident | commissioner | admin

// The gap is for roles that you add later, since a saved rank can't change its meaning.
pub table Role.rank(self) -> Int {
  :resident     => 0
  :commissioner => 1
  :admin        => 5
}

// Accounts start at rank 0, and the rules tell commissioners from residents by these ranks.
claim 0 == Role.resident.rank() < Role.commissioner.rank() < Role.admin.rank()

pub fn with_rank(rank: Int) -> Role {
  Role.all.filter(role => role.rank() <= rank).max_by(role => role.rank()) else :resident
}

pub fn check_at_least(rank: Int, least: Role) {
  if rank < least.rank() { fail calls.forbidden("You aren't allowed to do that.") }
}
