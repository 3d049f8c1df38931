// Each account has one role, which is saved as its rank (`user.role`). Reviewers and admins are the
// staff, and an export that takes `Staff` in place of `User` refuses everyone else.
import calls

pub type Role = agent | reviewer | admin

// The gap is for roles that are added later, since a saved rank can't change its meaning.
pub table Role.rank(self) -> Int {
  :agent    => 0
  :reviewer => 1
  :admin    => 5
}

// The rules compare these ranks too, so only this claim would notice two roles sharing one.
claim 0 == Role.agent.rank() < Role.reviewer.rank() < Role.admin.rank()

pub fn with_rank(rank: Int) -> Role {
  Role.all.filter(role => role.rank() <= rank).max_by(role => role.rank()) else :agent
}

pub fn check_admin(rank: Int) {
  if rank < Role.admin.rank() { fail calls.forbidden("Only an admin can do that.") }
}
