// Whether people can create their own accounts. They can't, since an agent with three accounts
// could back up their own claims.
pub const anyone_may_join = false
