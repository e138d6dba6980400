// Whether people can create their own accounts. Every account is one of the shop's staff, so the
// buyer has to invite each of them.
pub const anyone_may_join = false
