// Whether people can create their own accounts. Owners have no other way in.
pub const anyone_may_join = true
