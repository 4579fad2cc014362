// Whether people can create their own accounts. If not, the chair has to invite each of them.
// The scenes create their own, so they only pass while this is true.
pub const anyone_may_join = true
