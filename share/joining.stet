// Whether people can create their own accounts. A feedlot's crew is invited by its owner.
pub const anyone_may_join = false
