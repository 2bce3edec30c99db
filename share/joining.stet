// Whether people can create their own accounts. They can't here, since an order ties up seed.
pub const anyone_may_join = false
