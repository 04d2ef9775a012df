// Whether people can create their own accounts. They can't, since an author could then test their
// own words under another name. Seniors invite each of them.
pub const anyone_may_join = false
