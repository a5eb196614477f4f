// Whether people can create their own accounts. Every account can book a station off, so people
// have to be invited.
pub const anyone_may_join = false
