// Everyone is invited by an administrator, since a second account would be a second reply.
pub const anyone_may_join = false
