// The book has farmers' details in it, so people join only by invitation.
pub const anyone_may_join = false
