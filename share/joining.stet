// Whether people can create their own accounts. Here an instructor invites each of them, since one
// person with two accounts would count as two different apprentices.
pub const anyone_may_join = false
