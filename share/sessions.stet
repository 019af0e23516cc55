// People share computers, so a session ends once it has gone this long without use.
pub const idle_limit = 30m
