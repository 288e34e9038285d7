// What the header of a kept heap object holds: a count of the links to it, above two flags that are
// only set during a collection.

// This collection has seen that the object is reachable, so no trial goes past it. That's so if one
// of the roots that it's adding leads there, either directly or through new objects alone.
pub const confirmed: u64 = 1

// Its links have been taken away, to see whether it's still wanted.
pub const on_trial: u64 = 2

pub const one_link: u64 = 4
