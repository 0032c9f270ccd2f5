// Gives everything the same hash, so that a test reaches the comparisons behind a lookup.
pub fn colliding_hasher() -> Hasher { Hasher { ..Hasher.new(0), finish_key: 0 } }
