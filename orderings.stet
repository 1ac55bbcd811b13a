// An ordering says whether one key comes strictly before another, as `<` does. Two keys are the
// same to an index if neither comes before the other.

part of multiindex

// These ask for Key to rule out floats, whose `<` isn't an ordering once there's a NaN.
pub fn ascending<K: Ordered + Key>(a: K, b: K) -> Bool { a < b }
pub fn descending<K: Ordered + Key>(a: K, b: K) -> Bool { b < a }
