// An ordering says whether one key comes strictly before another, as `<` does. Two keys are the
// same to an index if neither comes before the other.

part of multiindex

// These ask for Key to rule out floats, whose `<` isn't an ordering once there's a NaN.
pub fn ascending<K: Ordered + Key>(a: K, b: K) -> Bool { a < b }
pub fn descending<K: Ordered + Key>(a: K, b: K) -> Bool { b < a }

// For F32 and F64. Rising, NaN comes after infinity. All NaNs tie, and so do 0.0 and -0.0. These
// ask for Number, since Float would let in vectors and leave out a `distinct F64`.
pub fn ascending_float<F: Number>(a: F, b: F) -> Bool {
  a < b or (F64(b).is_nan() and not F64(a).is_nan())
}

pub fn descending_float<F: Number>(a: F, b: F) -> Bool { ascending_float(b, a) }

// Orders a pair by its first item and then by its second, each in its own way. Leave out the two
// keys, as in `pairwise(_, _, ascending, descending)`. For more items, nest the pairs.
//
// This is one ordering of the whole key, so it gives an index no prefixes. For those, make the
// index with `compound` and TwoParts.
pub fn pairwise<A, B>(
  a: (A, B),
  b: (A, B),
  take first_precedes: fn(A, A) -> Bool,
  take second_precedes: fn(B, B) -> Bool,
) -> Bool {
  first_precedes(a.0, b.0) or (not first_precedes(b.0, a.0) and second_precedes(a.1, b.1))
}

// Whether the user's function is a strict weak ordering, as a sort needs.
spec fn is_lawful<T>(precedes: fn(T, T) -> Bool) -> Bool {
  (every a: T, b: T { not (precedes(a, b) and precedes(b, a)) })
    and every a: T, b: T, c: T { not precedes(a, c) or precedes(a, b) or precedes(b, c) }
}
