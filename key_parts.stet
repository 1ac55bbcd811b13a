// How an index orders its keys: as a whole, or part by part from left to right.

part of multiindex

// Marks an index that has one ordering of its whole key.
pub data WholeKey {}

// A compound key's orderings, one for each part.
pub data TwoParts<A, B> { first: fn(A, A) -> Bool, second: fn(B, B) -> Bool }

pub data ThreeParts<A, B, C> {
  first: fn(A, A) -> Bool,
  second: fn(B, B) -> Bool,
  third: fn(C, C) -> Bool,
}

pub data FourParts<A, B, C, D> {
  first: fn(A, A) -> Bool,
  second: fn(B, B) -> Bool,
  third: fn(C, C) -> Bool,
  fourth: fn(D, D) -> Bool,
}

pub fn TwoParts.new(take first: fn(A, A) -> Bool, take second: fn(B, B) -> Bool) -> TwoParts<A, B> {
  TwoParts { first, second }
}

pub fn ThreeParts.new(
  take first: fn(A, A) -> Bool,
  take second: fn(B, B) -> Bool,
  take third: fn(C, C) -> Bool,
) -> ThreeParts<A, B, C> {
  ThreeParts { first, second, third }
}

pub fn FourParts.new(
  take first: fn(A, A) -> Bool,
  take second: fn(B, B) -> Bool,
  take third: fn(C, C) -> Bool,
  take fourth: fn(D, D) -> Bool,
) -> FourParts<A, B, C, D> {
  FourParts { first, second, third, fourth }
}

// Only WholeKey meets this. It keeps an index that's declared with parts from being given an
// ordering of the whole key, which might compare them in some other order.
pub trait NoParts: Owned {
  else "An index that has an ordering for each part is made by `compound` or `partial_compound`."

  internal new() -> Self uses nothing
}

pub WholeKey is NoParts {
  fn new() -> WholeKey { WholeKey {} }
}

// The orderings of a key of type K. The members are internal, so that no other package can add a
// type that doesn't compare the parts from left to right.
pub trait TwoOrMoreParts<K>: Owned + Copy + Equal {
  else "The index needs a TwoParts, ThreeParts or FourParts that has the types of its key's parts."

  internal precedes(self, a: K, b: K) -> Bool uses nothing
}

pub TwoParts<A, B> is TwoOrMoreParts<(A, B)> {
  fn precedes(self, a: (A, B), b: (A, B)) -> Bool {
    decided_by(@first, a.0, b.0) else @second(a.1, b.1)
  }
}

pub ThreeParts<A, B, C> is TwoOrMoreParts<(A, B, C)> {
  fn precedes(self, a: (A, B, C), b: (A, B, C)) -> Bool {
    decided_by(@first, a.0, b.0) else decided_by(@second, a.1, b.1) else @third(a.2, b.2)
  }
}

pub FourParts<A, B, C, D> is TwoOrMoreParts<(A, B, C, D)> {
  fn precedes(self, a: (A, B, C, D), b: (A, B, C, D)) -> Bool {
    decided_by(@first, a.0, b.0)
      else decided_by(@second, a.1, b.1)
      else decided_by(@third, a.2, b.2)
      else @fourth(a.3, b.3)
  }
}

// Returns whether `a` comes before `b`, or none if they tie and the next part has to decide.
fn decided_by<T>(precedes: fn(T, T) -> Bool, a: T, b: T) -> Bool? {
  if precedes(a, b) { true } else if precedes(b, a) { false } else { none }
}

fn precedes_by_parts<K, P: TwoOrMoreParts<K>>(a: K, b: K, parts: P) -> Bool { parts.precedes(a, b) }
