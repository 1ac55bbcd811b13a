// How an index orders its keys: as a whole, or part by part from left to right.

part of multiindex

// Marks an index that has one ordering of its whole key.
pub data WholeKey {}

// A compound key's orderings, one for each part.
pub data TwoParts<A, B> { first: fn(A, A) -> Bool, second: fn(B, B) -> Bool }

pub data ThreeParts<A, B, C> {
  first: fn(A, A) -> Bool,
  second: fn(B, B) -> Bool,
  third: fn(C, C) -> Bool,
}

pub data FourParts<A, B, C, D> {
  first: fn(A, A) -> Bool,
  second: fn(B, B) -> Bool,
  third: fn(C, C) -> Bool,
  fourth: fn(D, D) -> Bool,
}

pub fn TwoParts.new(take first: fn(A, A) -> Bool, take second: fn(B, B) -> Bool) -> TwoParts<A, B> {
  TwoParts { first, second }
}

pub fn ThreeParts.new(
  take first: fn(A, A) -> Bool,
  take second: fn(B, B) -> Bool,
  take third: fn(C, C) -> Bool,
) -> ThreeParts<A, B, C> {
  ThreeParts { first, second, third }
}

pub fn FourParts.new(
  take first: fn(A, A) -> Bool,
  take second: fn(B, B) -> Bool,
  take third: fn(C, C) -> Bool,
  take fourth: fn(D, D) -> Bool,
) -> FourParts<A, B, C, D> {
  FourParts { first, second, third, fourth }
}

// Only WholeKey meets this. It keeps an index that's declared with parts from being given an
// ordering of the whole key, which might compare them in some other order.
pub trait NoParts: Owned {
  else "An index that has an ordering for each part is made by `compound` or `partial_compound`."

  internal new() -> Self uses nothing
}

pub WholeKey is NoParts {
  fn new() -> WholeKey { WholeKey {} }
}

type Precedes<K> = fn(K, K) -> Bool

// The orderings of a key of type K. The members are internal, so that no other package can add a
// type that doesn't compare the parts from left to right.
pub trait TwoOrMoreParts<K>: Owned + Copy + Equal {
  else "A prefix needs a compound index, whose TwoParts, ThreeParts or FourParts suits its key."

  type First

  internal spec are_lawful(self) -> Bool
  internal precedes(self, a: K, b: K) -> Bool uses nothing

  // Returns `precedes` as a function to store. Each type does that for itself, since the prover
  // can't follow one that's stored by code that's generic in this trait.
  internal ordering(self) -> Precedes<K> uses nothing

  // These compare one part of a key with a value, by that part's ordering. Their claims say that
  // the keys that come before the value are at one end, and those that come after it at the other.
  internal first_is_before(self, key: K, value: Self.First) -> Bool uses nothing
    claim if @are_lawful() and result {
      every other: K { @precedes(key, other) or @first_is_before(other, value) }
    }

  internal first_is_after(self, key: K, value: Self.First) -> Bool uses nothing
    claim if @are_lawful() and result {
      every other: K { @precedes(other, key) or @first_is_after(other, value) }
    }
}

pub trait ThreeOrMoreParts<K>: TwoOrMoreParts<K> {
  else "A prefix of two parts needs a compound index of three or four."

  type Second

  internal second_is_before(self, key: K, value: Self.Second) -> Bool uses nothing
    claim every other: K {
      if result and @are_lawful() and share_first(self, key, other) {
        @precedes(key, other) or @second_is_before(other, value)
      }
    }

  internal second_is_after(self, key: K, value: Self.Second) -> Bool uses nothing
    claim every other: K {
      if result and @are_lawful() and share_first(self, key, other) {
        @precedes(other, key) or @second_is_after(other, value)
      }
    }
}

pub trait FourOrMoreParts<K>: ThreeOrMoreParts<K> {
  else "A prefix of three parts needs a compound index of four."

  type Third

  internal third_is_before(self, key: K, value: Self.Third) -> Bool uses nothing
    claim every other: K {
      if result and @are_lawful() and share_first_two(self, key, other) {
        @precedes(key, other) or @third_is_before(other, value)
      }
    }

  internal third_is_after(self, key: K, value: Self.Third) -> Bool uses nothing
    claim every other: K {
      if result and @are_lawful() and share_first_two(self, key, other) {
        @precedes(other, key) or @third_is_after(other, value)
      }
    }
}

pub TwoParts<A, B> is TwoOrMoreParts<(A, B)> {
  spec fn are_lawful(self) -> Bool { is_lawful(@first) and is_lawful(@second) }

  fn ordering(self) -> Precedes<(A, B)> { precedes_by_parts(_, _, self) }

  fn precedes(self, a: (A, B), b: (A, B)) -> Bool {
    decided_by(@first, a.0, b.0) else @second(a.1, b.1)
  }

  fn first_is_before(self, key: (A, B), value: A) -> Bool { @first(key.0, value) }
  fn first_is_after(self, key: (A, B), value: A) -> Bool { @first(value, key.0) }
}

pub ThreeParts<A, B, C> is TwoOrMoreParts<(A, B, C)>, ThreeOrMoreParts<(A, B, C)> {
  spec fn are_lawful(self) -> Bool {
    is_lawful(@first) and is_lawful(@second) and is_lawful(@third)
  }

  fn ordering(self) -> Precedes<(A, B, C)> { precedes_by_parts(_, _, self) }

  fn precedes(self, a: (A, B, C), b: (A, B, C)) -> Bool {
    decided_by(@first, a.0, b.0) else decided_by(@second, a.1, b.1) else @third(a.2, b.2)
  }

  fn first_is_before(self, key: (A, B, C), value: A) -> Bool { @first(key.0, value) }
  fn first_is_after(self, key: (A, B, C), value: A) -> Bool { @first(value, key.0) }
  fn second_is_before(self, key: (A, B, C), value: B) -> Bool { @second(key.1, value) }
  fn second_is_after(self, key: (A, B, C), value: B) -> Bool { @second(value, key.1) }
}

pub FourParts<A, B, C, D> is TwoOrMoreParts<(A, B, C, D)>,
    ThreeOrMoreParts<(A, B, C, D)>,
    FourOrMoreParts<(A, B, C, D)> {
  spec fn are_lawful(self) -> Bool {
    is_lawful(@first) and is_lawful(@second) and is_lawful(@third) and is_lawful(@fourth)
  }

  fn ordering(self) -> Precedes<(A, B, C, D)> { precedes_by_parts(_, _, self) }

  fn precedes(self, a: (A, B, C, D), b: (A, B, C, D)) -> Bool {
    decided_by(@first, a.0, b.0)
      else decided_by(@second, a.1, b.1)
      else decided_by(@third, a.2, b.2)
      else @fourth(a.3, b.3)
  }

  fn first_is_before(self, key: (A, B, C, D), value: A) -> Bool { @first(key.0, value) }
  fn first_is_after(self, key: (A, B, C, D), value: A) -> Bool { @first(value, key.0) }
  fn second_is_before(self, key: (A, B, C, D), value: B) -> Bool { @second(key.1, value) }
  fn second_is_after(self, key: (A, B, C, D), value: B) -> Bool { @second(value, key.1) }
  fn third_is_before(self, key: (A, B, C, D), value: C) -> Bool { @third(key.2, value) }
  fn third_is_after(self, key: (A, B, C, D), value: C) -> Bool { @third(value, key.2) }
}

// Returns whether `a` comes before `b`, or none if they tie and the next part has to decide.
fn decided_by<T>(precedes: fn(T, T) -> Bool, a: T, b: T) -> Bool? {
  if precedes(a, b) { true } else if precedes(b, a) { false } else { none }
}

fn precedes_by_parts<K, P: TwoOrMoreParts<K>>(a: K, b: K, parts: P) -> Bool { parts.precedes(a, b) }

// The claims above are written in terms of these definitions.

// Whether one of a key's parts ties with a value.
spec fn has_first<K, P: TwoOrMoreParts<K>>(parts: P, key: K, value: P.First) -> Bool {
  not parts.first_is_before(key, value) and not parts.first_is_after(key, value)
}

spec fn has_second<K, P: ThreeOrMoreParts<K>>(parts: P, key: K, value: P.Second) -> Bool {
  not parts.second_is_before(key, value) and not parts.second_is_after(key, value)
}

spec fn has_third<K, P: FourOrMoreParts<K>>(parts: P, key: K, value: P.Third) -> Bool {
  not parts.third_is_before(key, value) and not parts.third_is_after(key, value)
}

spec fn share_first<K, P: TwoOrMoreParts<K>>(parts: P, a: K, b: K) -> Bool {
  any value: P.First { has_first(parts, a, value) and has_first(parts, b, value) }
}

spec fn share_first_two<K, P: ThreeOrMoreParts<K>>(parts: P, a: K, b: K) -> Bool {
  share_first(parts, a, b)
    and any value: P.Second { has_second(parts, a, value) and has_second(parts, b, value) }
}
