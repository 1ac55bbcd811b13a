// Indexes whose keys are floats, which may be NaN, infinite or either zero.

import multiindex { Collection, Grouped, Id, Range, TwoParts, Unique, ascending }

// The package's orderings don't take floats, so a user writes these.
fn ascending_float<F: Number>(a: F, b: F) -> Bool { a < b }
fn descending_float<F: Number>(a: F, b: F) -> Bool { b < a }

fn itself<T: Copy>(value: T) -> T { value }

fn ids<R: Owned, K: Owned, P: Owned>(range: Range<R, K, P>) -> List<Int> {
  range.map(row => Int(row.id))
}

data ByValue<F: Owned> { value: Unique<F, F> }

// `of` converts to the size of float that's being tested.
fn expect_a_place_for_nan<F: Number>(of: fn(F64) -> F) {
  var readings =
    Collection<F, ByValue<F>>.new(ByValue { value: Unique.new(itself, ascending_float) })
  for value in [F64.nan(), 1.0, -F64.infinity(), F64.infinity(), 0.0] {
    _ = readings.insert(of(value))
  }

  expect ids(readings.by.value.rows()) == [3, 5, 2, 4, 1]
  expect ids(readings.by.value.rows().at_or_after(of(1.0))) == [2, 4, 1]
  expect readings.by.value.get(of(5.0)) is none
  expect readings.by.value.get(of(F64.nan()))?.id == Id<F>(1)

  other_nan = F64.from_bits(F64.nan().bits() ^ (1 << 63))
  expect readings.insert(of(other_nan)) fails conflict and conflict.first.id == Id<F>(1)
  expect readings.insert(of(-0.0)) fails conflict and conflict.first.id == Id<F>(5)
}

test "NaN comes after infinity, all NaNs tie, and so do both zeros" {
  expect_a_place_for_nan(value => value)
  expect_a_place_for_nan(value => F32(value))
}

type Score = (Text, F64)
data ByScore { score: Grouped<Score, Score, TwoParts<Text, F64>> }

test "a float can be a falling part of a compound key" {
  var scores = Collection<Score, ByScore>.new(ByScore {
    score: Grouped.compound(itself, TwoParts(ascending, descending_float)),
  })

  nan = F64.nan()
  for (team, value) in [("red", 1.5), ("red", nan), ("blue", 2.0), ("red", 7.0), ("red", nan)] {
    _ = scores.insert((team, value))
  }

  expect ids(scores.by.score.rows().with_prefix("red")) == [2, 5, 4, 1]
  _ = scores.remove(Id(2))
  expect ids(scores.by.score.rows().with_prefix("red")) == [5, 4, 1]
}
