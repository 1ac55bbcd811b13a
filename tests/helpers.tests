// Key functions, orderings and readers that several test files use.

import multiindex { Range }

pub fn itself<T: Copy>(value: T) -> T { value }

// Keys that differ can tie under each of these orderings.
pub fn ignoring_case(a: Text, b: Text) -> Bool { a.lower_ascii() < b.lower_ascii() }
pub fn by_halves(a: Int, b: Int) -> Bool { a / 2 < b / 2 }

pub fn ids<R: Owned, K: Owned, P: Owned>(range: Range<R, K, P>) -> List<Int> {
  range.map(row => Int(row.id))
}
