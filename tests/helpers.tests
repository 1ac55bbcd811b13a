// The helpers that several test files use.

import multiindex { Collection, Range, RecordIndex }

pub fn itself<T: Copy>(value: T) -> T { value }

// Keys that differ can tie under each of these orderings.
pub fn ignoring_case(a: Text, b: Text) -> Bool { a.lower_ascii() < b.lower_ascii() }
pub fn by_halves(a: Int, b: Int) -> Bool { a / 2 < b / 2 }

pub fn ids<R: Owned, K: Owned, P: Owned>(range: Range<R, K, P>) -> List<Int> {
  range.map(row => Int(row.id))
}

pub fn save_and_load<R: Owned + Copy, I: Copy + record of RecordIndex<R>>(
  original: Collection<R, I>,
) {
  expect Collection<R, I>.load(original.save(), original.by).size() == original.size()
}
