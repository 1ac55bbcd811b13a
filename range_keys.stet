// Reading the keys that a range's rows are under.

part of multiindex

// A range's rows, each with its key.
pub type KeyedRows<R: Owned, K: Owned, P: Owned = WholeKey> { range: Range<R, K, P> }

pub fn Range.with_keys(self) -> KeyedRows<R, K, P> { KeyedRows { range: self } }

pub fn KeyedRows.size(self) -> Size { @range.size() }

// Returns the key and the row that a loop would visit after skipping this many, if there are any.
pub fn KeyedRows.get(self, skipped: Int) -> (read K, read Row<R>)? {
  entry = try @range.entry_at(skipped)
  (entry.key, entry.row.value)
}

pub fn KeyedRows.last(self) -> (read K, read Row<R>)? { @get(@size() - 1) }

pub KeyedRows<R, K, P> is Iterator {
  fn next(edit self) -> (read K, read Row<R>)? {
    first = try @get(0)
    @range.advance(1)
    first
  }
}
