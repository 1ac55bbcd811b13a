// Reading the keys that a range's rows are under.

part of multiindex

// A range's rows, each with its key.
pub type KeyedRows<R: Owned, K: Owned, P: Owned = WholeKey> { range: Range<R, K, P> }

pub fn Range.with_keys(self) -> KeyedRows<R, K, P> { KeyedRows { range: self } }

pub fn KeyedRows.size(self) -> Size { @range.size() }

// Returns the key and the row that a loop would visit after skipping this many, if there are any.
pub fn KeyedRows.get(self, skipped: Int) -> (read K, read Row<R>)? {
  entry = try @range.entry_at(skipped)
  (entry.key, entry.row.value)
}

pub fn KeyedRows.last(self) -> (read K, read Row<R>)? { @get(@size() - 1) }

pub KeyedRows<R, K, P> is Iterator {
  fn next(edit self) -> (read K, read Row<R>)? {
    first = try @get(0)
    @range.advance(1)
    first
  }
}

// A range's different keys, each with the range of its rows. Where keys tie, it gives that of the
// first of those rows.
pub type Groups<R: Owned, K: Owned, P: Owned = WholeKey> { rest: Range<R, K, P> }

pub fn Range.groups(self) -> Groups<R, K, P> { Groups { rest: self } }

pub Groups<R, K, P> is Iterator {
  fn next(edit self) -> (read K, Range<R, K, P>)? {
    first = try @rest.entry_at(0)
    rows = if @rest.is_reversed {
      @rest.at_or_after(first.key)
    } else {
      @rest.at_or_before(first.key)
    }

    // A loop would otherwise be given this key forever.
    if rows.is_empty() {
      panic("an index lost a key, so its ordering isn't a consistent `<`")
    }

    @rest.advance(rows.size())
    (first.key, rows)
  }
}
