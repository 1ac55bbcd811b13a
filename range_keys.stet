// Reading the keys that a range's rows are under.

part of multiindex

// A range's rows, each with its key.
pub type KeyedRows<R: Owned, K: Owned, P: Owned = WholeKey> { range: Range<R, K, P> }

pub fn Range.with_keys(self) -> KeyedRows<R, K, P> { KeyedRows { range: self } }

pub fn KeyedRows.size(self) -> Size { @range.size() }

// Returns the key and the row that a loop would visit after skipping this many, if there are any.
pub fn KeyedRows.get(self, skipped: Int) -> (read K, read Row<R>)? {
  claim (result is not none) == (0 <= skipped < @size())
  claim if result is some((key, row)) {
    entries = @range.rows.items()[@range.start..@range.end]
    entry = (if @range.is_reversed { entries.reversed() } else { entries })[skipped]
    identical(key, entry.key) and identical(row, entry.row.value)
  }

  entry = try @range.entry_at(skipped)
  (entry.key, entry.row.value)
}

pub fn KeyedRows.last(self) -> (read K, read Row<R>)? { @get(@size() - 1) }

pub KeyedRows<R, K, P> is Iterator {
  fn next(edit self) -> (read K, read Row<R>)? {
    claim identical(result, (old self).get(0))
    claim every skipped: Size { identical(@get(skipped), (old self).get(skipped + 1)) }

    first = try @get(0)
    @range.advance(1)
    first
  }
}

// A range's different keys, each with the range of its rows. Where keys tie, it gives that of the
// first of those rows.
pub type Groups<R: Owned, K: Owned, P: Owned = WholeKey> { rest: Range<R, K, P> }

pub fn Range.groups(self) -> Groups<R, K, P> { Groups { rest: self } }

pub Groups<R, K, P> is Iterator {
  fn next(edit self) -> (read K, Range<R, K, P>)? {
    spec before = old @rest

    claim (result is none) == before.is_empty()

    // The group and then the rest are just the rows that were left, in the same order.
    claim if result is some((_, rows)) {
      not rows.is_empty()
        and (every at in 0..rows.size() { identical(rows.get(at), before.get(at)) })
        and every at: Size { identical(@rest.get(at), before.get(rows.size() + at)) }
    }

    // The key is the first row's, and the group has just those rows whose keys tie with it.
    claim if result is some((key, _)) { identical(some(key), before.entry_at(0)?.key) }
    claim if before.rows.is_sorted() and result is some((key, rows)) {
      rows.is_part_of(before, other => before.rows.is_same_key(other, key))
    }

    first = try @rest.entry_at(0)
    rows = if @rest.is_reversed {
      @rest.at_or_after(first.key)
    } else {
      @rest.at_or_before(first.key)
    }

    // A loop would otherwise be given this key forever.
    if rows.is_empty() {
      panic("an index lost a key, so its ordering isn't a consistent `<`")
    }

    @rest.advance(rows.size())
    (first.key, rows)
  }
}
