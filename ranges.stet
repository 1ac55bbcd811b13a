// Reading an index in order, whole or between bounds.

part of multiindex

// Consecutive rows of an index, to loop over or to narrow. Rows with the same key come in the order
// of their ids. A range borrows its collection, which can't be edited while the range is in use.
//
// Each method takes at most logarithmic time. "Before" and "after" go by the index's ordering, even
// in a range that's reversed.
pub type Range<R: Owned, K: Owned, P: Owned = WholeKey> {
  rows: read SortedRows<R, K, P>,
  start: Size,
  end: Size,
  is_reversed: Bool = false,
} where start <= end <= rows.entries.size

pub fn Range.size(self) -> Size { @end - @start }
pub fn Range.is_empty(self) -> Bool { @start == @end }

// Returns the row that a loop would visit after skipping this many, if there is one.
pub fn Range.get(self, skipped: Int) -> read Row<R>? {
  claim (result is not none) == (0 <= skipped < @size())
  claim if result is some(row) {
    entries = @rows.items()[@start..@end]
    identical(row, (if @is_reversed { entries.reversed() } else { entries })[skipped].row.value)
  }

  (try @entry_at(skipped)).row.value
}

fn Range.entry_at(self, skipped: Int) -> read Entry<R, K>? {
  if not 0 <= skipped < @size() { return none }
  @rows.entries.at(if @is_reversed { @end - 1 - skipped } else { @start + skipped })
}

pub fn Range.first(self) -> read Row<R>? { @get(0) }

pub fn Range.last(self) -> read Row<R>? {
  claim identical(result, @reversed().first())

  @get(@size() - 1)
}

pub fn Range.reversed(self) -> Range<R, K, P> {
  claim result.size() == @size()
  claim every at in 0..@size() { identical(result.get(at), @get(@size() - 1 - at)) }

  Range { rows: @rows, start: @start, end: @end, is_reversed: not @is_reversed }
}

pub fn Range.at_or_after(self, key: K) -> Range<R, K, P> {
  from self

  claim result.is_part_of(self, other => not @rows.precedes(other, key))

  @within(@rows.count_before(key), @end)
}

pub fn Range.after(self, key: K) -> Range<R, K, P> {
  from self

  claim result.is_part_of(self, other => @rows.precedes(key, other))

  @within(@rows.count_through(key), @end)
}

pub fn Range.before(self, key: K) -> Range<R, K, P> {
  from self

  claim result.is_part_of(self, other => @rows.precedes(other, key))

  @within(@start, @rows.count_before(key))
}

pub fn Range.at_or_before(self, key: K) -> Range<R, K, P> {
  from self

  claim result.is_part_of(self, other => not @rows.precedes(key, other))

  @within(@start, @rows.count_through(key))
}

// Returns the part of this range that's between two positions in the index, which may be nothing.
fn Range.within(self, low: Size, high: Size) -> Range<R, K, P> {
  start = max(@start, low)
  Range { rows: @rows, start, end: max(start, min(@end, high)), is_reversed: @is_reversed }
}

// Drops this many of the rows that a loop would visit first.
fn Range.advance(edit self, count: Size) {
  require count <= @size()

  if @is_reversed { @end -= count } else { @start += count }
}

pub Range<R, K, P> is Iterator {
  fn next(edit self) -> read Row<R>? {
    claim identical(result, (old self).get(0))
    claim every skipped: Size { identical(@get(skipped), (old self).get(skipped + 1)) }

    row = try @first()
    @advance(1)
    row
  }
}

// The claims above are written in terms of these definitions.

// Whether a range includes the entry at this position in its index.
spec fn Range.covers(self, at: Int) -> Bool { @start <= at < @end }

// Whether a range has exactly those of a wider one's entries whose keys pass a test, in the same
// direction.
spec fn Range.is_part_of(self, wider: Range<R, K, P>, passes: fn(K) -> Bool) -> Bool {
  identical(@rows, wider.rows)
    and @is_reversed == wider.is_reversed
    and if @rows.is_sorted() {
      every at, entry in @rows.items() { @covers(at) == (wider.covers(at) and passes(entry.key)) }
    }
}
