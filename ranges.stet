// Rows in the order of a key, which is what every index is made of, and the ranges that read them.

part of multiindex

// The indexes share one copy of each row, so an index can answer a lookup by itself. The id is
// repeated here to save a search from visiting the row.
type Entry<R: Owned, K: Owned> { key: K, id: Id<R>, row: Frozen<Row<R>> }
  claim @id == @row.id

// The entries are sorted by key and then by id, so one can be found in logarithmic time however
// many have its key.
type SortedRows<R: Owned, K: Owned> { precedes: fn(K, K) -> Bool, entries: Tree<Entry<R, K>> }

fn SortedRows.new(take precedes: fn(K, K) -> Bool) -> SortedRows<R, K> {
  SortedRows { precedes, entries: Tree.new() }
}

fn SortedRows.range(self) -> Range<R, K> { Range { rows: self, start: 0, end: @entries.size } }

fn SortedRows.count_before(self, key: K) -> Size {
  claim result <= @entries.size
  claim if @is_valid() {
    every at, entry in @items() { (at < result) == @precedes(entry.key, key) }
  }

  @entries.partition_point(entry => @precedes(entry.key, key))
}

fn SortedRows.count_through(self, key: K) -> Size {
  claim result <= @entries.size
  claim if @is_valid() {
    every at, entry in @items() { (at >= result) == @precedes(key, entry.key) }
  }

  @entries.partition_point(entry => not @precedes(key, entry.key))
}

fn SortedRows.first_with(self, key: K) -> read Entry<R, K>? {
  from self

  claim if @is_valid() {
    identical(result, @items().first_where(entry => @is_same_key(entry.key, key)))
  }

  position = @count_before(key)
  if position == @entries.size { return none }
  entry = @entries.at(position)
  if @precedes(key, entry.key) { none } else { entry }
}

fn SortedRows.is_same_key(self, a: K, b: K) -> Bool { not @precedes(a, b) and not @precedes(b, a) }

// Returns where an entry is, or would go.
fn SortedRows.position_for(self, sought: Entry<R, K>) -> Size {
  claim result <= @entries.size
  claim if @is_valid() {
    every at, entry in @items() { (at < result) == @goes_before(entry, sought) }
  }

  @entries.partition_point(entry => {
    if entry.id < sought.id {
      not @precedes(sought.key, entry.key)
    } else {
      @precedes(entry.key, sought.key)
    }
  })
}

// Returns the position of an entry that was added earlier.
fn SortedRows.position_of(self, entry: Entry<R, K>) -> Size {
  position = @position_for(entry)
  if position == @entries.size or @entries.at(position).id != entry.id {
    panic("an index lost a record, so its ordering isn't a consistent `<`")
  }

  position
}

fn SortedRows.add(edit self, take entry: Entry<R, K>) {
  claim identical(@precedes, old @precedes)
  claim if (old self).is_valid() and (old self).entry_of((old entry).id) is none {
    @is_valid() and @differs_only_at(old self, (old entry).id, old entry)
  }

  position = @position_for(entry)
  @entries.insert(position, entry)
}

fn SortedRows.remove(edit self, entry: Entry<R, K>) {
  claim identical(@precedes, old @precedes)
  claim if (old self).is_valid() { @is_valid() and @differs_only_at(old self, entry.id, none) }

  _ = @entries.remove(@position_of(entry))
}

// Replaces an entry by one that has the same id and the same key, and so belongs in the same place.
fn SortedRows.overwrite(edit self, take entry: Entry<R, K>) {
  claim identical(@precedes, old @precedes)
  claim if (old self).is_valid()
      and (old self).entry_of((old entry).id) is some(leaving)
      and @is_same_key(leaving.key, (old entry).key) {
    @is_valid() and @differs_only_at(old self, (old entry).id, old entry)
  }

  position = @position_of(entry)
  @entries.set(position, entry)
}

// Two entries may have the same key partway through, as they do in a swap.
fn SortedRows.make_edits(edit self, edits: Edits<R>, key_of: fn(Row<R>) -> K?) {
  spec is_up_to_date = (old self).is_valid() and every id, change in edits {
    change.is_for(id) and identical((old self).entry_of(id), entry_for(change.before, key_of))
  }

  claim identical(@precedes, old @precedes)
  claim if is_up_to_date {
    @is_valid() and every id: Id<R> {
      identical(
        @entry_of(id),
        if edits.get(id) is some(change) {
          entry_for(change.after, key_of)
        } else {
          (old self).entry_of(id)
        },
      )
    }
  }

  for _, change in edits {
    invariant identical(@precedes, old @precedes)
    invariant if is_up_to_date {
      @is_valid() and every other: Id<R> {
        identical(
          @entry_of(other),
          if not _rest.has(other) and edits.get(other) is some(done) {
            entry_for(done.after, key_of)
          } else {
            (old self).entry_of(other)
          },
        )
      }
    }

    @exchange(entry_for(change.before, key_of), entry_for(change.after, key_of))
  }
}

// Replaces a record's entry. Either one is none if the index skips the record, or there's no
// record.
fn SortedRows.exchange(edit self, leaving: Entry<R, K>?, take arriving: Entry<R, K>?) {
  claim identical(@precedes, old @precedes)
  claim every id: Id<R> {
    if (old self).is_valid()
        and identical((old self).entry_of(id), leaving)
        and ((old arriving)?.id else id) == id {
      @is_valid() and @differs_only_at(old self, id, old arriving)
    }
  }

  entry = take arriving else {
    if leaving is some(earlier) { @remove(earlier) }
    return
  }

  if leaving is some(earlier) {
    if @is_same_key(earlier.key, entry.key) { return @overwrite(entry) }
    @remove(earlier)
  }

  @add(entry)
}

fn entry_for<R: Owned, K: Owned>(row: Frozen<Row<R>>?, key_of: fn(Row<R>) -> K?) -> Entry<R, K>? {
  present = try row
  Entry { key: try key_of(present.value), id: present.id, row: present }
}

// Consecutive rows of an index, to loop over or to narrow. Rows with the same key come in the order
// of their ids. A range borrows its collection, which can't be edited while the range is in use.
//
// Each method takes at most logarithmic time. "Before" and "after" go by the index's ordering, even
// in a range that's reversed.
pub type Range<R: Owned, K: Owned> {
  rows: read SortedRows<R, K>,
  start: Size,
  end: Size,
  is_reversed: Bool = false,
} where start <= end <= rows.entries.size

pub fn Range.size(self) -> Size { @end - @start }
pub fn Range.is_empty(self) -> Bool { @start == @end }

// Returns the row that a loop would visit after skipping this many, if there is one.
pub fn Range.get(self, skipped: Int) -> read Row<R>? {
  claim (result is not none) == (0 <= skipped < @size())
  claim if result is some(row) {
    entries = @rows.items()[@start..@end]
    identical(row, (if @is_reversed { entries.reversed() } else { entries })[skipped].row.value)
  }

  if not 0 <= skipped < @size() { return none }
  @rows.entries.at(if @is_reversed { @end - 1 - skipped } else { @start + skipped }).row.value
}

pub fn Range.first(self) -> read Row<R>? { @get(0) }
pub fn Range.last(self) -> read Row<R>? { @get(@size() - 1) }

pub fn Range.reversed(self) -> Range<R, K> {
  Range { rows: @rows, start: @start, end: @end, is_reversed: not @is_reversed }
}

pub fn Range.at_or_after(self, key: K) -> Range<R, K> {
  from self

  claim result.is_part_of(self, other => not @rows.precedes(other, key))

  @within(@rows.count_before(key), @end)
}

pub fn Range.after(self, key: K) -> Range<R, K> {
  from self

  claim result.is_part_of(self, other => @rows.precedes(key, other))

  @within(@rows.count_through(key), @end)
}

pub fn Range.before(self, key: K) -> Range<R, K> {
  from self

  claim result.is_part_of(self, other => @rows.precedes(other, key))

  @within(@start, @rows.count_before(key))
}

pub fn Range.at_or_before(self, key: K) -> Range<R, K> {
  from self

  claim result.is_part_of(self, other => not @rows.precedes(key, other))

  @within(@start, @rows.count_through(key))
}

// Keeps the rows whose compound key begins with some given parts. `fill_in` returns a key with
// those parts overwritten, as `key => ("red", key.1)` does, so the index's own ordering decides
// what matches. They have to be the parts that it compares first, or the rows aren't consecutive.
pub fn Range.with_prefix(self, fill_in: pure fn(K) -> K) -> Range<R, K> {
  from self

  low = @rows.entries.partition_point(entry => @rows.precedes(entry.key, fill_in(entry.key)))
  high = @rows.entries.partition_point(entry => not @rows.precedes(fill_in(entry.key), entry.key))
  @within(low, high)
}

// Returns the part of this range that's between two positions in the index, which may be nothing.
fn Range.within(self, low: Size, high: Size) -> Range<R, K> {
  start = max(@start, low)
  Range { rows: @rows, start, end: max(start, min(@end, high)), is_reversed: @is_reversed }
}

pub Range<R, K> is Iterator {
  fn next(edit self) -> read Row<R>? {
    claim identical(result, (old self).get(0))
    claim every skipped: Size { identical(@get(skipped), (old self).get(skipped + 1)) }

    row = try @first()
    if @is_reversed { @end -= 1 } else { @start += 1 }
    row
  }
}
