// Rows in the order of a key, which is what every index is made of.

part of multiindex

// The indexes share one copy of each row, so an index can answer a lookup by itself. The id is
// repeated here to save a search from visiting the row.
type Entry<R: Owned, K: Owned> { key: K, id: Id<R>, row: Frozen<Row<R>> }
  claim @id == @row.id

// The entries are sorted by key and then by id, so one can be found in logarithmic time however
// many have its key. Unless `parts` is a WholeKey, `precedes` was made from it.
type SortedRows<R: Owned, K: Owned, P: Owned = WholeKey> {
  precedes: fn(K, K) -> Bool,
  parts: P,
  entries: Tree<Entry<R, K>>,
}

fn SortedRows.new(take precedes: fn(K, K) -> Bool, take parts: P) -> SortedRows<R, K, P> {
  SortedRows { precedes, parts, entries: Tree.new() }
}

fn SortedRows.range(self) -> Range<R, K, P> { Range { rows: self, start: 0, end: @entries.size } }

fn SortedRows.count_before(self, key: K) -> Size {
  claim result <= @entries.size
  claim if @is_sorted() {
    every at, entry in @items() { (at < result) == @precedes(entry.key, key) }
  }

  @entries.partition_point(entry => @precedes(entry.key, key))
}

fn SortedRows.count_through(self, key: K) -> Size {
  claim result <= @entries.size
  claim if @is_sorted() {
    every at, entry in @items() { (at >= result) == @precedes(key, entry.key) }
  }

  @entries.partition_point(entry => not @precedes(key, entry.key))
}

fn SortedRows.first_with(self, key: K) -> read Entry<R, K>? {
  from self

  claim if @is_sorted() {
    identical(result, @items().first_where(entry => @is_same_key(entry.key, key)))
  }

  position = @count_before(key)
  if position == @entries.size { return none }
  entry = @entries.at(position)
  if @precedes(key, entry.key) { none } else { entry }
}

fn SortedRows.is_same_key(self, a: K, b: K) -> Bool { not @precedes(a, b) and not @precedes(b, a) }

// Returns where an entry is, or would go.
fn SortedRows.position_for(self, sought: Entry<R, K>) -> Size {
  claim result <= @entries.size
  claim if @is_sorted() {
    every at, entry in @items() { (at < result) == @goes_before(entry, sought) }
  }

  // The keys decide, and the ids only break a tie. But comparing the ids first shows which way a
  // tie would go, so each step needs one call of the user's ordering and not two.
  @entries.partition_point(entry => {
    if entry.id < sought.id {
      not @precedes(sought.key, entry.key)
    } else {
      @precedes(entry.key, sought.key)
    }
  })
}

// Returns the position of an entry that was added earlier.
fn SortedRows.position_of(self, entry: Entry<R, K>) -> Size {
  position = @position_for(entry)
  if position == @entries.size or @entries.at(position).id != entry.id {
    panic("an index lost a record, so its ordering isn't a consistent `<`")
  }

  position
}

fn SortedRows.add(edit self, take entry: Entry<R, K>) {
  claim @is_ordered_like(old self)
  claim if (old self).is_sorted()
      and every other in (old self).items() { not @is_repeat(other, old entry) } {
    @is_sorted()
  }

  claim every other: Entry<R, K> {
    @has(other) == ((old self).has(other) or identical(other, old entry))
  }

  // With `<=` for an ordering, a unique index would accept every key and find none.
  if @precedes(entry.key, entry.key) { panic("an index's ordering has to be strict, as `<` is") }

  position = @position_for(entry)
  @entries.insert(position, entry)
}

fn SortedRows.remove(edit self, entry: Entry<R, K>) {
  claim @is_ordered_like(old self)
  claim if (old self).is_sorted() and (old self).has(entry) {
    @is_sorted() and every other: Entry<R, K> {
      @has(other) == ((old self).has(other) and not identical(other, entry))
    }
  }

  _ = @entries.remove(@position_of(entry))
}

// Replaces an entry by one that has the same id and the same key, and so belongs in the same place.
fn SortedRows.overwrite(edit self, take entry: Entry<R, K>) {
  claim @is_ordered_like(old self)
  claim every leaving: Entry<R, K> {
    if (old self).is_sorted() and (old self).has(leaving) and @is_repeat(leaving, old entry) {
      @is_sorted() and every other: Entry<R, K> {
        @has(other)
          == (identical(other, old entry)
            or ((old self).has(other) and not identical(other, leaving)))
      }
    }
  }

  position = @position_of(entry)
  @entries.set(position, entry)
}

// The claims above are written in terms of these definitions.

spec fn SortedRows.items(self) -> [Entry<R, K>] { @entries.items() }

spec fn SortedRows.has_lawful_ordering(self) -> Bool { is_lawful(@precedes) }

spec fn SortedRows.is_ordered_like(self, other: SortedRows<R, K, P>) -> Bool {
  identical(@precedes, other.precedes) and identical(@parts, other.parts)
}

spec fn SortedRows.goes_before(self, a: Entry<R, K>, b: Entry<R, K>) -> Bool {
  @precedes(a.key, b.key) or (not @precedes(b.key, a.key) and a.id < b.id)
}

// This is all that a search needs, and it allows a record several entries under different keys.
spec fn SortedRows.is_sorted(self) -> Bool {
  @has_lawful_ordering() and every j in 0..@entries.size {
    every i in 0..j { @goes_before(@items()[i], @items()[j]) }
  }
}

spec fn is_among<R: Owned, K: Owned>(entry: Entry<R, K>, entries: [Entry<R, K>]) -> Bool {
  any other in entries { identical(other, entry) }
}

spec fn SortedRows.has(self, entry: Entry<R, K>) -> Bool { is_among(entry, @items()) }

// Whether two entries are for the same record and the same key.
spec fn SortedRows.is_repeat(self, a: Entry<R, K>, b: Entry<R, K>) -> Bool {
  a.id == b.id and @is_same_key(a.key, b.key)
}

spec fn SortedRows.has_no_repeat_in(self, entries: [Entry<R, K>]) -> Bool {
  every j in 0..entries.size {
    every i in 0..j { not @is_repeat(entries[i], entries[j]) }
  }
}
