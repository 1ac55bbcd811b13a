// The kinds of index, and what a collection needs from each.

part of multiindex

type Clash<R: Owned> = (Frozen<Row<R>>, Frozen<Row<R>>)

// A collection's indexes are the fields of a record that the user declares, and each field has to
// meet this trait. The collection goes through all of the fields itself, so none can be left out.
pub trait RecordIndex<R: Owned>: Owned edits {
  else "Each field has to be a Unique or a Grouped of the collection's record type."

  // Returns two rows that couldn't both be in the index once the edits were made.
  internal find_clash(self, edits: Edits<R>) -> Clash<R>? uses nothing
  internal make_edits(edit self, edits: Edits<R>) uses nothing
  internal clear(edit self) uses nothing
}

// An index in which no two records have the same key.
pub type Unique<R: Owned, K: Owned> { key_of: fn(R) -> K?, sorted: SortedRows<R, K> }

pub fn Unique.new(take key_of: fn(R) -> K, take precedes: fn(K, K) -> Bool) -> Unique<R, K> {
  Unique.partial(required_key(_, key_of), precedes)
}

// Makes an index that skips each record for which `key_of` returns none.
pub fn Unique.partial(take key_of: fn(R) -> K?, take precedes: fn(K, K) -> Bool) -> Unique<R, K> {
  Unique { key_of, sorted: SortedRows.new(precedes) }
}

pub fn Unique.get(self, key: K) -> read Row<R>? {
  from self

  (try @sorted.first_with(key)).row.value
}

pub fn Unique.rows(self) -> Range<R, K> { @sorted.range() }

pub Unique<R, K> is RecordIndex<R> {
  fn find_clash(self, edits: Edits<R>) -> Clash<R>? {
    var arrivals = List<Entry<R, K>>()
    for id, change in edits {
      row = change.after else continue
      key = @key_of(row.record) else continue

      // A holder that's being edited gives up its key. If it keeps it, then it's an arrival too.
      if @sorted.first_with(key) is some(holder) and not edits.has(holder.id) {
        return (holder.row, row)
      }

      arrivals.push(Entry { key, id, row })
    }

    arrivals.sort_with((a, b) => @sorted.precedes(a.key, b.key))
    for at in 1..arrivals.size {
      if not @sorted.precedes(arrivals[at - 1].key, arrivals[at].key) {
        return (arrivals[at - 1].row, arrivals[at].row)
      }
    }

    none
  }

  fn make_edits(edit self, edits: Edits<R>) {
    @sorted.make_edits(edits, row => @key_of(row.record))
  }

  fn clear(edit self) { @sorted.entries = Tree.new() }
}

// An index in which any number of records may have the same key.
pub type Grouped<R: Owned, K: Owned> { key_of: fn(R) -> K?, sorted: SortedRows<R, K> }

pub fn Grouped.new(take key_of: fn(R) -> K, take precedes: fn(K, K) -> Bool) -> Grouped<R, K> {
  Grouped.partial(required_key(_, key_of), precedes)
}

// Makes an index that skips each record for which `key_of` returns none.
pub fn Grouped.partial(take key_of: fn(R) -> K?, take precedes: fn(K, K) -> Bool) -> Grouped<R, K> {
  Grouped { key_of, sorted: SortedRows.new(precedes) }
}

// Returns the rows that have this key, in the order that their records were inserted.
pub fn Grouped.group(self, key: K) -> Range<R, K> {
  from self

  claim result.is_part_of(@rows(), other => @sorted.is_same_key(other, key))

  @rows().at_or_after(key).at_or_before(key)
}

pub fn Grouped.rows(self) -> Range<R, K> { @sorted.range() }

pub Grouped<R, K> is RecordIndex<R> {
  fn find_clash(self, edits: Edits<R>) -> Clash<R>? {
    // A page or a terminal program outlives a panic. So if the key function is going to panic on a
    // record, it should do that now, and not when some of the indexes have been changed.
    for _, change in edits {
      if change.after is some(row) { _ = @key_of(row.record) }
    }

    none
  }

  fn make_edits(edit self, edits: Edits<R>) {
    @sorted.make_edits(edits, row => @key_of(row.record))
  }

  fn clear(edit self) { @sorted.entries = Tree.new() }
}

fn required_key<R, K: Owned>(record: R, take key_of: fn(R) -> K) -> K? { key_of(record) }
