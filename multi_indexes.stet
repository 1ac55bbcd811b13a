// The kinds of index in which a record has a list of keys. They're types of their own, so that an
// index with one key for each record never has to build a list.

part of multiindex

// An index in which a record has any number of keys, and no two records share one.
pub type MultiUnique<R: Owned, K: Owned, P: Owned = WholeKey> {
  keys_of: fn(R) -> List<K>,
  sorted: SortedRows<R, K, P>,
}

pub fn MultiUnique.new<R, K, P: NoParts>(
  take keys_of: fn(R) -> List<K>,
  take precedes: fn(K, K) -> Bool,
) -> MultiUnique<R, K, P> {
  MultiUnique { keys_of, sorted: SortedRows.new(precedes, P.new()) }
}

// Makes an index that has an ordering for each part of its keys.
pub fn MultiUnique.compound<R, K, P: TwoOrMoreParts<K>>(
  take keys_of: fn(R) -> List<K>,
  take parts: P,
) -> MultiUnique<R, K, P> {
  MultiUnique { keys_of, sorted: SortedRows.new(parts.ordering(), parts) }
}

pub fn MultiUnique.get(self, key: K) -> read Row<R>? {
  from self

  (try @sorted.first_with(key)).row.value
}

pub fn MultiUnique.rows(self) -> Range<R, K, P> { @sorted.range() }

pub MultiUnique<R, K, P> is RecordIndex<R> {
  spec fn is_like(self, other: MultiUnique<R, K, P>) -> Bool {
    identical(@keys_of, other.keys_of) and @sorted.is_ordered_like(other.sorted)
  }

  spec fn forbids(self, a: R, b: R) -> Bool {
    any key: K {
      @sorted.first_tie(@keys_of(a), key) is not none
        and @sorted.first_tie(@keys_of(b), key) is not none
    }
  }

  spec fn agrees_with(self, stored: ById<R>) -> Bool {
    @sorted.mirrors_each(stored, @keys_of) and @sorted.shares_no_key()
  }

  fn find_clash(self, edits: Edits<R>) -> Clash<R>? {
    arrivals = @arrivals(edits)
    @sorted.find_taken_key(arrivals, edits) else @sorted.find_repeated_key(arrivals)
  }

  fn make_edits(edit self, edits: Edits<R>) { @sorted.make_edits_to_each(edits, @keys_of) }

  fn clear(edit self) { @sorted.entries = Tree.new() }
}

// Returns the entries that the edited records would have.
fn MultiUnique.arrivals(self, edits: Edits<R>) -> List<Entry<R, K>> {
  var entries = List<Entry<R, K>>()
  for _, change in edits { entries.append(@sorted.entries_for(change.after, @keys_of)) }
  entries
}

// An index in which a record has any number of keys, and any number of records may share one.
pub type MultiGrouped<R: Owned, K: Owned, P: Owned = WholeKey> {
  keys_of: fn(R) -> List<K>,
  sorted: SortedRows<R, K, P>,
}

pub fn MultiGrouped.new<R, K, P: NoParts>(
  take keys_of: fn(R) -> List<K>,
  take precedes: fn(K, K) -> Bool,
) -> MultiGrouped<R, K, P> {
  MultiGrouped { keys_of, sorted: SortedRows.new(precedes, P.new()) }
}

// Makes an index that has an ordering for each part of its keys.
pub fn MultiGrouped.compound<R, K, P: TwoOrMoreParts<K>>(
  take keys_of: fn(R) -> List<K>,
  take parts: P,
) -> MultiGrouped<R, K, P> {
  MultiGrouped { keys_of, sorted: SortedRows.new(parts.ordering(), parts) }
}

// Returns a row for each record that has this key, in the order that they were inserted.
pub fn MultiGrouped.group(self, key: K) -> Range<R, K, P> {
  from self

  claim result.is_part_of(@rows(), other => @sorted.is_same_key(other, key))

  @rows().at_or_after(key).at_or_before(key)
}

pub fn MultiGrouped.rows(self) -> Range<R, K, P> { @sorted.range() }

pub MultiGrouped<R, K, P> is RecordIndex<R> {
  spec fn is_like(self, other: MultiGrouped<R, K, P>) -> Bool {
    identical(@keys_of, other.keys_of) and @sorted.is_ordered_like(other.sorted)
  }

  spec fn forbids(self, _a: R, _b: R) -> Bool { false }
  spec fn agrees_with(self, stored: ById<R>) -> Bool { @sorted.mirrors_each(stored, @keys_of) }

  fn find_clash(self, edits: Edits<R>) -> Clash<R>? {
    // As in a Grouped, a key function that's going to panic should do so before anything changes.
    for _, change in edits {
      if change.after is some(row) { _ = @keys_of(row.record) }
    }

    none
  }

  fn make_edits(edit self, edits: Edits<R>) { @sorted.make_edits_to_each(edits, @keys_of) }

  fn clear(edit self) { @sorted.entries = Tree.new() }
}

// Replaces all of each edited record's entries, since even a key that it keeps needs the new row.
fn SortedRows.make_edits_to_each(edit self, edits: Edits<R>, keys_of: fn(R) -> List<K>) {
  for _, change in edits {
    @remove_all(@entries_for(change.before, keys_of))
    @add_all(@entries_for(change.after, keys_of))
  }
}

fn SortedRows.remove_all(edit self, leaving: [Entry<R, K>]) {
  for entry in leaving { @remove(entry) }
}

fn SortedRows.add_all(edit self, take arriving: List<Entry<R, K>>) {
  for entry in take arriving { @add(entry) }
}

// Returns an entry for each different key of a row, in the index's order.
fn SortedRows.entries_for(
  self,
  row: Frozen<Row<R>>?,
  keys_of: fn(R) -> List<K>,
) -> List<Entry<R, K>> {
  present = row else return []
  var entries = List<Entry<R, K>>()
  for key in take @different_keys(keys_of(present.record)) {
    entries.push(Entry { key, id: present.id, row: present })
  }

  entries
}

// Sorts keys, and keeps just the first of any that tie. That relies on the sort being stable.
fn SortedRows.different_keys(self, take keys: List<K>) -> List<K> {
  keys.sort_with((a, b) => @precedes(a, b))
  var kept = List<K>()
  for key in take keys {
    if kept.last() is some(last) and not @precedes(last, key) { continue }
    kept.push(key)
  }

  kept
}
