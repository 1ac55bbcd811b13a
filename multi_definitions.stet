// The terms for claims about indexes in which a record has several keys. None of this is compiled.

part of multiindex

spec fn is_among<R: Owned, K: Owned>(entry: Entry<R, K>, entries: [Entry<R, K>]) -> Bool {
  any other in entries { identical(other, entry) }
}

spec fn SortedRows.has(self, entry: Entry<R, K>) -> Bool { is_among(entry, @items()) }

// Whether two entries are for the same record and the same key.
spec fn SortedRows.is_repeat(self, a: Entry<R, K>, b: Entry<R, K>) -> Bool {
  a.id == b.id and @is_same_key(a.key, b.key)
}

spec fn SortedRows.has_no_repeat_in(self, entries: [Entry<R, K>]) -> Bool {
  every j in 0..entries.size {
    every i in 0..j { not @is_repeat(entries[i], entries[j]) }
  }
}

// Whether a key is in a list, with none before it that ties with it.
spec fn SortedRows.is_kept_from(self, keys: [K], key: K) -> Bool {
  any at in 0..keys.size {
    identical(keys[at], key) and every earlier in 0..at { not @is_same_key(keys[earlier], key) }
  }
}

// Whether this is one of the entries that a row should have.
spec fn SortedRows.is_due(
  self,
  entry: Entry<R, K>,
  row: Frozen<Row<R>>?,
  lister: KeyLister<R, K>,
) -> Bool {
  identical(row, some(entry.row)) and @is_kept_from(lister.keys_of(entry.row.record), entry.key)
}

// Whether there's one entry for each different key of each stored row, and no other.
spec fn SortedRows.mirrors_each(self, stored: ById<R>, lister: KeyLister<R, K>) -> Bool {
  @is_sorted()
    and (every entry: Entry<R, K> {
      @has(entry) == @is_due(entry, stored.row_of(entry.id), lister)
    })
    and every id: Id<R> {
      if stored.row_of(id) is some(row) {
        @has_every_key_in(@items(), id, lister.keys_of(row.record))
      }
    }
}

// Whether each of a record's keys ties with that of one of these entries.
spec fn SortedRows.has_every_key_in(self, entries: [Entry<R, K>], id: Id<R>, keys: [K]) -> Bool {
  every key in keys {
    any entry in entries { entry.id == id and @is_same_key(entry.key, key) }
  }
}

spec fn SortedRows.shares_no_key(self) -> Bool {
  every a in @items(), b in @items() { a.id == b.id or not @is_same_key(a.key, b.key) }
}

spec fn RecordIndex.forbids_rows(self, a: Frozen<Row<R>>?, b: Frozen<Row<R>>?) -> Bool {
  a is some(first) and b is some(second) and @forbids(first.record, second.record)
}

// Whether the edits would leave no two records that the index forbids.
spec fn RecordIndex.allows(self, stored: ById<R>, edits: Edits<R>) -> Bool {
  every a: Id<R>, b: Id<R> {
    a == b or not @forbids_rows(row_after(stored, edits, a), row_after(stored, edits, b))
  }
}

// Whether the edits would leave these two rows, which the index forbids, and edit the second.
spec fn RecordIndex.is_real(self, clash: Clash<R>, stored: ById<R>, edits: Edits<R>) -> Bool {
  (first, second) = clash
  first.id != second.id
    and @forbids(first.record, second.record)
    and edits.has(second.id)
    and identical(some(first), row_after(stored, edits, first.id))
    and identical(some(second), row_after(stored, edits, second.id))
}

// Whether each of a row's keys ties with that of an entry that it should have.
spec fn SortedRows.is_due_every_key(self, row: Frozen<Row<R>>?, lister: KeyLister<R, K>) -> Bool {
  present = row else return true
  every key in lister.keys_of(present.record) {
    any entry: Entry<R, K> { @is_due(entry, row, lister) and @is_same_key(entry.key, key) }
  }
}

// Whether an arrival shares its key with another record's arrival, or with an entry that stays.
spec fn SortedRows.has_clash(self, arrivals: [Entry<R, K>], edits: Edits<R>) -> Bool {
  (any a in arrivals, b in arrivals { a.id != b.id and @is_same_key(a.key, b.key) })
    or any arrival in arrivals, holder in @items() {
      not edits.has(holder.id) and @is_same_key(holder.key, arrival.key)
    }
}

// If two records' lists share a key, then so do two of their entries.
proof fn shared_key_is_a_clash<R: Owned, K: Owned, P: Owned>(
  rows: SortedRows<R, K, P>,
  arrivals: [Entry<R, K>],
  edits: Edits<R>,
  a: Id<R>,
  a_keys: [K],
  b: Id<R>,
  b_keys: [K],
) {
  require rows.has_lawful_ordering(), rows.shares_no_key(), a != b
  require rows.has_every_key_in(if edits.has(a) { arrivals } else { rows.items() }, a, a_keys)
  require rows.has_every_key_in(if edits.has(b) { arrivals } else { rows.items() }, b, b_keys)
  require any first in a_keys, second in b_keys { rows.is_same_key(first, second) }
  claim rows.has_clash(arrivals, edits)

  a_entries = if edits.has(a) { arrivals } else { rows.items() }
  b_entries = if edits.has(b) { arrivals } else { rows.items() }
  prove any x in a_entries, key in b_keys { x.id == a and rows.is_same_key(x.key, key) }
  prove any x in a_entries, y in b_entries {
    x.id == a and y.id == b and rows.is_same_key(x.key, y.key)
  }
}
