// The terms for claims about indexes in which a record has a list of keys. None of this is
// compiled.

part of multiindex

// Returns the first of these keys that ties with a given one.
spec fn SortedRows.first_tie(self, keys: [K], key: K) -> K? {
  keys.first_where(other => @is_same_key(other, key))
}

// Returns the entry that a record has under a key.
spec fn SortedRows.entry_under(self, id: Id<R>, key: K) -> Entry<R, K>? {
  @items().first_where(entry => entry.id == id and @is_same_key(entry.key, key))
}

// Returns the entry that a row should have under a key.
spec fn SortedRows.due_under(
  self,
  row: Frozen<Row<R>>?,
  key: K,
  keys_of: fn(R) -> List<K>,
) -> Entry<R, K>? {
  present = try row
  Entry { key: try @first_tie(keys_of(present.record), key), id: present.id, row: present }
}

// Whether there's an entry for each different key of each stored row, and no other.
spec fn SortedRows.mirrors_each(self, stored: ById<R>, keys_of: fn(R) -> List<K>) -> Bool {
  @is_sorted() and every id: Id<R>, key: K {
    identical(@entry_under(id, key), @due_under(stored.row_of(id), key, keys_of))
  }
}

spec fn SortedRows.shares_no_key(self) -> Bool {
  every a: Id<R>, b: Id<R>, key: K {
    a == b or @entry_under(a, key) is none or @entry_under(b, key) is none
  }
}
