// Editing sorted rows in which a record has an entry for each different key in a list.

part of multiindex

// A key function is passed around in this, since the prover loses track of a bare one.
type KeyLister<R, K: Owned> { keys_of: fn(R) -> List<K> }

// Replaces all of each edited record's entries, since even a key that it keeps needs the new row.
fn SortedRows.make_edits_to_each(edit self, edits: Edits<R>, lister: KeyLister<R, K>) {
  spec is_up_to_date = (old self).is_sorted()
    and are_filed_by_id(edits)
    and every entry: Entry<R, K> {
      if edits.get(entry.id) is some(change) {
        (old self).has(entry) == (old self).is_due(entry, change.before, lister)
      }
    }

  claim @is_ordered_like(old self)
  claim every stored: ById<R>, next: ById<R> {
    if (old self).mirrors_each(stored, lister) and leads_to(stored, edits, next) {
      @mirrors_each(next, lister)
    }
  }

  for _, change in edits {
    invariant @is_ordered_like(old self)
    invariant if is_up_to_date { @is_sorted() }
    invariant if is_up_to_date {
      every entry: Entry<R, K> {
        @has(entry)
          == if not _rest.has(entry.id) and edits.get(entry.id) is some(done) {
            (old self).is_due(entry, done.after, lister)
          } else {
            (old self).has(entry)
          }
      }
    }

    invariant every id, done in edits {
      if is_up_to_date and not _rest.has(id) { (old self).is_due_every_key(done.after, lister) }
    }

    @exchange_each(change, lister)
  }

  prove every id, change in edits {
    if is_up_to_date and change.after is some(row) {
      @has_every_key_in(@items(), id, lister.keys_of(row.record))
    }
  }

  prove every entry in (old self).items() {
    if is_up_to_date and not edits.has(entry.id) { (old self).has(entry) and @has(entry) }
  }

  prove every id: Id<R>, keys: List<K> {
    if is_up_to_date
        and not edits.has(id)
        and (old self).has_every_key_in((old self).items(), id, keys) {
      @has_every_key_in(@items(), id, keys)
    }
  }
}

fn SortedRows.exchange_each(edit self, change: Edit<R>, lister: KeyLister<R, K>) {
  spec id = change.before?.id else change.after?.id
  spec is_ready = (old self).is_sorted()
    and (change.after is none or change.after?.id == id)
    and every entry: Entry<R, K> {
      id != entry.id or (old self).has(entry) == (old self).is_due(entry, change.before, lister)
    }

  claim @is_ordered_like(old self)
  claim if is_ready { @is_sorted() }
  claim if (old self).has_lawful_ordering() { (old self).is_due_every_key(change.after, lister) }
  claim if is_ready {
    every entry: Entry<R, K> {
      @has(entry)
        == if id == entry.id {
          (old self).is_due(entry, change.after, lister)
        } else {
          (old self).has(entry)
        }
    }
  }

  leaving = @entries_for(change.before, lister)
  arriving = @entries_for(change.after, lister)
  prove if is_ready {
    every entry in leaving { is_among(entry, leaving) and @has(entry) }
  }

  prove if is_ready {
    every entry in arriving { is_among(entry, arriving) and id == entry.id }
  }

  @remove_all(leaving)
  @add_all(arriving)
}

fn SortedRows.remove_all(edit self, leaving: [Entry<R, K>]) {
  spec is_ready = (old self).is_sorted()
    and (old self).has_no_repeat_in(leaving)
    and every entry in leaving { (old self).has(entry) }

  claim @is_ordered_like(old self)
  claim if is_ready {
    @is_sorted() and every other: Entry<R, K> {
      @has(other) == ((old self).has(other) and not is_among(other, leaving))
    }
  }

  for done, entry in leaving {
    invariant if is_ready {
      @is_sorted() and every other: Entry<R, K> {
        @has(other) == ((old self).has(other) and not is_among(other, leaving[..done]))
      }
    }

    @remove(entry)
  }
}

fn SortedRows.add_all(edit self, take arriving: List<Entry<R, K>>) {
  spec is_ready = (old self).is_sorted()
    and (old self).has_no_repeat_in(old arriving)
    and every entry in old arriving, other in (old self).items() { entry.id != other.id }

  claim @is_ordered_like(old self)
  claim if is_ready { @is_sorted() }
  claim every other: Entry<R, K> {
    @has(other) == ((old self).has(other) or is_among(other, old arriving))
  }

  for done, entry in take arriving {
    invariant every other: Entry<R, K> {
      @has(other) == ((old self).has(other) or is_among(other, (old arriving)[..done]))
    }

    @add(entry)
  }
}

// Returns an entry for each different key of a row, in the index's order.
fn SortedRows.entries_for(
  self,
  row: Frozen<Row<R>>?,
  lister: KeyLister<R, K>,
) -> List<Entry<R, K>> {
  claim if @has_lawful_ordering() { @has_no_repeat_in(result) }
  claim if @has_lawful_ordering() {
    every entry: Entry<R, K> { is_among(entry, result) == @is_due(entry, row, lister) }
  }

  claim if @has_lawful_ordering() and row is some(present) {
    @has_every_key_in(result, present.id, lister.keys_of(present.record))
  }

  present = row else return []
  keys = @different_keys(lister.keys_of(present.record))
  var entries = List<Entry<R, K>>()
  for key in take keys { entries.push(Entry { key, id: present.id, row: present }) }

  entries
}

// Sorts keys, and keeps just the first of any that tie. That relies on the sort being stable.
fn SortedRows.different_keys(self, take keys: List<K>) -> List<K> {
  claim if @has_lawful_ordering() {
    every j in 0..result.size {
      every i in 0..j { @precedes(result[i], result[j]) }
    }
  }

  claim if @has_lawful_ordering() {
    every key in result { @is_kept_from(old keys, key) }
  }

  claim if @has_lawful_ordering() {
    every key in old keys {
      any other in result { @is_same_key(other, key) }
    }
  }

  keys.sort_with((a, b) => @precedes(a, b))
  spec sorted = keys
  var kept = List<K>()
  for done, key in take keys {
    // The kept keys rise, so a new one can only tie with the last.
    invariant if @has_lawful_ordering() {
      every j in 0..kept.size {
        every i in 0..j { @precedes(kept[i], kept[j]) }
      }
    }

    invariant if @has_lawful_ordering() {
      every other in kept, at in done..sorted.size { not @precedes(sorted[at], other) }
    }

    invariant if @has_lawful_ordering() {
      every other in kept { @is_kept_from(sorted, other) }
    }

    invariant if @has_lawful_ordering() {
      every at in 0..done {
        any other in kept { @is_same_key(other, sorted[at]) }
      }
    }

    if kept.last() is some(last) and not @precedes(last, key) { continue }
    kept.push(key)
  }

  kept
}

// The claims above are written in terms of these definitions.

// Whether a key is in a list, with none before it that ties with it.
spec fn SortedRows.is_kept_from(self, keys: [K], key: K) -> Bool {
  any at in 0..keys.size {
    identical(keys[at], key) and every earlier in 0..at { not @is_same_key(keys[earlier], key) }
  }
}

// Whether this is one of the entries that a row should have.
spec fn SortedRows.is_due(
  self,
  entry: Entry<R, K>,
  row: Frozen<Row<R>>?,
  lister: KeyLister<R, K>,
) -> Bool {
  identical(row, some(entry.row)) and @is_kept_from(lister.keys_of(entry.row.record), entry.key)
}

// Whether each of a record's keys ties with that of one of these entries.
spec fn SortedRows.has_every_key_in(self, entries: [Entry<R, K>], id: Id<R>, keys: [K]) -> Bool {
  every key in keys {
    any entry in entries { entry.id == id and @is_same_key(entry.key, key) }
  }
}

// Whether each of a row's keys ties with that of an entry that it should have.
spec fn SortedRows.is_due_every_key(self, row: Frozen<Row<R>>?, lister: KeyLister<R, K>) -> Bool {
  present = row else return true
  every key in lister.keys_of(present.record) {
    any entry: Entry<R, K> { @is_due(entry, row, lister) and @is_same_key(entry.key, key) }
  }
}

// Whether there's one entry for each different key of each stored row, and no other. It's what
// `mirrors` says of one key, and sorted_rows_one_key.stet says why that has a shape of its own.
spec fn SortedRows.mirrors_each(self, stored: ById<R>, lister: KeyLister<R, K>) -> Bool {
  @is_sorted()
    and (every entry: Entry<R, K> {
      @has(entry) == @is_due(entry, stored.row_of(entry.id), lister)
    })
    and every id: Id<R> {
      if stored.row_of(id) is some(row) {
        @has_every_key_in(@items(), id, lister.keys_of(row.record))
      }
    }
}
