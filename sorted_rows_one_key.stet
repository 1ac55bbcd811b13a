// Editing sorted rows in which a record has at most one entry.
//
// The claims here say what each id's entry is, by `entry_of`. Those about any sorted rows only say
// which entries there are, by `has`, since a record with several keys has no one entry. The shape
// by id has to stay: it's how a collection's own rows give a record, and it takes a user's proof
// from an id to its key with no search. The two lemmas at the end lead from `has` to `entry_of`.

part of multiindex

// Two entries may have the same key partway through, as they do in a swap.
fn SortedRows.make_edits(edit self, edits: Edits<R>, key_of: fn(Row<R>) -> K?) {
  spec is_up_to_date = (old self).is_single_keyed()
    and are_filed_by_id(edits)
    and every id, change in edits {
      identical((old self).entry_of(id), entry_for(change.before, key_of))
    }

  claim @is_ordered_like(old self)
  claim if is_up_to_date {
    @is_single_keyed() and every id: Id<R> {
      identical(
        @entry_of(id),
        if edits.get(id) is some(change) {
          entry_for(change.after, key_of)
        } else {
          (old self).entry_of(id)
        },
      )
    }
  }

  for _, change in edits {
    invariant if is_up_to_date {
      @is_single_keyed() and every other: Id<R> {
        identical(
          @entry_of(other),
          if not _rest.has(other) and edits.get(other) is some(done) {
            entry_for(done.after, key_of)
          } else {
            (old self).entry_of(other)
          },
        )
      }
    }

    @exchange(entry_for(change.before, key_of), entry_for(change.after, key_of))
  }
}

// Replaces a record's entry. Either one is none if the index skips the record, or there's no
// record.
fn SortedRows.exchange(edit self, leaving: Entry<R, K>?, take arriving: Entry<R, K>?) {
  claim @is_ordered_like(old self)
  claim every id: Id<R> {
    if (old self).is_single_keyed()
        and identical((old self).entry_of(id), leaving)
        and ((old arriving)?.id else id) == id {
      @is_single_keyed() and every other: Id<R> {
        identical(
          @entry_of(other),
          if other == id { old arriving } else { (old self).entry_of(other) },
        )
      }
    }
  } by {
    each_entry_is_found_by_id(old self)
    prove every other: Entry<R, K> {
      other.id != id or (old self).has(other) == identical(some(other), leaving)
    }

    prove @is_sorted()
    prove @differs_only_at(old self, id, old arriving)
    changes_one_record(old self, self, id, old arriving)
  }

  entry = take arriving else {
    if leaving is some(earlier) { @remove(earlier) }
    return
  }

  if leaving is some(earlier) {
    if @is_same_key(earlier.key, entry.key) { return @overwrite(entry) }
    @remove(earlier)
  }

  @add(entry)
}

fn entry_for<R: Owned, K: Owned>(row: Frozen<Row<R>>?, key_of: fn(Row<R>) -> K?) -> Entry<R, K>? {
  present = try row
  Entry { key: try key_of(present.value), id: present.id, row: present }
}

// The claims above are written in terms of these definitions.

spec fn has_distinct_ids<R: Owned, K: Owned>(entries: [Entry<R, K>]) -> Bool {
  every j in 0..entries.size {
    every i in 0..j { entries[i].id != entries[j].id }
  }
}

// Whether the entries are sorted, and no record has more than one. An index of several keys is
// only `is_sorted`.
spec fn SortedRows.is_single_keyed(self) -> Bool { @is_sorted() and has_distinct_ids(@items()) }

spec fn SortedRows.entry_of(self, id: Id<R>) -> Entry<R, K>? {
  @items().first_where(entry => entry.id == id)
}

spec fn SortedRows.row_of(self, id: Id<R>) -> Frozen<Row<R>>? { @entry_of(id)?.row }

// Whether there's an entry for each stored row that has a key, and no other.
spec fn SortedRows.mirrors(self, stored: ById<R>, key_of: fn(R) -> K?) -> Bool {
  @is_single_keyed() and every id: Id<R> {
    identical(@entry_of(id), entry_for(stored.row_of(id), row => key_of(row.record)))
      and (stored.row_of(id)?.id else id) == id
  }
}

// Whether the only difference from earlier rows is that one record has just this entry, or none.
spec fn SortedRows.differs_only_at(
  self,
  before: SortedRows<R, K, P>,
  id: Id<R>,
  entry: Entry<R, K>?,
) -> Bool {
  every other: Entry<R, K> {
    @has(other) == if other.id == id { identical(some(other), entry) } else { before.has(other) }
  }
}

// This takes a proof from the entries themselves to what `entry_of` says of them.
proof fn each_entry_is_found_by_id<R: Owned, K: Owned, P: Owned>(rows: SortedRows<R, K, P>) {
  claim if rows.is_single_keyed() {
    every entry in rows.items() { identical(rows.entry_of(entry.id), some(entry)) }
  }
}

// `add` and `remove` say which entries there are, and this says the same by id.
proof fn changes_one_record<R: Owned, K: Owned, P: Owned>(
  before: SortedRows<R, K, P>,
  after: SortedRows<R, K, P>,
  id: Id<R>,
  entry: Entry<R, K>?,
) {
  require before.is_single_keyed(), after.is_sorted(), after.differs_only_at(before, id, entry)
  require (entry?.id else id) == id
  claim after.is_single_keyed()
  claim every other: Id<R> {
    identical(after.entry_of(other), if other == id { entry } else { before.entry_of(other) })
  }
}
